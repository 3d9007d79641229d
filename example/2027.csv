Town of Alder: appropriations for 2027
Account,Description,Amount
01-4150-000,Finance,
01-4150-110,Wages,"93,000.00"
01-4150-340,Computer services,"14,000.00"
,Total Finance,"107,000.00"
01-4155-000,Benefits,
01-4155-210,Health insurance,"75,000.00"
01-4194-000,Buildings,
01-4194-430,Radio tower,"11,000.00"
01-4210-000,Police,
01-4210-110,Wages,"478,000.00"
01-4210-340,Computer services,"9,000.00"
,Total Police,"487,000.00"
,Grand total,"680,000.00"
