Town of Alder: appropriations for 2026
Account,Description,Amount
01-4150-000,Finance,
01-4150-110,Wages,"90,500.00"
01-4150-340,Computer services,"22,000.00"
,Total Finance,"112,500.00"
01-4155-000,Benefits,
01-4155-210,Health insurance,"68,000.00"
01-4210-000,Police,
01-4210-110,Wages,"236,000.00"
01-4299-000,Dispatch,
01-4299-110,Wages,"231,000.00"
01-4299-430,Radios,"12,000.00"
,Total Dispatch,"243,000.00"
,Grand total,"659,500.00"
