Town of Alder: appropriations for 2025
Account,Description,Amount
01-4150-000,Finance,
01-4150-110,Wages,"88,000.00"
01-4150-340,Computer services,"21,000.01"
,Total Finance,"109,000.01"
01-4210-000,Police,
01-4210-110,Wages,"190,000.00"
01-4210-210,Health insurance,"30,000.00"
,Total Police,"220,000.00"
01-4299-000,Dispatch,
01-4299-110,Wages,"228,000.00"
01-4299-210,Health insurance,"34,000.00"
01-4299-430,Radios,"12,000.00"
,Total Dispatch,"274,000.00"
01-4583-000,Celebrations,
01-4583-610,Bicentennial,"6,500.00"
,Grand total,"609,500.01"
