Account,Description,Amount
,Police,
01-4210-110,Wages,444000
01-4210-620,Fuel,35000
,Grand total,479000
