Account,Description,Amount
,Police,
01-4210-110,Wages,200000
01-4210-620,Fuel,36000
,Total Police,236000
,Dispatch,
01-4299-110,Wages,231000
,Grand total,467000
