Account,Description,Amount
,REVENUES,
01-3110-000,Taxes,
01-3110-101,Property tax,900000
01-3220-000,Licenses,
01-3220-101,Motor vehicles,180000
,Total Revenues,1080000
,EXPENDITURES,
01-4210-000,Police,
01-4210-110,Wages,520000
01-4299-000,Dispatch,
01-4299-110,Wages,231000
01-4312-000,Highway,
01-4312-110,Wages,300000
,Total Expenditures,1051000
,Net surplus (deficit),29000
