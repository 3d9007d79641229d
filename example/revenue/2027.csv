Account,Description,Amount
,REVENUES,
01-3110-000,Taxes,
01-3110-101,Property tax,940000
01-3220-000,Licenses,
01-3220-101,Motor vehicles,190000
,Total Revenues,1130000
,EXPENDITURES,
01-4210-000,Police,
01-4210-110,Wages,782000
01-4312-000,Highway,
01-4312-110,Wages,310000
,Total Expenditures,1092000
,Net surplus (deficit),38000
