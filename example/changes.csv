Year,From,To,Share,Note
2026,01-*-210,01-4155-210,,Health insurance is pooled
2027,01-4299,01-4210,,Dispatch joins the police
2027,01-4299-430,01-4194-430,,except for its radios
2027,01-4150-340,01-4150-340,60,Computer services are divided
2027,01-4150-340,01-4210-340,40,
