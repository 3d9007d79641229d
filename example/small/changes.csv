Year,From,To
2027,01-4299,01-4210
