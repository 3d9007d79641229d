// Departments that the runs on several subjects share.

pub const old_police: Str = ",Police,\n01-4210-110,Wages,1000\n01-4210-120,Overtime,200"
pub const new_police: Str = ",Police,\n01-4210-110,Wages,1100\n01-4210-120,Overtime,200"
pub const fire: Str = ",Fire,\n01-4220-110,Wages,500"

// These are the outcomes for old_police in 2026, and new_police and fire in 2027.
pub const police_accounts: List<Text> = ["01-4210-110 1000.00 1100.00", "01-4210-120 200.00 200.00"]
pub const fire_accounts: List<Text> = ["01-4220-110 0.00 500.00 new"]
