// Some accounting programs write revenue as credits, which are negative.
import ./money { Usd }
import ./outline { Entry }
import ./sides { Side, Sides }

// What one side's details come to, with the signs that the export gives them.
pub spec fn written_cents(entries: [Entry], sides: Sides, side: Side) -> Int {
  entries.sum(entry => if entry.role is :detail(code, amount) and sides.side_of(code) == side {
    amount.units
  } else {
    0
  })
}

// Says whether the signs of the export's revenue are to be reversed.
pub fn are_used(entries: [Entry], sides: Sides) -> Bool {
  claim result == (written_cents(entries, sides, :revenue) < 0)

  var revenue: Usd = 0
  for entry in entries {
    if entry.role is :detail(code, amount) and sides.side_of(code) is :revenue { revenue += amount }
  }

  revenue < 0
}
