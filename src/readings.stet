// Decides what each line of an export is, and checks the subtotals that this gives.
import ./exports { Line }
import ./guesses { Guesses }
import ./outline { Entry }
import ./subtotals { Check }

// One way to take an export's lines.
pub data Reading { entries: List<Entry>, guesses: Guesses, checks: List<Check> }

pub fn Reading.new(lines: [Line]) -> Reading {
  var entries = outline.classify(lines)
  guessed = guesses.settle(edit entries)
  checks = subtotals.check(entries)
  Reading { entries, guesses: guessed, checks }
}
