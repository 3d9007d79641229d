// Whole studies, from the files' text to the output: on a small model, and then on damaged and odd
// exports.
import csv
import random
import ./helpers { budget_of, lines_of, revisions_of }
import ./mappings { Tie }
import ./money
import ./findings
import ./exports
import ./report
import ./sheets { Invalid }
import ./spreadsheet
import ./towns { dollars }

// The model in towns.tests has more kinds of code, of mapping and of output. This one is kept for
// what that one lacks:
// - Each department is totaled three ways at once: on its padded code, as a "Subtotal", and on a
//   code of nines that names a heading with no code.
// - There's no limit on the number of lines or of rules.
// - It divides an account by plain rounding, and not by the program's own method.
//
// The town has three departments with three objects each, so that mappings often overlap.
type Part = Int where 1 <= it <= 3
type Cents = Int where -99_999 <= it <= 99_999
type WholePercent = Int where 1 <= it <= 99

data Posting { department: Part, object: Part, cents: Cents }

// A missing part is a wildcard. A rule that divides an account sends the rest to department 4.
data Rule {
  department: Part?,
  object: Part?,
  to_department: Part,
  to_object: Part?,
  share: WholePercent?,
}

type Balances = Map<(Int, Int), Int>

fn part_text(part: Part?) -> Text {
  if part is some(number) { "{number}" } else { "*" }
}

fn export_text(postings: [Posting]) -> Text {
  var text = ""
  for department, lines in postings.group_by(posting => posting.department) {
    total = dollars(lines.sum(line => line.cents))
    text.add(",Office {department},\n{department}-0,Office,{total}\n")
    for line in lines {
      text.add("{department}-{line.object},Item,{dollars(line.cents)}\n")
    }

    text.add(",Subtotal,{total}\n{department}-9,Total office {department},{total}\n")
  }

  text + ",Grand total,{dollars(postings.sum(posting => posting.cents))}"
}

fn rule_text(year: Int, rule: Rule) -> Text {
  from = "{year},{part_text(rule.department)}-{part_text(rule.object)}"
  first = "{from},{rule.to_department}-{part_text(rule.to_object)}"
  share = rule.share else return first
  "{first},{share}\n{from},4-{part_text(rule.to_object)},{100 - share}"
}

fn balances_of(postings: [Posting]) -> Balances {
  var balances: Balances = Map()
  for posting in postings {
    balances.get_or_insert((posting.department, posting.object), 0) += posting.cents
  }

  balances
}

fn Rule.named_parts(self) -> Int { Int(@department is not none) + Int(@object is not none) }

// Returns none if two rules tie.
fn model_carry(balances: Balances, rules: [Rule]) -> Balances? {
  var next: Balances = Map()
  for (department, object), cents in balances {
    matching = rules.filter(
      rule => (rule.department else department) == department
        and (rule.object else object) == object
    )
    best = matching.max_by(rule => rule.named_parts()) else {
      next.get_or_insert((department, object), 0) += cents
      continue
    }

    if matching.count(rule => rule.named_parts() == best.named_parts()) > 1 { return none }

    percent: Int = if best.share is some(share) { share } else { 100 }
    first = cents.sign() * ((cents.abs() * percent + 50) / 100)
    next.get_or_insert((best.to_department, best.to_object else object), 0) += first
    if percent < 100 {
      next.get_or_insert((4, best.to_object else object), 0) += cents - first
    }
  }

  next
}

fn model_rows(reported: Balances, restated: Balances, current: Balances) -> List<Text> {
  Set.of(reported.keys() + restated.keys() + current.keys()).keys().sorted().map(key => {
    (before, moved, now) =
      (reported.get(key) else 0, restated.get(key) else 0, current.get(key) else 0)
    figures = [before, moved, now, now - before, moved - before, now - moved]
    "{key.0}-{key.1} {figures.map(cents => dollars(cents)).join(" ")}"
  })
}

// A table can have only one mapping for each pattern in a year.
fn distinct(rules: [Rule]) -> List<Rule> {
  Map.of(rules, rule => ((rule.department, rule.object), rule)).values()
}

// Counts the postings that equal the rest of their department.
fn lookalike_count(postings: [Posting]) -> Int {
  var count = 0
  for at, posting in postings {
    rest = (postings[..at] + postings[at + 1..]).filter(
      other => other.department == posting.department and other.cents != 0
    )
    is_equal = [rest, rest.filter(other => other.object != posting.object)].any(
      others => others.size >= 2 and others.sum(other => other.cents) == posting.cents
    )
    if is_equal and posting.cents != 0 { count += 1 }
  }

  count
}

type Postings = List<Posting> where it.size > 0

test "the spreadsheet matches a plain model" (
  earlier: Postings,
  current: Postings,
  first: List<Rule>,
  second: List<Rule>,
) {
  table_rows = distinct(second).map(rule => rule_text(2027, rule))
    + distinct(first).map(rule => rule_text(2026, rule))
  revisions = revisions_of(table_rows)
  years: List<Budget> = [
    budget_of([export_text(current)], year: 2027),
    budget_of([export_text(earlier)], year: 2025),
  ]
  expect years.all(budget => budget.checks.all(check => check.adds_up()))
  expect years.map(budget => budget.doubtful.size)
    == [lookalike_count(current), lookalike_count(earlier)]

  halfway = model_carry(balances_of(earlier), distinct(first))
  restated = (if halfway is some(balances) {
    model_carry(balances, distinct(second))
  } else {
    none
  }) else {
    expect Study(years, revisions, none) fails Tie { .. }
    return
  }

  rows = csv.rows(spreadsheet.text(Study(years, revisions, none)), ',')
  expect rows[1..].map(row => "{row[4].trim_prefix("'")} {row[6..12].join(" ")}")
    == model_rows(balances_of(earlier), restated, balances_of(current))
}

const example_export: [u8] = embed "../example/2025.csv"
const example_changes: [u8] = embed "../example/changes.csv"

test "damaged files are refused or restated, and never change the total" (
  damage: List<(u16, u8)>,
  hits_table: Bool,
) {
  var export = copy example_export, table_of_changes = copy example_changes
  edit damaged = if hits_table { table_of_changes } else { export }
  for (position, byte) in damage { damaged[Int(position) % damaged.size] = byte }

  study = Study(
    [
      Budget(2025, exports.parse(export, "Amount")),
      Budget(2027, exports.parse(example_export, "Amount")),
    ],
    changes.parse(table_of_changes),
    none,
  ) catch _ {
    return
  }

  expect comparisons.total(comparisons.groups(study.comparisons[0].accounts, study.level))
      .reclassified()
    == 0
  expect report.text(study, findings.warnings(study)).contains("2025 to 2027")
}

// Any mix of codes, wording and Kinds, with amounts so small that sums often agree by chance.
const odd_segments: List<Text> = ["0", "1", "10", "11", "12", "99", "X"]

const odd_names: List<Text> = [
  "", "Police", "Total Police", "Subtotal", "Grand total", "Total station",
]

fn odd_row(edit rng: random.Rng) -> Text {
  segments = List.filled_by(rng.below(4), _ => odd_segments[rng.below(odd_segments.size)])
  amount = if rng.below(5) == 0 { "" } else { "{rng.below(5) - 1}" }
  kind = if rng.below(8) == 0 { exports.Kind.all[rng.below(3)].name } else { "" }
  "{segments.join("-")},{odd_names[rng.below(odd_names.size)]},{amount},{kind}"
}

// The claims say nothing of a run that panics, so this looks for one.
test "an odd export is refused or reported, and its details are all that's spent" (seed: u64) {
  var rng = random.new(seed)
  rows = List.filled_by(1 + rng.below(10), _ => odd_row(edit rng))
  lines = lines_of(rows)
  budget = Budget(2026, lines) catch Invalid { row, .. } {
    expect row is none or lines.any(line => line.row == row and line.code is none)
    return
  }

  study = Study([budget, Budget(2027, lines)], [], Level.of(rng.below(4)))
  spent = budget.entries
    .filter(entry => entry.role is :detail(_, _))
    .sum(entry => entry.line.amount else 0)
  sheet = csv.rows(spreadsheet.text(study), ',')[1..]
  expect sheet.sum(row => money.parse(row[7]) else panic("the sheet has amounts")) == spent
  expect report.text(study, findings.warnings(study)).contains("2026 to 2027")
}

test "an odd export with revenue puts each detail on one side, and checks each net" (seed: u64) {
  var rng = random.new(seed)
  rows = List.filled_by(1 + rng.below(10), _ => if rng.below(4) == 0 {
    ",Net,{rng.below(5) - 2}"
  } else {
    odd_row(edit rng)
  })

  lines = lines_of(rows)
  revenue = sides.parse(["1*"])
  budget = Budget(2026, lines, revenue) catch Invalid { row, .. } {
    expect row is none
      or lines.any(line => line.row == row and line.code is none and line.name != "Net")
    return
  }

  for at, line in lines {
    if line.name != "Net" { continue }
    expect budget.checks.any(check => check.at == at) and not budget.doubtful.has(at)
  }

  study = Study([budget, Budget(2027, lines, revenue)], [], Level.of(rng.below(4)))
  details = budget.entries.filter(entry => entry.role is :detail(_, _)).map(entry => entry.line)
  earned = details.filter(line => line.spelling.starts_with("1")).sum(line => line.amount else 0)
  spent = details.sum(line => line.amount else 0) - earned
  expect study.comparisons[0].net().restated == earned.abs() - spent
  expect report.text(study, findings.warnings(study)).contains("2026 to 2027: net")
}
