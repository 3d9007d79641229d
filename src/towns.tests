// Drawn towns, their files, and a plain model of how their money is restated. None of this calls
// the program's own code.
import random { Rng }

pub type Account = List<Text>
pub type Balances = Map<Account, Int>

// There are few segments, so that mappings often overlap. One begins another, and one has a zero.
pub type Segment = Int where 0 <= it <= 2
const segment_texts: List<Text> = ["1", "11", "01"]

pub type Cents = Int where -9_999_999 <= it <= 9_999_999
pub type Depth = Int where 1 <= it <= 4
pub type Gap = Int where 1 <= it <= 2

pub data Posting { segments: [Segment; 4], cents: Cents }
pub type Postings = List<Posting> where 1 <= it.size <= 8

// Each year has its own number of segments, and may be a year or two after the one before.
pub data Books { gap: Gap, depth: Depth, has_dots: Bool, has_wrong_total: Bool, postings: Postings }
pub type Years = List<Books> where 2 <= it.size <= 4

// A missing segment is a wildcard. Shares are in millionths, and the first target takes the rest.
pub type Shape = List<Segment?> where 1 <= it.size <= 4
pub type Millionths = Int where 1 <= it <= 333_333
pub type OtherTargets = List<(Shape, Millionths)> where it.size <= 3
pub type RuleYear = Int where 2021 <= it <= 2026
pub data Rule { year: RuleYear, from: Shape, to: Shape, others: OtherTargets }
pub type Rules = List<Rule> where it.size <= 8

// A pattern for revenue. A missing segment is a wildcard, and its last may end in a star.
pub data Earning { shape: Shape, has_star: Bool }
pub type Earnings = List<Earning> where 1 <= it.size <= 3

pub data Export { year: Int, books: Books, revenue: List<Earning> = [] }

// A row of the table of changes.
pub data Change { row: Int, year: Int, from: List<Text>, to: List<Text>, share: Int }

pub data Town { exports: List<Export>, changes: List<Change> }

pub fn Town.new(years: Years, rules: Rules) -> Town {
  var exports = List<Export>(), year = 2020
  for books in years {
    year += books.gap
    exports.push(Export { year, books })
  }

  // A table can have only one mapping for each pattern in a year.
  divisions = Map.of(rules, rule => ((rule.year, rule.from), rule.changes())).values()

  // The rows that divide one account aren't next to each other.
  var changes = List<Change>()
  for place in 0..4 {
    for division in divisions {
      if division.get(place) is some(change) {
        changes.push(Change { ..change, row: changes.size + 2 })
      }
    }
  }

  Town { exports, changes }
}

// Generated values lean toward short lists, and seldom divide an account four ways or move it
// twice. These towns are as full as the types allow.
pub fn Town.busy(seed: u64) -> Town {
  var rng = random.new(seed), years = List<Books>(), rules = List<Rule>()
  for _ in 0..4 {
    postings = List.filled_by(8, _ => Posting {
      segments: [rng.below(3), rng.below(3), rng.below(3), rng.below(3)],
      cents: rng.below(110_000) - 10_000,
    })

    years.push(Books {
      gap: 1,
      depth: 3 + rng.below(2),
      has_dots: rng.below(2) == 0,
      has_wrong_total: false,
      postings,
    })
  }

  for _ in 0..8 {
    var others = List<(Shape, Millionths)>()
    for _ in 0..rng.below(4) {
      // Equal shares make parts tie for the spare cents.
      share = if rng.below(2) == 0 { 250_000 } else { 1 + rng.below(333_333) }
      others.push((shape(edit rng), share))
    }

    rules.push(Rule {
      year: 2022 + rng.below(3),
      from: shape(edit rng),
      to: shape(edit rng),
      others,
    })
  }

  Town(years, rules)
}

// The same town, for a run with --revenue.
pub fn Town.earning(self, revenue: Earnings) -> Town {
  Town { ..self, exports: @exports.map(export => Export { ..export, revenue }) }
}

// Most drawn tables move something to the other side. This drops the mappings that do.
pub fn Town.without_crossings(self) -> Town {
  var town = copy self
  loop {
    crossed = town.crossing() else return town
    town.changes.retain(change => (change.year, change.from) != (crossed.year, crossed.from))
    town.number_changes()
  }
}

fn Town.crossing(self) -> Change? {
  _ = @restated() catch e {
    return if e is Crossed(crossed) { crossed.transfers[0].change } else { none }
  }

  none
}

// A busy town with revenue, which it writes as credits every other year. One fund is renumbered at
// the end, so that money often moves on both sides.
pub fn Town.busy_earning(seed: u64) -> Town {
  var rng = random.new(seed + 1000), town = Town.busy(seed)
  for at in 0..town.exports.size by 2 {
    for edit posting in town.exports[at].books.postings { posting.cents = -posting.cents }
  }

  year = town.current().year
  town.changes.retain(change => (change.year, change.from) != (year, ["1"]))
  town.changes.push(Change { row: 0, year, from: ["1"], to: ["8"], share: 1_000_000 })
  town.number_changes()
  town.earning(List.filled_by(2, _ => Earning {
    shape: List.filled(1 + rng.below(2), Segment.of(3)) + [Segment.of(rng.below(3))],
    has_star: rng.below(3) == 0,
  }))
}

fn Town.number_changes(edit self) {
  for at in 0..@changes.size { @changes[at].row = at + 2 }
}

fn shape(edit rng: Rng) -> List<Segment?> {
  List.filled_by(1 + rng.below(4), _ => Segment.of(rng.below(4)))
}

// A wildcard isn't allowed from `wildcards_end` on, so a segment that no export has takes its
// place.
fn pattern_of(shape: Shape, wildcards_end: Int) -> List<Text> {
  List.filled_by(shape.size, at => match shape[at] {
    some(segment) => segment_texts[segment]
    none => if at < wildcards_end { "*" } else { "7" }
  })
}

fn Rule.changes(self) -> List<Change> {
  var shares = Map<List<Text>, Int>()
  shares[pattern_of(@to, @from.size)] = 1_000_000 - @others.sum(other => other.1)
  for (to, share) in @others { shares.get_or_insert(pattern_of(to, @from.size), 0) += share }
  shares.map((to, share) => Change { row: 0, year: @year, from: pattern_of(@from, 4), to, share })
}

pub fn Town.changes_text(self) -> Text {
  var text = "Year,From,To,Share\n"
  for change in @changes {
    percent = "{change.share / 10_000}.{(change.share % 10_000).zero_pad(4)}"
    text.add("{change.year},{change.from.join("-")},{change.to.join("-")},{percent}\n")
  }

  text
}

pub fn dollars(cents: Int) -> Text {
  "{if cents < 0 { "-" } else { "" }}{cents.abs() / 100}.{(cents.abs() % 100).zero_pad(2)}"
}

fn Export.account(self, posting: Posting) -> Account {
  posting.segments[..@books.depth].map(segment => segment_texts[segment])
}

pub fn Export.spelling(self, account: Account) -> Text {
  account.join(if @books.has_dots { "." } else { "-" })
}

// No two codes or years share a name, so a label that's taken from the wrong one shows.
pub fn Export.name(self, account: Account) -> Text {
  "{if account.size == @books.depth { "Item" } else { "Office" }} {account.join("_")} of {@year}"
}

pub fn Export.total(self) -> Int { @books.postings.sum(posting => posting.cents) }

pub fn Earning.text(self) -> Text {
  star = if @has_star and @shape[@shape.size - 1] is not none { "*" } else { "" }
  pattern_of(@shape, 4).join("-") + star
}

pub fn Earning.matches(self, account: Account) -> Bool {
  if @shape.size > account.size { return false }
  for at, segment in @shape {
    wanted = segment_texts[segment else continue]
    is_begun = @has_star and at == @shape.size - 1 and account[at].starts_with(wanted)
    if account[at] != wanted and not is_begun { return false }
  }

  true
}

pub fn Export.side(self, account: Account) -> Text {
  if @revenue.any(earning => earning.matches(account)) { "revenue" } else { "spending" }
}

pub fn Export.is_reversed(self) -> Bool {
  @books.postings
      .filter(posting => @side(@account(posting)) == "revenue")
      .sum(posting => posting.cents)
    < 0
}

pub fn Export.side_total(self, side: Str) -> Int {
  @balances().filter((account, _) => @side(account) == side).values().sum()
}

pub fn Export.net(self) -> Int { @side_total("revenue") - @side_total("spending") }

pub fn Export.text(self) -> Text {
  net = if @revenue.is_empty() { "" } else { ",Net,{dollars(@net())}\n" }
  total = @total() + Int(@books.has_wrong_total)
  "Account,Description,Amount\n{@lines(@books.postings, 1)}{net},Grand total,{dollars(total)}\n"
}

// Groups the postings by their first `level` segments, with a heading and a subtotal for each
// group.
fn Export.lines(self, postings: [Posting], level: Int) -> Text {
  var text = ""
  for code, members in postings.group_by(posting => copy @account(posting)[..level]) {
    label = "{@spelling(code)},{@name(code)}"
    if level == @books.depth {
      for posting in members { text.add("{label},{dollars(posting.cents)}\n") }
    } else {
      total = dollars(members.sum(posting => posting.cents))
      text.add("{label},\n{@lines(members, level + 1)}{@spelling(code)},Total,{total}\n")
    }
  }

  text
}

pub fn Export.balances(self) -> Balances {
  var balances: Balances = Map()
  is_reversed = @is_reversed()
  for posting in @books.postings {
    sign = if is_reversed and @side(@account(posting)) == "revenue" { -1 } else { 1 }
    balances.get_or_insert(@account(posting), 0) += sign * posting.cents
  }

  balances
}

fn Change.matches(self, account: Account) -> Bool {
  @from.size <= account.size
    and every at, segment in @from { segment == "*" or segment == account[at] }
}

fn Change.named_segments(self) -> Int { @from.count(segment => segment != "*") }

fn Change.destination(self, account: Account) -> Account {
  List.filled_by(@to.size, at => if @to[at] == "*" { account[at] } else { @to[at] })
    + account[@from.size..]
}

// Rounds each part down, and gives the spare cents to those that lost most, or the earlier in a
// tie.
fn divide(cents: Int, changes: [Change]) -> List<Int> {
  exact = changes.map(change => cents.abs() * change.share)
  var parts = exact.map(part => part / 1_000_000)
  by_loss = List.filled_by(exact.size, at => at).sorted_by(at => (-(exact[at] % 1_000_000), at))
  for at in by_loss[..cents.abs() - parts.sum()] { parts[at] += 1 }
  parts.map(part => cents.sign() * part)
}

pub data Transfer { change: Change, from: Account, to: Account, cents: Int }

pub data Restated { export: Export, balances: Balances, transfers: List<Transfer> }

pub data Tied {}

// These are a year's moves to the other side.
pub data Crossed { transfers: List<Transfer> }

pub fn Town.current(self) -> Export { @exports[@exports.size - 1] }

// Restates each year but the latest.
pub fn Town.restated(self) -> List<Restated> {
  @exports[..@exports.size - 1].map(export => @restate(export))
}

fn Town.restate(self, export: Export) -> Restated {
  var balances = export.balances(), transfers = List<Transfer>()
  for year in export.year + 1..=@current().year {
    var next: Balances = Map()
    for from, cents in balances {
      matching = @changes.filter(change => change.year == year and change.matches(from))
      best = matching.filter(
        change => matching.all(other => other.named_segments() <= change.named_segments())
      )
      if best.any(change => change.from != best[0].from) { fail Tied {} }
      if best.is_empty() {
        next.get_or_insert(from, 0) += cents
        continue
      }

      for at, part in divide(cents, best) {
        to = best[at].destination(from)
        next.get_or_insert(to, 0) += part
        transfers.push(Transfer { change: best[at], from, to, cents: part })
      }
    }

    crossing = transfers.filter(transfer => export.side(transfer.from) != export.side(transfer.to))
    if not crossing.is_empty() { fail Crossed { transfers: crossing } }
    balances = next
  }

  Restated { export, balances, transfers }
}

pub const busy_towns = 100

test "the busy towns have four-way splits, money that moves twice, and ties" {
  var four_ways = 0, twice = 0, ties = 0
  for seed in 0..busy_towns {
    town = Town.busy(u64(seed))
    transfers = town.restate(town.exports[0]).transfers catch _ {
      ties += 1
      continue
    }

    four_ways += Int(
      transfers.any(
        one => transfers.count(
          other => other.from == one.from and other.change.year == one.change.year
        ) == 4
      )
    )
    twice += Int(
      transfers.any(
        one => transfers.any(other => other.from == one.to and other.change.year > one.change.year)
      )
    )
  }

  expect four_ways >= 20
  expect twice >= 20
  expect 5 <= ties <= 40
}

test "the busy towns with revenue move money on both sides, and some are reversed or refused" {
  var both_sides = 0, reversed = 0, refused = 0
  for seed in 0..busy_towns {
    drawn = Town.busy_earning(u64(seed))
    town = drawn.without_crossings()
    refused += Int(town.changes != drawn.changes)
    moved = town.restated().flat_map(restated => restated.transfers) catch _ { continue }
    both_sides += Int(Set.of(moved.map(transfer => town.current().side(transfer.from))).size == 2)
    reversed += Int(town.exports.any(export => export.is_reversed()))
  }

  expect both_sides >= 20
  expect reversed >= 20
  expect refused >= 20
}
