// The season's terms: what came in, what the members agreed on, and who they are.
import unicode
import ./amounts {
  Amount, Kilos, Money, Percent, Premium, TotalAmount, TotalWeight, Yield, max_cents, read_figure,
  read_number,
}
import ./held { Held, Problem }
import ./rows { Row }

pub data Entry { name: Text, amount: Amount }
pub data Grade { name: Text, premium: Premium }
pub data Member { number: Int, name: Text }

// What the season's loads and receipts should come to. The terms needn't state any of these.
pub data Totals { loads: Int? = none, weight: TotalWeight? = none, receipts: TotalAmount? = none }

pub type Terms {
  pub readonly season: Text,
  pub readonly sales: List<Entry>,
  pub readonly costs: List<Entry>,
  pub readonly fees: List<Entry>,  // each is an amount per 100 kg
  pub readonly grades: List<Grade>,
  pub readonly lowest_yield: Yield,
  pub readonly highest_yield: Yield,
  pub readonly members: List<Member>,
  pub readonly totals: Totals,
  pub readonly has_semicolons: Bool,  // between the cells of the header, which the sheet follows
}
  // The tie rule relies on this order.
  claim every b, later in @members {
    every a in 0..b { @members[a].number < later.number }
  }

pub spec fn Terms.without_totals(self) -> Terms { Terms { ..self, totals: Totals {} } }

pub fn Terms.grade_named(self, name: Str) -> Grade? {
  claim (result is not none)
    == @grades.any(grade => unicode.name_key(grade.name) == unicode.name_key(name))
  claim if result is some(grade) {
    @grades.has(grade) and unicode.name_key(grade.name) == unicode.name_key(name)
  }

  key = unicode.name_key(name)
  @grades.first_where(grade => unicode.name_key(grade.name) == key)
}

// Fails with every row that's wrong, or else with what's wrong with the rows together.
pub fn Terms.read(text: Str) -> Terms {
  from_rows(rows.read(:terms, text, ["kind", "name", "value"]), rows.separator_of(text) == ';')
}

// These say what `from_rows` has to do. They share nothing with it but the reading of a cell, a
// figure and a number, so that one slip can't change both.
spec fn is_kind(row: Row, kind: Str) -> Bool { row.cell("kind").lower_ascii() == kind }

spec fn entry_on(row: Row) -> Entry? {
  amount = try read_figure<Money>(row.cell("value"))
  Entry { name: row.cell("name"), amount: try Amount.of(amount) }
}

spec fn grade_on(row: Row) -> Grade? {
  premium = try read_figure<Percent>(row.cell("value"))
  Grade { name: row.cell("name"), premium: try Premium.of(premium) }
}

spec fn are_entries_of(entries: [Entry], stack: [Row], kind: Str) -> Bool {
  entries.map(entry => some(entry))
    == stack.filter(row => is_kind(row, kind)).map(row => entry_on(row))
}

spec fn are_grades_of(grades: [Grade], stack: [Row]) -> Bool {
  grades.map(grade => some(grade))
    == stack.filter(row => is_kind(row, "grade")).map(row => grade_on(row))
}

spec fn gives_limit(row: Row, name: Str, limit: Percent) -> Bool {
  is_kind(row, "yield")
    and row.cell("name").lower_ascii() == name
    and read_figure<Percent>(row.cell("value")) == limit
}

spec fn gives_member(row: Row, number: Int) -> Bool {
  is_kind(row, "member") and read_number(row.cell("value")) == number
}

spec fn is_total(row: Row, name: Str) -> Bool {
  is_kind(row, "total") and row.cell("name").lower_ascii() == name
}

// The row states one of these totals.
spec fn gives_total(row: Row, totals: Totals) -> Bool {
  (totals.loads is some(count) and gives_loads(row, count))
    or (totals.weight is some(weight) and gives_weight(row, weight))
    or (totals.receipts is some(amount) and gives_receipts(row, amount))
}

spec fn gives_loads(row: Row, count: Int) -> Bool {
  is_total(row, "loads") and read_number(row.cell("value")) == count
}

spec fn gives_weight(row: Row, weight: Kilos) -> Bool {
  is_total(row, "kg") and read_figure<Kilos>(row.cell("value")) == weight
}

spec fn gives_receipts(row: Row, amount: Money) -> Bool {
  is_total(row, "receipts") and read_figure<Money>(row.cell("value")) == amount
}

spec fn gives_units(row: Row, total: Total, units: Units) -> Bool {
  match total {
    :loads => gives_loads(row, units)
    :kg => gives_weight(row, Kilos.units(units))
    :receipts => gives_receipts(row, Money.units(units))
  }
}

fn from_rows(stack: [Row], has_semicolons: Bool) -> Terms {
  // No sale, cost, fee or grade is left out, counted twice or given another row's figure.
  claim if succeeds { are_entries_of(result.sales, stack, "sale") }
  claim if succeeds { are_entries_of(result.costs, stack, "cost") }
  claim if succeeds { are_entries_of(result.fees, stack, "fee") }
  claim if succeeds { are_grades_of(result.grades, stack) }

  // The limits on a yield are the ones that the rows give.
  claim if succeeds {
    stack.any(row => gives_limit(row, "lowest", result.lowest_yield))
  }

  claim if succeeds {
    stack.any(row => gives_limit(row, "highest", result.highest_yield))
  }

  // No member is left out or made up, and each has the name that's given with their number.
  claim if succeeds {
    every row in stack {
      if is_kind(row, "member") {
        result.members.any(member => gives_member(row, member.number))
      }
    }
  }

  claim if succeeds {
    every member in result.members {
      stack.any(row => gives_member(row, member.number) and row.cell("name") == member.name)
    }
  }

  // No total is made up. None is left out or hidden by another either, so long as each row has a
  // line of its own, as in any file.
  claim if succeeds and result.totals.loads is some(count) {
    stack.any(row => gives_loads(row, count))
  }

  claim if succeeds and result.totals.weight is some(weight) {
    stack.any(row => gives_weight(row, weight))
  }

  claim if succeeds and result.totals.receipts is some(amount) {
    stack.any(row => gives_receipts(row, amount))
  }

  claim if succeeds and stack.all_distinct(row => row.line) {
    every row in stack {
      if is_kind(row, "total") { gives_total(row, result.totals) }
    }
  }

  var draft = Draft {}, problems = List<Problem>()
  for at, row in stack {
    invariant if problems.is_empty() { are_entries_of(draft.sales, stack[..at], "sale") }
    invariant if problems.is_empty() { are_entries_of(draft.costs, stack[..at], "cost") }
    invariant if problems.is_empty() { are_entries_of(draft.fees, stack[..at], "fee") }
    invariant if problems.is_empty() { are_grades_of(draft.grades, stack[..at]) }
    invariant if draft.lowest_yield is some(limit) {
      stack.any(each => gives_limit(each, "lowest", limit))
    }

    invariant if draft.highest_yield is some(limit) {
      stack.any(each => gives_limit(each, "highest", limit))
    }

    invariant if problems.is_empty() {
      every each in stack[..at] {
        if is_kind(each, "member") {
          read_number(each.cell("value")) is some(number) and draft.members.has(number)
        }
      }
    }

    invariant every number, name in draft.members {
      stack.any(each => gives_member(each, number) and each.cell("name") == name)
    }

    invariant every total, units in draft.totals {
      stack.any(each => gives_units(each, total, units))
    }

    // A second row for a total is refused, so it can't hide the first.
    invariant every _, line in draft.first_lines { stack[..at].any(each => each.line == line) }
    invariant every total, _ in draft.totals { draft.first_lines.has((:total, total.name)) }
    invariant if problems.is_empty() and stack.all_distinct(each => each.line) {
      every each in stack[..at] {
        if is_kind(each, "total") {
          any total, units in draft.totals { gives_units(each, total, units) }
        }
      }
    }

    draft.add(row) catch problem { problems.push(problem) }
  }

  if not problems.is_empty() { fail Held.by(:terms, problems) }
  draft.finish(has_semicolons)
}

type Kind = season | sale | cost | fee | grade | yield | member | total

table Total | expected: Str {
  loads     | "a number of loads, such as 600"
  kg        | "a weight of 0 or more, such as 1318400.50"
  receipts  | "an amount of 0 or more, such as 1250.50"
}

// A total as a whole number, of loads, of hundredths of a kilo or of cents.
type Units = Int where it >= 0

fn Total.read(self, text: Str) -> Units? {
  Units.of(match self {
    :loads => try read_number(text)
    :kg => (try read_figure<Kilos>(text)).units
    :receipts => (try read_figure<Money>(text)).units
  })
}

type Draft {
  season: Text? = none,
  sales: List<Entry> = [],
  costs: List<Entry> = [],
  fees: List<Entry> = [],
  grades: List<Grade> = [],
  lowest_yield: Yield? = none,
  highest_yield: Yield? = none,
  members: Map<Int, Text> = Map(),
  totals: Map<Total, Units> = Map(),
  first_lines: Map<(Kind, Text), Int> = Map(),  // where each thing was first given
}

fn Draft.add(edit self, row: Row) {
  name = row.cell("name")
  value = row.cell("value")
  kind = Kind.from_name(row.cell("kind").lower_ascii())
    else fail row.problem("the kind must be season, sale, cost, fee, grade, yield, member or total")
  if name.is_empty() { fail row.problem("the name is blank") }

  match kind {
    :season => @add_season(row, name, value)
    :sale | :cost | :fee => @add_entry(row, kind, name, value)
    :grade => @add_grade(row, name, value)
    :yield => @add_limit(row, name, value)
    :member => @add_member(row, name, value)
    :total => @add_total(row, name, value)
  }
}

fn Draft.add_season(edit self, row: Row, name: Str, value: Str) {
  @note_once(row, (:season, ""), "the season")
  if not value.is_empty() { fail row.problem("the season takes a name, and no value") }
  @season = name
}

fn Draft.add_entry(edit self, row: Row, kind: Kind, name: Str, value: Str) {
  @note_once(row, (kind, unicode.name_key(name)), "the {kind.name} \"{name}\"")
  amount = read_amount(value)
    else fail row.problem("\"{value}\" isn't an amount from 0 to a trillion, such as 1250.50")
  edit entries = if kind == :sale { @sales } else if kind == :cost { @costs } else { @fees }
  entries.push(Entry { name, amount })
}

fn Draft.add_grade(edit self, row: Row, name: Str, value: Str) {
  @note_once(row, (:grade, unicode.name_key(name)), "the grade \"{name}\"")
  premium = read_premium(value)
    else fail row.problem("\"{value}\" isn't a premium from -100 to 1000 percent, such as 12.5")
  @grades.push(Grade { name, premium })
}

fn Draft.add_limit(edit self, row: Row, name: Str, value: Str) {
  @note_once(row, (:yield, unicode.name_key(name)), "the {name} yield")
  limit = read_yield(value)
    else fail row.problem("\"{value}\" isn't a yield above 0 and up to 100 percent")
  match name.lower_ascii() {
    "lowest" => @lowest_yield = limit
    "highest" => @highest_yield = limit
    else => fail row.problem("a yield's name must be lowest or highest")
  }
}

fn Draft.add_member(edit self, row: Row, name: Str, value: Str) {
  number = read_number(value) else fail row.problem("\"{value}\" isn't a member number")
  @note_once(row, (:member, "{number}"), "member {number}")
  @members[number] = name
}

fn Draft.add_total(edit self, row: Row, name: Str, value: Str) {
  total = Total.from_name(name.lower_ascii())
    else fail row.problem("a total's name must be loads, kg or receipts")
  @note_once(row, (:total, total.name), "the total of {total.name}")
  @totals[total] = total.read(value) else fail row.problem("\"{value}\" isn't {total.expected}")
}

fn read_amount(text: Str) -> Amount? { Amount.of(try read_figure<Money>(text)) }
fn read_premium(text: Str) -> Premium? { Premium.of(try read_figure<Percent>(text)) }
fn read_yield(text: Str) -> Yield? { Yield.of(try read_figure<Percent>(text)) }

// Refuses a second row with the same key, which would count one thing twice or hide the first.
// `what` is how the message names it.
fn Draft.note_once(edit self, row: Row, take key: (Kind, Text), what: Str) {
  first_line = @first_lines.get_or_insert(key, row.line)
  if first_line != row.line { fail row.problem("{what} is already on line {first_line}") }
}

fn Draft.finish(self, has_semicolons: Bool) -> Terms {
  season = @season else fail no_row_for("the season")
  lowest_yield = @lowest_yield else fail no_row_for("the lowest yield")
  highest_yield = @highest_yield else fail no_row_for("the highest yield")
  if lowest_yield > highest_yield {
    fail Held.overall(:terms, ["the lowest yield is above the highest"])
  }

  if @sales.is_empty() { fail no_row_for("a sale") }
  if @grades.is_empty() { fail no_row_for("a grade") }
  if @members.is_empty() { fail no_row_for("a member") }
  check_within_a_trillion(@sales, "sales")
  check_within_a_trillion(@costs, "costs")

  var members = @members.map((number, name) => Member { number, name })
  members.sort_by(member => member.number)
  Terms {
    season,
    sales: @sales,
    costs: @costs,
    fees: @fees,
    grades: @grades,
    lowest_yield,
    highest_yield,
    members,
    totals: Totals {
      loads: @totals.get(:loads),
      weight: @totals.get(:kg).map(units => Kilos.units(units)),
      receipts: @totals.get(:receipts).map(units => Money.units(units)),
    },
    has_semicolons,
  }
}

fn no_row_for(what: Str) -> Held { Held.overall(:terms, ["there's no row for {what}"]) }

fn check_within_a_trillion(entries: [Entry], what: Str) {
  claim succeeds == (entries.sum(entry => entry.amount.units) <= 1_000_000_000_000 * 100)

  if entries.sum(entry => i128(entry.amount.units)) > max_cents {
    fail Held.overall(:terms, ["the {what} come to more than a trillion"])
  }
}
