// The season's terms: what came in, what the members agreed on, and who they are.
import unicode
import ./amounts {
  Amount, Kilos, Money, Percent, Premium, TotalAmount, TotalWeight, Yield, read_figure, read_number,
}
import ./held { Held, Problem }
import ./rows { Row }

pub data Entry { name: Text, amount: Amount }
pub data Grade { name: Text, premium: Premium }
pub data Member { number: Int, name: Text }

// What the season's loads and receipts should come to. The terms needn't state any of these.
pub data Totals { loads: Int? = none, weight: TotalWeight? = none, receipts: TotalAmount? = none }

pub type Terms {
  pub readonly season: Text,
  pub readonly sales: List<Entry>,
  pub readonly costs: List<Entry>,
  pub readonly fees: List<Entry>,  // each is an amount per 100 kg
  pub readonly grades: List<Grade>,
  pub readonly lowest_yield: Yield,
  pub readonly highest_yield: Yield,
  pub readonly members: List<Member>,
  pub readonly totals: Totals,
  pub readonly has_semicolons: Bool,  // between the cells of the header, which the sheet follows
}
  // The tie rule relies on this order.
  claim every b, later in @members {
    every a in 0..b { @members[a].number < later.number }
  }

pub spec fn Terms.without_totals(self) -> Terms { Terms { ..self, totals: Totals {} } }

pub fn Terms.grade_named(self, name: Str) -> Grade? {
  claim (result is not none)
    == @grades.any(grade => unicode.name_key(grade.name) == unicode.name_key(name))
  claim if result is some(grade) {
    @grades.has(grade) and unicode.name_key(grade.name) == unicode.name_key(name)
  }

  key = unicode.name_key(name)
  @grades.first_where(grade => unicode.name_key(grade.name) == key)
}

// Returns none if the sum is more than an Amount can hold.
pub fn total_of(entries: [Entry]) -> Amount? {
  claim if result is some(total) { total.units == entries.sum(entry => entry.amount.units) }

  var total: Amount = 0
  for entry in entries { total = try Amount.of(total + entry.amount) }
  total
}

// Fails with every row that's wrong, or else with what's wrong with the rows together.
pub fn Terms.read(text: Str) -> Terms {
  from_rows(rows.read(:terms, text, ["kind", "name", "value"]), rows.separator_of(text) == ';')
}

// These say what `from_rows` has to do. They share nothing with it but the reading of a cell, a
// figure and a number, so that one slip can't change both.
spec fn is_kind(row: Row, kind: Str) -> Bool { row.cell("kind").lower_ascii() == kind }

spec fn entry_on(row: Row) -> Entry? {
  amount = try read_figure<Money>(row.cell("value"))
  Entry { name: row.cell("name"), amount: try Amount.of(amount) }
}

spec fn grade_on(row: Row) -> Grade? {
  premium = try read_figure<Percent>(row.cell("value"))
  Grade { name: row.cell("name"), premium: try Premium.of(premium) }
}

spec fn are_entries_of(entries: [Entry], stack: [Row], kind: Str) -> Bool {
  entries.map(entry => some(entry))
    == stack.filter(row => is_kind(row, kind)).map(row => entry_on(row))
}

spec fn are_grades_of(grades: [Grade], stack: [Row]) -> Bool {
  grades.map(grade => some(grade))
    == stack.filter(row => is_kind(row, "grade")).map(row => grade_on(row))
}

spec fn gives_limit(row: Row, name: Str, limit: Percent) -> Bool {
  is_kind(row, "yield")
    and row.cell("name").lower_ascii() == name
    and read_figure<Percent>(row.cell("value")) == limit
}

spec fn gives_member(row: Row, number: Int) -> Bool {
  is_kind(row, "member") and read_number(row.cell("value")) == number
}

spec fn is_total(row: Row, name: Str) -> Bool {
  is_kind(row, "total") and row.cell("name").lower_ascii() == name
}

// The row states one of these totals.
spec fn gives_total(row: Row, totals: Totals) -> Bool {
  (totals.loads is some(count) and gives_loads(row, count))
    or (totals.weight is some(weight) and gives_weight(row, weight))
    or (totals.receipts is some(amount) and gives_receipts(row, amount))
}

spec fn gives_loads(row: Row, count: Int) -> Bool {
  is_total(row, "loads") and read_number(row.cell("value")) == count
}

spec fn gives_weight(row: Row, weight: Kilos) -> Bool {
  is_total(row, "kg") and read_figure<Kilos>(row.cell("value")) == weight
}

spec fn gives_receipts(row: Row, amount: Money) -> Bool {
  is_total(row, "receipts") and read_figure<Money>(row.cell("value")) == amount
}

fn from_rows(stack: [Row], has_semicolons: Bool) -> Terms {
  // No sale, cost, fee or grade is left out, counted twice or given another row's figure.
  claim if succeeds { are_entries_of(result.sales, stack, "sale") }
  claim if succeeds { are_entries_of(result.costs, stack, "cost") }
  claim if succeeds { are_entries_of(result.fees, stack, "fee") }
  claim if succeeds { are_grades_of(result.grades, stack) }

  // The limits on a yield are the ones that the rows give.
  claim if succeeds {
    stack.any(row => gives_limit(row, "lowest", result.lowest_yield))
  }

  claim if succeeds {
    stack.any(row => gives_limit(row, "highest", result.highest_yield))
  }

  // No member is left out or made up, and each has the name that's given with their number.
  claim if succeeds {
    every row in stack {
      if is_kind(row, "member") {
        result.members.any(member => gives_member(row, member.number))
      }
    }
  }

  claim if succeeds {
    every member in result.members {
      stack.any(row => gives_member(row, member.number) and row.cell("name") == member.name)
    }
  }

  // No total is made up. None is left out or hidden by another either, so long as each row has a
  // line of its own, as in any file.
  claim if succeeds and result.totals.loads is some(count) {
    stack.any(row => gives_loads(row, count))
  }

  claim if succeeds and result.totals.weight is some(weight) {
    stack.any(row => gives_weight(row, weight))
  }

  claim if succeeds and result.totals.receipts is some(amount) {
    stack.any(row => gives_receipts(row, amount))
  }

  claim if succeeds and stack.all_distinct(row => row.line) {
    every row in stack {
      if is_kind(row, "total") { gives_total(row, result.totals) }
    }
  }

  var draft = Draft {}, problems = List<Problem>()
  for at, row in stack {
    invariant if problems.is_empty() { are_entries_of(draft.sales, stack[..at], "sale") }
    invariant if problems.is_empty() { are_entries_of(draft.costs, stack[..at], "cost") }
    invariant if problems.is_empty() { are_entries_of(draft.fees, stack[..at], "fee") }
    invariant if problems.is_empty() { are_grades_of(draft.grades, stack[..at]) }
    invariant if draft.lowest_yield is some(limit) {
      stack.any(each => gives_limit(each, "lowest", limit))
    }

    invariant if draft.highest_yield is some(limit) {
      stack.any(each => gives_limit(each, "highest", limit))
    }

    invariant if problems.is_empty() {
      every each in stack[..at] {
        if is_kind(each, "member") {
          read_number(each.cell("value")) is some(number) and draft.members.has(number)
        }
      }
    }

    invariant every number, name in draft.members {
      stack.any(each => gives_member(each, number) and each.cell("name") == name)
    }

    invariant if draft.totals.loads is some(count) { stack.any(each => gives_loads(each, count)) }

    invariant if draft.totals.weight is some(weight) {
      stack.any(each => gives_weight(each, weight))
    }

    invariant if draft.totals.receipts is some(amount) {
      stack.any(each => gives_receipts(each, amount))
    }

    invariant every _, line in draft.first_lines { stack[..at].any(each => each.line == line) }
    invariant if draft.totals.loads is not none {
      draft.first_lines.has(unicode.name_key("the total of loads"))
    }

    invariant if draft.totals.weight is not none {
      draft.first_lines.has(unicode.name_key("the total of kg"))
    }

    invariant if draft.totals.receipts is not none {
      draft.first_lines.has(unicode.name_key("the total of receipts"))
    }

    invariant if problems.is_empty() and stack.all_distinct(each => each.line) {
      every each in stack[..at] {
        if is_kind(each, "total") { gives_total(each, draft.totals) }
      }
    }

    draft.add(row) catch problem { problems.push(problem) }
  }

  if not problems.is_empty() { fail Held.by(:terms, problems) }
  draft.finish(has_semicolons)
}

type Kind = season | sale | cost | fee | grade | yield | member | total

type Draft {
  season: Text? = none,
  sales: List<Entry> = [],
  costs: List<Entry> = [],
  fees: List<Entry> = [],
  grades: List<Grade> = [],
  lowest_yield: Yield? = none,
  highest_yield: Yield? = none,
  members: Map<Int, Text> = Map(),
  totals: Totals = Totals {},
  first_lines: Map<Text, Int> = Map(),  // where each thing was first given
}

fn Draft.add(edit self, row: Row) {
  name = row.cell("name")
  value = row.cell("value")
  kind = Kind.from_name(row.cell("kind").lower_ascii())
    else fail row.problem("the kind must be season, sale, cost, fee, grade, yield, member or total")
  if name.is_empty() { fail row.problem("the name is blank") }

  match kind {
    :season => {
      @note_once(row, "the season")
      if not value.is_empty() { fail row.problem("the season takes a name, and no value") }
      @season = name
    }
    :sale | :cost | :fee => {
      @note_once(row, "the {kind.name} \"{name}\"")
      amount = read_amount(value)
        else fail row.problem("\"{value}\" isn't an amount from 0 to a trillion, such as 1250.50")
      edit entries = if kind == :sale { @sales } else if kind == :cost { @costs } else { @fees }
      entries.push(Entry { name, amount })
    }
    :grade => {
      @note_once(row, "the grade \"{name}\"")
      premium = read_premium(value)
        else fail row.problem("\"{value}\" isn't a premium from -100 to 1000 percent, such as 12.5")
      @grades.push(Grade { name, premium })
    }
    :yield => {
      @note_once(row, "the {name} yield")
      limit = read_yield(value)
        else fail row.problem("\"{value}\" isn't a yield above 0 and up to 100 percent")
      match name.lower_ascii() {
        "lowest" => @lowest_yield = limit
        "highest" => @highest_yield = limit
        else => fail row.problem("a yield's name must be lowest or highest")
      }
    }
    :member => {
      number = read_number(value) else fail row.problem("\"{value}\" isn't a member number")
      @note_once(row, "member {number}")
      @members[number] = name
    }
    :total => match name.lower_ascii() {
      "loads" => {
        @note_once(row, "the total of loads")
        count = read_number(value)
          else fail row.problem("\"{value}\" isn't a number of loads, such as 600")
        @totals.loads = count
      }
      "kg" => {
        @note_once(row, "the total of kg")
        weight = read_total_weight(value)
          else fail row.problem("\"{value}\" isn't a weight of 0 or more, such as 1318400.50")
        @totals.weight = weight
      }
      "receipts" => {
        @note_once(row, "the total of receipts")
        amount = read_total_amount(value)
          else fail row.problem("\"{value}\" isn't an amount of 0 or more, such as 1250.50")
        @totals.receipts = amount
      }
      else => fail row.problem("a total's name must be loads, kg or receipts")
    }
  }
}

fn read_amount(text: Str) -> Amount? { Amount.of(try read_figure<Money>(text)) }
fn read_premium(text: Str) -> Premium? { Premium.of(try read_figure<Percent>(text)) }
fn read_yield(text: Str) -> Yield? { Yield.of(try read_figure<Percent>(text)) }
fn read_total_weight(text: Str) -> TotalWeight? { TotalWeight.of(try read_figure<Kilos>(text)) }
fn read_total_amount(text: Str) -> TotalAmount? { TotalAmount.of(try read_figure<Money>(text)) }

// Refuses a second row for the same thing, which would count it twice or hide the first.
fn Draft.note_once(edit self, row: Row, what: Str) {
  first_line = @first_lines.get_or_insert(unicode.name_key(what), row.line)
  if first_line != row.line { fail row.problem("{what} is already on line {first_line}") }
}

fn Draft.finish(self, has_semicolons: Bool) -> Terms {
  season = @season else fail Held.overall(:terms, ["there's no row for the season"])
  lowest_yield =
    @lowest_yield else fail Held.overall(:terms, ["there's no row for the lowest yield"])
  highest_yield =
    @highest_yield else fail Held.overall(:terms, ["there's no row for the highest yield"])
  if lowest_yield > highest_yield {
    fail Held.overall(:terms, ["the lowest yield is above the highest"])
  }

  if @sales.is_empty() { fail Held.overall(:terms, ["there's no row for a sale"]) }
  if @grades.is_empty() { fail Held.overall(:terms, ["there's no row for a grade"]) }
  if @members.is_empty() { fail Held.overall(:terms, ["there's no row for a member"]) }

  if total_of(@sales) is none {
    fail Held.overall(:terms, ["the sales come to more than a trillion"])
  }

  if total_of(@costs) is none {
    fail Held.overall(:terms, ["the costs come to more than a trillion"])
  }

  var members = @members.map((number, name) => Member { number, name })
  members.sort_by(member => member.number)
  Terms {
    season,
    sales: @sales,
    costs: @costs,
    fees: @fees,
    grades: @grades,
    lowest_yield,
    highest_yield,
    members,
    totals: @totals,
    has_semicolons,
  }
}
