// Vets the stack of delivery tickets. A payout can only be made from a Tickets, and there's no way
// to get one while any ticket is in doubt.
part lemmas/tickets

import ./amounts { Kilos, Percent, Weight, Yield, read_figure }
import ./held { Held, Problem }
import ./loads {
  Load, Voided, Weighing, can_have_yields, has_previous, is_first_from, loads_for,
  only_same_carries_a_yield, with_yields,
}
import ./notes { check_note }
import ./register { Register, Status, is_register_of }
import ./rows { Row }
import ./terms { Grade, Terms, Totals }
import ./ticket_rules {
  agree_with, are_in_doubt, has_load_in, is_carried_past, is_load_numbered, is_settled,
  misses_its_load, numbers_on, passes_over, says_same, void_numbers_on, voided_on, weighing_on,
  weighings_on,
}

pub type Tickets {
  pub readonly terms: Terms,
  pub readonly loads: List<Load>,
  pub readonly voided: List<Voided>,
}
  // No ticket is counted twice.
  claim every b, later in @loads {
    every a in 0..b { @loads[a].ticket != later.ticket }
  }

  // No load has an impossible yield, or belongs to nobody.
  claim every load in @loads {
    @terms.lowest_yield <= load.oil_yield <= @terms.highest_yield
  }
  claim every load in @loads { @terms.members.any(member => member.number == load.member) }

  // Every void ticket has a member to tell.
  claim every each in @voided { @terms.members.any(member => member.number == each.member) }

  // Voiding a sample never hands the loads after it an earlier one's yield.
  claim every load in @loads {
    every each in @voided { not is_carried_past(load, each, @loads) }
  }

  // The loads never differ from a total that the terms state.
  claim if @terms.totals.loads is some(count) { @loads.size == count }
  claim if @terms.totals.weight is some(weight) {
    @loads.sum(load => load.weight.units) == weight.units
  }

// Fails with the first problem of every ticket that has one, or else with each total that differs.
pub fn Tickets.read(text: Str, terms: Terms) -> Tickets {
  claim if succeeds { result.terms == terms }

  required = ["ticket", "member", "kg", "yield", "grade"]
  vet(rows.read(:tickets, text, required, optional: ["status", "note"]), terms)
}

// Returns a list for each member in the terms, with their loads in order of ticket number.
pub fn Tickets.loads_by_member(self) -> List<List<Load>> {
  claim result.size == @terms.members.size and every at, member in @terms.members {
    is_permutation(result[at], @loads.filter(load => load.member == member.number))
  }

  groups = @loads.sorted_by(load => load.ticket).group_by(load => load.member)
  @terms.members.map(member => groups.get(member.number) else [])
}

// The same, for void tickets.
pub fn Tickets.voided_by_member(self) -> List<List<Voided>> {
  claim result.size == @terms.members.size and every at, member in @terms.members {
    is_permutation(result[at], @voided.filter(each => each.member == member.number))
  }

  groups = @voided.sorted_by(each => (each.ticket, each.reason[..])).group_by(each => each.member)
  @terms.members.map(member => groups.get(member.number) else [])
}

pub fn vet(stack: [Row], terms: Terms) -> Tickets {
  // The payout is held up if any ticket is in doubt or a total differs, and not otherwise.
  claim succeeds
    == (is_settled(stack, terms)
      and agree_with(loads_for(weighings_on(stack, terms)), terms.totals))

  // A doubtful ticket can't be left out to let the rest through. Only the treasurer can do that.
  claim if succeeds {
    result.terms == terms
      and result.loads.size + result.voided.size == stack.size
      and result.loads.size == stack.count(row => row.cell("status").is_empty())
  }

  // Each load and void ticket has just what its own row says, apart from the yield that "same"
  // stands for.
  claim if succeeds {
    is_permutation(result.loads, loads_for(weighings_on(stack, terms)))
  }

  claim if succeeds {
    result.voided == stack.filter_map(row => voided_on(row, terms))
  }

  (weighings, voided) = vet_rows(stack, terms)
  loads = with_yields(weighings)
  prove every load in loads {
    every each in voided { not is_carried_past(load, each, loads) }
  } by {
    no_yield_is_carried_past(stack, terms, loads, load, each)
  }

  differences = differences_from(terms.totals, loads)
  if not differences.is_empty() { fail Held.overall(:tickets, differences) }
  Tickets { terms, loads, voided }
}

// Fails with the first problem of every row that has one.
fn vet_rows(stack: [Row], terms: Terms) -> (List<Weighing>, List<Voided>) {
  claim succeeds == is_settled(stack, terms)
  claim if succeeds {
    result.0 == weighings_on(stack, terms)
      and result.1 == stack.filter_map(row => voided_on(row, terms))
  }

  claim if succeeds {
    result.0.size + result.1.size == stack.size
      and result.0.size == stack.count(row => row.cell("status").is_empty())
  }

  register = Register.of(stack)
  members = Set.of(terms.members.map(member => member.number))
  var weighings = List<Weighing>(), voided = List<Voided>(), problems = List<Problem>()
  for at in 0..stack.size {
    invariant problems.is_empty() == every done in 0..at { passes(stack, done, terms) }
    invariant if problems.is_empty() { weighings == weighings_on(stack[..at], terms) }
    invariant if problems.is_empty() {
      voided == stack[..at].filter_map(row => voided_on(row, terms))
    }

    invariant if problems.is_empty() {
      weighings.size + voided.size == at
        and weighings.size == stack[..at].count(row => row.cell("status").is_empty())
    }

    match vet_row(stack, at, register, terms, members) {
      :load(weighing) => weighings.push(weighing)
      :void(void) => voided.push(void)
    } catch problem {
      problems.push(problem)
    }
  }

  proof settled_if_every_row_passes(stack, terms)
  if not problems.is_empty() { fail Held.by(:tickets, problems) }
  (weighings, voided)
}

type Ticket = load(Weighing) | void(Voided)

// These are all the checks that a row gets. It fails with the first that finds a problem, so their
// order decides which one the treasurer is shown.
fn vet_row(stack: [Row], at: Int, register: Register, terms: Terms, members: Set<Int>) -> Ticket {
  proved require 0 <= at < stack.size, is_register_of(register, stack), are_members(members, terms)
  claim succeeds == passes(stack, at, terms)
  claim if succeeds { is_ticket_on(result, stack[at], terms) }

  row = stack[at]
  stub = register.stubs[at]
  ticket = stub.ticket else fail row.problem("\"{row.cell("ticket")}\" isn't a ticket number")

  if stub.status is not :load {
    member = known_member(row, stub.member, members)
    reason = read_reason(row, stub.status)
    check_no_load_is_missed(stack, at, ticket, register)
    return :void(Voided { ticket, member, reason })
  }

  check_not_duplicate(stack, at, ticket, register)
  member = known_member(row, stub.member, members)
  proof register_answers_for_same(stack, register, row, member, ticket)
  weight = read_weight(row)
  oil_yield = read_yield(row, terms)
  if oil_yield is none { check_previous_load(row, member, ticket, register) }
  grade = read_grade(row, terms)
  check_note(row)
  if oil_yield is none { check_no_void_between(row, member, ticket, register) }
  :load(Weighing { ticket, member, weight, oil_yield, grade })
}

// A void sets aside only its own row. One with a weight is a copy of the load, which is how a
// duplicate is settled, but one without was meant to stop the load.
fn check_no_load_is_missed(stack: [Row], at: Int, ticket: Int, register: Register) {
  row = stack[at]
  if row.cell("kg").is_empty() and register.first_loads.get(ticket) is some(first) {
    line = stack[first].line
    fail row.problem("ticket {ticket} still counts on line {line}, as this voids only its own row")
  }
}

fn check_not_duplicate(stack: [Row], at: Int, ticket: Int, register: Register) {
  if register.first_loads.get(ticket) is some(first) and first != at {
    fail stack[at].problem("ticket {ticket} is a duplicate of the one on line {stack[first].line}")
  }
}

// A member's first load can't say "same".
fn check_previous_load(row: Row, member: Int, ticket: Int, register: Register) {
  claim fails == (register.loads.before(member, ticket) is none)

  if register.loads.before(member, ticket) is none {
    cell = row.cell("yield")
    fail row.problem(
      "the yield is \"{cell}\", but this member has no previous load, by ticket number"
    )
  }
}

// A void ticket between a "same" and its previous load may have been the sample that was meant.
fn check_no_void_between(row: Row, member: Int, ticket: Int, register: Register) {
  claim fails == has_void_between(register, member, ticket)

  if register.voids.before(member, ticket) is some(void)
      and register.loads.before(member, ticket) is some(previous)
      and previous < void {
    fail row.problem(
      "void ticket {void} is between this \"same\" and its previous load, so type the yield in"
    )
  }
}

// `number` is what the row's member cell reads as.
pub fn known_member(row: Row, number: Int?, members: Set<Int>) -> Int {
  if number is some(member) and members.has(member) { return member }
  fail row.problem("\"{row.cell("member")}\" isn't the number of a member in the terms")
}

// It takes the word "void" and a note, so that a stray cell can't cost a member a load.
fn read_reason(row: Row, status: Status) -> Text {
  if status is not :void {
    fail row.problem("the status must be void or blank, and not \"{row.cell("status")}\"")
  }

  if row.cell("note").is_empty() { fail row.problem("a void ticket needs a note that says why") }
  row.cell("note")
}

fn read_weight(row: Row) -> Weight {
  cell = row.cell("kg")
  weight =
    read_figure<Kilos>(cell) else fail row.problem("\"{cell}\" isn't a weight, such as 1250.5")
  Weight.of(weight) else fail row.problem("a weight of {cell} kg is impossible")
}

// Returns none for "same".
fn read_yield(row: Row, terms: Terms) -> Yield? {
  cell = row.cell("yield")
  if cell.equals_no_case_ascii("same") { return none }
  percent =
    read_figure<Percent>(cell) else fail row.problem("\"{cell}\" isn't a yield, such as 18.5")
  if terms.lowest_yield <= percent <= terms.highest_yield { return percent }
  allowed = "{terms.lowest_yield}% to {terms.highest_yield}%"
  fail row.problem("a yield of {cell}% is impossible, as the terms allow {allowed}")
}

fn read_grade(row: Row, terms: Terms) -> Grade {
  cell = row.cell("grade")
  terms.grade_named(cell) else fail row.problem("\"{cell}\" isn't a grade in the terms")
}

fn differences_from(totals: Totals, loads: [Load]) -> List<Text> {
  var messages = List<Text>()
  if totals.loads is some(expected) and expected != loads.size {
    noun = if expected == 1 { "load" } else { "loads" }
    messages.push("the terms expect {expected} {noun}, but the tickets have {loads.size}")
  }

  if totals.weight is some(expected) {
    weight = loads.sum(load => load.weight)
    if weight != expected {
      messages.push("the terms expect {expected} kg, but the tickets have {weight}")
    }
  }

  messages
}
