// Vets the stack of delivery tickets. A payout can only be made from a Tickets, and there's no way
// to get one while any ticket is in doubt.
part lemmas/tickets

import ./amounts { Kilos, Percent, Weight, Yield, read_figure, read_number }
import ./loads {
  Load, Voided, Weighing, can_have_yields, has_previous, is_first_from, loads_for,
  only_same_carries_a_yield, with_yields,
}
import ./notes { check_note }
import ./rows { Held, Problem, Row }
import ./terms { Grade, Terms, Totals }
import ./ticket_rules {
  agree_with, are_in_doubt, has_load_in, is_carried_past, is_load_numbered, is_settled, numbers_on,
  passes_over, says_same, void_numbers_on, voided_on, weighing_on, weighings_on,
}
import ./voids

pub type Tickets {
  pub readonly terms: Terms,
  pub readonly loads: List<Load>,
  pub readonly voided: List<Voided>,
}
  // No ticket is counted twice.
  claim every b, later in @loads {
    every a in 0..b { @loads[a].ticket != later.ticket }
  }

  // No load has an impossible yield, or belongs to nobody.
  claim every load in @loads {
    @terms.lowest_yield <= load.oil_yield <= @terms.highest_yield
  }
  claim every load in @loads { @terms.members.any(member => member.number == load.member) }

  // Every void ticket has a member to tell.
  claim every each in @voided { @terms.members.any(member => member.number == each.member) }

  // Voiding a sample never hands the loads after it an earlier one's yield.
  claim every load in @loads {
    every each in @voided { not is_carried_past(load, each, @loads) }
  }

  // The loads never differ from a total that the terms state.
  claim if @terms.totals.loads is some(count) { @loads.size == count }
  claim if @terms.totals.weight is some(weight) {
    @loads.sum(load => load.weight.units) == weight.units
  }

// Fails with the first problem of every ticket that has one, or else with each total that differs.
pub fn Tickets.read(text: Str, terms: Terms) -> Tickets {
  claim if succeeds { result.terms == terms }

  vet(
    rows.read(text, ["ticket", "member", "kg", "yield", "grade"], optional: ["status", "note"]),
    terms,
  )
}

// Returns a list for each member in the terms, with their loads in order of ticket number.
pub fn Tickets.loads_by_member(self) -> List<List<Load>> {
  claim result.size == @terms.members.size and every at, member in @terms.members {
    is_permutation(result[at], @loads.filter(load => load.member == member.number))
  }

  groups = @loads.sorted_by(load => load.ticket).group_by(load => load.member)
  @terms.members.map(member => groups.get(member.number) else [])
}

// The same, for void tickets.
pub fn Tickets.voided_by_member(self) -> List<List<Voided>> {
  claim result.size == @terms.members.size and every at, member in @terms.members {
    is_permutation(result[at], @voided.filter(each => each.member == member.number))
  }

  groups = @voided.sorted_by(each => (each.ticket, each.reason[..])).group_by(each => each.member)
  @terms.members.map(member => groups.get(member.number) else [])
}

pub fn vet(stack: [Row], terms: Terms) -> Tickets {
  // The payout is held up if any ticket is in doubt or a total differs, and not otherwise.
  claim succeeds
    == (is_settled(stack, terms)
      and agree_with(loads_for(weighings_on(stack, terms)), terms.totals))

  // A doubtful ticket can't be left out to let the rest through. Only the treasurer can do that.
  claim if succeeds {
    result.terms == terms
      and result.loads.size + result.voided.size == stack.size
      and result.loads.size == stack.count(row => row.cell("status").is_empty())
  }

  // Each load and void ticket has just what its own row says, apart from the yield that "same"
  // stands for.
  claim if succeeds {
    is_permutation(result.loads, loads_for(weighings_on(stack, terms)))
  }

  claim if succeeds {
    result.voided == stack.filter_map(row => voided_on(row, terms))
  }

  members = Set.of(terms.members.map(member => member.number))
  first_tickets = first_tickets_by_member(stack)
  var weighings = List<Weighing>(), voided = List<Voided>()
  var problems = List<Problem>(), first_lines = Map<Int, Int>()
  for at, row in stack {
    invariant problems.is_empty() == is_clear(stack[..at], terms, first_tickets)
    invariant if problems.is_empty() {
      every ticket, _ in first_lines { weighings.any(each => each.ticket == ticket) }
    }

    invariant if problems.is_empty() { weighings == weighings_on(stack[..at], terms) }

    invariant if problems.is_empty() {
      voided == stack[..at].filter_map(each => voided_on(each, terms))
    }

    invariant every ticket: Int {
      first_lines.has(ticket) == stack[..at].any(each => is_load_numbered(each, ticket))
    }

    // This keeps the proof that no row is left out quick.
    invariant if problems.is_empty() {
      weighings.size + voided.size == at
        and weighings.size == stack[..at].count(each => each.cell("status").is_empty())
    }

    // These keep the proof that no ticket is counted twice quick.
    invariant every each in weighings { first_lines.has(each.ticket) }
    invariant every b, later in weighings {
      every a in 0..b { weighings[a].ticket != later.ticket }
    }

    {
      ticket = read_ticket_number(row)
      if not row.cell("status").is_empty() {
        voided.push(Voided { ticket, member: read_member(row, members), reason: read_reason(row) })
        continue
      }

      if first_lines.get(ticket) is some(line) {
        fail row.problem("ticket {ticket} is a duplicate of the one on line {line}")
      }

      first_lines[ticket] = row.line
      member = read_member(row, members)
      weighings.push(Weighing {
        ticket,
        member,
        weight: read_weight(row),
        oil_yield: read_yield(row, terms, is_first: first_tickets.get(member) == ticket),
        grade: read_grade(row, terms),
      })

      check_note(row)
    } catch problem {
      problems.push(problem)
    }
  }

  proof clear_is_settled(stack, terms, first_tickets)
  problems.append(voids.doubts(stack, first_lines))
  if not problems.is_empty() { fail Held.by(problems).first_on_each_line() }

  loads = with_yields(weighings)
  prove every load in loads {
    every each in voided { not is_carried_past(load, each, loads) }
  } by {
    no_yield_is_carried_past(stack, terms, loads, load, each)
  }

  differences = differences_from(terms.totals, loads)
  if not differences.is_empty() { fail Held.by(differences) }
  Tickets { terms, loads, voided }
}

// Returns the number of each member's first load. One that has a problem of its own counts too, so
// that the "same" after it isn't listed as another.
fn first_tickets_by_member(stack: [Row]) -> Map<Int, Int> {
  claim are_first_tickets(result, stack)

  var firsts = Map<Int, Int>()
  for at, row in stack {
    invariant are_first_tickets(firsts, stack[..at])

    if not row.cell("status").is_empty() { continue }
    ticket = read_number(row.cell("ticket")) else continue
    member = read_number(row.cell("member")) else continue
    firsts[member] = min(ticket, firsts.get(member) else ticket)
  }

  firsts
}

spec fn are_first_tickets(firsts: Map<Int, Int>, stack: [Row]) -> Bool {
  (every member, first in firsts { stack.any(row => numbers_on(row) == (member, first)) })
    and (every row in stack {
      if numbers_on(row) is some((member, ticket)) {
        firsts.get(member) is some(first) and first <= ticket
      }
    })
}

fn differences_from(totals: Totals, loads: [Load]) -> List<Problem> {
  var messages = List<Text>()
  if totals.loads is some(expected) and expected != loads.size {
    noun = if expected == 1 { "load" } else { "loads" }
    messages.push("the terms expect {expected} {noun}, but the tickets have {loads.size}")
  }

  if totals.weight is some(expected) {
    weight = loads.sum(load => load.weight)
    if weight != expected {
      messages.push("the terms expect {expected} kg, but the tickets have {weight}")
    }
  }

  messages.map(message => Problem { line: none, message })
}

fn read_ticket_number(row: Row) -> Int {
  cell = row.cell("ticket")
  read_number(cell) else fail row.problem("\"{cell}\" isn't a ticket number")
}

pub fn read_member(row: Row, members: Set<Int>) -> Int {
  cell = row.cell("member")
  if read_number(cell) is some(number) and members.has(number) { return number }
  fail row.problem("\"{cell}\" isn't the number of a member in the terms")
}

// It takes the word "void" and a note, so that a stray cell can't cost a member a load.
fn read_reason(row: Row) -> Text {
  status = row.cell("status")
  if status.lower_ascii() != "void" {
    fail row.problem("the status must be void or blank, and not \"{status}\"")
  }

  if row.cell("note").is_empty() { fail row.problem("a void ticket needs a note that says why") }
  row.cell("note")
}

fn read_weight(row: Row) -> Weight {
  cell = row.cell("kg")
  weight =
    read_figure<Kilos>(cell) else fail row.problem("\"{cell}\" isn't a weight, such as 1250.5")
  Weight.of(weight) else fail row.problem("a weight of {cell} kg is impossible")
}

// Returns none for "same", which a member's first load can't say.
fn read_yield(row: Row, terms: Terms, is_first: Bool) -> Yield? {
  cell = row.cell("yield")
  if cell.equals_no_case_ascii("same") {
    if not is_first { return none }
    fail row.problem(
      "the yield is \"{cell}\", but this member has no previous load, by ticket number"
    )
  }

  percent =
    read_figure<Percent>(cell) else fail row.problem("\"{cell}\" isn't a yield, such as 18.5")
  if terms.lowest_yield <= percent <= terms.highest_yield { return percent }
  allowed = "{terms.lowest_yield}% to {terms.highest_yield}%"
  fail row.problem("a yield of {cell}% is impossible, as the terms allow {allowed}")
}

fn read_grade(row: Row, terms: Terms) -> Grade {
  cell = row.cell("grade")
  terms.grade_named(cell) else fail row.problem("\"{cell}\" isn't a grade in the terms")
}
