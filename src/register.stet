// Reads each ticket's status and numbers, once, so that a row can be checked against the others
// wherever they are in the file. A row with a problem of its own counts here too, so that its
// problem isn't listed again on another's line.
import ./amounts { read_number }
import ./rows { Row }
import ./ticket_rules { is_load_numbered, is_set_aside, numbers_on, void_numbers_on }

pub type Status = load | void | unknown

// What a row stands for, and whose it is. A number is none if it can't be read.
pub data Stub { status: Status, ticket: Int?, member: Int? }

fn Stub.of(row: Row) -> Stub {
  claim is_stub_of(result, row)

  cell = row.cell("status")
  status: Status = if cell.is_empty() {
    :load
  } else if cell.equals_no_case_ascii("void") {
    :void
  } else {
    :unknown
  }

  Stub { status, ticket: read_number(row.cell("ticket")), member: read_number(row.cell("member")) }
}

// Each member's ticket numbers, from the lowest.
pub type TicketNumbers { by_member: Map<Int, List<Int>> }
  claim every _, tickets in @by_member { tickets.is_sorted() }

pub spec fn TicketNumbers.has(self, member: Int, ticket: Int) -> Bool {
  is_listed(@by_member, member, ticket)
}

spec fn is_listed(by_member: Map<Int, List<Int>>, member: Int, ticket: Int) -> Bool {
  by_member.get(member) is some(tickets) and tickets.has(ticket)
}

fn TicketNumbers.of(stubs: [Stub], status: Status) -> TicketNumbers {
  claim every member: Int {
    every ticket: Int {
      result.has(member, ticket) == stubs.has(Stub { status, ticket, member })
    }
  }

  var by_member = Map<Int, List<Int>>()
  for at, stub in stubs {
    invariant every member: Int {
      every ticket: Int {
        is_listed(by_member, member, ticket) == stubs[..at].has(Stub { status, ticket, member })
      }
    }

    if stub.status == status and stub.member is some(member) and stub.ticket is some(ticket) {
      by_member.get_or_insert(member, []).push(ticket)
    }
  }

  for _, edit tickets in by_member { tickets.sort() }
  TicketNumbers { by_member }
}

// Returns the member's next lower ticket number.
pub fn TicketNumbers.before(self, member: Int, ticket: Int) -> Int? {
  claim if result is some(found) { found < ticket and @has(member, found) }
  claim every number: Int {
    if @has(member, number) and number < ticket { result is some(found) and number <= found }
  }

  tickets = try @by_member.get(member)
  tickets[..tickets.partition_point(number => number < ticket)].last()
}

pub data Register {
  stubs: List<Stub>,           // one for each row
  first_loads: Map<Int, Int>,  // for each ticket number, the position of the first load that has it
  loads: TicketNumbers,
  voids: TicketNumbers,
}

pub fn Register.of(stack: [Row]) -> Register {
  claim is_register_of(result, stack)

  stubs = stack.map(row => Stub.of(row))
  Register {
    stubs,
    first_loads: first_loads_among(stubs),
    loads: TicketNumbers.of(stubs, :load),
    voids: TicketNumbers.of(stubs, :void),
  }
}

fn first_loads_among(stubs: [Stub]) -> Map<Int, Int> {
  claim every ticket: Int {
    result.get(ticket) == stubs.find_where(stub => stub.status == :load and stub.ticket == ticket)
  }

  var firsts = Map<Int, Int>()
  for at, stub in stubs {
    if stub.status is :load and stub.ticket is some(ticket) { _ = firsts.get_or_insert(ticket, at) }
  }

  firsts
}

pub spec fn is_register_of(register: Register, stack: [Row]) -> Bool {
  register.stubs.size == stack.size
    and (every at, row in stack { is_stub_of(register.stubs[at], row) })
    and (every ticket: Int {
      register.first_loads.get(ticket) == stack.find_where(row => is_load_numbered(row, ticket))
    })
    and (every member: Int {
      every ticket: Int {
        register.loads.has(member, ticket) == stack.any(row => numbers_on(row) == (member, ticket))
          and register.voids.has(member, ticket)
            == stack.any(row => void_numbers_on(row) == (member, ticket))
      }
    })
}

spec fn is_stub_of(stub: Stub, row: Row) -> Bool {
  (stub.status != :load) == is_set_aside(row)
    and (stub.status == :void) == row.cell("status").equals_no_case_ascii("void")
    and stub.ticket == read_number(row.cell("ticket"))
    and stub.member == read_number(row.cell("member"))
}
