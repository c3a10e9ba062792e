// A load, and the yield that it's paid for. The laboratory doesn't sample every load, and one that
// it didn't takes the yield of its member's previous load. That goes by ticket number, since the
// order of the rows must never move a cent.
import ./amounts { Weight, Yield }
import ./terms { Grade }

// A load as its ticket gives it. It has no yield if the ticket says "same".
pub data Weighing { ticket: Int, member: Int, weight: Weight, oil_yield: Yield?, grade: Grade }

pub data Load {
  ticket: Int,
  member: Int,
  weight: Weight,
  oil_yield: Yield,
  grade: Grade,
  yield_from: Int,  // the ticket of the load that was sampled, which may be this one
}

pub fn Load.is_sampled(self) -> Bool { @yield_from == @ticket }

data Sample { ticket: Int, oil_yield: Yield }

// Returns the loads in order of ticket number. Each member's first has to have a yield of its own.
pub fn with_yields(take weighings: List<Weighing>) -> List<Load> {
  weighings.sort_by_int(weighing => weighing.ticket)
  var loads = List<Load>(), latest = Map<Int, Sample>()
  for weighing in take weighings {
    Weighing { ticket, member, weight, oil_yield, grade } = take weighing
    if oil_yield is some(measured) { latest[member] = Sample { ticket, oil_yield: measured } }
    sample = latest.get(member) else never
    loads.push(Load {
      ticket,
      member,
      weight,
      oil_yield: sample.oil_yield,
      grade,
      yield_from: sample.ticket,
    })
  }

  loads
}
