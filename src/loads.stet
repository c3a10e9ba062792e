// A load, and the yield that it's paid for. The laboratory doesn't sample every load, and one that
// it didn't takes the yield of its member's previous load. That goes by ticket number, since the
// order of the rows must never move a cent.
import ./amounts { Weight, Yield }
import ./terms { Grade }

// A load as its ticket gives it. It has no yield if the ticket says "same".
pub data Weighing { ticket: Int, member: Int, weight: Weight, oil_yield: Yield?, grade: Grade }

pub data Load {
  ticket: Int,
  member: Int,
  weight: Weight,
  oil_yield: Yield,
  grade: Grade,
  yield_from: Int,  // the ticket of the load that was sampled, which may be this one
}

pub fn Load.is_sampled(self) -> Bool { @yield_from == @ticket }

// These say what `with_yields` has to do, and share no code with it.
pub spec fn has_previous(weighing: Weighing, all: [Weighing]) -> Bool {
  all.any(other => other.member == weighing.member and other.ticket < weighing.ticket)
}

// No two loads have the same ticket number, and each has a yield or a previous load.
pub spec fn can_have_yields(all: [Weighing]) -> Bool {
  all.all_distinct(weighing => weighing.ticket)
    and all.all(weighing => weighing.oil_yield is not none or has_previous(weighing, all))
}

// The member's last sampled load, up to and including this one.
spec fn sample_for(weighing: Weighing, all: [Weighing]) -> Weighing? {
  all
    .filter(other => other.member == weighing.member and other.ticket <= weighing.ticket)
    .filter(other => other.oil_yield is not none)
    .max_by(other => other.ticket)
}

spec fn load_for(weighing: Weighing, all: [Weighing]) -> Load? {
  sample = try sample_for(weighing, all)
  Load {
    ticket: weighing.ticket,
    member: weighing.member,
    weight: weighing.weight,
    oil_yield: try sample.oil_yield,
    grade: weighing.grade,
    yield_from: sample.ticket,
  }
}

pub spec fn loads_for(all: [Weighing]) -> [Load] {
  all.filter_map(weighing => load_for(weighing, all))
}

data Sample { ticket: Int, oil_yield: Yield }

// Returns the loads in order of ticket number.
pub fn with_yields(take weighings: List<Weighing>) -> List<Load> {
  proved require can_have_yields(weighings)
  claim is_permutation(result, loads_for(old weighings))

  weighings.sort_by_int(weighing => weighing.ticket)
  var loads = List<Load>(), latest = Map<Int, Sample>()
  for weighing in take weighings {
    Weighing { ticket, member, weight, oil_yield, grade } = take weighing
    if oil_yield is some(measured) { latest[member] = Sample { ticket, oil_yield: measured } }
    sample = latest.get(member) else never
    loads.push(Load {
      ticket,
      member,
      weight,
      oil_yield: sample.oil_yield,
      grade,
      yield_from: sample.ticket,
    })
  }

  loads
}
