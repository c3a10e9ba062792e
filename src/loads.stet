// A load, and the yield that it's paid for. The laboratory doesn't sample every load, and one that
// it didn't takes the yield of its member's previous load. That goes by ticket number, since the
// order of the rows must never move a cent.
import ./amounts { Weight, Yield }
import ./lists { filter_map_is, permutation_filter_map }
import ./terms { Grade }

// A load as its ticket gives it. It has no yield if the ticket says "same".
pub data Weighing { ticket: Int, member: Int, weight: Weight, oil_yield: Yield?, grade: Grade }

pub data Load {
  ticket: Int,
  member: Int,
  weight: Weight,
  oil_yield: Yield,
  grade: Grade,
  yield_from: Int,  // the ticket of the load that was sampled, which may be this one
}

pub fn Load.is_sampled(self) -> Bool { @yield_from == @ticket }

// A ticket that the treasurer has set aside. It earns nothing, but its member is told why.
pub data Voided { ticket: Int, member: Int, reason: Text }

// These say what `with_yields` has to do, and share no code with it.
pub spec fn has_previous(weighing: Weighing, all: [Weighing]) -> Bool {
  all.any(other => other.member == weighing.member and other.ticket < weighing.ticket)
}

// No two loads have the same ticket number, and each has a yield or a previous load.
pub spec fn can_have_yields(all: [Weighing]) -> Bool {
  all.all_distinct(weighing => weighing.ticket)
    and all.all(weighing => weighing.oil_yield is not none or has_previous(weighing, all))
}

// The member's last sampled load, up to and including this one.
spec fn sample_for(weighing: Weighing, all: [Weighing]) -> Weighing? {
  opaque

  claim if result is some(sample) { all.has(sample) and is_sample_up_to(sample, weighing) }
  claim every other in all {
    if is_sample_up_to(other, weighing) { result is some(sample) and other.ticket <= sample.ticket }
  }

  all.filter(other => is_sample_up_to(other, weighing)).max_by(other => other.ticket)
}

spec fn is_sample_up_to(other: Weighing, weighing: Weighing) -> Bool {
  other.member == weighing.member
    and other.ticket <= weighing.ticket
    and other.oil_yield is not none
}

spec fn load_for(weighing: Weighing, all: [Weighing]) -> Load? {
  sample = try sample_for(weighing, all)
  Load {
    ticket: weighing.ticket,
    member: weighing.member,
    weight: weighing.weight,
    oil_yield: try sample.oil_yield,
    grade: weighing.grade,
    yield_from: sample.ticket,
  }
}

pub spec fn loads_for(all: [Weighing]) -> [Load] {
  opaque
  all.filter_map(weighing => load_for(weighing, all))
}

// What a load's ticket would say with its yield typed in.
pub spec fn typed_in(load: Load) -> Weighing {
  Weighing {
    ticket: load.ticket,
    member: load.member,
    weight: load.weight,
    oil_yield: load.oil_yield,
    grade: load.grade,
  }
}

data Sample { ticket: Int, oil_yield: Yield }

// Returns the loads in order of ticket number.
pub fn with_yields(take weighings: List<Weighing>) -> List<Load> {
  proved require can_have_yields(weighings)
  claim is_permutation(result, loads_for(old weighings))
  claim result.size == (old weighings).size
  claim every b, later in result {
    every a in 0..b { result[a].ticket < later.ticket }
  }

  // A yield is never made up, or taken from another member.
  claim every load in result {
    any sample in old weighings {
      sample.ticket == load.yield_from
        and sample.member == load.member
        and sample.oil_yield == load.oil_yield
    }
  }

  weighings.sort_by_int(weighing => weighing.ticket)
  spec sorted = weighings
  proof yields_ignore_order(old weighings, sorted)
  prove every b, later in sorted {
    every a in 0..b { sorted[a].ticket < later.ticket }
  }

  var loads = List<Load>(), latest = Map<Int, Sample>()
  for at, weighing in take weighings {
    invariant loads.size == at and every i in 0..at { load_for(sorted[i], sorted) == loads[i] }
    invariant every member, sample in latest {
      any each in sorted[..at] {
        each.member == member
          and each.ticket == sample.ticket
          and each.oil_yield == sample.oil_yield
      }
    }

    invariant every each in sorted[..at] {
      latest.get(each.member) is some(sample)
        and (each.oil_yield is none or each.ticket <= sample.ticket)
    }

    Weighing { ticket, member, weight, oil_yield, grade } = take weighing
    if oil_yield is some(measured) { latest[member] = Sample { ticket, oil_yield: measured } }

    // So the next line never panics.
    prove latest.has(member)
    sample = latest.get(member) else never
    prove sample_for(sorted[at], sorted) is some(found)
      and found.ticket == sample.ticket
      and found.oil_yield == sample.oil_yield
    loads.push(Load {
      ticket,
      member,
      weight,
      oil_yield: sample.oil_yield,
      grade,
      yield_from: sample.ticket,
    })
  }

  proof filter_map_is(sorted, each => load_for(each, sorted), loads)
  loads
}

pub proof fn yields_ignore_order(a: [Weighing], b: [Weighing]) {
  require is_permutation(a, b), can_have_yields(a)
  claim can_have_yields(b)
  claim is_permutation(loads_for(a), loads_for(b))

  prove every weighing in a { load_for(weighing, a) == load_for(weighing, b) }

  permutation_filter_map(a, b, weighing => load_for(weighing, b))
}

pub proof fn others_are_ignored(a: [Weighing], b: [Weighing], member: Int) {
  require can_have_yields(a)
  require is_permutation(
    a.filter(each => each.member == member),
    b.filter(each => each.member == member),
  )
  claim every load in loads_for(a) {
    if load.member == member { loads_for(b).has(load) }
  }

  prove every each in a {
    if each.member == member { b.has(each) }
  }

  prove every each in b {
    if each.member == member { a.has(each) }
  }

  prove every each in a {
    if each.member == member { load_for(each, a) == load_for(each, b) }
  }
}

pub proof fn typed_yields_are_kept(all: [Weighing]) {
  require can_have_yields(all), all.all(each => each.oil_yield is not none)
  claim loads_for(all).map(load => typed_in(load)) == all

  prove every each in all { sample_for(each, all) == each }
}

// Whether `previous` is the load just before `load`, of those that its member brought.
pub spec fn is_just_before(previous: Load, load: Load, loads: [Load]) -> Bool {
  previous.member == load.member
    and previous.ticket < load.ticket
    and not loads.any(
      other => other.member == load.member and previous.ticket < other.ticket < load.ticket
    )
}

pub proof fn previous_yield_is_taken(all: [Weighing], previous: Load, load: Load) {
  require can_have_yields(all), loads_for(all).has(previous), loads_for(all).has(load)
  require is_just_before(previous, load, loads_for(all)), load.yield_from != load.ticket
  claim load.oil_yield == previous.oil_yield and load.yield_from == previous.yield_from

  if all.first_where(each => load_for(each, all) == load) is some(own)
      and all.first_where(each => load_for(each, all) == previous) is some(before)
      and sample_for(own, all) is some(sample) {
    prove load_for(sample, all) is some(sampled)
      and loads_for(all).has(sampled)
      and sampled.ticket == sample.ticket
      and sampled.member == load.member
    prove sample_for(before, all) == sample
  }
}

// Of the member's loads that are numbered `from` or more, this one is the first.
pub spec fn is_first_from(weighing: Weighing, member: Int, from: Int, all: [Weighing]) -> Bool {
  weighing.member == member
    and from <= weighing.ticket
    and not all.any(other => other.member == member and from <= other.ticket < weighing.ticket)
}

// If a yield is carried past a number, the member's first load from there on says "same".
pub proof fn only_same_carries_a_yield(all: [Weighing], load: Load, number: Int) {
  require can_have_yields(all), loads_for(all).has(load), load.yield_from < number < load.ticket
  claim all.any(
    next => is_first_from(next, load.member, number, all)
      and next.oil_yield is none
      and loads_for(all).any(other => other.member == next.member and other.ticket == next.ticket)
  )

  if all.first_where(each => load_for(each, all) == load) is some(own)
      and sample_for(own, all) is some(sample) {
    later = all.filter(each => each.member == load.member and number <= each.ticket)
    if later.min_by(each => each.ticket) is some(next) {
      prove all.has(next) and is_first_from(next, load.member, number, all)
      prove is_sample_up_to(sample, next)
      prove load_for(next, all) is some(other)
        and loads_for(all).has(other)
        and other.member == next.member
        and other.ticket == next.ticket
    }
  }
}
