// The seasons that seasons.tests draws, and the files that a treasurer would type for them.
import ./helpers { full_header, shuffled, small_terms }

pub table Member | number: Int | full_name: Str {
  ana            | 1           | "Ana"
  bruno          | 2           | "Bruno"
  carla          | 10          | "Carla"
}

pub table Grade | written: Str   | percent: Int {
  extra         | "extra virgin" | 120
  virgin        | "virgin"       | 100
  spoiled       | "spoiled"      | 0
}

pub type WeightUnits = Int where 1 <= it <= 100_000_000
pub type YieldUnits = Int where 800 <= it <= 3000
pub type Cents = Int where 0 <= it <= 100_000_000_000_000

// Most generated loads use a few round figures, so that remainders often tie.
pub type Figures = small | large | exact(WeightUnits, YieldUnits)

pub data Load { member: Member, grade: Grade, figures: Figures }

// Returns hundredths of a kilo, and hundredths of a percent.
pub fn Load.hundredths(self) -> (Int, Int) {
  match @figures {
    :small => (10_000, 2000)
    :large => (20_000, 2000)
    :exact(weight, oil_yield) => (weight, oil_yield)
  }
}

pub fn two_places(units: Int) -> Text { "{units / 100}.{(units % 100).zero_pad(2)}" }

pub fn Load.line(self, ticket: Int, says_same: Bool = false) -> Text {
  (weight, oil_yield) = @hundredths()
  cell: Text = if says_same { "same" } else { two_places(oil_yield) }
  "{ticket},{@member.number},{two_places(weight)},{cell},{@grade.written}"
}

pub fn terms_with_pot(pot: Cents) -> Text {
  small_terms.replace("Milling,200.00", "Milling,0").replace("1200.00", two_places(pot))
}

// A row that the treasurer has to settle. `of` picks the good ticket that a duplicate repeats.
pub type Flaw = duplicate(of: u8) | low_yield(u8) | high_yield(u8) | smudged
pub data Doubt { load: Load, flaw: Flaw, is_void: Bool }

pub fn Doubt.line(self, unused_ticket: Int, good_tickets: Int) -> Text {
  start = "{unused_ticket},{@load.member.number}"
  match @flaw {
    :duplicate(of) => @load.line(Int(of) % good_tickets)
    :low_yield(by) => "{start},100,{two_places(799 - Int(by))},virgin"
    :high_yield(by) => "{start},100,{two_places(3001 + Int(by))},virgin"
    :smudged => "{start},1?0,20,virgin"
  }
}

// The number on the doubt that's at `at` in its list.
pub fn Doubt.ticket(self, at: Int, good_tickets: Int) -> Int {
  if @flaw is :duplicate(of) { Int(of) % good_tickets } else { good_tickets + at }
}

pub fn all_void(doubts: [Doubt]) -> List<Doubt> {
  doubts.map(doubt => Doubt { ..doubt, is_void: true })
}

pub type Loads = List<Load> where it.size > 0

// The good loads are numbered from 0, and those in `unsampled` say same. The notes have another
// separator in them, which mustn't change how the rows are split, whichever comes first.
pub fn shuffled_stack(loads: Loads, doubts: [Doubt], seed: u32, unsampled: [Int] = []) -> Text {
  var lines = List.filled_by(loads.size, ticket => {
    "{loads[ticket].line(ticket, says_same: unsampled.has(ticket))},,a;b"
  })

  for at, doubt in doubts {
    status = if doubt.is_void { "void" } else { "" }
    lines.push("{doubt.line(loads.size + at, loads.size)},{status},doubt;{at}")
  }

  "{full_header}{shuffled(lines, seed).join("\n")}"
}

// Returns the tickets that the marks fall on.
pub fn marked(loads: [Load], marks: [Bool]) -> List<Int> {
  List.filled_by(loads.size, ticket => ticket).filter(ticket => marks.get(ticket) == true)
}

pub type EntryCents = Int where 0 <= it <= 1_000_000_000_000
pub type Entries = List<EntryCents> where it.size <= 5

pub type FeeCents = Int where 0 <= it <= 5000
pub type Fees = List<FeeCents> where it.size <= 3
pub type ReceiptCents = Int where 1 <= it <= 10_000_000_000
pub type Kind = oil | advance | debt

// A receipt, whose number is its place in the season's list.
pub data Receipt { member: Member, kind: Kind, cents: ReceiptCents }

// The first sale is what covers the costs and leaves `margin` over.
pub data Season {
  margin: EntryCents,
  other_sales: Entries,
  costs: Entries,
  loads: Loads,
  marks: List<Bool>,  // for the loads that say same, if that wouldn't hold up the payout
  voided: List<Doubt>,
  has_semicolons: Bool,
  fees: Fees,
  receipts: List<Receipt>?,  // none if there's no file of receipts
}

pub fn Season.sales(self) -> List<Int> {
  first: List<Int> = [@margin + @costs.sum()]
  first + @other_sales.map(cents => Int(cents))
}

// Few generated seasons have no fees, receipts or marks, so each is also tried without them.
pub fn Season.plain(self) -> Season { Season { ..self, marks: [], fees: [], receipts: none } }

pub fn Season.terms_lines(self) -> List<Text> {
  var lines = small_terms.lines()
    .filter(line => not line.starts_with("sale") and not line.starts_with("cost"))
    .map(line => "{line}")
  for at, cents in @sales() { lines.push("sale,Lot {at},{two_places(cents)}") }
  for at, cents in @costs { lines.push("cost,Bill {at},{two_places(cents)}") }
  for at, cents in @fees { lines.push("fee,Service {at},{two_places(cents)}") }
  lines
}

pub fn shuffled_receipts(receipts: [Receipt], seed: u32) -> Text {
  lines = List.filled_by(receipts.size, at => {
    receipt = receipts[at]
    "{at},{receipt.member.number},{receipt.kind.name},{two_places(receipt.cents)},receipt;{at}"
  })

  "receipt,member,kind,amount,note\n{shuffled(lines, seed).join("\n")}"
}
