// Slips that a treasurer could make. Each test knows what she meant, and expects the program either
// to read just that or to hold up the payout.
import ./held { Held }
import ./helpers { Separator, after_void, full_header, line_of, problems_of, shuffled, small_terms }
import ./receipts
import ./terms { Terms }
import ./tickets { Tickets }

type Column = kg | yield | amount

// The other cells of a good row, each with its heading.
fn cells_beside(column: Column) -> List<(Text, Text)> {
  match column {
    :kg => [("ticket", "1"), ("member", "1"), ("yield", "20"), ("grade", "virgin"), ("status", "")]
    :yield => [("ticket", "1"), ("member", "1"), ("kg", "100"), ("grade", "virgin")]
    :amount => [("receipt", "1"), ("member", "1"), ("kind", "advance")]
  }
}

// Returns the figure that counts for a file's only row, in hundredths.
fn figure_in(text: Str, column: Column) -> Int {
  agreed = Terms.read(small_terms)
  match column {
    :kg => Tickets.read(text, agreed).loads[0].weight.units
    :yield => Tickets.read(text, agreed).loads[0].oil_yield.units
    :amount => receipts.read(text, agreed)[0].amount.units
  }
}

type Lead = Int where 8 <= it <= 29  // This would pass in any of the columns, if it stood alone.
type Digits = Int where 0 <= it <= 99
type Style = tenths | hundredths | thousands | thousands_and_cents

// Returns a figure with a comma in it, and what it means in hundredths.
fn Style.figure(self, lead: Lead, rest: Digits) -> (Text, Int) {
  match self {
    :tenths => ("{lead},{rest % 10}", lead * 100 + rest % 10 * 10)
    :hundredths => ("{lead},{rest.zero_pad(2)}", lead * 100 + rest)
    :thousands => ("{lead},{rest.zero_pad(3)}", lead * 100_000 + rest * 100)
    :thousands_and_cents => ("{lead},{rest.zero_pad(3)}.25", lead * 100_000 + rest * 100 + 25)
  }
}

test "a figure with a comma, before the note, is read whole or held up, and never read in part" (
  lead: Lead,
  rest: Digits,
  style: Style,
  is_quoted: Bool,
  seed: u32,
) {
  column = each(Column.all)
  separator = each(Separator.all).text
  (figure, meant) = style.figure(lead, rest)

  // A row that's split has the right number of cells only if it leaves off the blank note.
  is_split = separator == "," and not is_quoted
  quote = if is_quoted { `"` } else { "" }
  typed = if is_split { figure } else { "{quote}{figure}{quote}{separator}" }
  cells = shuffled(cells_beside(column) + [("{column.name}{separator}note", typed)], seed)
  text = "{cells.map(cell => cell.0).join(separator)}\n{cells.map(cell => cell.1).join(separator)}"
  counted = figure_in(text, column) catch held {
    expect lines_listed(held) == [2]
    expect is_split or style is :thousands | :thousands_and_cents
    return
  }

  expect counted == meant
}

fn lines_listed(held: Held) -> List<Int> {
  held.problems.map(problem => problem.line else panic("every problem is with a row"))
}

type MemberNumber = Int where 1 <= it <= 2

// The word "void" in any case, and whatever the treasurer goes on to write.
data Remark { capitals: [Bool; 4], ending: Ending }

table Ending | text: Str {
  bare       | ""
  past_tense | "ed"
  reason     | " - rejected"
}

fn Remark.word(self) -> Text {
  List.filled_by(4, at => (if @capitals[at] { "VOID" } else { "void" })[at..at + 1]).join("")
}

fn Remark.note(self) -> Text { "{@word()}{@ending.text}" }

// Where she writes it. An added row that also has a weight is how a duplicate is settled, so it
// can't be told from one.
type Place = own_status | own_note | added_status | added_note

test "wherever a load is marked void, in any order, it's never paid" (
  members: List<MemberNumber>,
  on_added_row: MemberNumber,
  remark: Remark,
  seed: u32,
) {
  place = each(Place.all)
  rejected = members.size
  own = "{rejected},1,100,20,virgin"
  added = "0{rejected},{on_added_row},,{each(",", "20,virgin")}"
  marked: List<Text> = match place {
    :own_status => ["{own},{remark.word()},{remark.note()}"]
    :own_note => ["{own},,{remark.note()}"]
    :added_status => ["{own},,", "{added},{remark.word()},Rejected"]
    :added_note => ["{own},,", "{added},,{remark.note()}"]
  }

  others = List.filled_by(members.size, at => "{at},{members[at]},100,20,virgin,,Not void")
  text = "{full_header}{shuffled(others + marked, seed).join("\n")}"
  vetted = Tickets.read(text, Terms.read(small_terms)) catch held {
    expect place != :own_status

    // An added row with no status is a second load, so the load's own row may be its duplicate.
    own_line = line_of(marked[0], text)
    var expected: List<Int> = [line_of(marked[marked.size - 1], text)]
    if place == :added_note and own_line > expected[0] { expected.push(own_line) }
    expect lines_listed(held) == expected
    return
  }

  expect vetted.loads.map(load => load.ticket) == List.filled_by(members.size, at => at)
}

test "a receipt that's marked void, in any order, is never deducted" (
  members: List<MemberNumber>,
  remark: Remark,
  seed: u32,
) {
  marked = "{members.size},1,{each("oil", "advance", "debt")},400,{remark.note()}"
  others = List.filled_by(members.size, at => "{at},{members[at]},advance,50,Not void")
  text = "receipt,member,kind,amount,note\n{shuffled(others + [marked], seed).join("\n")}"
  expect problems_of(() => { _ = receipts.read(text, Terms.read(small_terms)) })
    == ["{line_of(marked, text)}: the note begins with \"void\", but a note can't void anything"]
}

// What the treasurer later does with a load.
type Fate = kept | copy_voided | voided | entered_again | moved_to_carla
data Delivery { member: MemberNumber, sample: Lead?, fate: Fate }

fn Delivery.stays(self) -> Bool { @fate is :kept | :copy_voided }

test "voiding tickets never changes another load's yield, and holds up only a same that follows one" (
  later: List<Delivery>,
  seed: u32,
) {
  firsts = [1, 2].map(member => Delivery { member, sample: 8, fate: :kept })
  deliveries = firsts + later
  var lines = List<Text>(), meant = Map<Int, Int>(), in_doubt = List<(Text, Int)>()
  for ticket, delivery in deliveries {
    previous = deliveries[..ticket].find_last_where(other => other.member == delivery.member)
    meant[ticket] = delivery.sample else meant[previous else panic("a first load is sampled")]
    cell: Text = if delivery.sample is some(percent) { "{percent}" } else { "same" }
    row = "{ticket},{delivery.member},100,{cell},virgin"
    if delivery.stays() { lines.push("{row},,") }
    if delivery.fate != :kept { lines.push("{row},void,Entered by mistake") }
    if delivery.fate == :moved_to_carla { lines.push("{ticket},10,100,{meant[ticket]},virgin,,") }
    if delivery.fate == :entered_again {
      again = deliveries.size + ticket
      meant[again] = meant[ticket]
      lines.push("{again},{delivery.member},100,{meant[again]},virgin,,")
    }

    if delivery.stays() and cell == "same" and previous is some(at) and not deliveries[at].stays() {
      in_doubt.push(("{row},,", at))
    }
  }

  text = "{full_header}{shuffled(lines, seed).join("\n")}"
  listed = problems_of(() => {
    for load in Tickets.read(text, Terms.read(small_terms)).loads {
      expect load.oil_yield.units == meant[load.ticket] * 100
    }
  })

  expected = in_doubt.map(((row, void)) => (line_of(row, text), void)).sorted()
  expect listed == expected.map(((line, void)) => "{line}: {after_void(void)}")
}
