import random
import ./held { Cause, Held, Problem }
import ./payout { Payout }
import ./statement

// The tickets' columns, without the optional ones and with them.
pub const short_header = "ticket,member,kg,yield,grade\n"
pub const full_header = "ticket,member,kg,yield,grade,status,note\n"

pub table Separator | text: Str {
  comma             | ","
  semicolon         | ";"
  tab               | "\t"
  bar               | "|"
}

pub fn shuffled<T: Copy>(items: [T], seed: u32) -> List<T> {
  var mixed = copy items
  var rng = random.new(seed)
  rng.shuffle(edit mixed)
  mixed
}

pub fn line_of(row: Str, text: Str) -> Int {
  1 + (text.lines().find(row) else panic("the row is in the file"))
}

// Returns each problem that holds up `action`, after its line if it has one.
pub fn problems_of(action: fn() fails Held) -> List<Text> {
  action() catch held {
    return held.problems.map(problem => {
      if problem.line is some(line) { "{line}: {problem.message}" } else { problem.message }
    })
  }

  []
}

// Returns the cause and the message, if `action` is held up by one problem that has no line.
pub fn refusal_of<E>(action: fn() fails E | Held) -> (Cause, Text)? {
  action() catch Held(held) {
    [Problem { line: none, message }] = held.problems else return none
    return (held.cause, message)
  }

  none
}

// The problem of a member's first load, if it says same.
pub const no_previous =
  `the yield is "same", but this member has no previous load, by ticket number`

// The problem of a load that says same after this void ticket.
pub fn after_void(ticket: Int) -> Text {
  "void ticket {ticket} is between this \"same\" and its previous load, so type the yield in"
}

// Three members divide a pot of 1,000.00. The next row would be on line 13.
pub const small_terms = """
  kind,name,value
  season,Hill Mill 2026,
  sale,Bulk oil,1200.00
  cost,Milling,200.00
  grade,Extra virgin,20
  grade,Virgin,0
  grade,Spoiled,-100
  yield,lowest,8
  yield,highest,30
  member,Carla,10
  member,Ana,1
  member,Bruno,2

  """

pub fn small_payout(lines: Str, terms_text: Str = small_terms) -> Payout {
  Payout.read(terms_text, "{short_header}{lines}")
}

// Returns each member's statement, by their number.
pub fn statements_of(payout: Payout) -> Map<Int, Text> {
  var texts = Map<Int, Text>()
  statement.for_each(payout, (member, text) => { texts[member] = text })
  texts
}

// A season with several of everything. Its pot is 1,234.31.
pub fn busy_payout() -> Payout {
  terms_text = """
    {small_terms}sale,Bottles,310.55
    cost,Laboratory,80.25
    sale,Pomace,5
    cost,Postage,0.99
    """
  tickets_text = """
    {full_header}12,1,100,20,virgin,void,Weighed with the trailer
    3,1,100,20,virgin,,
    3,1,100,20,virgin,void,Entered twice
    5,2,100,20,virgin,void,Sent back
    3,1,100,20,virgin,void,Entered twice
    4,10,300,20,virgin,,
    """
  Payout.read(terms_text, tickets_text)
}

// Ana is paid 390.00 of her share, Bruno owes 90.00 after his, and Carla has only a debt.
pub fn itemized_payout(separator: Str = ",") -> Payout {
  terms_text = "{small_terms}fee,Milling,9.00".replace("1200.00", "1100.00")
  tickets_text = "{short_header}1,1,1000,20,virgin\n2,2,500,20,virgin"
  receipts_text = """
    receipt,member,kind,amount,note
    10,2,advance,200,December
    1,1,advance,400,
    2,2,oil,285.00,50 litres
    3,10,debt,25.50,From last season
    """
  Payout.read(terms_text.replace(",", separator), tickets_text, receipts_text)
}
