// Vets the receipts for what members have already had, which is set against their shares.
import ./amounts { Money, ReceiptAmount, read_figure, read_number }
import ./held { Held, Problem }
import ./notes { check_note, has_doubtful_note }
import ./rows { Row }
import ./terms { Terms }
import ./ticket_rules { member_on }
import ./tickets { known_member }

pub type Kind =
  | oil      // the price of oil taken home
  | advance  // money already paid for this season
  | debt     // what's still owed from an earlier season

pub data Receipt { number: Int, member: Int, kind: Kind, amount: ReceiptAmount, note: Text }

pub spec fn belong_to_members(receipts: [Receipt], terms: Terms) -> Bool {
  every receipt in receipts { terms.members.any(member => member.number == receipt.member) }
}

// The amounts come to the total that the terms state, if they state one.
pub spec fn come_to_their_total(receipts: [Receipt], terms: Terms) -> Bool {
  total = terms.totals.receipts else return true
  receipts.sum(receipt => receipt.amount.units) == total.units
}

// Fails with the first problem of every receipt that has one.
pub fn read(text: Str, terms: Terms) -> List<Receipt> {
  claim if succeeds { belong_to_members(result, terms) }

  required = ["receipt", "member", "kind", "amount"]
  vet(rows.read(:receipts, text, required, optional: ["note"]), terms)
}

// The receipt that a row stands for, or none if anything on it is in doubt. This says what `vet`
// has to do. It shares nothing with it but the reading of a cell, a figure and a number, and the
// test for a split figure, so that one slip can't change both.
pub spec fn receipt_on(row: Row, terms: Terms) -> Receipt? {
  if has_doubtful_note(row) { return none }
  number = try read_number(row.cell("receipt"))
  member = try member_on(row, terms)
  kind = try kind_on(row)
  amount = try read_figure<Money>(row.cell("amount"))
  if 0 < amount <= 1_000_000_000_000 {
    Receipt { number, member, kind, amount, note: row.cell("note") }
  } else {
    none
  }
}

spec fn kind_on(row: Row) -> Kind? {
  match row.cell("kind").lower_ascii() {
    "oil" => Kind.oil
    "advance" => Kind.advance
    "debt" => Kind.debt
    else => none
  }
}

// Every row is a good receipt, and no two have the same number.
pub spec fn is_settled(stack: [Row], terms: Terms) -> Bool {
  stack.all(row => receipt_on(row, terms) is not none)
    and stack.filter_map(row => receipt_on(row, terms)).all_distinct(receipt => receipt.number)
}

pub fn vet(stack: [Row], terms: Terms) -> List<Receipt> {
  // The payout is held up if any receipt is in doubt, and not otherwise.
  claim succeeds == is_settled(stack, terms)

  // Each row becomes one receipt, with just what that row says.
  claim if succeeds { result == stack.filter_map(row => receipt_on(row, terms)) }
  claim if succeeds {
    result.size == stack.size and belong_to_members(result, terms)
  }

  members = Set.of(terms.members.map(member => member.number))
  var receipts = List<Receipt>(), problems = List<Problem>(), first_lines = Map<Int, Int>()
  for at, row in stack {
    invariant problems.is_empty() == is_settled(stack[..at], terms)
    invariant if problems.is_empty() {
      receipts.size == at and receipts == stack[..at].filter_map(each => receipt_on(each, terms))
    }

    invariant if problems.is_empty() {
      every number, _ in first_lines { receipts.any(receipt => receipt.number == number) }
    }

    invariant every receipt in receipts { first_lines.has(receipt.number) }
    invariant belong_to_members(receipts, terms)

    {
      number = read_receipt_number(row)
      if first_lines.get(number) is some(line) {
        fail row.problem("receipt {number} is a duplicate of the one on line {line}")
      }

      first_lines[number] = row.line
      receipts.push(Receipt {
        number,
        member: known_member(row, read_number(row.cell("member")), members),
        kind: read_kind(row),
        amount: read_amount(row),
        note: row.cell("note"),
      })

      check_note(row)
    } catch problem {
      problems.push(problem)
    }
  }

  if not problems.is_empty() { fail Held.by(:receipts, problems) }
  receipts
}

pub fn check_total(receipts: [Receipt], terms: Terms) {
  expected = terms.totals.receipts else return

  // It's an i128 because the receipts aren't yet known to be within a trillion together.
  cents = receipts.sum(receipt => i128(receipt.amount.units))
  if cents != expected.units {
    found = "{cents / 100}.{Int(cents % 100).zero_pad(2)}"
    fail Held.overall(:total_of_receipts, [
      "the terms expect receipts of {expected}, but they come to {found}",
    ])
  }
}

fn read_receipt_number(row: Row) -> Int {
  cell = row.cell("receipt")
  read_number(cell) else fail row.problem("\"{cell}\" isn't a receipt number")
}

fn read_kind(row: Row) -> Kind {
  cell = row.cell("kind")
  Kind.from_name(cell.lower_ascii())
    else fail row.problem("the kind must be oil, advance or debt, and not \"{cell}\"")
}

fn read_amount(row: Row) -> ReceiptAmount {
  cell = row.cell("amount")
  if read_figure<Money>(cell) is some(figure) and ReceiptAmount.of(figure) is some(amount) {
    return amount
  }

  fail row.problem("\"{cell}\" isn't an amount above 0 and up to a trillion, such as 1250.50")
}
