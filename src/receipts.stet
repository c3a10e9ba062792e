// Vets the receipts for what members have already had, which is set against their shares.
import ./amounts { Money, ReceiptAmount, read_figure, read_number }
import ./rows { Held, Problem, Row }
import ./terms { Terms }
import ./tickets { read_member }

pub type Kind =
  | oil      // the price of oil taken home
  | advance  // money already paid for this season
  | debt     // what's still owed from an earlier season

pub data Receipt { number: Int, member: Int, kind: Kind, amount: ReceiptAmount, note: Text }

// Fails with the first problem of every receipt that has one.
pub fn read(text: Str, terms: Terms) -> List<Receipt> {
  vet(rows.read(text, ["receipt", "member", "kind", "amount"], optional: ["note"]), terms)
}

pub fn vet(stack: [Row], terms: Terms) -> List<Receipt> {
  members = Set.of(terms.members.map(member => member.number))
  var receipts = List<Receipt>(), problems = List<Problem>(), first_lines = Map<Int, Int>()
  for row in stack {
    {
      number = read_receipt_number(row)
      if first_lines.get(number) is some(line) {
        fail row.problem("receipt {number} is a duplicate of the one on line {line}")
      }

      first_lines[number] = row.line
      receipts.push(Receipt {
        number,
        member: read_member(row, members),
        kind: read_kind(row),
        amount: read_amount(row),
        note: row.cell("note"),
      })
    } catch problem {
      problems.push(problem)
    }
  }

  if not problems.is_empty() { fail Held.by(problems) }
  receipts
}

fn read_receipt_number(row: Row) -> Int {
  cell = row.cell("receipt")
  read_number(cell) else fail row.problem("\"{cell}\" isn't a receipt number")
}

fn read_kind(row: Row) -> Kind {
  cell = row.cell("kind")
  Kind.from_name(cell.lower_ascii())
    else fail row.problem("the kind must be oil, advance or debt, and not \"{cell}\"")
}

fn read_amount(row: Row) -> ReceiptAmount {
  cell = row.cell("amount")
  if read_figure<Money>(cell) is some(figure) and ReceiptAmount.of(figure) is some(amount) {
    return amount
  }

  fail row.problem("\"{cell}\" isn't an amount above 0 and up to a trillion, such as 1250.50")
}
