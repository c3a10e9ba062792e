import ./amounts { Money }
import ./held { Held }
import ./helpers { full_header, small_terms, statements_of }
import ./payout { Payout }

// Changes one byte of the terms or the tickets, or cuts the file short there.
test "a damaged file is held up or paid in full, and never panics" (
  in_terms: Bool,
  position: u16,
  new_byte: u8?,
) {
  stack = "{full_header}1,1,100.5,20,virgin,,\n1,2,5,81,virgin,void,\"Copy, bad\"\n2,10,70,9.25,extra virgin,,\n"
  var bytes = copy (if in_terms { small_terms } else { stack }).bytes
  at = Int(position) % bytes.size
  if new_byte is some(byte) { bytes[at] = byte } else { bytes.truncate(at) }
  damaged = bytes.utf8_lossy()

  terms_text = if in_terms { damaged[..] } else { small_terms }
  tickets_text = if in_terms { stack[..] } else { damaged[..] }
  result = Payout.read(terms_text, tickets_text) catch Held(held) {
    expect held.cause is :terms | :tickets | :points
    return
  }

  var paid: Money = 0
  for _, text in statements_of(result) {
    shown = text.lines()[3].trim_prefix("You are paid ").replace(",", "")
    paid += Money.read(shown) else panic("a statement's fourth line has the payout")
  }

  agreed = result.tickets.terms
  expect paid == agreed.sales.sum(sale => sale.amount) - agreed.costs.sum(cost => cost.amount)
}
