// The one failure that holds up a payout.

// What it's held up by, in the order that they're checked. The first that has a problem ends the
// run.
pub type Cause =
  | terms
  | tickets  // a row, or a total of the loads
  | receipts
  | total_of_receipts
  | points           // there are none, or too many
  | over_a_trillion  // the sales, fees and receipts together
  | pot_below_zero

// Something that the treasurer has to settle. It has no line if no one row is at fault.
pub data Problem { line: Int?, message: Text }

pub data Held { cause: Cause, problems: List<Problem> }

pub fn Held.by(cause: Cause, take problems: List<Problem>) -> Held {
  problems.sort_by(problem => problem.line else Int.max_value())
  Held { cause, problems }
}

// For problems that have no line.
pub fn Held.overall(cause: Cause, messages: [Text]) -> Held {
  Held { cause, problems: messages.map(message => Problem { line: none, message }) }
}
