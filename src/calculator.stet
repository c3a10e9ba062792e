// Has Python's decimal module do the multiplication and division. calculator.py answers the port,
// in a sandbox with no files and no network. It's given no names, and its answer isn't trusted.
import glue
import tasks
import ./amounts { Kilos, Money, Percent }
import ./shares { Share }

pub data Delivery { weight: Kilos, oil_yield: Percent, premium: Percent }

pub port Calculator {
  // Returns a share of the pot for each member's deliveries, cut off at its last place.
  work_out_shares(pot: Money, members: [List<Delivery>]) readonly within 10m
    -> ok(List<Share>) | failed(glue.LibraryError)
}

// A crash of Python's process is a panic here, so the call gets a task of its own.
pub fn ask_for_shares(pot: Money, members: [List<Delivery>]) -> List<Share> {
  answer = tasks.isolated(() => Calculator.work_out_shares(pot, members)) catch _ {
    fail NoAnswer {}
  }

  match take answer {
    :ok(proposed) => proposed
    :failed(exception) => fail exception
    :timed_out | :canceled | :malformed => fail NoAnswer {}
  }
}
