// Has Python's decimal module do the multiplication and division. calculator.py answers the port,
// in a sandbox with no files and no network. It's given no names, and its answer isn't trusted.
import ./amounts { Kilos, Money, Percent }
import ./shares { Share }

pub data Delivery { weight: Kilos, oil_yield: Percent, premium: Percent }

pub port Calculator {
  // Returns a share of the pot for each member's deliveries, cut off at its last place.
  work_out_shares(pot: Money, members: [List<Delivery>]) readonly within 10m -> List<Share>
}
