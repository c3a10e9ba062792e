// The quantities that the treasurer types in, and how they're read. All of them are exact.

pub type Money = Decimal(2)
pub type Kilos = Decimal(2)
pub type Percent = Decimal(2)

// The upper limits are far above any real season. They keep the whole-number arithmetic in range.
pub type Amount = Money where 0 <= it <= 1_000_000_000_000
pub type ReceiptAmount = Money where 0 < it <= 1_000_000_000_000
pub type Weight = Kilos where 0 < it <= 1_000_000
pub type Yield = Percent where 0 < it <= 100
pub type Premium = Percent where -100 <= it <= 1000

pub const max_cents = 100_000_000_000_000  // a trillion, which is the most that an Amount holds

// A season's totals are only compared, so they need no upper limit.
pub type TotalWeight = Kilos where it >= 0
pub type TotalAmount = Money where it >= 0

// Reads a figure with a decimal point or a decimal comma. It may have at most two places, because
// "1.250" and "1,250" mean a thousand times more in some countries than in others.
pub fn read_figure<D: Decimal>(text: Str) -> D? {
  with_point = text.replace(",", ".")
  (whole, fraction) = with_point.cut('.')
  if not is_digits(whole.strip_prefix("-") else whole.trim_prefix("+")) { return none }
  if fraction is some(places) and (places.size > 2 or not is_digits(places)) { return none }
  D.read(with_point)
}

// Reads the number of a ticket, a receipt or a member. Leading zeros don't count, so 007 is 7.
pub fn read_number(text: Str) -> Int? {
  if is_digits(text) { text.to_int() } else { none }
}

pub fn is_digits(text: Str) -> Bool {
  not text.is_empty() and text.bytes.all(byte => byte.is_digit())
}
