// The numbers in an estimate, and the one place where a line's amount is rounded.
import big
import system

pub type FourPlaces = Decimal(4)

// The limits keep the product of a line's three numbers inside an i128.
pub type Figure = FourPlaces where 0 <= it <= 999_999_999.9999  // a unit price or a quantity
pub type Factor = FourPlaces where 0 <= it <= 99_999_999.9999

// An amount of money, or a difference between two.
pub type Cents = i128

// The same, for a bid and its parts. Markups compound, so no fixed size would hold every bid.
pub type BigCents = big.Integer

pub fn widen(amount: Cents) -> BigCents { big.Integer.from_i128(amount) }

// A product of three numbers has twelve places, of which an amount keeps two.
const units_per_cent = 10_000_000_000

// Returns what a line comes to.
pub fn extend(times: Factor, quantity: Figure, price: Figure) -> Cents {
  // It's the nearest cent to the exact product, and half a cent rounds up.
  claim -5_000_000_000
    < result * 10_000_000_000 - times.units * quantity.units * price.units
    <= 5_000_000_000
  claim 0 <= result <= 10_000_000_000_000_000_000_000_000_000

  exact = i128(times.units) * quantity.units * price.units
  (exact + units_per_cent / 2) / units_per_cent
}

pub fn big_amount_text(amount: BigCents) -> Text {
  sign = if amount.negative { "-" } else { "" }
  digits = amount.magnitude.decimal().pad_start(3, '0')
  point = digits.size - 2
  "{sign}{digits[..point]}.{digits[point..]}".with_commas()
}

pub fn big_difference_text(difference: BigCents) -> Text {
  plus = if difference.sign() > 0 { "+" } else { "" }
  "{plus}{big_amount_text(difference)}"
}

pub fn amount_text(amount: Cents) -> Text { big_amount_text(widen(amount)) }

pub fn difference_text(difference: Cents) -> Text { big_difference_text(widen(difference)) }

pub fn quantity_text(quantity: Figure) -> Text {
  quantity.text().without_trailing_zeros().with_commas()
}

// A price shows its cents, and any further places that it uses.
pub fn price_text(price: Figure) -> Text {
  price.text().trim_suffix("0").trim_suffix("0").with_commas()
}

// Reads an amount as `amount_text` writes it, with or without its commas and cents.
pub fn read_amount(text: Str) -> BigCents? {
  plain = text.replace(",", "")
  if text != plain and text != plain.with_commas() { return none }

  (whole, fraction) = plain.cut('.')
  places = fraction else "00"
  digits = "{whole}{places.pad_end(2, '0')}"
  if whole.is_empty() or not (1 <= places.size <= 2) { return none }
  if not digits.bytes.all(byte => byte.is_digit()) { return none }

  big.Integer.parse_decimal(digits, system.no_limit)
}
