// All money is in whole dollars.

pub const max_price = 999_999

pub type Dollars = Int where 0 <= it <= max_price
pub type Price = Int where 1 <= it <= max_price
pub type Percent = Int where 1 <= it <= 100

pub fn dollars(amount: Int) -> Text { "${amount.with_commas()}" }

// Reads a price as it's written on a quote, such as "$14,250.50". Cents are dropped, since
// rounding up could promise more aid than the work costs.
pub fn read_price(text: Str) -> Price? {
  trimmed = text.trim()
  (whole, cents) = (trimmed.strip_prefix("$") else trimmed).trim().cut('.')
  if cents is some(digits) and not are_cents(digits) { return none }
  if not has_commas_in_place(whole) { return none }
  Price.of(try whole.replace(",", "").parse_digits(10))
}

fn are_cents(digits: Str) -> Bool {
  digits.size <= 2 and digits.bytes.all(byte => byte.is_digit())
}

// "1400,50" has a decimal comma, and mustn't be read as a hundred times as much.
fn has_commas_in_place(number: Str) -> Bool {
  number.split(',').list()[1..].all(group => group.size == 3)
}

expect dollars(14250) == "$14,250"

test "a price is read as people write it" {
  expect read_price(each("14250", " $14,250 ", "$ 14250", "14,250.99", "14250.")) == 14250
}

test "anything else is refused" {
  expect read_price(
    each("", "$", "0", "0.99", "-5", "+5", "14.250", "1400,50", "12k", "5.x", "1000000")
  ) is none
}

test "a price that's shown reads back" (price: Price) { expect read_price(dollars(price)) == price }
