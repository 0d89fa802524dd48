// How amounts are written on the page.
import ../rules/costs { Dollars }
import ../rules/hospital { Price }

pub fn dollars(amount: Dollars) -> Text {
  cents = amount.units.abs()
  "{sign(amount.units)}${(cents / 100).with_commas()}.{(cents % 100).zero_pad(2)}"
}

pub fn whole_dollars(amount: Dollars) -> Text {
  rounded = amount.to_int(:half_up)
  "{sign(rounded)}${rounded.abs().with_commas()}"
}

fn sign(number: Int) -> Str {
  if number < 0 { "−" } else { "" }
}

// A price has two decimals, or more if it needs them.
pub fn price_digits(price: Price) -> Text {
  digits = price.text()
  digits.strip_suffix("00") else digits.strip_suffix("0") else digits
}

expect dollars(1234.5) == "$1,234.50" and dollars(-0.05) == "−$0.05"
expect whole_dollars(1234.5) == "$1,235" and whole_dollars(-0.4) == "$0"
expect [price_digits(1), price_digits(0.045), price_digits(0.0123)] == ["1.00", "0.045", "0.0123"]
