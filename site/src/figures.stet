// How numbers are written on the page.
import ./blending { FinePercent }
import ./hops { Dollars, Kilos, Percent, Steps }

pub fn kilos(amount: Kilos) -> Text {
  number = "{(amount.units / 1000).with_commas()}.{(amount.units % 1000).zero_pad(3)}"
  "{without_last_zeros(number)} kg"
}

pub fn dollars(sum: Dollars) -> Text {
  "${(sum.units / 100).with_commas()}.{(sum.units % 100).zero_pad(2)}"
}

// These have no commas or units, and so suit a field.
pub fn plain_kilos(amount: Kilos) -> Text { without_last_zeros("{amount}") }
pub fn plain_percent(percent: Percent) -> Text { without_last_zeros("{percent}") }

pub fn fine_percent(percent: FinePercent) -> Text { without_last_zeros("{percent}") }
pub fn steps(score: Steps) -> Text { without_last_zeros("{score}") }

// The number has to have a decimal point.
fn without_last_zeros(take number: Text) -> Text {
  while number.ends_with("0") { number.truncate(number.size - 1) }
  number.strip_suffix(".") else number
}

expect kilos(2.4) == "2.4 kg"
expect kilos(0.005) == "0.005 kg"
expect kilos(1200) == "1,200 kg"
expect kilos(0) == "0 kg"
expect dollars(1250.05) == "$1,250.05"
