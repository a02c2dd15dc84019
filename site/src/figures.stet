// How numbers are written on the page.
import ./hops { Dollars, Kilos }

// Zeros at the end are left off, so 2.400 is "2.4 kg".
pub fn kilos(amount: Kilos) -> Text {
  var fraction = ".{(amount.units % 1000).zero_pad(3)}"
  while fraction.ends_with("0") or fraction == "." { fraction.truncate(fraction.size - 1) }

  "{(amount.units / 1000).with_commas()}{fraction} kg"
}

pub fn dollars(sum: Dollars) -> Text {
  "${(sum.units / 100).with_commas()}.{(sum.units % 100).zero_pad(2)}"
}

expect kilos(2.4) == "2.4 kg"
expect kilos(0.005) == "0.005 kg"
expect kilos(1200) == "1,200 kg"
expect kilos(0) == "0 kg"
expect dollars(1250.05) == "$1,250.05"
