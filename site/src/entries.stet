// How each kind of entry is read from what's typed, and written back into its field.
import unicode
import ./figures { plain_kilos, plain_percent }
import ./hops {
  Alpha, BatchesWanted, Dollars, Dose, Kilos, Name, Percent, Price, Stock, UsualPrice,
}

// If what's typed can't be read, a warning calls it by `figure`, and gives the `advice`.
pub data Entry<T> {
  figure: Text,
  unit: Text?,
  advice: Text,
  read: fn(Str) -> T?,
  write: fn(T) -> Text,
}

pub const name = Entry<Name> {
  figure: "name",
  unit: none,
  advice: "Give the hop a name.",
  read: read_name,
  write: write_name,
}

pub const alpha = Entry<Alpha> {
  figure: "alpha acid",
  unit: "%",
  advice: "Write a percentage from 0.1 to 100, with up to 2 digits after a point.",
  read: read_alpha,
  write: plain_percent,
}

pub const price = Entry<Price> {
  figure: "price",
  unit: "$/kg",
  advice: "Write a price from 0 to 10000, with up to 2 digits after a point.",
  read: read_price,
  write: write_price,
}

pub const usual_price = Entry<UsualPrice> {
  figure: "price",
  unit: "$/kg",
  advice: "Write a price from 0.01 to 10000, with up to 2 digits after a point.",
  read: read_usual_price,
  write: write_price,
}

pub const stock = Entry<Stock> {
  figure: "stock",
  unit: "kg",
  advice: "Write an amount from 0 to 100000, with up to 3 digits after a point.",
  read: read_stock,
  write: plain_kilos,
}

pub const dose = Entry<Dose> {
  figure: "amount for one batch",
  unit: "kg",
  advice: "Write an amount from 0.001 to 500, with up to 3 digits after a point.",
  read: read_dose,
  write: plain_kilos,
}

pub const batches = Entry<BatchesWanted> {
  figure: "batches wanted",
  unit: "wanted",
  advice: "Write a whole number from 1 to 999.",
  read: read_batches,
  write: write_count,
}

fn read_name(typed: Str) -> Name? { Name.of(unicode.trim(typed)) }
fn read_alpha(typed: Str) -> Alpha? { Alpha.of(try Percent.read(bare(typed, "%"))) }
fn read_price(typed: Str) -> Price? { Price.of(try Dollars.read(bare(typed, "$"))) }
fn read_usual_price(typed: Str) -> UsualPrice? { UsualPrice.of(try read_price(typed)) }
fn read_stock(typed: Str) -> Stock? { Stock.of(try Kilos.read(bare(typed, "kg"))) }
fn read_dose(typed: Str) -> Dose? { Dose.of(try read_stock(typed)) }
fn read_batches(typed: Str) -> BatchesWanted? { BatchesWanted.of(try typed.trim().to_int()) }

fn write_name(text: Name) -> Text { text }
fn write_price(sum: Dollars) -> Text { "{sum}" }
fn write_count(count: Int) -> Text { "{count}" }

// Takes off a unit that's typed with the number, and allows for ".5" and a decimal comma. A comma
// before three digits is left to be refused, since "1,500" could be either of two numbers.
fn bare(typed: Str, unit: Str) -> Text {
  trimmed = typed.trim()
  number = (trimmed.strip_prefix(unit) else trimmed.strip_suffix(unit) else trimmed).trim()
  has_decimal_comma =
    number.cut(',') is (_, some(fraction)) and (fraction.size < 3 or number.starts_with("0,"))
  pointed = if has_decimal_comma { number.replace(",", ".") } else { Text(number) }
  if pointed.starts_with(".") and pointed != "." { "0{pointed}" } else { pointed }
}
