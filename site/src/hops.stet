// What the brewer writes down about each hop. The limits are far beyond any real brewery's figures,
// and keep the arithmetic exact.

pub type Percent = Decimal(2)
pub type Dollars = Decimal(2)

// Three places make the smallest unit one gram.
pub type Kilos = Decimal(3)

pub type Name = Text where not it.is_blank()
pub type Alpha = Percent where 0.1 <= it <= 100
pub type Price = Dollars where 0 <= it <= 10_000
pub type Stock = Kilos where 0 <= it <= 100_000
pub type Dose = Kilos where 0.001 <= it <= 500
pub type BatchesWanted = Int where 1 <= it <= 999

// A lot may be a gift, but the original needs a price, since every cost is judged against it.
pub type UsualPrice = Dollars where 0.01 <= it <= 10_000

pub const max_score = 5

pub type Score = Int where 0 <= it <= max_score

// How strong a note is. A blend's may fall between two scores.
pub type Steps = Decimal(1)
pub type Intensity = Steps where 0 <= it <= 5

pub table Note | label: Str {
  citrus       | "Citrus"
  pine         | "Pine"
  fruit        | "Fruit"
  earth        | "Earthiness"
}

pub data Aroma { citrus: Score, pine: Score, fruit: Score, earth: Score }

pub fn Aroma.score(self, note: Note) -> Score {
  match note {
    :citrus => @citrus
    :pine => @pine
    :fruit => @fruit
    :earth => @earth
  }
}

pub fn Aroma.set_score(edit self, note: Note, score: Score) {
  claim @score(note) == score
  claim every other: Note { other == note or @score(other) == (old self).score(other) }

  match note {
    :citrus => @citrus = score
    :pine => @pine = score
    :fruit => @fruit = score
    :earth => @earth = score
  }
}

// The hop that has run out. `dose` is how much of it went into one batch, and `batches_wanted` is
// how many have to be brewed before it's back. Prices are for a kilogram.
pub data Original {
  name: Name,
  alpha: Alpha,
  price: UsualPrice,
  dose: Dose,
  batches_wanted: BatchesWanted,
  aroma: Aroma,
}

// A hop that might stand in for the original.
pub data Lot { name: Name, alpha: Alpha, price: Price, stock: Stock, aroma: Aroma }

// Columns are lettered, so that one is never taken for a weight or a score. After Z comes AA.
pub fn letter(position: Size) -> Text {
  last = Char(u8(65 + position % 26))
  if position < 26 { "{last}" } else { "{letter(position / 26 - 1)}{last}" }
}

expect [0, 25, 26, 52].map(position => letter(position)) == ["A", "Z", "AA", "BA"]
