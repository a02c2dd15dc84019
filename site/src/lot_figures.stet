// The four figures on a lot's label: how each is typed, and where the lot keeps it.
import ./entries { Entry }
import ./hops { Alpha, Lot, Name, Price, Stock }

// `get` and `set` are named functions, since a change to the bench can't call a view's closure.
pub data LotFigure<T> { heading: Text, entry: Entry<T>, get: fn(Lot) -> T, set: fn(edit Lot, T) }

pub const name = LotFigure<Name> {
  heading: "Name",
  entry: entries.name,
  get: get_name,
  set: set_name,
}

pub const alpha = LotFigure<Alpha> {
  heading: "Alpha acid",
  entry: entries.alpha,
  get: get_alpha,
  set: set_alpha,
}

pub const price = LotFigure<Price> {
  heading: "Price",
  entry: entries.price,
  get: get_price,
  set: set_price,
}

pub const stock = LotFigure<Stock> {
  heading: "Stock",
  entry: entries.stock,
  get: get_stock,
  set: set_stock,
}

fn get_name(lot: Lot) -> Name { lot.name }
fn get_alpha(lot: Lot) -> Alpha { lot.alpha }
fn get_price(lot: Lot) -> Price { lot.price }
fn get_stock(lot: Lot) -> Stock { lot.stock }

fn set_name(edit lot: Lot, entered: Name) { lot.name = entered }
fn set_alpha(edit lot: Lot, entered: Alpha) { lot.alpha = entered }
fn set_price(edit lot: Lot, entered: Price) { lot.price = entered }
fn set_stock(edit lot: Lot, entered: Stock) { lot.stock = entered }
