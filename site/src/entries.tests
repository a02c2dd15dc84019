test "a number is read as people write it" {
  expect read_alpha(" 8.25 % ") == Alpha.of(8.25)
  expect read_alpha("8,5") == Alpha.of(8.5)
  expect read_price("$32") == Price.of(32)
  expect read_stock(".5kg") == Stock.of(0.5)
  expect read_stock("0,125") == Stock.of(0.125)
}

test "anything doubtful is refused" {
  expect read_stock(each("1,500", "1,500.5", "500 g", "12 lb", "-1", ".", "", "100000.001")) is none
}

test "what a field shows reads back as the same value" (percent: Alpha, sum: Price, amount: Stock) {
  expect read_alpha(plain_percent(percent)) == percent
  expect read_price(write_price(sum)) == sum
  expect read_stock(plain_kilos(amount)) == amount
}

test "each figure's advice gives just as many decimals as it takes" {
  check_decimals(alpha)
  check_decimals(price)
  check_decimals(usual_price)
  check_decimals(stock)
  check_decimals(dose)
}

fn check_decimals<T: Copy + Owned>(entry: Entry<T>) {
  most = [1, 2, 3, 4, 5].count(digits => entry.read("1.{"1".repeat(digits)}") is not none)
  expect entry.advice.contains("up to {most} digits after a point")
}
