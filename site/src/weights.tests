import ./example { priorities }

test "a total is each mark times its weight, added up" {
  marks = Marks { citrus: 10, pine: 6, fruit: 8, earth: 4, cost: 3.9, supply: 5 }
  card = Scorecard(marks, priorities)
  expect card.lines.map(line => line.points) == [70, 24, 32, 12, 15.6, 15]
  expect card.total == 168.6
  expect priorities.best_possible() == 250
}
