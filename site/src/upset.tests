import ./candidates { unblended }
import ./example { larkhill_gold, priorities }

const even = Marks { citrus: 6, pine: 6, fruit: 6, earth: 6, cost: 6, supply: 6 }

fn contenders_with(all_marks: [Marks]) -> List<Contender> {
  List.filled_by(all_marks.size, position => Contender { position, marks: all_marks[position] })
}

test "in the example, two notches off pine change the winner" {
  contenders = contest.find_contenders(larkhill_gold, unblended(example.lots))
  expect smallest_upset(contenders, priorities) == priorities.moved(:pine, 2)
}

test "the nearest upset needn't come from the runner-up" {
  runner_up = Marks { ..even, cost: 5.9 }
  outsider = Marks { ..even, citrus: 4, supply: 10 }
  expect smallest_upset(contenders_with([even, runner_up, outsider]), priorities)
    == priorities.moved(:supply, 4)
}

test "one slider is preferred to two that move as far" {
  // The challenger is 7 points behind. Pine gains it 6 and then is at zero, and cost gains 4 a
  // notch.
  start = Weights { citrus: 0, pine: 1, fruit: 0, earth: 0, cost: 0, supply: 1 }
  challenger = Marks { ..even, pine: 0, cost: 10, supply: 5 }
  expect smallest_upset(contenders_with([even, challenger]), start) == start.moved(:cost, 2)
}

test "one notch breaks a tie" {
  level = Marks { ..even, pine: 8, fruit: 4 }
  found = smallest_upset(contenders_with([even, level]), priorities) else panic("there's no upset")
  expect priorities.notches_to(found) == 1
}

test "there's no upset without a rival that's better at something" {
  expect smallest_upset([], priorities) is none
  expect smallest_upset(contenders_with([even]), priorities) is none
  expect smallest_upset(contenders_with([even, even]), priorities) is none
  expect smallest_upset(contenders_with([even, Marks { ..even, cost: 1 }]), priorities) is none
}
