import ./helpers { Sketch, candidates_of, cell, clues }
import ./solver { solve }

test "a chain that's too long is followed from one end to the other" {
  argument = explain(3, clues("A1 < B1, B1 < B2, B2 < C2")) else panic("there's an argument")
  expect argument.steps.size == 3
  expect argument.steps.all(step => step.deduction is :clue(_))
}

test "a spare clue is left out of the argument" {
  argument = explain(4, clues("A4 < B4, A1 + B1 = 3, C1 < B1")) else panic("there's an argument")
  expect argument.rests_on(clues("A1 + B1 = 3, C1 < B1"))
  expect not argument.rests_on(clues("A1 + B1 = 3"))
}

test "in reading order, a pair is used straight after it's found" {
  core = clues("E1 + E2 = 3, A4 + A5 + B5 = 10, B4 + C4 = 4, E4 < D4")
  steps = in_reading_order(explain(5, core) else panic("there's an argument")).steps
  found = steps.find_where(step => step.deduction == :clue(core[0])) else panic("it's needed")
  expect steps[found + 1].deduction == :crowded([cell("E1"), cell("E2")], :column(4))
}

expect explain(4, clues("A1 + B1 = 3, B1 < C1")) is none
expect Argument.check(4, []) is none

test "an argument is only found for impossible clues, and each step does some work" (
  sketches: List<Sketch>,
) {
  drawn = sketches.map(sketch => sketch.clue())
  argument = in_reading_order(explain(4, drawn) else return)
  expect solve(4, drawn) is none and argument.rests_on(drawn)
  expect argument.steps.all(step => step.after != some(step.before))
}

test "the break that's reported is the plainest" {
  less = clues("A1 < B1")
  expect find_break(3, less, candidates_of(". . . / . . . / . . .")) is none
  expect find_break(3, less, candidates_of("3 . . / . . . / . . .")) == :clue(less[0])
  expect find_break(3, less, candidates_of("- . . / . . . / . . .")) == :settled(cell("A1"))
  expect find_break(3, [], candidates_of("12 12 12 / . . . / . . .")) == :only_place(:row(0), 3)
  expect find_break(3, [], candidates_of("1 . . / . . . / 1 . ."))
    == :crowded([cell("A1"), cell("A3")], :column(0))
}
