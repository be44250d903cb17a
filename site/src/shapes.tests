import ./helpers { cell }

test "an inequality's sign sits on the edge, and points at the smaller cell" {
  expect edge_between(cell("B1"), cell("C1")) == Point { x: 200, y: 50 }
  expect edge_between(cell("A3"), cell("A2")) == Point { x: 50, y: 200 }
  expect ["C2", "B3", "A2", "B1"].map(larger => sign_angle(cell("B2"), cell(larger)))
    == [0, 90, 180, 270]
}

test "an L is a box across and a box down" {
  expect cage_path([cell("B1"), cell("A2"), cell("B2")])
    == "M119 7h62a12 12 0 0 1 12 12v162a12 12 0 0 1 -12 12h-62a12 12 0 0 1 -12 -12v-162a12 12 0 0 1 12 -12z"
      + "M19 107h162a12 12 0 0 1 12 12v62a12 12 0 0 1 -12 12h-162a12 12 0 0 1 -12 -12v-62a12 12 0 0 1 12 -12z"
}

test "candidates are set out in two rows, in the order that they're read" {
  expect List.filled_by(4, i => candidate_place(4, i + 1)).map(place => (place.x, place.y))
    == [(38, 41), (64, 41), (38, 66), (64, 66)]
  expect List.filled_by(5, i => candidate_place(5, i + 1)).map(place => (place.x, place.y))
    == [(29, 41), (51, 41), (73, 41), (40, 66), (62, 66)]
}
