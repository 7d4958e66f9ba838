import ./samples { game_of }

test "a gate compares the two that arrive, and not the two that started above it" {
  steered = game_of([Gate(2, 4, :right), Gate(0, 5, :right)])
  expect comparisons(steered).map(it => (it.lower, it.higher)) == [(1, 8), (3, 8)]
  expect route(steered, 8) == [6, 5, 5, 4, 4, 4, 4]
  expect route(steered, 1) == [4, 4, 4, 5, 5, 5, 5]
}
