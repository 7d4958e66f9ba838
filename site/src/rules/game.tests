import ./samples { game_of, long_game, random_game }

test "the clerks take turns, starting with Rose" {
  start = game_of([])
  expect (start.mover(), start.gates_left(:rose), start.gates_left(:azure)) == (:rose, 6, 6)
  next = start.after(Gate(5, 3, :left))
  expect (next.mover(), next.gates_left(:rose), next.gates_left(:azure)) == (:azure, 5, 6)
}

test "the points follow the whole machine" {
  expect game_of([]).points(:rose) == 21

  // Rose's 1 goes from the dance floor to the royal box.
  expect game_of([Gate(5, 3, :left)]).points(:rose) == 25

  // Azure's 8 is steered two chutes left, which leaves Rose's 1 and 3 with 5 and 3 points.
  steered = game_of([Gate(1, 4, :right), Gate(0, 5, :right)])
  expect steered.bottom() == [5, 2, 7, 4, 8, 1, 3, 6]
  expect (steered.points(:rose), steered.points(:azure), steered.leader()) == (15, 26, :azure)
}

test "a game ends after six gates each, and then takes no more" (seed: u16) {
  expect not random_game(seed, 11).is_over()
  finished = random_game(seed, 12)
  expect finished.is_over() and finished.gates_left(:rose) + finished.gates_left(:azure) == 0
  expect finished.machine.placements().all(gate => not finished.allows(gate))
}

test "different seeds give different deals" {
  expect Set.of(List.filled_by(20, seed => fair_deal(seed))).size >= 19
}

test "a game has passed through its own positions, and no others" {
  game = long_game(9)
  expect every turn in 0..=12 { game.passed_through(long_game(turn)) == (turn <= 9) }
  expect not game.passed_through(game_of([]))
  expect not game.passed_through(long_game(3).after(Gate(1, 1, :left)))
}
