import ./ballroom { Clerk }
import ./samples { game_of, random_game, staircase }

test "a gate is rated by where the whole machine delivers, and not by the slots under it" {
  // Alone, this gate would win Azure 2 points. Above the staircase it wins 13.
  expect rate(game_of(staircase), Gate(0, 5, :right), 0).lead == 26 - 15
  expect Opponent.apprentice.answer(game_of(staircase)) == Gate(0, 5, :right)
}

test "the outlook comes first, then the lead now, and only then the seed" {
  ratings = [
    Rating { gate: Gate(0, 0, :left), outlook: 1, lead: 21 },
    Rating { gate: Gate(1, 0, :left), outlook: 3, lead: -5 },
    Rating { gate: Gate(2, 0, :left), outlook: 3, lead: 7 },
    Rating { gate: Gate(3, 0, :left), outlook: 3, lead: 7 },
    Rating { gate: Gate(4, 0, :left), outlook: 3, lead: 5 },
  ]
  chosen = Set.of(List.filled_by(20, seed => choose(ratings, seed).gate))
  expect chosen == Set.of([Gate(2, 0, :left), Gate(3, 0, :left)])
}

// Rose's points after best play, by a search that cuts nothing short.
fn plain_search(game: Game, turns: Int) -> Int {
  if turns == 0 or game.is_over() { return game.points(:rose) }
  results = game.machine.placements().map(gate => plain_search(game.after(gate), turns - 1))
  (if game.mover() == :rose { results.max() } else { results.min() }) else panic("no gate fits")
}

test "a rating matches a plain search" {
  (turn, lookahead) = each((2, 1), (5, 1), (7, 2), (8, 3), (10, 3), (11, 3))
  game = random_game(turn, turn)
  gate = game.machine.placements()[0]
  rose_lead = 2 * plain_search(game.after(gate), lookahead) - 41
  expect rate(game, gate, lookahead).outlook == if turn % 2 == 0 { rose_lead } else { -rose_lead }
}

fn wins_in(games: Int, stronger: Opponent, weaker: Opponent) -> Int {
  var wins = 0
  for seed in 0..games {
    seat = Clerk.all[seed % 2]
    var game = random_game(seed, 0)
    while not game.is_over() {
      thinker = if game.mover() == seat { stronger } else { weaker }
      game = game.after(thinker.answer(game))
    }

    if game.leader() == seat { wins += 1 }
  }

  wins
}

test "the senior clerk usually beats the apprentice" {
  set_time_limit(120s)
  expect wins_in(10, :senior, :apprentice) >= 7
}
