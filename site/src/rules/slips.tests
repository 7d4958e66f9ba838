import ./plain { plain_best, plain_keeps }
import ./samples { flawless_game, long_game, random_game }

test "the turning point is the loser's largest slip, and the latest of equals" {
  found = slips(long_game(12))
  expect found.map(it => it.points()) == [0, 0, 2, 1, 0, 0, 2, 1, 0, 5, 0, 0]
  point = turning_point(long_game(12), found) else panic("there's no turning point")
  expect (point.turn, point.played.gate.name(), point.played.keeps) == (6, "3 F←G", -3)
  expect (point.best.gate.name(), point.best.keeps) == ("1 F←G", -1)
}

test "a game without a slip has no turning point, and nor has one where only the winner slipped" {
  found = slips(flawless_game)
  expect found.all(it => it.points() == 0) and turning_point(flawless_game, found) is none
  winners = slips(long_game(12)).filter(it => it.turn % 2 == 1)
  expect turning_point(long_game(12), winners) is none
}

test "each slip and its better gate match a plain model" {
  set_time_limit(120s)
  game = random_game(each(0..6), 12)
  (deal, gates) = (game.deal, game.machine.gates)
  for turn, slip in slips(game) {
    best = plain_best(deal, gates[..turn])
    most = plain_keeps(deal, gates[..turn] + [best])
    expect slip.best.gate == best and slip.points() == most - plain_keeps(deal, gates[..=turn])
  }
}
