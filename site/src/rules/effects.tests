import ./gate { chute_count, every_gate }
import ./samples { game_of, random_game, staircase }

test "a gate at the top changes every comparison below it" {
  effect = effect_of(game_of(staircase), Gate(0, 5, :right))
  expect effect.changed == staircase
  expect effect.bottom == [5, 2, 7, 8, 4, 1, 3, 6]

  // Azure takes the royal box and the dance floor, and gives up the banquet and the card room.
  expect (effect.clerk, effect.gain) == (:azure, 13 + 9 - 6 - 3)
}

test "a comparison isn't changed by its two invitations arriving the other way round" {
  effect = effect_of(game_of([Gate(3, 0, :left)]), Gate(0, 0, :left))
  expect effect.changed.is_empty() and effect.gain == 0
}

test "an empty machine and a finished one have no upsets" {
  expect upsets(game_of([])).is_empty() and upsets(random_game(1, 12)).is_empty()
}

// A second machine, which shares no code with the real one.
data Outcome { bottom: Row, pairs: Map<Gate, (Int, Int)>, odd_points: Int }

fn run_model(deal: Row, gates: [Gate]) -> Outcome {
  var row = deal, pairs = Map<Gate, (Int, Int)>(), odd_points = 0
  for gate in gates.sorted_by(it => it.height) {
    (a, b) = (row[gate.left], row[gate.left + 1])
    pairs[gate] = (min(a, b), max(a, b))
    if (a < b) != (gate.mark == :left) { row.swap(gate.left, gate.left + 1) }
  }

  for chute in 0..chute_count {
    odd_points += row[chute] % 2 * [1, 4, 6, 13, 9, 5, 3, 0][chute]
  }

  Outcome { bottom: row, pairs, odd_points }
}

test "the search finds just the upsets that a model does, best first" (seed: u16, turns: u8) {
  game = random_game(seed, turns % 12)
  gates = game.machine.gates
  before = run_model(game.deal, gates)
  var expected = Map<Row, (Int, Int)>()
  for gate in every_gate().filter(it => game.allows(it)) {
    after = run_model(game.deal, gates + [gate])
    gain = (after.odd_points - before.odd_points) * (if gates.size % 2 == 0 { 1 } else { -1 })
    changed = gates.filter(it => before.pairs.get(it) != after.pairs.get(it))
    expect effect_of(game, gate).changed == changed and changed.all(it => it.height > gate.height)
    most_changed = expected.get(after.bottom).map(it => it.1) else 0
    if gain > 0 and changed.size > most_changed { expected[after.bottom] = (gain, changed.size) }
  }

  found = upsets(game)
  expect found.size == expected.size
  expect found.all(it => expected.get(it.bottom) == (it.gain, it.changed.size))
  expect found.map(it => it.gain) == found.map(it => it.gain).sorted().reversed()
}
