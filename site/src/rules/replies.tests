import ./plain { plain_gain, plain_keeps, plain_reply }
import ./samples { gates_named, long_game, random_game }

test "the best reply gains most, and a tie goes to the highest and then the leftmost" {
  (tried, reply, gain) =
    each(("2 B←C", "1 C←D", 9), ("2 B→C", "1 C←D", 7), ("1 B←C", "1 D→E", 4), ("6 D→E", "1 C←D", 3))
  expect best_reply(long_game(0), gates_named(tried)[0])
    == Reply { gate: gates_named(reply)[0], gain }
}

test "a gate keeps its gain less its reply's, and the twelfth keeps it all" {
  (turn, name, gain, keeps) = each((7, "1 G←H", 5, 0), (7, "5 C←D", 3, -5), (11, "4 F→G", 2, 2))
  gate = gates_named(name)[0]
  expect prospect_of(long_game(turn), gate) == Prospect { gate, gain, keeps }
  expect (best_reply(long_game(turn), gate) is none) == (turn == 11)
}

test "replies and what's kept match a plain model" (seed: u16, turns: u8) {
  played = random_game(seed, 1 + turns % 12)
  (deal, gates) = (played.deal, played.machine.gates)
  (game, gate) = (played.rewound_to(gates.size - 1), gates[gates.size - 1])
  expect best_reply(game, gate).map(it => (it.gate, it.gain)) == plain_reply(deal, gates)
  expect prospect_of(game, gate)
    == Prospect { gate, gain: plain_gain(deal, gates), keeps: plain_keeps(deal, gates) }
}
