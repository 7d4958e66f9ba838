// Games that several files' tests share.
import random
import ./game { Deal, Game, fair_deal }
import ./gate { Gate, every_gate }

// Rose starts with the cloakroom, the banquet, the dance floor and the orchestra: 21 points.
pub const deal: Deal = [5, 2, 7, 4, 1, 3, 8, 6]

pub fn game_of(gates: [Gate], dealt: Deal = deal) -> Game {
  var played = Game(dealt)
  for gate in gates { played = played.after(gate) }

  played
}

pub fn random_game(seed: Int, turns: Int) -> Game {
  var rng = random.new(seed)
  var played = Game(fair_deal(seed))
  for _ in 0..turns {
    played = played.after(rng.choice(played.machine.placements()) else panic("no gate fits"))
  }

  played
}

pub const second_deal: Deal = [1, 7, 4, 3, 8, 6, 5, 2]

// After 1 D→E and 2 C←D, Rose has 17 and Azure 24, and it's Rose's turn.
pub const two_gates_in = game_of([Gate(0, 3, :right), Gate(1, 2, :left)], dealt: second_deal)

// These compare 1 with 3, 3 with 4, and 4 with 7, and deliver 5 2 4 7 3 1 8 6. Azure moves next.
pub const staircase: List<Gate> = [Gate(1, 4, :right), Gate(2, 3, :right), Gate(3, 2, :left)]

// The gates after the staircase let everything through, so Azure's last gate decides the game.
pub const all_but_one: List<Gate> = staircase + [
  Gate(0, 0, :right), Gate(2, 0, :right), Gate(3, 0, :right), Gate(4, 0, :right),
  Gate(5, 0, :right), Gate(4, 2, :left), Gate(5, 2, :left), Gate(5, 4, :right),
]

// Azure moves next, and has one best gate at each lookahead. From 0 to 4 those are 1 B→C, 3 B←C,
// 6 E→F, 6 G→H and 3 D←E.
pub const crossroads: List<Gate> = [
  Gate(4, 0, :right), Gate(5, 0, :right), Gate(0, 3, :left), Gate(3, 4, :right),
  Gate(4, 5, :right), Gate(4, 3, :left), Gate(1, 2, :left),
]

// The gates with these names, such as "1 B←C, 6 D→E".
pub fn gates_named(names: Str) -> List<Gate> {
  names.split_text(", ").map(name => {
    every_gate().first_where(gate => gate.name() == name) else panic("no gate has that name")
  })
}

const long_gates =
  gates_named("1 B←C, 6 D→E, 5 A→B, 2 B→C, 3 B←C, 4 B→C, 3 F←G, 1 G←H, 2 G→H, 5 C←D, 4 D→E, 4 F→G")

// The first gates of a game that Azure wins, 24 to 17.
pub fn long_game(turns: Int) -> Game { game_of(long_gates[..turns], dealt: second_deal) }

// Azure wins this one 22 to 19, and neither clerk slips.
pub const flawless_game = game_of(
  gates_named("1 B←C, 6 D→E, 2 A→B, 1 G←H, 5 G→H, 6 A←B, 3 B→C, 5 B←C, 6 F←G, 2 F←G, 4 F→G, 4 A→B"),
  dealt: second_deal,
)
