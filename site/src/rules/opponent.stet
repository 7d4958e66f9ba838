// How the page's clerks choose a gate. They run the whole machine for every one that they consider.
import random
import ./ballroom { total_points }
import ./game { Game }
import ./gate { Gate }

// `lookahead` is how many turns they think through after their own.
pub table Opponent | label: Str   | lookahead: Size | manner: Str {
  apprentice       | "Pip"        | 0               | "The apprentice grabs whatever wins the most right now."
  senior           | "Mrs. Quill" | 1               | "The senior clerk allows for your best reply."
  postmaster       | "Old Brass"  | 3               | "The postmaster thinks through two gates each."
}

// Both numbers are the mover's lead: at the end of the lookahead, and straight after the gate.
pub data Rating { gate: Gate, outlook: Int, lead: Int }

// Whether the mover can be sure of leading by `lead` or more after this many turns.
spec fn can_force(game: Game, turns: Int, lead: Int) -> Bool {
  if turns <= 0 or game.is_over() { return game.mover().lead(game.bottom()) >= lead }
  any gate in game.machine.placements() { not can_force(game.after(gate), turns - 1, 1 - lead) }
}

// The mover's lead after this many turns of best play, by an alpha-beta search. It's exact between
// `floor` and `ceiling`, and otherwise only on the right side of them.
fn outlook(game: Game, turns: Size, floor: Int, ceiling: Int) -> Int {
  claim every lead in floor + 1..=ceiling { (result >= lead) == can_force(game, turns, lead) }

  if turns == 0 or game.is_over() { return game.mover().lead(game.bottom()) }
  var best = floor
  for gate in game.machine.placements() {
    best = max(best, -outlook(game.after(gate), turns - 1, -ceiling, -best))
    if best >= ceiling { break }
  }

  best
}

pub fn rate(game: Game, gate: Gate, lookahead: Size) -> Rating {
  require game.allows(gate)
  claim result.gate == gate
  claim result.lead
    == game.after(gate).points(game.mover()) - game.after(gate).points(game.mover().other())

  // The outlook is the best lead that the other clerk can't prevent.
  claim every lead in -total_points..=total_points {
    (result.outlook >= lead) == not can_force(game.after(gate), lookahead, 1 - lead)
  }

  next = game.after(gate)
  Rating {
    gate,
    outlook: -outlook(next, lookahead, -total_points - 1, total_points + 1),
    lead: game.mover().lead(next.bottom()),
  }
}

// The best outlook wins, and then the best lead now. The seed decides what is still a tie.
pub fn choose(ratings: [Rating], seed: Int) -> Rating {
  require not ratings.is_empty()
  claim ratings.has(result)
  claim every other in ratings { other.outlook <= result.outlook }
  claim every other in ratings {
    if other.outlook == result.outlook { other.lead <= result.lead }
  }

  var shuffled: List<Rating> = ratings
  var rng = random.new(seed)
  rng.shuffle(edit shuffled)
  shuffled.max_by(it => (it.outlook, it.lead)) else panic("there are no ratings")
}
