// How the page's clerks choose a gate. They run the whole machine for every one that they consider.
import random
import ./ballroom { total_points }
import ./game { Game, always_has_a_move }
import ./gate { Gate }

// `lookahead` is how many turns they think through after their own.
pub table Opponent | label: Str   | lookahead: Size | manner: Str {
  apprentice       | "Pip"        | 0               | "The apprentice grabs whatever wins the most right now."
  senior           | "Mrs. Quill" | 1               | "The senior clerk allows for your best reply."
  postmaster       | "Old Brass"  | 3               | "The postmaster thinks through two gates each."
}

// With their own gate, they look one, two and four gates ahead.
claim Opponent.all.map(it => it.lookahead + 1) == [1, 2, 4]

// Both numbers are the mover's lead: at the end of the lookahead, and straight after the gate.
pub data Rating { gate: Gate, outlook: Int, lead: Int }

// Whether the mover can be sure of leading by `lead` or more after this many turns.
spec fn can_force(game: Game, turns: Int, lead: Int) -> Bool {
  if turns <= 0 or game.is_over() { return game.mover().lead(game.bottom()) >= lead }
  any gate in game.machine.placements() { not can_force(game.after(gate), turns - 1, 1 - lead) }
}

// A lead, or a limit that's just beyond any lead.
type Bound = Int where -total_points - 1 <= it <= total_points + 1

// The mover's lead after this many turns of best play, by an alpha-beta search. It's exact between
// `floor` and `ceiling`, and otherwise only on the right side of them.
fn outlook(game: Game, turns: Size, floor: Bound, ceiling: Bound) -> Bound {
  claim every lead in floor + 1..=ceiling { (result >= lead) == can_force(game, turns, lead) }
  claim min(-total_points, ceiling) <= result <= max(total_points, floor)

  if turns == 0 or game.is_over() { return game.mover().lead(game.bottom()) }
  proof always_has_a_move(game)
  var best: Bound = floor
  for gate in game.machine.placements() {
    best = max(best, -outlook(game.after(gate), turns - 1, -ceiling, -best))
    if best >= ceiling { break }
  }

  best
}

pub fn rate(game: Game, gate: Gate, lookahead: Size) -> Rating {
  require game.allows(gate)
  claim result.gate == gate
  claim result.lead
    == game.after(gate).points(game.mover()) - game.after(gate).points(game.mover().other())

  // The outlook is the best lead that the other clerk can't prevent.
  claim result.outlook.abs() <= total_points
  claim every lead in -total_points..=total_points {
    (result.outlook >= lead) == not can_force(game.after(gate), lookahead, 1 - lead)
  }

  next = game.after(gate)
  Rating {
    gate,
    outlook: -outlook(next, lookahead, -total_points - 1, total_points + 1),
    lead: game.mover().lead(next.bottom()),
  }
}

// The best outlook wins, and then the best lead now. The seed decides what is still a tie.
pub fn choose(ratings: [Rating], seed: Int) -> Rating {
  require not ratings.is_empty()
  claim ratings.has(result)
  claim every other in ratings { other.outlook <= result.outlook }
  claim every other in ratings {
    if other.outlook == result.outlook { other.lead <= result.lead }
  }

  var shuffled: List<Rating> = ratings
  var rng = random.new(seed)
  rng.shuffle(edit shuffled)
  shuffled.max_by(it => (it.outlook, it.lead)) else panic("there are no ratings")
}

// The same position always gets the same answer, so two tabs agree and Undo can't fish for luck.
pub fn seed_of(position: Game) -> Int {
  var seed = position.turn()
  for invitation in position.deal { seed = seed * 10 + invitation }

  seed
}

// The gate that this opponent plays, which depends on nothing but the position. The page works it
// out a rating at a time, and is proved to end up with the same gate.
pub fn Opponent.answer(self, game: Game) -> Gate {
  require not game.is_over()
  claim never panics except ["deep recursion"]
  claim terminates
  claim game.allows(result)

  // No gate that could be played is rated better.
  claim every other: Gate {
    if game.allows(other) {
      (chosen, passed_over) = (rate(game, result, @lookahead), rate(game, other, @lookahead))
      passed_over.outlook < chosen.outlook
        or (passed_over.outlook == chosen.outlook and passed_over.lead <= chosen.lead)
    }
  }

  // It never throws away a lead, or a win, that it could be sure of within its lookahead.
  claim every lead in -total_points..=total_points {
    if can_force(game, @lookahead + 1, lead) {
      not can_force(game.after(result), @lookahead, 1 - lead)
    }
  }

  proof always_has_a_move(game)
  placements = game.machine.placements()
  choose(placements.map(gate => rate(game, gate, @lookahead)), seed_of(game)).gate
}
