// The sentences that describe gates and their effects.
import ../rules/ballroom { Slot, owner_of }
import ../rules/effects { Effect, history }
import ../rules/game { Game }
import ../rules/gate { Gate, chute_letter }
import ../rules/replies { Prospect, Reply }
import ../rules/routes { comparisons }
import ../rules/seating { Seating }
import ../rules/slips { Slip }

pub fn signed(gain: Int) -> Text {
  if gain > 0 { "+{gain}" } else if gain < 0 { "−{-gain}" } else { "0" }
}

pub fn changes_text(effect: Effect) -> Text {
  "changes {effect.changed.size.with_noun("comparison", "comparisons")}"
}

pub fn effect_text(effect: Effect) -> Text {
  points = effect.gain.abs().with_noun("point", "points")
  outcome = if effect.gain > 0 {
    "It wins {points}"
  } else if effect.gain < 0 {
    "It gives away {points}"
  } else {
    "It leaves the score as it is"
  }

  if effect.changed.is_empty() {
    "{outcome}."
  } else {
    "{outcome}, and {changes_text(effect)} below."
  }
}

pub fn reply_text(reply: Reply) -> Text {
  if reply.gain <= 0 { return "No reply wins a point." }
  "Best reply: {reply.gate.name()}, {signed(reply.gain)}."
}

pub fn keeps_text(prospect: Prospect) -> Text { "keeps {signed(prospect.keeps)}" }

// What the gate in this place does, whichever way it faces, or else what's blocking the place.
pub fn place_text(game: Game, place: Gate) -> Text? {
  nearby = comparisons(game).filter(it => it.gate.clashes_with(place))
  found = try nearby.first()
  if found.gate.left == place.left {
    chute = chute_letter(found.gate.marked_chute())
    return "{found.lower} meets {found.higher} here, and {found.lower} takes chute {chute}."
  }

  shared = chute_letter(max(found.gate.left, place.left))
  "Chute {shared} already has a gate at height {place.height + 1}."
}

pub fn latest_text(game: Game, seating: Seating) -> Text {
  require game.turn() > 0

  latest = history(game)[game.turn() - 1]
  "{seating.name_of(latest.clerk)} bolted on {latest.gate.name()}. {effect_text(latest)}"
}

pub fn verdict(game: Game, seating: Seating) -> Text {
  winner = game.leader()
  verb = if seating.opponent is not none and winner == seating.person { "win" } else { "wins" }
  "{seating.name_of(winner)} {verb}, {game.points(winner)} to {game.points(winner.other())}"
}

pub fn winnings_text(game: Game) -> Text {
  won = Slot.all.filter(slot => owner_of(game.bottom()[Int(slot)]) == game.leader())
  listed = won.sorted_by(slot => -slot.points).map(slot => "{slot.label} {slot.points}")
  "The winning invitations reached: {listed.join(", ")}."
}

pub fn slip_text(slip: Slip) -> Text {
  "Next came a slip: {slip.played.gate.name()} {keeps_text(slip.played)} "
    + "where {slip.best.gate.name()} {keeps_text(slip.best)}."
}

pub fn turning_point_text(point: Slip?) -> Text {
  slip = point else return "No slip: the loser allowed for every reply."
  "The turning point was gate {slip.turn + 1}, {slip.played.gate.name()}, "
    + "a slip of {slip.points().with_noun("point", "points")}."
}
