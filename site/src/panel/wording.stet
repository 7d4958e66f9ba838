// The sentences that describe gates and their effects.
import ../rules/effects { Effect }
import ../rules/game { Game }
import ../rules/gate { Gate, chute_letter }
import ../rules/routes { comparisons }

pub fn signed(gain: Int) -> Text {
  if gain > 0 { "+{gain}" } else if gain < 0 { "−{-gain}" } else { "0" }
}

pub fn changes_text(effect: Effect) -> Text {
  "changes {effect.changed.size.with_noun("comparison", "comparisons")}"
}

pub fn effect_text(effect: Effect) -> Text {
  points = effect.gain.abs().with_noun("point", "points")
  outcome = if effect.gain > 0 {
    "It wins {points}"
  } else if effect.gain < 0 {
    "It gives away {points}"
  } else {
    "It leaves the score as it is"
  }

  if effect.changed.is_empty() {
    "{outcome}."
  } else {
    "{outcome}, and {changes_text(effect)} below."
  }
}

// What the gate in this place does, whichever way it faces, or else what's blocking the place.
pub fn place_text(game: Game, place: Gate) -> Text? {
  nearby = comparisons(game).filter(it => it.gate.clashes_with(place))
  found = try nearby.first()
  if found.gate.left == place.left {
    chute = chute_letter(found.gate.marked_chute())
    return "{found.lower} meets {found.higher} here, and {found.lower} takes chute {chute}."
  }

  shared = chute_letter(max(found.gate.left, place.left))
  "Chute {shared} already has a gate at height {place.height + 1}."
}
