// The one thread that's picked out from the rest, by a key or by the mouse.
import ../rules/game { Game }
import ../rules/gate { Chute, Invitation }
import ./hand

// A place where threads end. Which thread is there can change while the pointer rests on it.
pub type ThreadEnd = top(Chute) | foot(Chute)

type Request = by_key(Invitation) | by_mouse(ThreadEnd)

// Each request replaces the one before it.
var request: Request? = none

pub live invitation: Invitation? = @request.map(it => it.invitation_in(hand.preview))

fn Request.invitation_in(self, game: Game) -> Invitation {
  match self {
    :by_key(number) => number
    :by_mouse(:top(chute)) => game.deal[chute]
    :by_mouse(:foot(chute)) => game.bottom()[chute]
  }
}

pub fn toggle_key(number: Invitation) {
  @request = if @request == :by_key(number) { none } else { :by_key(number) }
}

pub fn let_go_of_key() {
  if @request is some(:by_key(_)) { @request = none }
}

pub fn point_at(end: ThreadEnd) { @request = :by_mouse(end) }

pub fn point_away() {
  if @request is some(:by_mouse(_)) { @request = none }
}
