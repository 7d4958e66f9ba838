// When each invitation falls at the end of a game. Times are in seconds from the last gate.
import ./ballroom { Clerk, Slot, owner_of }
import ./gate { Row }

const pause = 1.5
const interval = 0.5
const fall_time = 2.0

// The poorest slot is filled first, which saves the royal box for last.
fn release_time(slot: Slot) -> F64 {
  pause + interval * F64(Slot.all.count(other => other.points < slot.points))
}

pub const delivery_time = release_time(:royal_box) + fall_time

// How far the slot's invitation has fallen, from 0 to 1.
pub fn progress(slot: Slot, elapsed: F64) -> F64 {
  ((elapsed - release_time(slot)) / fall_time).clamp(0.0, 1.0)
}

pub fn is_filled(slot: Slot, elapsed: F64) -> Bool { progress(slot, elapsed) >= 1.0 }

expect Slot.all.all(slot => is_filled(slot, delivery_time) and not is_filled(slot, 0.0))

pub fn points_landed(clerk: Clerk, bottom: Row, elapsed: F64) -> Int {
  // Once they've all landed, the count is the clerk's real score.
  claim if every slot: Slot { is_filled(slot, elapsed) } { result == clerk.points(bottom) }
  claim 0 <= result <= clerk.points(bottom)

  filled =
    Slot.all.filter(slot => is_filled(slot, elapsed) and owner_of(bottom[Int(slot)]) == clerk)
  filled.sum(slot => slot.points)
}
