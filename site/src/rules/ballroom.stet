// The slots under the chutes, and the points that they earn each clerk.
import ./gate { Invitation, Row, chute_count }

pub table Clerk | label: Str | numbers: Str {
  rose          | "Rose"     | "1 3 5 7"
  azure         | "Azure"    | "2 4 6 8"
}

pub fn Clerk.other(self) -> Clerk {
  claim result != self

  if self == :rose { :azure } else { :rose }
}

// Rose has the odd numbers, so nobody needs to tell the colors apart to play.
pub fn owner_of(invitation: Invitation) -> Clerk {
  claim (result == :rose) == (invitation is 1 | 3 | 5 | 7)

  if invitation % 2 == 1 { :rose } else { :azure }
}

// There's one slot under each chute, from left to right.
pub table Slot | label: Str    | points: Int {
  cloakroom    | "Cloakroom"   | 1
  terrace      | "Terrace"     | 4
  banquet      | "Banquet"     | 6
  royal_box    | "Royal box"   | 13
  dance_floor  | "Dance floor" | 9
  orchestra    | "Orchestra"   | 5
  card_room    | "Card room"   | 3
  scullery     | "Scullery"    | 0
}

// This is odd, so the clerks can never draw.
pub const total_points = 41

// What the clerk earns if this is the row that reaches the slots.
pub fn Clerk.points(self, bottom: Row) -> Int {
  claim result == range_list(0, chute_count)
    .sum(chute => if owner_of(bottom[chute]) == self { Slot.all[chute].points } else { 0 })

  Slot.all.sum(slot => if owner_of(bottom[Int(slot)]) == self { slot.points } else { 0 })
}

// How far the clerk is ahead, which is negative for the one who's behind.
pub fn Clerk.lead(self, bottom: Row) -> Int {
  claim result == @points(bottom) - @other().points(bottom)
  claim result != 0 and result.abs() <= total_points

  2 * @points(bottom) - total_points
}

test "a clerk earns the slots that their own invitations reach" {
  bottom: Row = [5, 2, 7, 4, 1, 8, 3, 6]
  expect Clerk.rose.points(bottom) == 1 + 6 + 9 + 3
  expect Clerk.azure.points(bottom) == 4 + 13 + 5 + 0
  expect Clerk.rose.lead(bottom) == -3 and Clerk.azure.lead(bottom) == 3
}

test "no two slots are worth the same" {
  expect Set.of(Slot.all.map(slot => slot.points)).size == chute_count
}
