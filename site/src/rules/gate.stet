// One comparing gate, and what it does to the invitations that fall past its height.
import json { Json }

pub const chute_count = 8
pub const height_count = 6

// An invitation is known by its number.
pub type Invitation = Int where 1 <= it <= chute_count

// The invitation in each chute at some height, from left to right.
pub type Row = [Invitation; chute_count]

// Chutes are counted from the left, and heights from the top.
pub type Chute = Int where 0 <= it < chute_count
pub type Height = Int where 0 <= it < height_count
pub type LeftChute = Int where 0 <= it < chute_count - 1

pub type Side = left | right

// A gate joins the chute `left` to the next one, and sends the lower number to its `mark`.
pub data Gate is Json { height: Height, left: LeftChute, mark: Side }

pub fn Gate.new(height: Height, left: LeftChute, mark: Side) -> Gate { Gate { height, left, mark } }

pub fn Gate.right(self) -> Chute { @left + 1 }

pub fn Gate.flipped(self) -> Gate {
  Gate { ..self, mark: if @mark == :left { :right } else { :left } }
}

pub fn Gate.marked_chute(self) -> Chute {
  if @mark == :left { @left } else { @right() }
}

pub fn Gate.unmarked_chute(self) -> Chute {
  if @mark == :left { @right() } else { @left }
}

pub fn Gate.touches(self, chute: Int) -> Bool {
  claim result == (@left <= chute <= @right())

  chute == @left or chute == @left + 1
}

pub fn Gate.clashes_with(self, other: Gate) -> Bool {
  spec shares_a_chute = any chute in 0..chute_count { @touches(chute) and other.touches(chute) }
  claim result == (@height == other.height and shares_a_chute)

  @height == other.height and (@left - other.left).abs() <= 1
}

// Whether the two invitations that arrive in this row have to change chutes.
pub fn Gate.crosses(self, row: Row) -> Bool { row[@marked_chute()] > row[@unmarked_chute()] }

// The rule for a gate, given the rows just above and just below it.
pub spec fn is_obeyed(gate: Gate, above: Row, below: Row) -> Bool {
  lower = min(above[gate.left], above[gate.left + 1])
  higher = max(above[gate.left], above[gate.left + 1])
  match gate.mark {
    :left => below[gate.left] == lower and below[gate.left + 1] == higher
    :right => below[gate.left] == higher and below[gate.left + 1] == lower
  }
}

pub fn Gate.sort(self, edit row: Row) {
  claim is_obeyed(self, old row, row)
  claim every chute in 0..chute_count { @touches(chute) or row[chute] == (old row)[chute] }
  claim is_permutation(row, old row)

  if @crosses(row) { row.swap(@left, @right()) }
}

pub fn chute_letter(chute: Chute) -> Text { "{Char('A' + u8(chute))}" }

// The players call a gate by its height and its chutes, with an arrow to the marked one.
pub fn Gate.name(self) -> Text {
  arrow = if @mark == :left { "←" } else { "→" }
  "{@height + 1} {chute_letter(@left)}{arrow}{chute_letter(@right())}"
}

expect Gate(0, 0, :left).name() == "1 A←B" and Gate(5, 6, :right).name() == "6 G→H"

const gates_per_height = 2 * (chute_count - 1)

// These go from the top left to the bottom right, with the two for each place together.
pub fn every_gate() -> List<Gate> {
  List.filled_by(height_count * gates_per_height, i => {
    Gate(i / gates_per_height, i % gates_per_height / 2, if i % 2 == 0 { :left } else { :right })
  })
}

pub proof fn every_gate_is_listed(gate: Gate) {
  claim every_gate().has(gate)

  prove every_gate()[gate.height * gates_per_height + gate.left * 2 + Int(gate.mark)] == gate
}
