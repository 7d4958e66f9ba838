// The sorting machine: which gates fit in it, and the routes that they give the invitations.
import json { Json }
import ./gate {
  Gate, Height, LeftChute, Row, chute_count, every_gate, every_gate_is_listed, height_count,
  is_obeyed,
}

// The gates are in the order that they were bolted on.
pub type Machine { pub readonly gates: List<Gate> }
  // Gates at the same height never share a chute.
  // allow(slow-guard): At most 24 gates fit, so a longer list fails by its 25th.
  claim every later in 0..@gates.size {
    every earlier in 0..later { not @gates[earlier].clashes_with(@gates[later]) }
  }

pub Machine is Json

pub fn Machine.new() -> Machine { Machine { gates: [] } }

pub fn Machine.has_room_for(self, gate: Gate) -> Bool {
  claim result == every other in @gates { not other.clashes_with(gate) }

  @gates.all(other => not other.clashes_with(gate))
}

// Every gate that could be bolted on next, from the top left to the bottom right.
pub fn Machine.placements(self) -> List<Gate> {
  claim every gate: Gate { result.has(gate) == @has_room_for(gate) }

  prove every gate: Gate { every_gate().has(gate) } by { every_gate_is_listed(gate) }
  every_gate().filter(gate => @has_room_for(gate))
}

pub fn Machine.bolt(edit self, gate: Gate) {
  require @has_room_for(gate)
  claim @gates == old @gates + [gate]

  @gates.push(gate)
}

// The machine as it was when it had only its first gates.
pub fn Machine.with_first(self, count: Int) -> Machine {
  require 0 <= count <= @gates.size
  claim result.gates == @gates[..count]

  Machine { gates: @gates[..count] }
}

// The rule for one height: each of its gates is obeyed, and any other invitation falls straight.
pub spec fn is_step(gates: [Gate], height: Int, above: Row, below: Row) -> Bool {
  are_obeyed = every gate in gates { gate.height != height or is_obeyed(gate, above, below) }
  are_obeyed and every chute in 0..chute_count {
    below[chute] == above[chute]
      or any gate in gates { gate.height == height and gate.touches(chute) }
  }
}

// That rule leaves nothing open, so it alone decides where the invitations go.
pub proof fn has_one_outcome(gates: [Gate], height: Int, above: Row, one: Row, another: Row) {
  require is_step(gates, height, above, one) and is_step(gates, height, above, another)
  claim one == another
}

fn Machine.pass(self, height: Height, edit row: Row) {
  claim is_step(@gates, height, old row, row)
  claim is_permutation(row, old row)

  for gate in @gates {
    if gate.height == height { gate.sort(edit row) }
  }
}

// The row that arrives at each height, and last of all the row that reaches the slots.
pub fn Machine.rows(self, top: Row) -> List<Row> {
  claim result.size == height_count + 1 and result[0] == top
  claim every height in 0..height_count {
    is_step(@gates, height, result[height], result[height + 1])
  }

  claim every row in result { is_permutation(row, top) }

  var rows: List<Row> = [top], row = top
  for height in 0..height_count {
    invariant rows.size == height + 1 and rows[height] == row

    // Each row so far follows from the one above it.
    invariant every done in 0..height { is_step(@gates, done, rows[done], rows[done + 1]) }

    @pass(height, edit row)
    rows.push(row)
  }

  rows
}

// The last of `rows`, for a search that has no use for the others.
pub fn Machine.deliver(self, top: Row) -> Row {
  claim result == @rows(top)[height_count]

  var row = top
  for height in 0..height_count {
    invariant row == @rows(top)[height]

    @pass(height, edit row)
  }

  row
}

// The clerks can't jam the machine. A gate blocks at most one of the twelve places along its edges.
pub proof fn never_jams(machine: Machine) {
  require machine.gates.size < 2 * height_count
  claim not machine.placements().is_empty()

  count_blocked(machine.gates)
  prove any height in 0..height_count { blocked_at(machine.gates, height) < 2 }
  prove any height in 0..height_count {
    machine.has_room_for(Gate(height, 0, :left)) or machine.has_room_for(Gate(height, 6, :left))
  }
}

spec fn blocked(gates: [Gate], height: Height, left: LeftChute) -> Int {
  if gates.any(it => it.clashes_with(Gate(height, left, :left))) { 1 } else { 0 }
}

spec fn blocked_at(gates: [Gate], height: Height) -> Int {
  blocked(gates, height, 0) + blocked(gates, height, 6)
}

proof fn count_blocked(gates: [Gate]) {
  claim range_list(0, height_count).sum(height => blocked_at(gates, height)) <= gates.size

  if gates.size > 0 { count_blocked(gates[1..]) }
}
