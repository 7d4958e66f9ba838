// One game: the deal, the turns and the winner.
import json { Json }
import random
import ./ballroom { Clerk }
import ./gate { Gate, Row, chute_count, height_count }
import ./machine { Machine, is_step, never_jams }

pub const gates_each = 6
pub const turn_count = 2 * gates_each

// The invitations as they wait above the chutes.
pub type Deal = Row where has_each_once(it)

fn has_each_once(row: Row) -> Bool {
  every number in 1..=chute_count { row.count(invitation => invitation == number) == 1 }
}

// Azure has the last word, so a fair deal starts Rose one point ahead.
pub fn fair_deal(seed: Int) -> Deal {
  claim Clerk.rose.lead(result) == 1

  var rng = random.new(seed)
  var row: Row = [1, 2, 3, 4, 5, 6, 7, 8]
  loop {
    rng.shuffle(edit row)
    if Clerk.rose.lead(row) == 1 { return row }
  }
}

pub type Game { pub readonly deal: Deal, pub readonly machine: Machine }
  claim @machine.gates.size <= turn_count

pub Game is Json

pub fn Game.new(deal: Deal) -> Game {
  claim result.deal == deal and result.machine.gates.is_empty() and result.mover() == :rose
  claim every clerk: Clerk { result.gates_left(clerk) == 6 }

  Game { deal, machine: Machine() }
}

// Turns are counted from 0.
pub fn clerk_at(turn: Int) -> Clerk {
  if turn % 2 == 0 { :rose } else { :azure }
}

pub fn Game.turn(self) -> Int { @machine.gates.size }
pub fn Game.mover(self) -> Clerk { clerk_at(@turn()) }

pub fn Game.is_over(self) -> Bool {
  claim result == (@machine.gates.size == 12)
  claim result == every clerk: Clerk { @gates_left(clerk) == 0 }

  @turn() == turn_count
}

pub fn Game.gates_left(self, clerk: Clerk) -> Int {
  gates_each - (if clerk == :rose { @turn().ceil_div(2) } else { @turn() / 2 })
}

pub fn Game.allows(self, gate: Gate) -> Bool {
  // A gate is refused only if the game is over, or if it would share a chute at its height.
  claim result
    == (not @is_over() and every other in @machine.gates { not other.clashes_with(gate) })

  not @is_over() and @machine.has_room_for(gate)
}

pub proof fn always_has_a_move(game: Game) {
  claim game.is_over() or not game.machine.placements().is_empty()

  if not game.is_over() { never_jams(game.machine) }
}

// The game as it would be after the mover bolts on this gate.
pub fn Game.after(self, gate: Gate) -> Game {
  require @allows(gate)
  claim result.deal == @deal and result.machine.gates == @machine.gates + [gate]
  claim result.mover() == @mover().other()
  claim result.gates_left(@mover()) == @gates_left(@mover()) - 1
  claim result.gates_left(result.mover()) == @gates_left(result.mover())

  var machine = @machine
  machine.bolt(gate)
  Game { deal: @deal, machine }
}

pub fn Game.rewound_to(self, turn: Int) -> Game {
  require 0 <= turn <= @turn()
  claim result.deal == @deal and result.machine.gates == @machine.gates[..turn]

  Game { deal: @deal, machine: @machine.with_first(turn) }
}

// Whether this game once stood just as `earlier` does.
pub fn Game.passed_through(self, earlier: Game) -> Bool {
  claim result == any turn in 0..=@turn() { @rewound_to(turn) == earlier }

  earlier.turn() <= @turn() and @rewound_to(earlier.turn()) == earlier
}

// The row that arrives at each height, and last of all the row that reaches the slots.
pub fn Game.rows(self) -> List<Row> {
  claim result.size == height_count + 1 and result[0] == @deal
  claim every height in 0..height_count {
    is_step(@machine.gates, height, result[height], result[height + 1])
  }

  @machine.rows(@deal)
}

// The invitation that's headed for each slot.
pub fn Game.bottom(self) -> Row {
  // Every invitation reaches exactly one slot.
  claim every number in 1..=8 { result.count(invitation => invitation == number) == 1 }
  claim result == @rows()[height_count]
  claim never panics
  claim terminates

  @machine.deliver(@deal)
}

pub fn Game.points(self, clerk: Clerk) -> Int {
  claim result == clerk.points(@rows()[height_count])

  clerk.points(@bottom())
}

pub fn Game.leader(self) -> Clerk {
  claim @points(result) > @points(result.other())

  if Clerk.rose.lead(@bottom()) > 0 { :rose } else { :azure }
}
