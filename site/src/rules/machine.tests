const top: Row = [5, 2, 7, 4, 1, 8, 3, 6]

fn machine_of(gates: [Gate]) -> Machine {
  var machine = Machine()
  for gate in gates { machine.bolt(gate) }

  machine
}

test "with no gates, every invitation falls straight down" { expect Machine().deliver(top) == top }

test "a gate sends the lower number to its marked side" {
  expect machine_of([Gate(2, 0, :left)]).deliver(top) == [2, 5, 7, 4, 1, 8, 3, 6]
  expect machine_of([Gate(2, 0, :right)]).deliver(top) == top
  expect machine_of([Gate(5, 6, :right)]).deliver(top) == [5, 2, 7, 4, 1, 8, 6, 3]
}

test "a gate that's bolted on later, but higher up, changes what arrives below it" {
  var machine = machine_of([Gate(3, 2, :left)])
  expect machine.deliver(top) == [5, 2, 4, 7, 1, 8, 3, 6]

  // The lower gate now gets 2 and 4 in place of 7 and 4, and lets them through.
  machine.bolt(Gate(0, 1, :right))
  expect machine.deliver(top) == [5, 7, 2, 4, 1, 8, 3, 6]
}

test "a gate blocks its own place and those beside it, at its own height only" {
  machine = machine_of([Gate(2, 3, :left)])
  blocked = every_gate().filter(gate => not machine.placements().has(gate))
  expect Set.of(Machine().placements()).size == 84
  expect blocked.map(gate => (gate.height, gate.left))
    == [(2, 2), (2, 2), (2, 3), (2, 3), (2, 4), (2, 4)]
}
