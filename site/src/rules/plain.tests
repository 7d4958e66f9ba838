// Replies and what they leave, worked out on a machine that shares no code with the real one.
import ./gate { Gate, Row, Side }

fn rose_points(deal: Row, gates: [Gate]) -> Int {
  var row = deal, points = 0
  for gate in gates.sorted_by(it => it.height) {
    if (row[gate.left] < row[gate.left + 1]) != (gate.mark == :left) {
      row.swap(gate.left, gate.left + 1)
    }
  }

  for chute, worth in [1, 4, 6, 13, 9, 5, 3, 0] { points += row[chute] % 2 * worth }

  points
}

// These are in the order that wins ties.
pub fn fitting(gates: [Gate]) -> List<Gate> {
  var found = List<Gate>()
  if gates.size == 12 { return found }
  for height in 0..6 {
    for left in 0..7 {
      if gates.any(it => it.height == height and left - 1 <= it.left <= left + 1) { continue }
      for mark in [Side.left, Side.right] { found.push(Gate(height, left, mark)) }
    }
  }

  found
}

// What the last of these gates won for its clerk.
pub fn plain_gain(deal: Row, gates: [Gate]) -> Int {
  change = rose_points(deal, gates) - rose_points(deal, gates[..gates.size - 1])
  if gates.size % 2 == 1 { change } else { -change }
}

// The best reply to the last of these gates, and its gain.
pub fn plain_reply(deal: Row, gates: [Gate]) -> (Gate, Int)? {
  var best: (Gate, Int)? = none
  for gate in fitting(gates) {
    gain = plain_gain(deal, gates + [gate])
    if best is some((_, most)) and most >= gain { continue }
    best = (gate, gain)
  }

  best
}

pub fn plain_keeps(deal: Row, gates: [Gate]) -> Int {
  plain_gain(deal, gates) - (plain_reply(deal, gates).map(it => it.1) else 0)
}

// Of the gates that fit after these, the one that keeps most, and then gains most.
pub fn plain_best(deal: Row, gates: [Gate]) -> Gate {
  var best: Gate? = none, most = (-99, -99)
  for gate in fitting(gates) {
    tried = gates + [gate]
    worth = (plain_keeps(deal, tried), plain_gain(deal, tried))
    if worth <= most { continue }
    best = gate
    most = worth
  }

  best else panic("no gate fits")
}
