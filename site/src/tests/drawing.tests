// Reads the machine back from the page, on games of every length. The rules that say what it should
// show are proved, so these are about the views.
import test_tabs { BrowserTab, css, open_tab, wait }
import ../picture/tracing { origin_of, points_along }
import ../rules/effects { effect_of, upsets }
import ../rules/game { Game }
import ../rules/gate { Gate, every_gate }
import ../rules/opponent { rate }
import ../rules/routes { route }
import ../rules/samples { crossroads, game_of, random_game }
import ./support/driving { against, hide_stars, hole, open_game }
import ./support/reading { bolted_count, in_chute, saved_game, scores, transform_at }

with test_tabs

fn at_place(gate: Gate) -> Text { "[transform='{transform_at(gate)}']" }

fn expect_threads(tab: BrowserTab, game: Game) {
  for chute, invitation in game.deal {
    color = if invitation % 2 == 1 { "rose" } else { "azure" }
    silk = css("#machine .thread.{color}[data-invitation='{invitation}'] .silk")
    points = points_along(tab.attribute(silk, "d") else "")
    expect points.first() == in_chute(chute, 42)

    // It comes out of each height's bend in the chute that the rules give it.
    for height, row in game.rows()[1..] {
      expect points.has(in_chute(row.find(invitation) else -1, 164 + 88 * height))
    }

    slot = game.bottom().find(invitation) else -1
    expect points.last() == in_chute(slot, 722)
    expect tab.texts(css(".arrival[transform='translate({80 + 100 * slot} 722)'] .{color}"))
      == ["{invitation}"]
    expect tab.count(css(".slot.{color}[transform='translate({80 + 100 * slot} 662)']")) == 1

    envelope = css(".invitation[data-invitation='{invitation}']")
    expect origin_of(tab.attribute(envelope, "transform") else "") == in_chute(chute, 42)
    expect tab.texts(envelope) == ["{invitation}"]
    expect tab.texts(css("#machine > [transform='translate({80 + 100 * chute} 42)']"))
      == ["{invitation}"]
  }
}

fn expect_gates(tab: BrowserTab, game: Game) {
  gates = game.machine.gates
  expect tab.count(css("#machine .gate")) == gates.size
  expect tab.count(css("#machine .housing")) == gates.size
  for gate in gates {
    expect tab.count(css("#machine .housing{at_place(gate)}")) == 1
    face = "#machine .gate{at_place(gate)}"
    leaving = game.rows()[gate.height + 1]
    for (x, chute) in [(-50, gate.left), (50, gate.left + 1)] {
      expect tab.texts(css("{face} [transform='translate({x} 60)']")) == ["{leaving[chute]}"]
    }

    toward_mark = if gate.mark == :left { -1 } else { 1 }
    expect tab.attribute(css("{face} .arrow"), "transform")
      == "translate(0 60) scale({toward_mark} 1)"
  }

  free = every_gate().filter(gate => gate.mark == :left and game.allows(gate))
  expect tab.count(css(".hole")) == free.size
  expect free.all(gate => tab.count(css(".hole{at_place(gate)}")) == 1)
}

test "a first visit shows a fair deal over an empty machine" {
  tab = open_tab("/")
  expect tab.texts(css(".invitation")).sorted() == ["1", "2", "3", "4", "5", "6", "7", "8"]
  expect tab.count(css("#machine .thread.rose")) == 4
    and tab.count(css("#machine .thread.azure")) == 4
  expect tab.count(css("#machine .gate")) == 0 and tab.count(css(".hole")) == 42
  expect tab.texts(css(".slot .points")) == ["1", "4", "6", "13", "9", "5", "3", "0"]
  expect scores(tab) == ["21", "20"] and tab.is_visible("How a gate works")
}

test "the threads, the gates and the curtains show what really happens" {
  tab = open_game(game_of([Gate(2, 4, :right), Gate(0, 5, :right), Gate(5, 0, :left)]))

  // The 8 starts in chute G, at 680, and moves a chute to the left at heights 1 and 3.
  expect tab.attribute(css(".thread.azure[data-invitation='8'] .silk"), "d")
    == "M 680 42"
      + " V 118 C 680 141 580 141 580 164 V 206 C 580 229 580 229 580 252"
      + " V 294 C 580 317 480 317 480 340 V 382 C 480 405 480 405 480 428"
      + " V 470 C 480 493 480 493 480 516 V 558 C 480 581 480 581 480 604 V 722"
  expect tab.texts(css(".gate .lower")) == ["1", "3", "2"]
  expect tab.texts(css(".gate .higher")) == ["8", "8", "5"]
  expect tab.attribute(css("[data-gate='3 E→F']"), "transform") == "translate(530 288)"
  expect tab.attribute(css("[data-gate='3 E→F'] .lower"), "transform") == "translate(50 60)"
  expect tab.attribute(css("[data-gate='6 A←B'] .lower"), "transform") == "translate(-50 60)"
  expect tab.attribute(css("[data-gate='6 A←B'] .arrow"), "transform")
    == "translate(0 60) scale(-1 1)"
  expect tab.texts(css(".slot.rose .name")) == ["Terrace", "Banquet", "Orchestra", "Card room"]
}

test "the page shows a game as it is, with a star on each of its best upsets" {
  set_time_limit(120s)
  seed = each(0..24)
  game = random_game(seed, seed % 12)
  tab = open_game(game)
  expect_threads(tab, game)
  expect_gates(tab, game)
  expect scores(tab) == ["{game.points(:rose)}", "{game.points(:azure)}"]

  expect tab.count(css(".target.free rect")) == game.machine.placements().size
  for (color, used) in [("rose", (game.turn() + 1) / 2), ("azure", game.turn() / 2)] {
    expect tab.count(css(".score.{color} .used")) == used
  }

  expect tab.count(css(".desk.{if game.turn() % 2 == 0 { "rose" } else { "azure" }}")) == 1

  var best = upsets(game)
  best.truncate(3)
  expect tab.count(css(".star")) == best.size
  expect best.all(it => tab.texts(css(".star{at_place(it.gate)}")) == ["+{it.gain}"])
}

test "a preview shows just what bolting the gate on then does" {
  set_time_limit(120s)
  seed = each(0..22)
  game = random_game(seed, seed % 11)

  // Every other game tries its best upset, if it has one, so that there are changes to light.
  placements = game.machine.placements()
  upset = if seed % 2 == 0 { upsets(game).first()?.gate } else { none }
  gate = upset else placements[31 * seed % placements.size]
  (next, changed) = (game.after(gate), effect_of(game, gate).changed)

  tab = open_game(game)
  hide_stars(tab)
  tab.hover(hole(gate.name()))
  expect_threads(tab, next)
  expect_gates(tab, next)
  expect tab.count(css(".housing.changed")) == changed.size
  expect changed.all(it => tab.count(css(".housing.changed{at_place(it)}")) == 1)
  rerouted = game.deal.filter(it => route(game, it) != route(next, it))
  expect tab.count(css(".rerouted")) == rerouted.size
  expect rerouted.all(it => tab.count(css(".rerouted[data-invitation='{it}']")) == 1)
  expect saved_game(tab) == game and bolted_count(tab) == game.turn()

  tab.click(hole(gate.name()))
  expect saved_game(tab) == next
    and scores(tab) == ["{next.points(:rose)}", "{next.points(:azure)}"]
}

test "looking back draws each position just as the page drew it at the time" {
  set_time_limit(120s)
  game = random_game(each(0..2), 12)
  tab = open_game(game)
  tab.click("The deal")
  for turn in 0..=12 {
    then = game_of(game.machine.gates[..turn], dealt: game.deal)
    expect_threads(tab, then)
    expect_gates(tab, then)
    expect scores(tab) == ["{then.points(:rose)}", "{then.points(:azure)}"]
    expect tab.count(css(".rerouted, .star")) == 0 and saved_game(tab) == game
    if then.machine.gates.last() is some(gate) {
      expect tab.count(css(".housing.newest{at_place(gate)}")) == 1
    }

    tab.press_in(css("#machine"), "right")
  }
}

test "each half of each hole stands for the gate that faces that way" {
  tab = open_game(game_of([]))
  for gate in every_gate() {
    x = if gate.mark == :left { -50 } else { 0 }
    half = css(".target{at_place(gate)} rect[x='{x}'][width='50'][height='88']")
    expect tab.attribute(half, "data-target") == gate.name()
  }
}

test "the labels agree with the gates' names and the invitations' colors" {
  tab = open_game(game_of([]))
  for chute, letter in ["A", "B", "C", "D", "E", "F", "G", "H"] {
    expect tab.texts(css("[transform='translate({80 + 100 * chute} 112)'] .letter")) == [letter]
  }

  for height in 0..6 {
    expect tab.texts(css(".height[y='{156 + 88 * height}']")) == ["{height + 1}"]
  }

  expect tab.texts(css(".score.rose small, .score.azure small")) == ["1 3 5 7", "2 4 6 8"]

  // The primer says that its gate points left, and sends the 2 that way.
  expect tab.texts(css(".primer .lower[transform='translate(-50 60)']")) == ["2"]
}

test "a lamp dims by a step for each point that its hole's outlook gives up" {
  game = game_of(crossroads)
  ratings = game.machine.placements().map(gate => rate(game, gate, 1))
  best = ratings.map(it => it.outlook).max() else panic("no gate fits")
  tab = open_game(game, seating: against(:senior))
  wait(12ms * ratings.size + 200ms)
  expect tab.count(css(".lamp")) == ratings.size / 2
  for rating in ratings {
    outlook = max(rating.outlook, rate(game, rating.gate.flipped(), 1).outlook)

    // A point that changes hands moves the lead by two.
    radius = max(6, 17 - (best - outlook) / 2)
    expect tab.attribute(css(".lamp{at_place(rating.gate)}"), "r") == "{radius}"
  }

  // The next search starts in the dark.
  wait(1s)
  tab.click(hole("1 A←B"))
  expect bolted_count(tab) == 9 and tab.count(css(".lamp")) == 0
}
