// Looking back at an earlier position, and playing on from it.
import random
import test_tabs { BrowserTab, css, open_tab, wait }
import ../rules/ballroom { Clerk }
import ../rules/gate { Gate }
import ../rules/plain { fitting }
import ../rules/samples { game_of, long_game, second_deal }
import ../rules/seating { Seating }
import ../state/session { Sitting }
import ./support/driving {
  against, foot_y, friends, hide_stars, hole, line, open_game, save_elsewhere, thread_end,
}
import ./support/reading {
  arrivals, bolted_count, bright, desk, headline, newest_gate, saved_game, saved_sitting, scores,
  under_upsets,
}

with test_tabs

// What the desk says of playing on, if it has the button for that.
fn play_on_warning(tab: BrowserTab) -> Text? {
  said = desk(tab).first_where(it => it.starts_with("Playing on"))
  expect tab.is_visible("Play on from here") == (said is not none)
  said
}

fn open_at_fourth_of_nine() -> BrowserTab {
  tab = open_game(long_game(9))
  tab.click(line("2 B→C"))
  tab
}

test "a ledger line shows the game as it stood, where nothing can be played or saved" {
  tab = open_game(long_game(9))
  saved = tab.stored(:local, "sitting")
  expect tab.count(css(".star")) > 0
  tab.click(line("2 B→C"))
  expect headline(tab) == "Looking back: gate 4 of 9"
    and tab.texts(css("[aria-current='true'] b")) == ["2 B→C"]
  expect bolted_count(tab) == 4 and arrivals(tab) == "71483652" and scores(tab) == ["17", "24"]
  expect tab.count(css(".stock[aria-label='4 gates left']")) == 2
  expect newest_gate(tab) == "2 B→C"
  expect tab.count(css(".score.rose.to-move")) == 1 and tab.count(css(".ledger b")) == 9

  tab.click(hole("6 F←G"))
  tab.focus(css("#machine"))
  for key in ["enter", "down", "space", "enter"] { tab.press(key) }
  expect bolted_count(tab) == 4 and headline(tab) == "Looking back: gate 4 of 9"
  expect tab.count(css(".held, .marker, .star, .outline, .promised, .free, .upsets button")) == 0

  tab.press("right")
  expect bolted_count(tab) == 5 and scores(tab) == ["22", "19"]
  for _ in 0..6 { tab.press("left") }
  expect bolted_count(tab) == 0 and scores(tab) == ["21", "20"]
  expect headline(tab) == "Looking back: the deal"
    and tab.texts(css("[aria-current='true']")) == ["The deal"]

  if each(false, true) { tab.reload() } else { tab.press("escape") }
  expect bolted_count(tab) == 9 and scores(tab) == ["19", "22"] and headline(tab) == "Azure’s turn"
  expect tab.count(css(".held, .marker, [aria-current='true']")) == 0
  expect tab.stored(:local, "sitting") == saved
}

test "at the deal, the desk says that there was no gate, and the search for upsets waits" {
  tab = open_game(long_game(8))
  tab.click("The deal")
  expect desk(tab) == [
    "Looking back: the deal",
    "No gate had been bolted on yet.",
    "Playing on from here drops 8 gates for good.",
  ]
  expect under_upsets(tab) == ["The search starts again when you return to the game."]
}

test "a line can be chosen by touch or keys, and Back and Forward stop at the ends" {
  tab = open_game(long_game(2), has_touch: true)
  if each(false, true) { tab.tap(line("1 B←C")) } else { tab.press_in(line("1 B←C"), "enter") }
  tab.click("Forward")
  expect headline(tab) == "Looking back: gate 2 of 2" and tab.is_disabled("Forward")
  tab.press_in(css("#machine"), "right")
  expect headline(tab) == "Looking back: gate 2 of 2"
  for _ in 0..2 { tab.click("Back") }
  expect headline(tab) == "Looking back: the deal" and tab.is_disabled("Back")

  // The button that had the focus has just been disabled.
  tab.press("escape")
  expect headline(tab) == "Rose’s turn"
}

test "on a phone, choosing a line brings the machine into view" {
  tab = open_game(long_game(9), has_touch: true)
  tab.resize(320, 568)
  tab.tap("The deal")
  wait(1s)
  machine = tab.bounding_box(css("#machine"))
  expect machine.y >= -1.0 and machine.y + machine.height <= 568.0
}

test "the button, Escape anywhere, Undo and a new game all end it" {
  tab = open_at_fourth_of_nine()
  controls: List<Text> =
    each(["Return to the game"], [], ["Undo"], ["New game", "Same deal"], ["New game", "New deal"])
  if controls.has("New game") { tab.click("The deal") }
  for control in controls { tab.click(control) }
  if controls.is_empty() { tab.press("escape") }
  gates = if controls.has("New game") { 0 } else if controls.has("Undo") { 8 } else { 9 }
  expect headline(tab).ends_with("’s turn") and bolted_count(tab) == gates
}

test "closing a dialog doesn't end it" {
  tab = open_at_fourth_of_nine()
  for key in [each("n", "?"), "escape"] { tab.press(key) }
  expect headline(tab) == "Looking back: gate 4 of 9"
}

test "a gate that was tried before, or a place that's tapped meanwhile, doesn't come back" {
  tab = open_game(long_game(7), has_touch: true)
  tab.tap("Try 1 G←H")
  tab.tap(line("2 B→C"))
  if each(false, true) { tab.tap(hole("6 F←G")) }
  expect tab.count(css(".held, .marker, .outline")) == 0
  tab.tap("Return to the game")
  expect tab.count(css(".held, .marker, .outline")) == 0 and tab.is_disabled("Bolt it on")
}

test "the threads that are followed are those on show" {
  tab = open_at_fourth_of_nine()
  tab.hover(thread_end(2, foot_y))
  expect bright(tab) == "4"
  tab.press_in(css("#machine"), "3")
  tab.press("left")
  expect bright(tab) == "3"
  tab.press("escape")
  expect tab.count(css(".dimmed")) == 0 and headline(tab) == "Azure’s turn"
}

test "another tab ends it for good by taking away a gate on show, and not by changing later ones" {
  tab = open_at_fourth_of_nine()
  other = open_tab("/")
  other.click(hole("5 C←D"))
  expect headline(tab) == "Looking back: gate 4 of 10" and headline(other) == "Rose’s turn"
  for _ in 0..6 { other.click("Undo") }
  expect headline(tab) == "Looking back: gate 4 of 4"
  other.click("Undo")
  expect headline(tab) == "Azure’s turn" and bolted_count(tab) == 3
  save_elsewhere(tab, long_game(9))
  expect headline(tab) == "Azure’s turn" and bolted_count(tab) == 9
}

test "so does another tab's game that has other gates, another deal or other players" {
  tab = open_at_fourth_of_nine()
  match each(0..3) {
    0 => save_elsewhere(tab, long_game(3).after(Gate(1, 1, :left)))
    1 => save_elsewhere(tab, game_of(long_game(4).machine.gates))
    else => save_elsewhere(tab, long_game(4), seating: against(:senior))
  }

  expect headline(tab).ends_with(" turn")
}

test "a thinking opponent still plays, and the view stays put" {
  tab = open_game(long_game(0), seating: against(:senior))
  tab.click(hole("1 D→E"))
  wait(200ms)
  expect tab.count(css(".lamp")) > 0
  tab.click("The deal")
  expect tab.count(css(".lamp")) == 0
  wait(3s)
  expect tab.texts(css(".ledger b")) == ["1 G←H", "1 D→E"]
  expect bolted_count(tab) == 0 and scores(tab) == ["21", "20"]
  tab.click("Forward")
  expect headline(tab) == "Looking back: gate 1 of 2" and scores(tab) == ["17", "24"]
  expect play_on_warning(tab) is none
  tab.click("Forward")
  expect headline(tab) == "Looking back: gate 2 of 2" and scores(tab) == ["14", "27"]
  expect play_on_warning(tab) is none
  tab.click("The deal")
  expect play_on_warning(tab) == "Playing on from here drops 2 gates for good."
  tab.click("Undo")
  expect headline(tab) == "Your turn" and saved_game(tab) == long_game(0)
}

test "choosing a line skips the fall, and even the last gate is shown with nothing fallen" {
  tab = open_game(long_game(12))
  tab.set_frame_rate(5)
  wait(each(0s, 5s, 8s))
  tab.click(line("4 F→G"))
  wait(1s)
  expect headline(tab) == "Looking back: gate 12 of 12" and scores(tab) == ["17", "24"]
  expect tab.count(css(".slot.filled")) == 0 and not tab.is_visible(css(".confetti"))
  expect tab.count(css(".invitation[transform*=' 42.0)']")) == 8
  tab.click("Return to the game")
  expect headline(tab) == "Azure wins, 24 to 17" and tab.count(css(".slot.filled")) == 8
  expect tab.is_visible(css(".confetti"))
}

test "if the opponent ends the game meanwhile, the fall waits for the return" {
  tab = open_game(long_game(11), seating: against(:apprentice))
  tab.set_frame_rate(5)
  tab.click(line("2 B→C"))
  wait(20s)
  tab.click("Forward")
  expect headline(tab) == "Looking back: gate 5 of 12" and scores(tab) == ["22", "19"]
  tab.click("Return to the game")
  expect headline(tab) == "Stand clear of the chutes!" and scores(tab) == ["0", "0"]
  wait(8s)
  expect headline(tab) == "Pip wins, 24 to 17"
}

test "playing on leaves just the gates on show, keeps the deal and the players, and is saved" {
  (seating, turn, dropped) = each(
    (friends, 7, "2 gates"),
    (against(:senior), 8, "1 gate"),
    (Seating { person: :azure, opponent: :senior }, 1, "8 gates"),
  )

  // Against Rose, the opponent is thinking about the tenth gate, which mustn't come.
  tab = open_game(long_game(9), seating: seating)
  tab.click(line(long_game(9).machine.gates[turn - 1].name()))
  expect play_on_warning(tab) == "Playing on from here drops {dropped} for good."
  tab.click("Play on from here")
  wait(3s)
  expect saved_sitting(tab) == Sitting { game: long_game(turn), seating }
  expect headline(tab).ends_with(" turn") and bolted_count(tab) == turn
  tab.click(hole("6 G←H"))
  expect saved_game(tab) == long_game(turn).after(Gate(5, 6, :left))
}

test "playing on is offered at just a person's turns, and never after the latest gate" {
  person = each(Clerk.rose, Clerk.azure)
  tab = open_game(long_game(12), seating: Seating { person, opponent: :apprentice })
  tab.click("The deal")
  for turn in 0..=12 {
    expect (play_on_warning(tab) is not none) == (turn < 12 and turn % 2 == Int(person))
    tab.press_in(css("#machine"), "right")
  }
}

// In the next test, one tab looks back while a second changes the game, in a random order. Both are
// compared with a plain model of the README's rules.
type Step = choose | left | right | escape | play_on | undo | play | undo_elsewhere | play_elsewhere

const steps: List<Step> = Step.all + [Step.choose, Step.choose, Step.play_elsewhere]

test "looking back keeps to its rules, whatever either tab does" {
  set_time_limit(120s)
  var rng = random.new(each(0..8))
  var gates = long_game(8).machine.gates
  var shown: Int? = none
  tab = open_game(long_game(8))
  hide_stars(tab)
  other = open_tab("/")
  for _ in 0..25 {
    step = steps[rng.below(steps.size)]
    match step {
      :choose => if not gates.is_empty() {
        count = rng.below(gates.size + 1)
        tab.click(if count == 0 { "The deal" } else { line(gates[count - 1].name()) })
        shown = count
      }
      :left | :right => {
        tab.press_in(css("#machine"), step.name)
        shown = shown.map(it => (it + (if step == :left { -1 } else { 1 })).clamp(0, gates.size))
      }
      :escape => {
        tab.press("escape")
        shown = none
      }
      :play_on => if shown is some(count) and count < gates.size {
        tab.click("Play on from here")
        gates.truncate(count)
        shown = none
      }
      :undo | :undo_elsewhere => {
        (if step == :undo { tab } else { other }).press("ctrl+z")
        if gates.pop() is not none and (step == :undo or shown == gates.size + 1) { shown = none }
      }
      :play | :play_elsewhere => if rng.choice(fitting(gates)) is some(gate) {
        (if step == :play { tab } else { other }).click(hole(gate.name()))
        if step == :play_elsewhere or shown is none { gates.push(gate) }
      }
    }

    on_show = game_of(gates[..shown else gates.size], dealt: second_deal)
    expect saved_game(tab) == game_of(gates, dealt: second_deal)
      and bolted_count(other) == gates.size
    expect bolted_count(tab) == on_show.turn()
    expect headline(tab).starts_with("Looking back") == (shown is not none)
    if shown is not none {
      expect arrivals(tab) == on_show.bottom().map(it => "{it}").join("")
      expect tab.count(css(".held, .marker")) == 0
    }
  }
}
