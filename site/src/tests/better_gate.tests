// A slip's better gate: its outline, and the button that plays it.
import sim { always }
import test_tabs { BrowserTab, css, open_tab, wait }
import ../rules/ballroom { Clerk }
import ../rules/game { Game }
import ../rules/plain { plain_best, plain_keeps }
import ../rules/samples { game_of, gates_named, long_game, random_game, second_deal }
import ../rules/seating { Seating }
import ./support/driving { against, hole, line, open_game }
import ./support/reading {
  arrivals, bolted_count, desk, headline, outlined, saved_game, saved_sitting, scores,
}

with test_tabs

// The long game, with another gate at this turn.
fn long_game_with(name: Str, turn: Int) -> Game {
  var gates = long_game(12).machine.gates
  gates[turn] = gates_named(name)[0]
  game_of(gates, dealt: second_deal)
}

// The label of the button that plays the better gate, if there is one.
fn instead_button(tab: BrowserTab) -> Text? {
  tab.texts(css(".desk button", showing: "instead")).first()
}

test "the better gate is outlined whatever the switch says, and can't be played on the machine" {
  tab = open_game(long_game(11))
  if each(false, true) { tab.click("Search for upsets") }
  tab.click(hole("4 F→G"))
  tab.click("Skip to the result")
  saved = tab.stored(:local, "sitting")
  expect outlined(tab) is none
  tab.click("Show me")
  for _ in 0..2 {
    expect bolted_count(tab) == 6 and arrivals(tab) == "71483652" and scores(tab) == ["17", "24"]
    expect outlined(tab) == "1 F←G" and tab.count(css(".held, .rerouted, .promised")) == 0
    expect tab.attribute(css(".outline.rose"), "transform") == "translate(630 112)"
    expect tab.attribute(css(".outline .arrow"), "transform") == "translate(0 60) scale(-1 1)"
    tab.click(hole("1 F←G"))
    tab.press_in(css("#machine"), "enter")
  }

  tab.click("Back")
  expect headline(tab) == "Looking back: gate 5 of 12"
    and outlined(tab) is none
    and instead_button(tab) is none
  tab.click("Forward")
  tab.press("escape")
  expect headline(tab) == "Azure wins, 24 to 17" and outlined(tab) is none
  expect tab.stored(:local, "sitting") == saved
}

test "the winner's better gate is outlined behind every number, and can be played too" {
  tab = open_game(long_game(12))
  tab.click(line("2 G→H"))
  expect outlined(tab) == "4 F→G" and tab.count(css(".outline.azure")) == 1
  expect tab.count(css(".outline ~ .gate")) == 9
    and tab.count(css(":is(.gate, .arrival, .invitation) ~ .outline")) == 0
  tab.click("Play 4 F→G instead")
  expect bolted_count(tab) == 10 and scores(tab) == ["17", "24"] and headline(tab) == "Rose’s turn"
}

test "there's no better gate before the result" {
  tab = open_game(long_game(11))
  tab.click(line("2 G→H"))
  expect headline(tab) == "Looking back: gate 9 of 11"
    and outlined(tab) is none
    and instead_button(tab) is none
}

test "the first gate's better gate is outlined on the empty machine, and can be played" {
  tab = open_game(long_game_with("1 D→E", 0))
  for control in ["Skip to the result", "The deal"] { tab.click(control) }
  expect outlined(tab) == "1 B←C" and bolted_count(tab) == 0 and scores(tab) == ["21", "20"]
  tab.click("Play 1 B←C instead")
  expect bolted_count(tab) == 1 and scores(tab) == ["23", "18"] and headline(tab) == "Azure’s turn"
}

type Means = mouse | touch | keys

test "one press plays the better gate and saves it, and Undo doesn't restore what was dropped" {
  means = each(Means.mouse, Means.touch, Means.keys)
  tab = open_game(long_game(12), has_touch: means == :touch)
  for control in ["Skip to the result", "Show me"] { tab.click(control) }
  match means {
    :mouse => tab.click("Play 1 F←G instead")
    :touch => tab.tap("Play 1 F←G instead")
    :keys => {
      tab.focus(css("#machine"))
      for _ in 0..5 { tab.press("tab") }
      tab.press("enter")
    }
  }

  for _ in 0..2 {
    expect bolted_count(tab) == 7 and arrivals(tab) == "71483562" and scores(tab) == ["19", "22"]
    expect headline(tab) == "Azure’s turn" and tab.count(css(".outline, .slip, .held")) == 0
    expect tab.texts(css(".ledger li:first-child button > :not(small)"))
      == ["7", "Rose", "1 F←G", "+2"]
    expect saved_game(tab) == long_game(6).after(gates_named("1 F←G")[0])
    tab.reload()
  }

  tab.click("Undo")
  expect saved_game(tab) == long_game(6) and scores(tab) == ["17", "24"]
}

test "a better twelfth gate makes the invitations fall again, to a new result and new slips" {
  tab = open_game(long_game_with("6 B→C", 11))
  tab.set_frame_rate(5)
  tab.click("Skip to the result")
  expect headline(tab) == "Rose wins, 21 to 20" and tab.has_text(line("6 B→C"), "slip 4")
  tab.click(line("4 D→E"))
  always(() => not tab.has_text(css(".desk"), "Azure wins"), () => tab.click("Play 4 F→G instead"))
  expect headline(tab) == "Stand clear of the chutes!" and scores(tab) == ["0", "0"]
  expect saved_game(tab) == long_game(12) and tab.count(css(".slip, .outline, .confetti")) == 0
  wait(8s)
  expect headline(tab) == "Azure wins, 24 to 17"
  expect desk(tab)[2] == "The turning point was gate 7, 3 F←G, a slip of 2 points."
  expect tab.count(css(".slip")) == 5 and not tab.has_text(line("4 F→G"), "slip")
}

test "the opponent answers the better gate, and Undo takes both back" {
  tab = open_game(long_game(0), seating: against(:senior))
  tab.set_frame_rate(5)
  for name in ["1 F←G", "2 C→D", "6 C→D", "4 D→E", "5 B→C", "4 F←G"] {
    tab.hover(hole(name))
    tab.press_in(css("#machine"), "enter")
    wait(2s)
  }

  expect tab.texts(css(".ledger .azure b")).reversed()
    == ["1 C←D", "3 C←D", "4 B←C", "5 D←E", "2 F→G", "3 G←H"]
  tab.click("Skip to the result")
  expect headline(tab) == "Mrs. Quill wins, 23 to 18"
  for control in ["Show me", "Play 3 A→B instead"] { tab.click(control) }
  expect scores(tab) == ["23", "18"] and headline(tab) == "Mrs. Quill is thinking…"
  wait(2s)
  expect tab.texts(css(".ledger b"))[..2] == ["2 F→G", "3 A→B"] and bolted_count(tab) == 8
  expect scores(tab) == ["21", "20"] and headline(tab) == "Your turn"
  expect saved_sitting(tab).seating == against(:senior)
  tab.click("Undo")
  expect bolted_count(tab) == 6 and scores(tab) == ["16", "25"]
}

test "every slip's better gate is outlined, but only a person's can be played" {
  person = each(Clerk.rose, Clerk.azure)
  tab = open_game(long_game(12), seating: Seating { person, opponent: :apprentice })
  tab.click("The deal")
  for turn in 0..=12 {
    expect (outlined(tab) is not none) == [2, 3, 6, 7, 9].has(turn)
    if outlined(tab) is some(name) { expect tab.has_text(css(".desk"), "where {name} keeps") }
    expect instead_button(tab)
      == if turn % 2 == Int(person) { outlined(tab).map(it => "Play {it} instead") } else { none }
    tab.press_in(css("#machine"), "right")
  }
}

test "the gate that's outlined, named and bolted on is a plain model's best" {
  set_time_limit(120s)
  game = each(random_game(0, 12), random_game(1, 12), long_game(12))
  (turn, gates) = (each(0, 5, 10, 11), game.machine.gates)
  best = plain_best(game.deal, gates[..turn])
  is_slip = plain_keeps(game.deal, gates[..turn] + [best]) > plain_keeps(game.deal, gates[..=turn])
  tab = open_game(game)
  tab.click(if turn == 0 { "The deal" } else { line(gates[turn - 1].name()) })
  if is_slip {
    expect outlined(tab) == best.name() and saved_game(tab) == game
    tab.click("Play {best.name()} instead")
    expect saved_game(tab) == game_of(gates[..turn] + [best], dealt: game.deal)
  } else {
    expect outlined(tab) is none and instead_button(tab) is none
  }
}

test "when one tab plays a better gate, another's offer goes, and so does a view of dropped gates" {
  (name, expected) = each(
    ("6 D→E", "Looking back: gate 2 of 7"),
    ("4 B→C", "Looking back: gate 6 of 7"),
    ("3 F←G", "Azure’s turn"),
  )
  tab = open_game(long_game(12))
  other = open_tab("/")
  other.click(line(name))
  expect instead_button(other) is not none
  for control in ["Skip to the result", "Show me", "Play 1 F←G instead"] { tab.click(control) }
  expect headline(other) == expected and outlined(other) is none and instead_button(other) is none
  expect other.texts(css(".ledger b"))[..2] == ["1 F←G", "4 B→C"]
}

test "a better twelfth gate from another tab puts the offer away until its own result" {
  tab = open_game(long_game_with("6 B→C", 11))
  other = open_tab("/")
  tab.click(line("4 D→E"))
  other.click(line("4 B→C"))
  expect instead_button(other) is not none
  tab.click("Play 4 F→G instead")
  expect headline(other) == "Looking back: gate 6 of 12" and instead_button(other) is none
  other.press("escape")
  expect headline(other) == "Stand clear of the chutes!"
}
