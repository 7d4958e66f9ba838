// The fall, the count of the points and the result.
import test_tabs { BrowserTab, css, wait }
import ../picture/tracing { is_on_thread, origin_of, points_along }
import ../rules/ballroom { Clerk }
import ../rules/gate { Gate, Side }
import ../rules/samples { all_but_one, crossroads, game_of, long_game }
import ../rules/seating { Seating }
import ./support/driving { against, hole, open_game }
import ./support/reading { bar, bolted_count, desk, headline, path_of_thread, scores }

with test_tabs

fn place_of(tab: BrowserTab, invitation: Int) -> Text {
  transform = tab.attribute(css(".invitation[data-invitation='{invitation}']"), "transform") else ""
  transform.cut_text(" rotate").0
}

test "the last gate lets the invitations go, and their points are counted as they land" {
  tab = open_game(game_of(all_but_one))
  tab.set_frame_rate(20)
  tab.click(hole("1 F→G"))
  expect scores(tab) == ["0", "0"] and place_of(tab, 8) == "translate(680.0 42.0)"

  // The scullery, the cloakroom, the card room and the terrace come first.
  wait(5300ms)
  expect scores(tab) == ["4", "4"] and tab.count(css(".slot.filled")) == 4
  expect tab.count(css(".confetti")) == 0
  expect tab.texts(css(".slot.filled .name")) == ["Cloakroom", "Terrace", "Card room", "Scullery"]
  expect [5, 2, 7, 8, 4, 1, 3, 6].filter(it => place_of(tab, it).ends_with(" 722.0)"))
    == [5, 2, 3, 6]

  wait(2s)
  expect scores(tab) == ["15", "26"] and tab.count(css(".confetti.azure")) == 1
  for chute, invitation in [5, 2, 7, 8, 4, 1, 3, 6] {
    expect place_of(tab, invitation) == "translate({80 + 100 * chute}.0 722.0)"
  }

  expect desk(tab) == [
    "Azure wins, 26 to 15",
    "The winning invitations reached: Royal box 13, Dance floor 9, Terrace 4, Scullery 0.",
    "The turning point was gate 1, 2 E→F, a slip of 8 points.",
  ]
  tab.click(hole("2 A←B"))
  expect bolted_count(tab) == 12
}

test "the slots fill one at a time, from the poorest to the royal box" {
  tab = open_game(game_of(all_but_one + [Gate(0, 5, :right)]))
  tab.set_frame_rate(20)
  var landed = Set<Int>(), lit = Set<Text>()
  wait(3300ms)
  for (invitation, slot) in [
    (6, "Scullery"), (5, "Cloakroom"), (3, "Card room"), (2, "Terrace"),
    (1, "Orchestra"), (7, "Banquet"), (4, "Dance floor"), (8, "Royal box"),
  ] {
    wait(500ms)
    landed.add(invitation)
    lit.add(slot)
    expect every number in 1..=8 {
      place_of(tab, number).ends_with(" 722.0)") == landed.has(number)
    }

    expect Set.of(tab.texts(css(".slot.filled .name"))) == lit
  }
}

test "each invitation is on its own thread all the way down" {
  // Between them, the invitations change chutes at every height.
  game = game_of(
    crossroads + [
      Gate(2, 1, :left), Gate(2, 5, :right), Gate(5, 6, :right), Gate(3, 0, :left),
      Gate(0, 0, :left),
    ]
  )
  expect every height in 0..6 { game.rows()[height] != game.rows()[height + 1] }

  tab = open_game(game)
  tab.set_frame_rate(5)
  threads = List.filled_by(8, i => points_along(path_of_thread(tab, i + 1)))

  var places_seen = Set<Text>()
  for _ in 0..40 {
    wait(200ms)
    for i, thread in threads {
      place = place_of(tab, i + 1)
      expect is_on_thread(origin_of(place), thread)
      places_seen.add(place)
    }
  }

  // Each falls for two seconds, so it's seen at least nine times between its two ends.
  expect places_seen.size >= 8 * 11
}

test "the ending can be skipped, watched again, and followed by a new deal" {
  tab = open_game(game_of(all_but_one + [Gate(0, 5, :left)]), seating: against(:senior))
  tab.click("Skip to the result")
  expect headline(tab) == "You win, 28 to 13"
  tab.click("Watch again")
  expect scores(tab) == ["0", "0"]
  tab.click("Skip to the result")
  tab.click("Play again")
  wait(3s)
  expect scores(tab) == ["21", "20"] and bolted_count(tab) == 0
  expect tab.texts(css(".score h2")) == ["You", "Mrs. Quill"]
  for invitation in 1..=8 { expect place_of(tab, invitation).ends_with(" 42.0)") }
}

test "the result names the winner, whichever clerk a person plays" {
  (mark, person, expected) = each(
    (Side.left, Clerk.rose, "You win, 28 to 13"),
    (Side.left, Clerk.azure, "Pip wins, 28 to 13"),
    (Side.right, Clerk.rose, "Pip wins, 26 to 15"),
    (Side.right, Clerk.azure, "You win, 26 to 15"),
  )
  (color, slots, turning_point) = match mark {
    :left =>
      ("rose", "Royal box 13, Dance floor 9, Orchestra 5, Cloakroom 1", "12, 1 F←G, a slip of 13")
    :right =>
      ("azure", "Royal box 13, Dance floor 9, Terrace 4, Scullery 0", "1, 2 E→F, a slip of 8")
  }

  game = game_of(all_but_one + [Gate(0, 5, mark)])
  tab = open_game(game, seating: Seating { person, opponent: :apprentice })
  tab.click("Skip to the result")
  expect desk(tab) == [
    expected,
    "The winning invitations reached: {slots}.",
    "The turning point was gate {turning_point} points.",
  ]
  expect tab.count(css(".confetti.{color}, .desk.{color}")) == 2
}

test "someone who asks for less motion gets the result without the fall" {
  tab = open_game(game_of(all_but_one), seating: against(:apprentice))
  tab.set_reduced_motion(true)
  wait(3s)
  expect headline(tab) == "Pip wins, 26 to 15"
}

test "the bar starts empty, and fills from both ends as the points land" {
  tab = open_game(long_game(11))
  tab.set_frame_rate(10)
  expect bar(tab) == [19, 22]
  tab.click(hole("4 F→G"))
  expect scores(tab) == ["0", "0"] and bar(tab) == [0, 0]
  for _ in 0..17 {
    wait(400ms)
    expect bar(tab).map(it => "{it}") == scores(tab)
  }

  // All but the royal box have landed.
  expect scores(tab) == ["17", "11"] and bar(tab) == [17, 11]
  whole = tab.bounding_box(css(".balance"))
  (rose, azure) =
    (tab.bounding_box(css(".balance .rose")), tab.bounding_box(css(".balance .azure")))
  expect rose.x == whole.x and (azure.x + azure.width - whole.x - whole.width).abs() < 0.1
  expect rose.x + rose.width < azure.x
  wait(1s)
  expect bar(tab) == [17, 24]
  tab.click("Watch again")
  expect bar(tab) == [0, 0]
  tab.click("The deal")
  expect bar(tab) == [21, 20]
}
