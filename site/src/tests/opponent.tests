// The opponent's turn.
import test_tabs { css, open_tab, wait }
import ../rules/gate { Gate }
import ../rules/opponent { Opponent, choose, rate }
import ../rules/samples { crossroads, game_of, random_game, staircase }
import ../rules/seating { Seating }
import ./support/driving { against, hole, open_game }
import ./support/reading { bolted_count, desk, headline, newest_gate, saved_game, scores }

with test_tabs

test "a first visit is a game against the apprentice" {
  tab = open_tab("/")
  expect tab.texts(css(".score h2")) == ["You", "Pip"] and headline(tab) == "Your turn"
}

test "the opponent shows its search, plays the best upset, and says what it did" {
  tab = open_game(game_of(staircase), seating: against(:apprentice))
  wait(1s)
  expect desk(tab) == [
    "Pip is thinking…",
    "Each gate that fits is run through the whole machine. The brighter a hole, the better it looks.",
  ]

  // Three gates block nine of the 42 holes, and the best is between F and G at the top.
  expect tab.count(css(".lamp")) == 33
  expect tab.attribute(css(".lamp[r='17']"), "transform") == "translate(630 112)"

  wait(1s)
  expect scores(tab) == ["15", "26"] and tab.count(css(".lamp")) == 0
  expect desk(tab)
    == ["Your turn", "Pip bolted on 1 F→G. It wins 13 points, and changes 3 comparisons below."]
  expect newest_gate(tab) == "1 F→G"
}

test "a person can't play on the opponent's turn" {
  tab = open_game(game_of([]), seating: against(:senior))
  tab.click(hole("6 D←E"))
  tab.click(hole("1 A←B"))
  expect tab.count(css(".housing")) == 1 and tab.count(css(".star")) == 0
  wait(10s)
  expect bolted_count(tab) == 2
}

test "the opponent moves just once, across a reload and with a second tab open" {
  tab = open_game(game_of(staircase), seating: against(:apprentice))
  wait(500ms)
  tab.reload()
  other = open_tab("/")
  wait(10s)
  expect bolted_count(tab) == 4 and bolted_count(other) == 4
}

test "the postmaster answers an opening gate" {
  set_time_limit(120s)
  tab = open_game(game_of([]), seating: against(:postmaster))
  tab.click(hole("6 D←E"))
  wait(2s)
  expect bolted_count(tab) == 2
}

test "the senior clerk passes up a grab that the last gate would punish" {
  games = List.filled_by(20, seed => random_game(seed, 10))
  trap = games.first_where(game => {
    ratings = game.machine.placements().map(gate => rate(game, gate, 1))
    choose(ratings, 0).lead != ratings.map(it => it.lead).max()
  }) else panic("none of these games has a trap")

  greedy = open_game(trap, seating: Seating { person: :azure, opponent: :apprentice })
  wait(2s)
  grabbed = saved_game(greedy).points(:rose)
  greedy.close()
  careful = open_game(trap, seating: Seating { person: :azure, opponent: :senior })
  wait(2s)
  expect bolted_count(careful) == 11 and saved_game(careful).points(:rose) < grabbed
}

test "the opponent thinks afresh if another tab changes the game on its turn" {
  tab = open_game(game_of([Gate(0, 5, :left)]), seating: against(:apprentice))
  wait(500ms)
  open_game(game_of(staircase), seating: against(:apprentice)).close()
  wait(5s)
  expect newest_gate(tab) == "1 F→G"
}

test "each opponent looks just as far ahead as it says, even to the last hole of the machine" {
  (opponent, expected) =
    each((Opponent.apprentice, "1 B→C"), (Opponent.senior, "3 B←C"), (Opponent.postmaster, "6 G→H"))
  tab = open_game(game_of(crossroads), seating: against(opponent))
  wait(2s)
  expect newest_gate(tab) == expected
}

test "the opponent answers a position the same way after an Undo or a reload" {
  // Many of Pip's answers are rated the same here, so the seed decides.
  position = game_of([Gate(5, 3, :left)])
  ratings = position.machine.placements().map(gate => rate(position, gate, 0))
  expect Set.of(List.filled_by(20, seed => choose(ratings, seed).gate)).size >= 4

  tab = open_game(game_of([]), seating: against(:apprentice))
  var answers = Set<Text?>()
  for round in 0..6 {
    tab.click(hole("6 D←E"))
    if round % 2 == 1 { tab.reload() }
    wait(2s)
    expect bolted_count(tab) == 2
    answers.add(newest_gate(tab))
    tab.click("Undo")
  }

  expect answers.size == 1
}

test "the opponent adds just its answer, as either clerk and at any turn" (seed: u16, turns: u8) {
  set_time_limit(120s)
  game = random_game(seed, turns % 12)
  tab = open_game(game, seating: Seating { person: game.mover().other(), opponent: :senior })
  wait(2s)
  expect saved_game(tab) == game.after(Opponent.senior.answer(game))
}

test "if the opponent is replaced on its turn, the new one answers" {
  tab = open_game(game_of(crossroads), seating: against(:apprentice))
  wait(200ms)
  open_game(game_of(crossroads), seating: against(:senior)).close()
  wait(5s)
  expect newest_gate(tab) == "3 B←C"
}
