// The page as a whole. Each subject has its own file in tests/.
import test_tabs { css }
import ./rules/samples { all_but_one, game_of, staircase }
import ./tests/support/driving { against, hole, open_game, open_on_save }
import ./tests/support/reading { arrivals, headline, scores }

with test_tabs

test "the README's example runs as shown" {
  tab = open_on_save(
    `{"game":{"deal":[1,7,4,3,8,6,5,2],"machine":{"gates":[]}},"seating":{"person":"rose"}}`
  )
  expect headline(tab) == "Rose’s turn"
  expect arrivals(tab) == "17438652" and scores(tab) == ["21", "20"]

  compared = css("[data-gate='2 B←C'] :is(.lower, .higher)")
  tab.click(hole("2 B←C"))
  expect arrivals(tab) == "14738652" and scores(tab) == ["23", "18"]
  expect tab.texts(compared) == ["4", "7"]

  tab.click(hole("1 C←D"))
  expect arrivals(tab) == "13748652" and scores(tab) == ["14", "27"]
  expect tab.texts(compared) == ["3", "7"]
  expect tab.attribute(css(".housing.changed"), "data-housing") == "2 B←C"
}

test "nothing that's clicked or typed at random breaks the page" {
  set_time_limit(120s)
  tab = open_game(game_of(each(staircase, all_but_one)), seating: against(:apprentice))
  tab.run_random_steps(60)
}
