import test_tabs { BrowserTab, css, wait }
import ./driving { open_game, saved_game, scores }
import ./rules/samples { long_game, second_deal }

with test_tabs

fn warnings(tab: BrowserTab) -> List<Text> { tab.texts(css("dialog p")) }

test "Enter or Space after opening the dialog keeps the game, and Tab reaches Same deal" {
  (control, opening, key) = each(
    ("New game", "enter", "enter"),
    (css("#machine"), "n", "enter"),
    (css("#machine"), "n", "space"),
  )
  tab = open_game(long_game(8))
  tab.press_in(control, opening)
  wait(each(100ms, 5s))
  tab.press(key)
  expect saved_game(tab) == long_game(8) and scores(tab) == ["14", "27"]
  expect warnings(tab) == ["A new game drops 8 gates for good."]

  tab.press("escape")
  tab.press_in(control, opening)
  for next in ["tab", "tab", "tab", "enter"] { tab.press(next) }
  expect saved_game(tab) == long_game(0) and scores(tab) == ["21", "20"]
}

test "the dialog counts the gates that would be lost, in a finished game too" {
  (gates, counted) = each((1, "1 gate"), (12, "12 gates"))
  tab = open_game(long_game(gates))
  tab.click("New game")
  expect warnings(tab) == ["A new game drops {counted} for good."]
}

test "with no gates there's no warning, and Enter deals at once" {
  tab = open_game(long_game(0))
  tab.press_in(css("#machine"), "n")
  expect warnings(tab).is_empty()
  tab.press("enter")
  expect saved_game(tab).deal != second_deal and tab.count(css("dialog")) == 0
}
