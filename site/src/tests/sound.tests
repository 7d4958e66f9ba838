// The sound's switch. A page test can't hear, so the tones are in test/sound.py.
import test_tabs { open_tab, wait }
import ../rules/samples { game_of }
import ./support/driving { against, hole, open_game }
import ./support/reading { bolted_count, headline, saved_game, scores }

with test_tabs

test "the sound can be switched off, and stays off" {
  tab = open_tab("/")
  expect tab.attribute("Sound", "aria-pressed") == "true"
  tab.click("Sound")
  tab.reload()
  expect tab.attribute("Sound", "aria-pressed") == "false"
}

test "a whole game can be played in a real browser, with the sound on" {
  set_time_limit(120s)
  tab = open_game(game_of([]), seating: against(:senior))
  tab.set_frame_rate(5)
  tab.click("Sound")
  for round in 0..6 {
    expect headline(tab) == "Your turn" and bolted_count(tab) == 2 * round
    tab.click(hole(saved_game(tab).machine.placements().last()?.name() else ""))
    wait(2s)
  }

  wait(8s)
  game = saved_game(tab)
  expect scores(tab) == ["{game.points(:rose)}", "{game.points(:azure)}"]
  expect headline(tab).starts_with("Mrs. Quill wins") and tab.browser_messages().is_empty()
}
