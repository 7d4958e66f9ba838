// What's saved, across reloads, tabs and full storage. A damaged save is in lost_game.tests.
import test_tabs { BrowserTab, css, open_blank_tab, open_tab, wait }
import ../rules/samples { game_of }
import ./support/driving { hole, open_game }
import ./support/reading { arrivals, bolted_count }

with test_tabs

test "a game outlasts a reload, and is the same in a second tab" {
  tab = open_game(game_of([]))
  tab.click(hole("6 D←E"))
  tab.reload()
  other = open_tab("/")
  expect arrivals(tab) == "52714386" and arrivals(other) == "52714386"

  // One tab takes the place that the other is about to use.
  tab.hover(hole("1 A←B"))
  other.click(hole("1 B→C"))
  tab.click(hole("1 A←B"))
  expect arrivals(tab) == "57214386" and bolted_count(tab) == 2
}

test "a first visit's deal outlasts a reload before any gate is played" {
  tab = open_tab("/")
  dealt = arrivals(tab)
  tab.reload()
  expect arrivals(tab) == dealt
}

fn expect_same_in_new_tab(tab: BrowserTab) {
  game_and_players = css(".invitation, .arrival, .ledger b, .score h2")
  shown = tab.texts(game_and_players)
  other = open_tab("/")
  expect other.texts(game_and_players) == shown
  other.close()
}

type Step = play | let_opponent_move | undo | new_deal | same_deal_as_azure

test "whatever game the page shows is the one that it has saved" {
  set_time_limit(120s)
  tab = open_tab("/")
  for (key, text) in [("sound", "false"), ("hints", "false")] { tab.store(:local, key, text) }
  if each(false, true) {
    tab.store(:local, "sitting", "damaged")
    tab.reload()
  }

  expect_same_in_new_tab(tab)
  first = each(0..Step.all.size)
  for step in Step.all[first..] + Step.all[..first] {
    match step {
      :play => tab.click(hole("6 D←E"))
      :undo => tab.press("ctrl+z")
      :new_deal => for control in ["New game", "New deal"] { tab.click(control) }
      :same_deal_as_azure => for control in ["New game", "Azure", "Same deal"] {
        tab.click(control)
      }
      :let_opponent_move => wait(2s)
    }

    expect_same_in_new_tab(tab)
  }
}

test "a first visit can be played when the browser can't save it" {
  tab = open_blank_tab()
  tab.set_storage_full(true)
  tab.visit("/")
  tab.click(hole("6 D←E"))
  wait(2s)
  expect bolted_count(tab) == 2
}

test "the game goes on when the browser can't save it" {
  tab = open_game(game_of([]))
  tab.set_storage_full(true)
  tab.click(hole("6 D←E"))
  tab.click(hole("1 B→C"))
  expect bolted_count(tab) == 2
}
