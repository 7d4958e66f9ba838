// The steps that the page tests share, and the targets that they aim at.
import json
import test_tabs { BrowserTab, css, open_blank_tab }
import ../../rules/game { Game }
import ../../rules/opponent { Opponent }
import ../../rules/seating { Seating }
import ../../state/session { Sitting }

pub const friends = Seating { person: :rose, opponent: none }

pub fn against(opponent: Opponent) -> Seating { Seating { person: :rose, opponent } }

pub fn open_game(game: Game, seating: Seating = friends, has_touch: Bool = false) -> BrowserTab {
  tab = open_blank_tab()
  if has_touch { tab.add_touch_screen() }
  tab.visit("/")
  save_elsewhere(tab, game, seating: seating)

  // Sound would move every test to Chromium.
  tab.store(:local, "sound", "false")
  tab
}

// Opens the page with this text already in place of the save.
pub fn open_on_save(text: Str?) -> BrowserTab {
  tab = open_blank_tab()
  tab.store(:local, "sitting", text)
  tab.store(:local, "sound", "false")
  tab.visit("/")
  tab
}

// The page hears this as another tab's save.
pub fn save_elsewhere(tab: BrowserTab, game: Game, seating: Seating = friends) {
  tab.store(:local, "sitting", json.encode(Sitting { game, seating }))
}

// With no stars, nothing lies over a gate's own half of its hole.
pub fn hide_stars(tab: BrowserTab) { tab.click("Search for upsets") }

// Holds down keys such as "ctrl+z" while the last of them repeats, and then lets them go.
pub fn hold(tab: BrowserTab, chord: Str, repeats: Int) {
  keys = chord.split_text("+")
  for key in keys { tab.key_down(key) }
  for _ in 0..repeats { tab.key_repeat(keys[keys.size - 1]) }
  for key in reverse keys { tab.key_up(key) }
}

pub fn click_without_moving(tab: BrowserTab) {
  tab.pointer_down()
  tab.pointer_up()
}

// The half of a hole that stands for the gate with this name.
pub fn hole(name: Str) -> Text { css("[data-target='{name}']") }

// The ledger's line for the gate with this name.
pub fn line(name: Str) -> Text { css(".ledger button", showing: name) }

// The top or the foot of whichever thread is in this chute there.
pub fn thread_end(chute: Int, y: Int) -> Text {
  css(".thread-end[cx='{80 + 100 * chute}'][cy='{y}']")
}

pub const top_y = 42
pub const foot_y = 722
