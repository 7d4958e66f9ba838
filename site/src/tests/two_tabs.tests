// One tab looks back while a second changes the game, in a random order. Both are compared with a
// plain model of the README's rules.
import random
import test_tabs { css, open_tab }
import ../rules/plain { fitting }
import ../rules/samples { game_of, long_game, second_deal }
import ./support/driving { hide_stars, line, open_game, socket }
import ./support/reading { arrivals, bolted_count, headline, saved_game }

with test_tabs

type Step = choose | left | right | escape | play_on | undo | play | undo_elsewhere | play_elsewhere

const steps: List<Step> = Step.all + [Step.choose, Step.choose, Step.play_elsewhere]

test "looking back keeps to its rules, whatever either tab does" {
  set_time_limit(120s)
  var rng = random.new(each(0..8))
  var gates = long_game(8).machine.gates
  var shown: Int? = none
  tab = open_game(long_game(8))
  hide_stars(tab)
  other = open_tab("/")
  for _ in 0..25 {
    step = steps[rng.below(steps.size)]
    match step {
      :choose => if not gates.is_empty() {
        count = rng.below(gates.size + 1)
        tab.click(if count == 0 { "The deal" } else { line(gates[count - 1].name()) })
        shown = count
      }
      :left | :right => {
        tab.press_in(css("#machine"), step.name)
        shown = shown.map(it => (it + (if step == :left { -1 } else { 1 })).clamp(0, gates.size))
      }
      :escape => {
        tab.press("escape")
        shown = none
      }
      :play_on => if shown is some(count) and count < gates.size {
        tab.click("Play on from here")
        gates.truncate(count)
        shown = none
      }
      :undo | :undo_elsewhere => {
        (if step == :undo { tab } else { other }).press("ctrl+z")
        if gates.pop() is not none and (step == :undo or shown == gates.size + 1) { shown = none }
      }
      :play | :play_elsewhere => if rng.choice(fitting(gates)) is some(gate) {
        (if step == :play { tab } else { other }).click(socket(gate.name()))
        if step == :play_elsewhere or shown is none { gates.push(gate) }
      }
    }

    on_show = game_of(gates[..shown else gates.size], dealt: second_deal)
    expect saved_game(tab) == game_of(gates, dealt: second_deal)
      and bolted_count(other) == gates.size
    expect bolted_count(tab) == on_show.turn()
    expect headline(tab).starts_with("Looking back") == (shown is not none)
    if shown is not none {
      expect arrivals(tab) == on_show.bottom().map(it => "{it}").join("")
      expect tab.count(css(".held, .marker")) == 0
    }
  }
}
