// Mixes the keys and the mouse at random, and compares the marker and the bright thread with a
// plain model of the README's rules.
import random
import test_tabs { BrowserTab, css }
import ../rules/game { Game }
import ../rules/gate { Gate, every_gate }
import ../rules/samples { random_game }
import ./support/driving { hole, open_game, thread_end, top_y }
import ./support/reading { bright, path_of_thread, saved_game, scores, transform_at }

with test_tabs

data Model {
  game: Game,
  chosen: Gate? = none,
  pointed: Gate? = none,
  key_thread: Int? = none,
  mouse_thread: Int? = none,
  mouse_chute: Int? = none,
}

fn Model.place(self) -> Gate? {
  if @pointed is none { @chosen } else { @pointed }
}

fn Model.is_trying(self) -> Bool { @place() is some(gate) and @game.allows(gate) }

fn Model.marker(self) -> Gate? {
  if @pointed is not none or @is_trying() or @game.is_over() { none } else { @chosen }
}

fn Model.choose(edit self, place: Gate?) {
  @pointed = none
  @chosen = place
}

fn Model.move(edit self, across: Int, down: Int) {
  from = @place() else return @choose(Gate(0, 3, :left))
  (height, left) = (from.height + down, from.left + across)
  if 0 <= height < 6 and 0 <= left < 7 { @choose(Gate(height, left, :left)) }
}

// The mouse goes to a hole, to the top of a chute, or to neither.
fn Model.hover(edit self, hole: Gate?, chute: Int?) {
  if hole is not none and @marker() is not none { @chosen = none }
  @pointed = hole
  if chute == @mouse_chute { return }
  @mouse_chute = chute
  @mouse_thread = chute.map(it => Int(@game.deal[it]))
  if chute is not none { @key_thread = none }
}

// The routes, the scores and the stars.
fn figures(tab: BrowserTab) -> List<Text> {
  routes = List.filled_by(8, i => path_of_thread(tab, i + 1))
  routes + scores(tab) + tab.texts(css(".promised, .star, .upsets b"))
}

fn expect_as_modeled(tab: BrowserTab, model: Model) {
  expect saved_game(tab) == model.game
  expect tab.count(css(".held")) == (if model.is_trying() { 1 } else { 0 })
  if model.marker() is some(place) {
    expect tab.attribute(css(".marker"), "transform") == transform_at(place)
  } else {
    expect tab.count(css(".marker")) == 0
  }

  followed = if model.key_thread is none { model.mouse_thread } else { model.key_thread }
  if followed is some(number) {
    expect bright(tab) == "{number}"
  } else {
    expect tab.count(css(".dimmed")) == 0
  }
}

type Step = arrow | number | escape | enter | point_at_hole | point_at_end | point_away

const steps: List<Step> = Step.all + [Step.arrow, Step.arrow, Step.number]
const arrows = [("left", -1, 0), ("right", 1, 0), ("up", 0, -1), ("down", 0, 1)]

test "the marker and the bright thread keep to their rules, and change nothing else" {
  set_time_limit(120s)
  seed = each(0..16)
  var rng = random.new(seed)
  var model = Model { game: random_game(seed, 4 + seed % 4) }
  tab = open_game(model.game)
  tab.focus(css("#machine"))
  var at_rest = figures(tab)
  for _ in 0..30 {
    match steps[rng.below(steps.size)] {
      :arrow => {
        (key, across, down) = arrows[rng.below(4)]
        tab.press(key)
        model.move(across, down)
      }
      :number => {
        (number, before) = (1 + rng.below(3), figures(tab))
        tab.press("{number}")
        expect figures(tab) == before
        model.key_thread = if model.key_thread == number { none } else { number }
        model.mouse_thread = none
      }
      :escape => {
        tab.press("escape")
        model.choose(none)
        model.key_thread = none
      }
      :enter => {
        on_show = every_gate()
          .first_where(it => { tab.count(css(".held[data-housing='{it.name()}']")) == 1 })

        tab.press("enter")
        if on_show is some(gate) {
          model.game = model.game.after(gate)
          model.choose(none)
          at_rest = figures(tab)
        }
      }
      :point_at_hole => {
        gate = every_gate()[rng.below(84)]
        tab.hover(hole(gate.name()))
        model.hover(gate, none)
      }
      :point_at_end => {
        chute = rng.below(8)
        tab.hover(thread_end(chute, top_y))
        model.hover(none, chute)
      }
      :point_away => {
        tab.hover(css("h1"))
        model.hover(none, none)
      }
    }

    expect_as_modeled(tab, model)
    if not model.is_trying() { expect figures(tab) == at_rest }
  }
}
