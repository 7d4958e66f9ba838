#!/usr/bin/env python3
"""Listens to the built page. A page test can't hear it, or have the browser refuse it sound."""
import json
import sys
import time
from concurrent.futures import ThreadPoolExecutor

sys.dont_write_bytecode = True
from support.chromium import Chromium

LONG_GAME = "1 B←C, 6 D→E, 5 A→B, 2 B→C, 3 B←C, 4 B→C, 3 F←G, 1 G←H, 2 G→H, 5 C←D, 4 D→E, 4 F→G"
GATES = LONG_GAME.split(", ")

# Notes each tone, with how many invitations were drawn as landed just before it.
LISTEN = """
const tones = [];
let audio;
const landed = () => document.querySelectorAll(".slot.filled").length;
const { start, stop } = OscillatorNode.prototype;
OscillatorNode.prototype.start = function (time) {
  this.note = { start: time, pitch: this.frequency.value, landed: landed(), is_heard: false };
  this.note.is_saved_up = this.context.state != "running";
  audio = this.context;
  tones.push(this.note);
  this.onended = () => { this.note.is_heard = true; };
  start.call(this, time);
};
OscillatorNode.prototype.stop = function (time) {
  this.note.seconds = time - this.note.start;
  stop.call(this, time);
};
"""


def open_game(page, gate_count):
    gates = [
        {
            "height": int(name[0]) - 1,
            "left": "ABCDEFG".index(name[2]),
            "mark": "left" if name[3] == "←" else "right",
        }
        for name in GATES[:gate_count]
    ]
    game = {"deal": [1, 7, 4, 3, 8, 6, 5, 2], "machine": {"gates": gates}}
    save = json.dumps({"game": game, "seating": {"person": "rose"}})
    page.open(f"localStorage.sitting = {json.dumps(save)}; {LISTEN}")


def bolt(page, name):
    page.click(f"[data-target='{name}']")


def new_tones(page):
    """Waits for silence, and gives the tones since it was last asked."""
    assert not page.evaluate("tones.some(it => it.is_saved_up)"), "a tone waits on a stopped clock"
    page.wait_until("tones.every(it => it.is_heard)")
    return page.evaluate("tones.splice(0)")


def heard(page):
    """Gives how many of the new tones were clanks, and when each chime came."""
    tones = new_tones(page)
    clanks = sum(tone["pitch"] == 147 for tone in tones)
    return clanks, [tone["landed"] for tone in tones if tone["seconds"] > 1]


def expect(found, wanted):
    assert found == wanted, f"heard {found}, and not {wanted}"


def a_silent_fall_stays_out_of_the_next_game(page, key):
    open_game(page, 12)
    page.press(key)
    page.wait_until("landed() == 8")
    page.click(".desk .main")
    time.sleep(0.6)
    bolt(page, GATES[0])
    expect(heard(page), (1, []))

    for name in GATES[1:]:
        bolt(page, name)
    page.wait_until("landed() == 8")
    expect(heard(page), (11, list(range(8))))


def the_press_that_allows_sound_gets_its_clank(page, key):
    open_game(page, 0)
    if key:
        page.press(key)
    bolt(page, GATES[0])
    expect(heard(page), (1, []))


def only_the_landings_after_sound_is_allowed_chime(page, key):
    open_game(page, 12)
    page.press(key)
    page.wait_until("landed() >= 2")
    page.evaluate("addEventListener('pointerup', () => { window.missed = landed(); })")
    page.click("h1")
    page.wait_until("landed() == 8")
    expect(heard(page), (0, list(range(page.evaluate("missed"), 8))))


def sound_that_the_browser_stops_is_lost_until_the_next_press(page):
    open_game(page, 11)
    bolt(page, GATES[11])
    page.evaluate("audio.suspend().then(() => tones.splice(0))")
    page.wait_until("landed() == 8")
    expect(heard(page), (0, []))
    page.click(".desk .main")
    time.sleep(0.6)
    bolt(page, GATES[0])
    expect(heard(page), (1, []))


def wait_for_gates(page, count):
    page.wait_until(f"document.querySelectorAll('.ledger b').length == {count}")


def a_bell_follows_the_clank_for_each_changed_comparison(page, number, bell_count):
    open_game(page, number - 1)
    page.click("h1")
    bolt(page, GATES[number - 1])
    wait_for_gates(page, number)
    tones = new_tones(page)
    clank, bells = tones[:2], tones[2:]
    expect([tone["pitch"] for tone in clank], [147, 415])
    expect(len(bells), bell_count)
    assert all(bell["start"] > clank[1]["start"] for bell in bells), "a bell comes with the clank"
    for earlier, later in zip(bells, bells[1:]):
        assert earlier["start"] < later["start"] and earlier["pitch"] < later["pitch"], bells


def undo_looking_back_and_a_gate_with_the_sound_off_are_silent(page):
    open_game(page, 4)
    bolt(page, GATES[4])
    expect(heard(page), (1, []))

    page.click("nav button:nth-child(2)")
    wait_for_gates(page, 4)
    page.click(".ledger li:nth-last-child(3) button")
    page.wait_until("document.querySelector('.desk h2').textContent == 'Looking back: gate 2 of 4'")
    page.press("Escape")
    page.wait_until("document.querySelector('.desk h2').textContent == 'Rose’s turn'")
    expect(new_tones(page), [])

    page.click("nav [aria-pressed='true']")
    bolt(page, GATES[4])
    wait_for_gates(page, 5)
    expect(new_tones(page), [])


CASES = [
    (a_silent_fall_stays_out_of_the_next_game, "Shift"),
    (a_silent_fall_stays_out_of_the_next_game, "Escape"),
    (only_the_landings_after_sound_is_allowed_chime, "Control"),
    (only_the_landings_after_sound_is_allowed_chime, "Alt"),
    (the_press_that_allows_sound_gets_its_clank, None),
    (the_press_that_allows_sound_gets_its_clank, "Shift"),
    (sound_that_the_browser_stops_is_lost_until_the_next_press,),
    (a_bell_follows_the_clank_for_each_changed_comparison, 7, 0),
    (a_bell_follows_the_clank_for_each_changed_comparison, 4, 1),
    (a_bell_follows_the_clank_for_each_changed_comparison, 11, 2),
    (undo_looking_back_and_a_gate_with_the_sound_off_are_silent,),
]


def run(case):
    test, *arguments = case
    with Chromium() as page:
        test(page, *arguments)
    print("passed:", test.__name__, *arguments, flush=True)


# A fall takes seven real seconds, so the cases run side by side.
with ThreadPoolExecutor(3) as pool:
    list(pool.map(run, CASES))
