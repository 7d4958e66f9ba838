# Reviews

## 2027-01-08, of b3a0a83

I drove the built page in headless Chromium, with real timing, by mouse, keys and emulated touch.
The *long game* is the one in TICKET.md, between friends.

### Bugs, worst first

**1. On a phone, a second tap on a ledger line can drop gates for good.**

- *Input.* At 390 by 664 with touch, finish the long game and skip to the result. Scroll to the foot
  of the page, and tap the middle of line 5 (3 B←C) twice without moving the finger.
- *Right answer.* The page looks back at gate 5 of 12, and the save keeps twelve gates. README.md
  says that looking back never changes the game or its save. The person aimed only at the ledger,
  and the ticket rules out the same accident for "Show me".
- *What it did.* After the first tap, "Play on from here" was under the finger, and the second tap
  pressed it. The save had five gates, also after a reload, and nothing brings back the other seven.

  | Processor | Between taps | Tries that lost the gates |
  |-|-|-|
  | Slowed 6 times by DevTools, as for a cheap phone | 0.2 s | 4 of 5 |
  | Slowed 6 times | 0.3 s | 2 of 5 |
  | Slowed 4 times, or full speed | 0.3 s | 0 of 5 each |
  | Full speed | 0.6 s | 5 of 5 |

  It also happens in an unfinished game: with the first eight gates, line 6 left six. Which line it
  is depends on the screen and the scroll. At 390 by 844, line 9 puts that button under the finger.

**2. A 320-wide phone that's turned sideways doesn't show the machine or "Bolt it on".**

- *Input.* Open a game in progress at 568 by 320, with touch.
- *Right answer.* README.md says, "On a sideways phone, the whole machine, both scores and 'Bolt it
  on' fit the first screen", and it counts a screen 320 wide as a phone.
- *What it did.* The first screen ends partway through height 1. The machine is 558 pixels tall, so
  no scroll shows all of it, and "Bolt it on" is 775 pixels down. At 640 by 360, 667 by 375, 844 by
  340 and 844 by 390, all of them fit.

### For the owner to decide

- **Holding Ctrl+Z erases a whole game.** The key repeats, and took the finished long game back to
  no gates. README.md says that there's no Redo, but not that the key repeats.
- **The warning can be out of sight while the buttons that drop gates are in reach.** After "Show
  me" at 640 by 360 it's below the first screen, and at 667 by 375 half of it is.
- **An opponent's slip has no "Play … instead",** though the ticket puts that button on any desk
  that names a better gate. This is the open question in README.md.
- **A click can bolt on a gate that was never shown.** Rest the mouse on a hole while the opponent
  thinks. After its move no gate is being tried, and one click plays there. A test asks for this.

### Tried, and found right

- Thirty random finished games against my own model of the rules, at 1280 by 800, 320 by 568 and
  844 by 390. At every position that covered the threads' ends, scores, outline and button, and for
  each game its slips, turning point, a better gate and Undo. The ticket's cases 4 to 6 too.
- Two presses of "Show me", also slow ones, on a slowed processor and on a scrolled phone. Double
  clicks and taps on the other looking-back and dialog buttons, and Enter again and again on the
  desk.
- A tab that's frozen or left while the opponent thinks, and comes back after another has played on.
- Eight kinds of damaged save, one damaged while the page is open, and full storage, which gets a
  notice.

I didn't try a real phone, a screen reader, the sound or another browser.

## 2027-01-08, second review, of 96f8d89

I drove the built page in headless Chromium, and looked where the first review didn't: the sound,
the opponents, the keys' focus, the dialogs, other screens and the browser's settings. I found one
small bug, and no wrong route, score or hint. The code is the same as at the first review, so its
two bugs are still open.

### Bugs

**1. A fall's eight chimes can sound all at once, in the next game, five times as loud as a gate.**

- *Input.* With the sound on, open the page afresh on the finished long game. Before any click, and
  before the first invitation lands, press Shift or Escape. Just letting go of Alt, Ctrl or Enter
  does it too, as a person might on switching to the page. Let the fall end, press "Play again",
  and click any hole.
- *Right answer.* The gate's clank alone, as happens when no key was pressed. A chime belongs to an
  invitation's landing, and nothing is landing.
- *What it did.* The fall was silent. Then all eight chimes played together with the new game's
  first clank, for each of those five keys. The output peaked at 0.93 of full scale, against 0.18
  without the key. I measured this in the page's audio, and didn't listen to it.

### For the owner to decide

- **Two presses of Enter on "New game" replace the game for good.** With eight gates played, presses
  0.1, 0.2 or 0.4 s apart left a new deal and no gates. So does N and then Enter on the machine,
  where N is next to Space and Enter usually bolts a gate on. The dialog doesn't say that a game
  will be lost. Holding Enter down is safe.
- **Clearing the browser's data for the site swaps an open game at once, and says nothing.** Eight
  gates between friends became an empty machine against Pip. That deal isn't saved until a gate is
  played, so a reload dealt again. README.md has an open page go on when its save is damaged, but
  doesn't cover one that's removed.
- **A screen reader isn't given an upset's numbers.** In Chromium's accessibility tree, the button's
  name is just "Try 2 G→H", without the gain or what it keeps. The ledger's names have their gains.
- **High contrast (forced colors) hides the bar and each clerk's remaining gates.** In its light
  theme, "Sound" is also cream on white while it's on, and the chosen ledger line is barely legible.
- **At 640 by 280,** a sideways phone less its browser's bars, the last 5 pixels of "Bolt it on" are
  off the first screen. It and the machine fit at 667 by 331, 712 by 327, 780 by 280 and 802 by 293.

### Tried, and found right

- Twelve whole games by mouse, against each opponent as each clerk, compared with my own model: 72
  answers, 72 lists of upsets, 360 previews with their replies and lit gates, and each result.
- Old Brass's time: at most 2.4 s a gate, or 4.8 s with the processor slowed 6 times.
- Every position of six finished games, at twelve touch and eight mouse sizes from 320 to 1920 wide.
  No button's text overflows, and Back and Forward stay put. Unscrolled, no button that drops gates
  takes the place of either, or of "Show me".
- A tap outside a dialog, over Undo, "Play again" or "Play on from here", only closes the dialog.
- Enter and Space again and again on the looking-back buttons, and Escape once they're disabled.
  Ctrl+Shift+Z and Ctrl+Y don't undo, and Ctrl+Z does with Caps Lock or a Russian layout.
- The sounds of a gate, a fall and a skip, and silence for Undo, looking back and the sound off.
- Blocked storage, where the game plays and warns that it isn't saved, and damaged settings.

I didn't try a real phone, a real screen reader or another browser.
