# Chutes to the Ballroom

A game for two clerks and one sorting machine. Eight numbered invitations wait above eight chutes:
Rose has the odd ones, and Azure the even. The clerks take turns bolting gates between neighboring
chutes, at any of six heights, and each gate sends the lower number the way its arrow points. After
six gates each, the invitations tumble into slots worth from 0 to 13 points.

A gate that wins points and changes what the gates below it compare is an *upset*. The page searches
for these on your turn and stars the best three, unless you switch that off. Of upsets that fill the
slots in the same way, it shows only one that changes the most comparisons.

    stet run --watch       # serves the page, and prints its address
    stet prove             # proves the claims
    stet test --scripts    # runs the tests, some of which need Chromium and Python

It's written in Stet, whose pages are experimental. It has only been tried in Chromium.

## Playing

- **Mouse:** point just left or right of a hole to try a gate that faces that way, and click to bolt
  it on. If a scroll or the keys have left a gate in another hole, the first click only tries the
  new one. Point at either end of a thread to follow it.
- **Touch:** tap a hole to try a gate, tap again to flip it, and press "Bolt it on".
- **Keys:** Tab to the machine. The arrows move a gate, Space flips it, Enter bolts it on and Escape
  puts it down. The keys 1 to 8 follow that invitation's thread. Tab on to the ledger, and Enter
  chooses a line. Ctrl+Z or Cmd+Z is one Undo, however long it's held. A held arrow repeats.

"New game" offers a friend on the same screen, or one of three opponents, who look one, two or four
gates ahead. An opponent always answers the same position in the same way. Azure has the last gate,
so every deal starts Rose a point ahead. Undo goes back to a person's last turn. The game is saved
in the browser from the moment that it's dealt.

There's no way back from Undo, a new game or "Play on from here", nor to the gates that a better
gate replaces. There's no Redo, and a new game replaces the one in progress for good.

While the game has any gate, finished or not, "New game" says how many it would drop, as in "A new
game drops 8 gates for good." Enter and Space then start no game until the person has chosen
something in the dialog or moved the focus there. With no gates, Enter deals at once. "Play again"
never asks.

**Replies.** A gate's *best reply* is the gate that would then fit and gain the other clerk most.
Ties go to the highest on the machine, then the leftmost, then ←. A gate *keeps* its gain less its
best reply's gain. The twelfth has no reply, and keeps its whole gain. While a gate is tried, the
desk names its best reply, which is outlined on the machine in its clerk's color, or says that no
reply wins a point. Each upset's line says what it keeps. The Upsets switch hides all of this.

**Looking back.** Choose a line of the ledger, or "The deal" at its foot, and the machine, threads
and scoreboard show the game as it stood after that gate. "Back" and "Forward", or Left and Right on
the machine, step one gate and stop at the ends. Meanwhile no gate can be tried or bolted on, and
there are no upsets, lamps or marker. Threads can still be followed.

- "Return to the game" ends it, and so does Escape, wherever the focus is. So do Undo, a new game, a
  reload, and another tab taking away a gate on show or changing the deal or the players.
- A gate that was being tried is put down, and doesn't come back.
- Choosing a line during the fall skips the fall.
- A thinking opponent still plays, and the view stays put. If that gate, or another tab's, ends the
  game, the fall waits until the looking back ends.
- Where a person is to move and later gates exist, "Play on from here" drops those gates for good.
  It keeps the deal and the players, and is saved.
- Choosing a line can scroll a button to where the line was. So for one second, a tap or click that
  begins within 24 pixels of that spot does nothing on "Play on from here", "Play … instead",
  "Return to the game" or Undo. Elsewhere, later or by the keys, each takes one press.

**Slips.** A gate's *slip* is how much less it kept than the best gate that fitted. Of gates that
keep as much, the best is the one that gains most, and then as for replies. Once the fall is over or
skipped, each ledger line gives its slip, if above 0, whatever the Upsets switch says. Looking back
at the position before that gate, the desk names both gates and what each keeps. "Watch again" puts
the slips away with the result, until its fall is over. The *turning point* is the loser's largest
slip, the latest of equals. The result names it, and "Show me" looks back at the position before it.

**The better gate.** While the desk names a slip's better gate, that gate is outlined in its clerk's
color, whatever the Upsets switch says. Enter on the machine and a click on the outline do nothing.

- If the slip was a person's, the desk has a button such as "Play 1 F←G instead". One press drops
  the slip and all later gates for good, bolts on the better gate and ends the looking back. It
  keeps the deal and the players, and is saved.
- Play goes on from there. After a twelfth gate the invitations fall again, with a new result and
  new slips.
- Undo takes that gate back like any other, and doesn't restore those that were dropped.
- An opponent's slip has its better gate named and outlined, but no button.

**The bar** under the scores has 41 parts, with Rose's from the left and Azure's from the right. In
the fall it starts empty, and fills as the points land.

**Sound.** A gate clanks as it's bolted on, and an invitation chimes as it lands. A sound is heard
then or never, so a fall may be silent until the browser allows sound, as it does after a click.

**Small screens.** Nothing overlaps on a screen 320 wide. On a sideways phone that's at least 568 by
320, or at least 640 by 280, the whole machine, both scores and "Bolt it on" fit the first screen.
On the lowest of those, the notice of a lost game takes the title's place. At 844 by 390, all the
desk's buttons fit while looking back, and so does its warning of how many gates will be dropped.

**The marker.** Where the arrows or a tap have chosen a place and no gate can be tried there, a
marker shows the place. That's on a gate, beside one at the same height, or anywhere while the
opponent is thinking. Enter and Space do nothing there. It goes on Escape, when the mouse moves over
the holes, and when the game changes. There's none in a finished game, or while looking back.

**Following a thread.** Only one thread is picked out at a time, the one last asked for by key or by
mouse, and the rest are dimmed. A key's thread stays with its invitation while gates are tried,
bolted on and undone. The same key again lets it go, as do Escape and the machine losing the focus.
The mouse's thread goes when the mouse leaves its end, and an earlier one doesn't come back.

**The ledger** starts each line with its gate's number, from 1 in the order of play, and then names
its clerk in words, as the scoreboard does. "The deal" has no number.

**A lost game.** If the page opens on a save that it can't read, it deals again and says so, and
keeps the old text in the browser's storage as "sitting.unread". The notice stays until it's
dismissed, or the person bolts on a gate or starts a new game there. A page that's already open when
its save is damaged goes on with its game and says nothing, even if the person then asks for a new
deal.

These must always hold:

- Neither the marker nor a picked-out thread changes a route, a score, a star or the saved game.
- A marker and a tried gate are never on show together, and Enter bolts on only a gate that's on
  show.
- The page never replaces a save that it couldn't read with a new deal of its own without saying so.
- A best reply always fits, and no gate that fits would gain more. Its outline hides no number,
  takes no click, and changes no thread or score.
- Looking back shows the game exactly as it stood, and never changes it or its save. Only two
  buttons do. "Play on from here" leaves just the gates on show. "Play … instead" keeps every gate
  on show, and bolts on just the gate that it names, which is the one that's outlined.
- A person never plays the better gate for an opponent's slip.
- The better gate's outline hides no number, and changes no thread, score or save.
- A double press of "Show me" never drops a gate, and nor does a second press on a ledger line's
  spot within a second, or Enter again on opening "New game".
- One press of the Undo keys takes back just what one click on Undo does.
- No sound is saved up and played later.
- A slip is never negative, and the better gate that's named really keeps that much more.

## What's proved

The proofs cover the rules, and what the page's commands may do. Three things are only tested, for
every rule below: what's drawn, what ends up in the save, and which command a key, a hole or a
button runs. So nothing here rules out a press that lands on the wrong button.

**The machine**

- Every invitation reaches exactly one slot.
- Every gate compares the two invitations that arrive at it, and sends the lower to its marked side.
  An invitation that meets no gate at a height falls straight past it. The routes and the points are
  worked out from that same run of the machine.
- Gates at the same height never share a chute. Until the game ends, any other gate is allowed, and
  there's always one that fits.

**The game**

- Rose has the odd invitations and goes first. The clerks take turns, the game ends after six gates
  each, and the score is never level.
- The points that are counted as the invitations land never pass a clerk's score, and equal it once
  all have landed.
- The gate that Undo picks to take back is the latest that a person played, and there's none only if
  they haven't played. Going back to before it keeps the deal and the earlier gates.
- The page plays a gate in just three ways: a person bolts on the one that they're trying, the
  opponent answers, or "Play … instead" replaces one.
- A person can bolt on only a gate that fits, and never while the opponent is to move.
- While a gate is being tried, a click on the machine can't bolt on any other. With none being
  tried, a click may bolt one on at once, but only in the hole that was clicked.

**The marker and the keys**

- During play, a place that the arrows or a tap choose gets either a tried gate or the marker, and
  never both. With the marker there, the routes and scores are those of the game as it stands.
- Moving the mouse over a hole takes the marker away.
- While there's a marker, a person can't bolt a gate on.
- Of the keys' commands, only bolting a gate on and Undo can write to the browser's storage. A tap
  on a hole can't, and nor can pointing at a thread's end.
- A command that's run for a held key's repeat never takes a gate back. That the page passes on
  which keys are repeats is only tested.

**Upsets**

- A gate's gain is the change in its clerk's points, in a preview and in the ledger. The gates that
  it's said to change are just those that get a different pair, and they're all below it.
- The search lists only upsets, with the largest gain first. It leaves one out only for another
  that's as good and fills the slots in the same way, and never lists two such.

**Replies and slips**

- Every gate but the twelfth has a best reply. It fits, no gate that fits would gain more, and ties
  go to the highest, then the leftmost, then ←. A gate keeps its gain less that reply's.
- Each gate's slip is measured against the best gate that fitted, with ties as under "Slips". It's
  never negative, and the better gate fitted and really keeps that much more.
- The turning point is the loser's largest slip above 0, and the latest of equals. There's none only
  if the loser has none. That the page picks it from all of this game's slips is only tested.

**Looking back**

- Looking back at a gate gives the game as it stood: the same deal, and just the gates up to that
  one.
- Meanwhile a person can't bolt a gate on, and the arrows or a tap can't try one. That the mouse
  can't try one is only tested.
- Looking back, stepping and returning to the game can't write to the browser's storage.
- "Play on from here" is allowed just where a later gate exists and a person is to move. It goes
  back to just the gates on show.
- "Play … instead" goes back to just the gates on show, and adds one in place of a person's gate,
  never the opponent's. That it's the better gate, which is named and outlined, is only tested.
- Neither button drops a gate for a press that the page has judged to repeat the choice of a line.
  The judging is only tested.
- Only those two and Undo take a game back to an earlier turn. When a new game replaces it is only
  tested.

**The opponent**

- It scores a placement by where the whole machine then delivers: its rating is exactly the lead
  that it can be sure of at the end of its lookahead, whatever the other clerk does.
- Its answer is rated as well as any gate that fits. Of those, it has the best lead right now. So
  it never throws away a lead that's sure at the end of its lookahead, but it may lose one later.
- The three opponents look one, two and four gates ahead. Working out an answer always ends, and
  can't panic unless the stack runs out.
- Any gate that the page plays for the opponent is its answer to the position at the start of that
  turn. That depends on nothing else, so Undo can't be used to fish for another.

The proofs don't rule out a crash or a hang, except in working out the opponent's answer and where
the invitations land. Those about the marker, looking back and what the page plays rely on Stet's
model of a page, which is experimental.

## What's checked as it runs

- A saved game is checked as it's read, and set aside if it has a bad deal, a gate outside the
  machine, two gates that share a chute at a height, or more than twelve gates.
- A new deal is shuffled until Rose is a point ahead. That this ends is only tested.
- Each gate is checked against the current game as it's bolted on.

## What's only tested

- That the page knows whose turn it is, that the opponent does move and moves just once, and that it
  starts again if the game or the players change while it's thinking.
- That the page saves the first deal and each gate that's played, and that Undo, a new game,
  "Play on from here" and "Play … instead" save the right game and players. Reloading, two tabs at
  once and full storage are tested too.
- When looking back ends, and that the position on show stays one of the game's own. That's compared
  with a plain model, over random steps in two tabs, and checked after each event of every test.
- That the desk and the outline get the tried gate's reply, that the switch hides them, and that the
  slips wait for the result.
- When the better gate is outlined and offered, that its outline changes no thread, score or save,
  and that a better twelfth gate starts the fall again.
- That a double press of "Show me" drops no gate, on a desktop and on a phone either way up.
- Which presses repeat the choice of a ledger line, and that they drop no gate. That's tried at
  random spots, paces and scrolls, on eight screens.
- That "New game" counts the gates, and that keys which choose nothing there never start a game.
- That any key, held down, leaves the save that one press does, and that a held arrow repeats.
- That a save that can't be read gets the notice, that nothing else does, and when the notice goes.
- What's drawn: the threads, gates, holes, marker, outline, stars, lamps, labels, scores and bar,
  which are read back from the page, and the ledger and the desk's sentences. Cutting the upsets to
  three is only tested.
- That the marker and the outline hide no number, that the desk, the upsets, the ledger and the
  notice fit a screen 320 wide, and what fits a sideways phone, at about ninety sizes.
- That a falling invitation keeps to its thread, which is tried on every possible route, and the
  order in which they land.
- What each slot is worth, and that Mrs. Quill usually beats Pip.
- The mouse, touch and keys: which gate or thread they pick out, and that a gate does get bolted on.
- When the marker and a picked-out thread go, and that the routes, scores and stars on the page stay
  as they were. These are compared with a plain model, over random mixes of keys and mouse.

The upsets, replies, slips and better gates are also compared with a separate model of the machine,
and the ratings with a plain search. test/sound.py checks which tones the built page plays in
Chromium and when, also while the browser refuses sound. No test judges how they sound, or the
colors. The notice is marked as an alert, but hasn't been tried with a screen reader.

## The code

| In site/src | What it has |
|-|-|
| rules/ | The game, with its claims, and no vars or views |
| state/ | The saved game, the gate in hand, the followed thread, looking back, stray presses, the slips, the opponent's turn, the ending's clock and the sound |
| picture/ | The machine, in SVG |
| panel/, dialogs/ | The HTML around it |

It uses Stet's look, icons, dialog and shortcuts. It leaves out these parts:

- extra/undo, since a game is already the list of its gates. Dropping the last ones works after a
  reload too.
- extra/data_table, since the upsets are three buttons and the ledger is a short list in the order
  of play. Each line is one button, and there's nothing to sort, filter or tick.
- Tooltips and toasts, which would cover the threads. One card beside the machine says it all, and
  the notice of a lost game has its own place under the toolbar.
