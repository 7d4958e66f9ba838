# Chutes to the Ballroom

This is a game for two clerks and one sorting machine, played in a web page. Eight numbered
invitations wait above eight chutes. The clerks take turns adding gates that compare them, and each
tries to steer their own invitations into the best slots below. You can play a friend on the same
screen, or one of three opponents.

The page is written in Stet. To start it, run this in the project's folder, and open the address
that it prints.

    stet run --watch

## How to play

The chutes are lettered A to H from the left, and the heights are numbered 1 to 6 from the top. A
gate joins two neighboring chutes, and sends the lower of their two numbers the way its arrow
points. So "1 B←C" is a gate at the top height, between B and C, that sends the lower number to B
and the higher to C. A colored thread shows where each invitation would fall.

### An example

Deals are random. To get this one, between friends, paste this line into the browser's console on
the game's page. It replaces any game that you have there.

    localStorage.sitting = '{"game":{"deal":[1,7,4,3,8,6,5,2],"machine":{"gates":[]}},"seating":{"person":"rose"}}'; location.reload()

| Chute | A | B | C | D | E | F | G | H | Rose (odd) | Azure (even) |
|-|-|-|-|-|-|-|-|-|-|-|
| Its slot's points | 1 | 4 | 6 | 13 | 9 | 5 | 3 | 0 | | |
| What arrives with no gates | 1 | 7 | 4 | 3 | 8 | 6 | 5 | 2 | 21 | 20 |
| After Rose's 2 B←C | 1 | **4** | **7** | 3 | 8 | 6 | 5 | 2 | 23 | 18 |
| After Azure's 1 C←D | 1 | **3** | 7 | **4** | 8 | 6 | 5 | 2 | 14 | 27 |

1. For Rose, click just left of the hole between B and C at height 2. The 7 and the 4 meet at that
   gate, and the 4 goes to B. Her 7 now reaches a slot worth 6 in place of 4, so she gains 2.
2. For Azure, click just left of the hole between C and D at height 1. That gate sends the 3 to C,
   and Azure's 4 to the slot worth 13. It's above Rose's gate, which now compares the 7 with the 3,
   and glows violet to show that its pair has changed. Azure gains 9.

### The controls

- With a **mouse**, point just left or right of a hole to try a gate that faces that way, and click
  to bolt it on. Point at either end of a thread to follow it.
- With a **finger**, tap a hole to try a gate, tap again to flip it, and press "Bolt it on".
- With the **keys**, Tab to the machine. The arrows move a gate and repeat when held, Space flips
  it, Enter bolts it on and Escape puts it down. The keys 1 to 8 follow that invitation's thread.
  Ctrl+Z or Cmd+Z is Undo, N opens "New game", and ? opens "Rules".

The *desk* is the card that says what a tried gate would do. The *ledger* under it lists the gates
so far, and you choose a line with a click, a tap, or Tab and Enter.

## The rules

### What must always hold

The first four are from SPEC.md. The words in the others are explained below.

1. Every invitation reaches exactly one slot.
2. Every gate compares the two invitations that actually arrive there.
3. Gates at the same height never share a chute.
4. The opponent scores a placement by its effect on the whole machine.
5. A best reply always fits, and no gate that fits would gain more.
6. A slip is never negative, and its better gate really keeps that much more.
7. The marker, a followed thread and an outline never change a route, a score, a star or the saved
   game. An outline hides no number and takes no click.
8. The marker and a tried gate are never on show together, and Enter bolts on only a gate that's on
   show.
9. Looking back shows the game exactly as it stood, and changes neither the game nor its save. Only
   two of its buttons do. "Play on from here" leaves just the gates on show. "Play … instead" leaves
   those, and adds just the gate that it names, which is the one that's outlined.
10. A person never plays the better gate for an opponent's slip.
11. No gate is dropped by a double press of "Show me", a second press on a ledger line's spot within
    a second, or Enter again on opening "New game". However long the Undo keys are held, they take
    back just what one click on Undo does.
12. The page never replaces a save that it couldn't read with a deal of its own without saying so.
13. A sound is heard when it happens or never.

### The game

**Turns.** Rose has the odd invitations and goes first, and Azure has the even ones. A clerk may
bolt on any gate that fits. After six gates each, the invitations fall, and the clerk with more of
the 41 points wins. Azure has the last gate, so every deal starts Rose a point ahead.

**Opponents.** Pip, Mrs. Quill and Old Brass look one, two and four gates ahead. Each always answers
the same position in the same way.

**Undo and new games.** Undo goes back to a person's last turn. There's no Redo, so any gate that's
dropped, by whatever button, is gone for good. While the game has any gate, finished or not, "New
game" says how many it would drop. Enter and Space then start no game until the person has chosen
something in the dialog or moved the focus there. With no gates, Enter deals at once. "Play again"
never asks.

**Saving.** The game and its players are saved in the browser from the deal on, after every change.
If the page opens on a save that it can't read, it deals again, shows a notice, and keeps the old
text in the browser's storage as "sitting.unread". The notice stays until it's dismissed, or the
person bolts on a gate or starts a new game there. A page that's already open when its save is
damaged goes on and says nothing, even if the person then asks for a new deal.

### Hints

**Upsets.** A gate's *gain* is the change in its clerk's points. An *upset* is a gate that gains
points and changes what the gates below it compare. On a person's turn, the page lists and stars the
best three. Of upsets that fill the slots in the same way, it shows only one that changes the most
comparisons.

**Replies.** A gate's *best reply* is the gate that would then gain the other clerk most. Ties go to
the highest on the machine, then the leftmost, then ←. A gate *keeps* its gain less its best
reply's, and the twelfth has no reply and keeps it all. While a gate is tried, the desk names its
best reply, which is outlined in its clerk's color, or says that no reply wins a point. Each upset's
line says what it keeps. The Upsets switch hides the upsets and the replies, and nothing else.

**Slips.** A gate's *slip* is how much less it kept than its *better gate*, which is the best that
fitted. Of gates that keep as much, the best is the one that gains most, and then ties go as for
replies. Once the fall is over or skipped, each ledger line gives its slip, if that's above 0.
"Watch again" puts the slips away with the result, until its fall is over. The *turning point* is
the loser's largest slip, and the latest of equals. The result names it, and "Show me" looks back at
the position before it.

### Looking back

Choose a line of the ledger, or "The deal" at its foot, and the machine and the scores show the game
after that gate. "Back" and "Forward", or Left and Right on the machine, step one gate and stop at
the ends.

- No gate can be tried or bolted on meanwhile, and one that was being tried doesn't come back. There
  are no upsets, and the holes don't light up as the opponent thinks. Threads can still be followed.
- Choosing a line during the fall skips the fall.
- A thinking opponent still plays, and the view stays put. If that gate, or another tab's, ends the
  game, the fall waits until the looking back ends.
- "Play on from here" is offered where a person is to move and later gates exist.
- Just before a slip, the desk names both gates and what each keeps, and the better gate is outlined
  in its clerk's color. A person's slip also gets a button such as "Play 1 F←G instead". Play goes
  on from that gate as from any other, and Undo takes it back. After a twelfth gate the invitations
  fall again, to a new result and new slips.
- Both of those buttons keep the deal and the players, and end the looking back. So do Undo, a
  reload, "Return to the game" and Escape, wherever the focus is. It also ends with a new game, or
  if another tab takes away a gate on show or changes the deal or the players.
- Choosing a line can scroll a button to where the line was. So for one second, a tap or click that
  begins within 24 pixels of that spot does nothing on "Play on from here", "Play … instead",
  "Return to the game" or Undo. Elsewhere, later or by the keys, each takes one press.

### On the screen

**Clicks.** If a scroll or the keys have left a tried gate in another hole than the mouse's, a click
only tries the new one. With no gate being tried, a click bolts one on at once, in its own hole.

**The marker** shows a place that the arrows or a tap have chosen, where no gate can be tried.
That's on a gate, beside one at the same height, or anywhere while the opponent is thinking. Space
does nothing there. The marker goes on Escape, when the mouse moves over the holes, and when the
game changes. There's none in a finished game, or while looking back.

**Following a thread** dims the others. Only the thread last asked for, by key or by mouse, is
followed, and an earlier one doesn't come back. A key's thread stays with its invitation while gates
are tried, bolted on and undone. The same key again lets it go, as do Escape and the machine losing
the focus. The mouse's thread goes when the mouse leaves its end.

**The ledger** starts each line with its gate's number, from 1 in the order of play, and then names
its clerk as the scoreboard does. "The deal" has no number.

**The bar** under the scores has a part for each point, with Rose's from the left and Azure's from
the right. In the fall it starts empty, and fills as the points land.

**Sound.** A gate clanks as it's bolted on, with rising bells for the comparisons that it changes.
An invitation chimes as it lands. A fall may be silent until the browser allows sound, as it does
after a click.

**Small screens.** Nothing overlaps on a screen 320 wide. On a sideways phone that's at least 568 by
320, or at least 640 by 280, the whole machine, both scores and "Bolt it on" fit the first screen.
Under 384 high, the notice of a lost game takes the title's place there. At 844 by 390, all the
desk's buttons fit while looking back, and so does its warning of how many gates will be dropped.

## What's proved, what's tested and the known limits

    stet prove             # proves the claims
    stet test --scripts    # runs the tests, some of which need Chromium and Python

### What's proved

- **The machine.** Rules 1 to 3 are proved, with the side that each gate sends the lower number to,
  and that nothing else moves an invitation. The routes and the points come from that same run.
- **The game.** Whose invitations are whose, the turns, the end and the turn that Undo picks are
  proved. Any gate that fits is allowed, one always does, and the score is never level. The count
  in the fall never passes a clerk's score, and ends equal to it.
- **The opponent.** Rule 4 is proved: a rating is exactly the lead that the opponent can be sure of
  at the end of its lookahead. It picks a best rating, and of those the best lead right now. Any
  gate that the page plays for it is that answer, which depends on nothing but the position.
- **Hints.** Rules 5 and 6 are proved, with their ties. So are a gate's gain, what it keeps, which
  gates it changes, the search for upsets and its order, and the choice of the turning point.
- **Bolting a gate on.** A person can bolt on only the gate that they're trying, if it fits, and
  never on the opponent's turn, under the marker or while looking back. A click can't bolt one on in
  another hole. During play, a place that the arrows or a tap choose gets a gate or the marker, and
  never both. The marker changes no route or score, and goes when the mouse moves over a hole.
- **Looking back.** Rules 9 and 10 are proved, except that the gate which is added is the better
  gate that's named and outlined. So is when "Play on from here" is allowed, and that the arrows or
  a tap can't try a gate meanwhile.
- **Who changes the game.** Only a person's hand, the opponent and "Play … instead" add a gate. Only
  that button, Undo and "Play on from here" go back to an earlier turn. Of the keys' commands, only
  Enter's and Undo can save anything, and a tap on a hole or pointing at a thread can't.
- **Repeated presses.** Neither button that plays drops a gate for a click that the page has judged
  to repeat the choice of a line. Nor does a command that's run for a held key's repeat.

The proofs don't rule out a crash or a hang, except in working out where the invitations land, and
the opponent's answer unless the stack runs out. Those about what the page does rely on Stet's model
of a page, which is experimental.

Three things are checked each time, as the page runs: that a save has a real deal and at most twelve
gates that all fit, that a new deal has Rose a point ahead, and that a gate fits as it's bolted on.

### What's only tested

Every other rule is only tested, including rules 12 and 13 and most of rules 7 and 11. For the
proved rules too, only tests cover what's drawn, what ends up in the save, and which command a key,
a hole or a button runs. So no proof rules out a press that lands on the wrong button. Nor does one
say that the page knows whose turn it is, that the opponent moves just once, that a shuffle ends, or
that the turning point is picked from all of this game's slips.

The hints, the ratings, the marker, the followed thread and looking back in two tabs are compared
with separate plain models, on random games and steps. The tests also try reloads, full storage,
every route of the fall, second presses on eight screens, about ninety sizes of sideways phone, and
the tones that the built page plays. No test judges how those sound, or the colors.

### Known limits

- The page has been tried only in Chromium, and never on a real phone or with a real screen reader.
- A screen reader gets an upset's name, such as "Try 2 G→H", but not its gain or what it keeps.
- High contrast (forced colors) hides the bar and each clerk's remaining gates. In its light theme,
  "Sound" while it's on and the chosen ledger line are barely legible.
- On a low sideways phone, such as 568 by 320 or 640 by 360, the looking-back warning is below the
  first screen while the buttons that drop gates are on it. At 667 by 375, half of it is.
- If the mouse rests on a hole while the opponent thinks, the next click bolts on a gate that was
  never shown.
- Clearing the browser's data for the site swaps an open game for a new one against Pip, and says
  nothing. That deal isn't saved until a gate is played.

## Where things are

- **site/src/app.stet** puts the page together, and claims who may change the saved game.
- **site/src/rules/** has the game, with its claims and its own tests, and no vars or views.
- **site/src/state/** has what the page remembers. session.stet has the saved game and a table of
  every way to change it, hand.stet the tried gate, and delivery.stet the fall's clock. Read
  second_press.stet before you add a button.
- **site/src/picture/** draws the machine in SVG, and **panel/** and **dialogs/** the HTML around
  it.
- **site/layouts.css** lists the layouts, and has every rule for a screen's size.
- **site/src/tests/** has a file of page tests for each subject, and their helpers in support/.
  app.tests plays the example above, and test/sound.py listens to the built page.

Spec functions, the plain models and the tests' coordinates repeat the code on purpose. Keep them
apart from what they check, so that one mistake can't change both.

The page uses Stet's look, icons, dialog and shortcuts, and leaves out these parts:

- It doesn't use extra/undo, since a game is already the list of its gates, and dropping the last
  ones works after a reload too.
- It doesn't use extra/data_table, since the upsets and the ledger are short lists of buttons, with
  nothing to sort, filter or tick.
- It has no tooltips or toasts, which would cover the threads. The desk says it all, and the notice
  of a lost game has its own place under the toolbar.
