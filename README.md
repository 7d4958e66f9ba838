# Chutes to the Ballroom

A game for two clerks and one sorting machine. Eight numbered invitations wait above eight chutes:
Rose has the odd ones, and Azure the even. The clerks take turns bolting gates between neighboring
chutes, at any of six heights, and each gate sends the lower number the way its arrow points. After
six gates each, the invitations tumble into slots worth from 0 to 13 points.

A gate that wins points and changes what the gates below it compare is an *upset*. The page searches
for these on your turn and stars the best three, unless you switch that off.

    stet run --watch    # serves the page, and prints its address
    stet prove          # proves the claims
    stet test           # runs the tests, some of which need Chromium

It's written in Stet, whose pages are experimental. It has only been tried in Chromium.

## Playing

- **Mouse:** point just left or right of a hole to try a gate that faces that way, and click to bolt
  it on. Point at either end of a thread to follow it.
- **Touch:** tap a hole to try a gate, tap again to flip it, and press "Bolt it on".
- **Keys:** Tab to the machine. The arrows move a gate, Space flips it and Enter bolts it on.

"New game" offers a friend on the same screen, or one of three opponents, who look one, two or four
gates ahead. Azure has the last gate, so every deal starts Rose a point ahead. Undo goes back to a
person's last turn. The game is saved in the browser.

## What's proved

- Every invitation reaches exactly one slot.
- Every gate compares the two invitations that arrive at it, and sends the lower to its marked side.
  An invitation that meets no gate at a height falls straight past it.
- Gates at the same height never share a chute.
- The list of placements has every gate that fits and no other, and is never empty before the game
  ends. No game has more than twelve gates, and the score is never level.
- The opponent scores a placement by where the whole machine then delivers: its rating is exactly
  the lead that it can be sure of at the end of its lookahead, whatever the other clerk does. It
  chooses a best one of the ratings that it's given.
- The gain that's worked out for a gate is the change in its clerk's points.

## What's only tested

- The search for upsets, and which comparisons a gate changes. These are compared with a separate
  model of the machine, on generated games.
- That the page hands the opponent a rating for every placement, with the right lookahead.
- What's drawn: the threads, gates, stars, scores, ledger and the final fall, which are read back.
- The mouse, touch and keys, Undo, new games, reloading, two tabs at once, and a damaged save.

A whole game is played with the sound on, but no test hears it.

## The code

| In site/src | What it has |
|-|-|
| rules/ | The game, with its claims, and no vars or views |
| state/ | The saved game, the gate in hand, the opponent's turn, the ending's clock and the sound |
| picture/ | The machine, in SVG |
| panel/, dialogs/ | The HTML around it |

It uses Stet's look, icons, dialog and shortcuts. It leaves out these parts:

- extra/undo, since a game is already the list of its gates. Dropping the last ones works after a
  reload too.
- extra/data_table, since the upsets are three buttons and the ledger is a short list in the order
  of play, with nothing to sort, filter or select.
- Tooltips and toasts, which would cover the threads. One card beside the machine says it all.
