# The Catalog Reads Minds

A parlor toy for the terminal. A guest silently picks one of a hundred creatures. Round after round,
she opens the drawer that holds it, and she may lie once, or twice at the harder setting. The
Catalog then draws her card, and shows her exactly where she lied.

    stet build                  # writes tmp/main
    tmp/main                    # plays with the creatures

To play with a list of your own, put an entry on each line of a UTF-8 file:

    printf 'Tea\nCoffee\nCocoa\nLemonade\nCider\n' > drinks.txt
    tmp/main drinks.txt

| Key | What it does |
|-|-|
| Tab | Allows one lie or two, before a game |
| Enter | Starts the game, and steps through its ending |
| 1 to 4 | Opens a drawer |
| Letters, or / | Searches. Esc shows everything again |
| ↑ ↓ PgUp PgDn | Scrolls |
| ← | Takes back the last answer, until the card is drawn |
| Ctrl-N, Ctrl-Q | Starts over, quits |

If the list has the digits 1 to 4 in it, start a search with / and end it with Enter, so that
they're typed and don't open drawers. At 80 by 24 the creatures need no searching or scrolling,
which makes for the better trick.

## How it works
This is Ulam's game. The program counts, for each item, the lies that the guest would have told if
it were hers, and fills the drawers so that every answer tells it about as much. The creatures take
at most six rounds with one lie, and eight with two. src/game.stet has the reasoning,
src/dealer.stet fills the drawers, and src/view.stet has the screens and keys.

## What's proved
For a list of any length, and any answers:
- If the guest keeps to her allowance, the game can end only by naming her choice.
- Each round puts every item in exactly one drawer. With no search, a drawer's listing is all of
  its items, and a search never adds one from another drawer.
- An item is ruled out exactly when the answers would hold too many lies about it.
- The rounds that are picked out as lies are exactly those in which the drawer that she opened
  didn't hold the named item.
- Every answer counts as a lie against some item that's still possible, so the rounds can't go on
  for ever.

## What's only tested
- The screens and keys: that the listings, the card and the lies are drawn as they were worked out,
  that a key opens its own drawer, and taking an answer back. A simulated guest plays by reading
  the screen.
- That a search finds what it should, and has no effect on the game.
- Reading a host's list.
- The numbers of rounds above, and that the drawers are equally full.
- That it doesn't crash. Indexes and arithmetic are checked as it runs, and a script plays a whole
  game with a million entries.
