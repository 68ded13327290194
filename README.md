# The Catalog Reads Minds

A parlor toy for the terminal. A guest silently picks one of a hundred creatures. Round after round,
she opens the drawer that holds it, and she may lie once, or twice at the harder setting. The
Catalog then draws her card, and shows her exactly where she lied.

    stet build                  # writes tmp/main
    tmp/main                    # plays with the creatures

To play with a list of your own, put an entry on each line of a UTF-8 file:

    printf 'Tea\nCoffee\nCocoa\nLemonade\nCider\n' > drinks.txt
    tmp/main drinks.txt

Entries that differ only in case, in the width of a gap or in invisible characters count as one, so
only the first of "Weiß" and "Weiss" is kept. But letters from different alphabets stay apart even
if they look alike, as a Latin "A" and a Cyrillic "А" do, and a guest can't tell which is hers.

| Key | What it does |
|-|-|
| Tab | Allows one lie or two, before a game |
| Enter | Starts the game, and steps through its ending |
| 1 to 4 | Opens a drawer. With a list that has those digits, press Enter first |
| Letters, or / | Searches. Esc shows everything again |
| Backspace, Ctrl-H | Erases the last character of the search |
| ↑ ↓ PgUp PgDn | Scrolls |
| ← | Takes back the last answer, if the search is empty and the card hasn't been drawn |
| Ctrl-N, Ctrl-Q | Starts over, quits |

If any entry has one of the digits 1 to 4, digits go into the search, as letters do. To open a
drawer, press Enter and then its number. After Enter, any other character, Backspace or Esc goes
back to searching.

At 80 by 24 the creatures need no searching or scrolling, which makes for the better trick.

## How it works
This is Ulam's game. The program counts, for each item, the lies that the guest would have told if
it were hers, and fills the drawers so that every answer tells it about as much. The creatures take
at most six rounds with one lie, and eight with two. src/game.stet has the reasoning,
src/dealer.stet fills the drawers, and src/view.stet has the screens and keys. src/app.stet decides
whether a key in a round is an answer or part of a search.

## What's proved
For a list of any length, and any answers:
- If the guest keeps to her allowance, the game can end only by naming her choice.
- Each round puts every item in exactly one drawer, and the drawers are equally full, give or take
  one. With no search, a drawer's listing is all of its items, and the grid that lays them out has
  exactly one row for each.
- An item is ruled out exactly when the answers would hold too many lies about it.
- The rounds that are picked out as lies are exactly those in which the drawer that she opened
  didn't hold the named item. A line of the ledger has its ● on the drawer that held it, and a ✗
  only on another that she opened.
- Every answer counts as a lie against some item that's still possible, so the rounds can't go on
  for ever. Starting a game and working out the next round can't hang or crash, unless memory runs
  out.
- An answer is recorded as it was given. Taking it back removes just that answer, and brings back
  that round's drawers. Nothing is taken back unless the search is empty. The allowance can't change
  during a game, and carries over to the next.
- What she has searched for makes no difference to starting a game, to what opening a drawer does,
  or to the ending. For taking an answer back, it matters only whether the search is empty.
- Typing any entry's name, from the start of a round, changes nothing but the search.
- A search finds exactly those of a drawer's names that contain it, once both are evened out for
  case, accents and spacing. Searching for a whole name never hides it, in any spelling that the
  list would count as the same entry. Evening them out is only tested.

The proofs stop short of the terminal: they cover what's worked out, and not which key asks for it
or how it's drawn. They take the claims of Stet's libraries on trust. That a typed character reaches
the code that's proved, and nothing else, is only tested.

## What's only tested
- The keys and screens. A simulated guest plays by reading the screen, and whole evenings are
  compared with a plain model of the rules. That covers the drawers' numbers, the card's name and
  number, the ledger's words, when the Catalog accuses her between rounds, when a digit opens a
  drawer, what the hints offer, and that the keys of a search don't disturb the game.
- That scrolling reaches all of every entry, the whole name on the card and every round of the
  ledger, on terminals from 40 by 16 up. With the creatures, that a smaller terminal either has
  room for a whole game or says that it's too small.
- Reading a host's list: its order, that no entry is lost, and that an invisible character never
  makes a blank entry or a twin of another.
- The numbers of rounds above, and that the drawers are shuffled afresh for each game and round.
- That reading a list, searching and drawing don't crash. Their indexes and arithmetic are checked
  as the program runs, and a script plays a whole game with a million entries.

Of the colors, only the red of an accusation is tested.
