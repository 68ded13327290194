# The Catalog Reads Minds

This is a parlor toy for the terminal, which reads a guest's mind even though she lies to it. She
silently picks one of a hundred creatures, or an entry from a list that the host brings. Round after
round, she opens the drawer that holds it, and she may lie once, or twice at the harder setting. The
Catalog then draws her card, and shows her exactly where she lied.

## Playing a game
Build the program and start it. A terminal of 80 by 24 shows all the creatures with no searching or
scrolling, which makes for the better trick.

    stet build
    tmp/main

1. Choose a creature, and tell nobody. Press Tab if you'd like to be allowed two lies, and then
   press Enter.
2. Find your creature in one of the four drawers, and press that drawer's number. To lie, press
   another. Do that in each round, until the Catalog says "I have it."
3. Press Enter to draw your card, and Enter again for the ledger, which marks your lies. One more
   Enter starts the next game.

| Key | What it does |
|-|-|
| Enter | Starts the game, and steps through its ending |
| 1 to 4 | Opens a drawer. With a list that has those digits, press Enter first |
| Letters, or / | Searches for any part of a name, ignoring case and accents. Esc shows everything again |
| Backspace, Ctrl-H | Erases the last character of the search |
| ↑ ↓ PgUp PgDn | Scrolls all the drawers, or moves the mark in the list that → opens |
| ← | Takes back the last answer or Tab, if the search is empty and no card is showing |
| Tab | Allows one lie or two, before a game. After one, denies the card and makes the Catalog try again |
| → | After a game, lets you show your own card |
| Ctrl-N, Ctrl-Q | Starts over, quits |

### An example
To play with a list of your own, put an entry on each line of a file:

    printf 'Tea\nCoffee\nCocoa\nLemonade\nCider\n' > tmp/drinks.txt
    tmp/main tmp/drinks.txt

Think of Cocoa, and press Enter. In round 1, open a drawer that doesn't hold Cocoa, and after that
tell the truth. When the Catalog has it, press Enter twice. Below card No. 2, Cocoa, it says:

    You lied in round 1.

Then comes a line for each round, with a ● for the drawer that held Cocoa and a ✗ for the wrong one
that you opened. The drawers are shuffled for every game, so your numbers will differ from these:

    Round 1  [ ][●][✗][ ]  You opened 3, but it was in 2. A lie!
    Round 2  [ ][ ][●][ ]  You opened 3, and there it was.

### "That's not my card"
A guest who lies once too often is usually shown the wrong card, or else is told that no card fits.
On the drawn card, on its ledger and on "No card fits", she has two keys for that.

**Tab makes the Catalog try again,** twice at most in a game. It allows one more lie, keeps all her
answers and goes on with the rounds. If a card was drawn, Tab denies it. She may be teasing, so that
counts as a lie if the card is hers, and the same card can come up again. ← takes back the new
answers, and then the Tab. The next game has the allowance from the opening screen.

**→ lets her show her own card.** She marks it in the catalog, by searching or with the arrows, and
Enter shows the ledger for that card. It has every round and every denial, and the first lie beyond
her allowance ends "One too many!" Enter then plays again, and Esc goes back a step at a time.
Showing a card isn't a denial and tells the Catalog nothing, so she can still go back and press Tab.

## The fine points of a host's list
### The file
The list has to be in UTF-8. Any of Unicode's line breaks ends an entry, and lines that would look
blank are skipped. The program refuses a list, and exits with 1, if it can't be read, isn't UTF-8,
has a control character other than white space, or has fewer than two different entries.

### Entries that look alike
Entries that differ only in case, in the width of a gap or in a way that can't be seen count as one,
so only the first of "Weiß" and "Weiss" is kept, without a warning. An accent makes a different
entry. Letters from different alphabets stay apart even if they look alike, as a Latin "A" and a
Cyrillic "А" do, and a guest can't tell which is hers.

An invisible character makes a new entry only where it changes what's drawn, as in the flags of
England, Scotland and Wales, a joined emoji or a Persian word. That goes by Unicode's rules and not
by your font, so a terminal that lacks those flags shows three black ones.

### The order
Entries are listed by their letters, from A to Z, and whole numbers by their value. One to three
digits, followed by groups of a comma and exactly three digits, are one whole number, so $500 comes
before $1,000. Any other comma, a full stop or a space parts two numbers, so "1,50" and "1.000" both
sort as a 1 and then another number. This affects only the order, so a search for "1000" doesn't
find 1,000.

### Digits
If any entry has one of the digits 1 to 4, digits go into the search, as letters do. To open a
drawer, press Enter and then its number. After Enter, any other character, Backspace or Esc goes
back to searching.

A raised, lowered or circled digit counts as that digit, as one of another script does: in a search,
in the list's order and for that Enter. So "h2o" finds "H₂O", though "x²", "x₂" and "x2" stay three
entries. Words and fractions, such as "Eleven" and "½", don't count as digits, so typing "11" or
"1/2" for one finds nothing, and can open a drawer.

### Long titles
On a terminal at least 80 wide, a drawer that's too full to show its names whole in one column gets
two, and long names are shortened to fit, as in "One Flew Over th…". A column is 17 wide on a
terminal of 80, and 27 on one of 120, so at 80 by 24 a list of 48 films needn't be scrolled.

A search matches what's left out too, and brings up the whole title once the matches fit their
drawer. The opening screen, the list that → opens and the cards never shorten a name to a column.

A title that begins like another entry keeps its end, as in "Harry Po… of Fire" or "The Adda…Family
2", or else the place where they differ, so that a guest doesn't see hers in two drawers. One that
can't be told apart either way is shown whole, and wraps within its column. That takes more rows, so
its drawer may scroll.

### Hebrew and Arabic
Many terminals reorder each row that has right-to-left text. So a name with such text is sent
between Unicode's invisible isolates, which keep it in its own drawer and column, reading in the
direction of its first letter. A list with no such text is sent without them.

This was checked by putting the built program's rows through FriBidi, an implementation of Unicode's
reordering, both as left-to-right rows and with the direction of each row's first letter. That's
test/reorder.py, which is skipped where FriBidi isn't installed. Generated lists go through a small
model of the same rules. It hasn't been seen on a real terminal that reorders, and terminals differ:
one may ignore the isolates, or show the letters backward because it reorders nothing. So try a
round on yours first. Below 40 columns, a denied name that wraps in the ledger may be jumbled.

## Known limits
- The mouse's wheel scrolls only the drawer under it, so the room can see which one she's reading.
- A / that's typed first isn't searched for, so typing "/usr" may mark /home/usr and not /usr.
  Typing "//usr", or pasting "/usr", searches for all of it.
- In a round, an exact match isn't put first, so a short name can be buried among longer ones.
- The order isn't alphabetical for every alphabet, or for a title that begins with "¡". Євген comes
  after Яків, and "¡Three Amigos!" after Zurich.
- A shortened title may keep only its year as its end, as in "The Godf…I (1974)".
- Names that wrap in two columns can take more scrolling than they would in one.
- The ledger cuts a denied name short at 24 columns, so it can read as if she had denied her own
  card.
- Drawing is slow if a great many short names begin like long titles that differ only in the middle.

## What's proved
The compiler proves that these hold for a list of any length, and for any answers and denials:
- If the guest keeps to her allowance, the game can end only by naming her choice. After a retry,
  that's the raised allowance, and a denial of her own card counts as one of her lies.
- A retry allows one more lie, keeps her answers, denies just the card that was drawn and always
  leads to another round.
- Each round puts every item in exactly one drawer, and the drawers are equally full, give or take
  one. With no search, a drawer lists all of its items, and putting them in columns leaves none out.
- A name that's no wider than its column isn't shortened. Working out that width is only tested, and
  so is whether she can tell a shortened name from the others.
- An item is ruled out exactly when her answers and denials would hold too many lies about it.
- The ledger for any card, drawn or shown, has one red line for each lie and for nothing else. A lie
  is opening a drawer that didn't hold the card, or denying the card. A round's line has its ● on
  the drawer that held the card, and a ✗ only on another that she opened. The lie that's picked out
  as one too many is the first beyond the allowance. Numbering the rounds is only tested.
- Every answer counts as a lie against some item that's still possible, and there are two retries
  at most, so the rounds can't go on for ever. Starting a game, trying again and working out the
  next round can't hang or crash, unless memory runs out.
- An answer is recorded as it was given. Taking it back removes just that answer, and brings back
  that round's drawers. Taking back a retry brings back the game that she disputed. Nothing is taken
  back unless the search is empty. Only a retry raises a game's allowance, and the next game has the
  one that was set.
- Opening or closing the list to show her card changes nothing in the game, and while it's open
  nothing is retried or taken back. When its search changes, the mark goes to the entry that the
  search spells in full, or else to the first match. The card that's shown is the marked one.
- What she has searched for makes no difference to starting a game, to what opening a drawer does,
  or to the ending. For taking an answer back, it matters only whether the search is empty.
- Typing any entry's name, from the start of a round, changes nothing but the search. That holds for
  the name as it's listed, and as it's evened out for a search. That this turns "H₂O" into "h2o" is
  only tested.
- A search finds exactly those of a drawer's names that contain it, once both are evened out for
  case, accents, spacing and digits. Searching for a whole name never hides it, in any spelling that
  the list would count as the same entry. Evening them out is only tested.

The proofs stop short of the terminal: they cover what's worked out, and not which key asks for it
or how it's drawn. So it's only tested that no screen takes a typed character as a shortcut too.
The proofs count any wrong drawer as a lie, even one that she opened by mistake, and they take the
claims of Stet's libraries on trust.

## What's only tested
These are tried on many cases, and aren't proved:
- A simulated guest tries the keys and screens by reading what's drawn, and whole evenings are
  compared with a plain model of the rules. That covers the drawers' numbers, the card's name and
  number, the ledger's words and order, when the Catalog accuses her between rounds, when a digit
  opens a drawer, what the hints offer, which screen ← and Esc return to, how the mark moves, and
  that neither searching nor showing a card disturbs the game.
- On terminals from 40 by 16 up, scrolling reaches every entry, all of each that isn't shortened,
  the whole name on the card and every round of the ledger. With the creatures, a smaller terminal
  either has room for a whole game or says that it's too small. The smallest have room for two
  retries and a shown card.
- The right drawers get two columns. A shortened name keeps its beginning, stays within its column,
  splits no character and is found by typing any part of it. It couldn't stand for any other entry,
  long or short.
- A right-to-left name stays in its place when its row is reordered, as described above.
- A host's list is put in the order described above, and loses no entry but a twin. An invisible
  character makes a new entry only where it changes what's drawn, and never a blank one.
- The creatures take no more rounds than the next section says, and the drawers are shuffled afresh
  for each game and round.
- Reading a list, searching and drawing don't crash. Their indexes and arithmetic are checked as the
  program runs, and a script plays a whole game with a million entries, with two retries and a shown
  card. It also starts one with a million long titles.

Of the colors, only the red of an accusation is tested.

## How it works
This is Ulam's game. The program counts, for each item, the lies that the guest would have told if
it were hers, and fills the drawers so that every answer tells it about as much. The creatures take
at most six rounds with one lie, and eight with two, before any retry.

| Files in src/ | What they do |
|-|-|
| game.stet, dealer.stet, drawers.stet | Keep count of the lies, and fill the drawers |
| app.stet, search.stet, picker.stet | Hold an evening's state, her search and the list that → opens |
| catalog.stet, creatures.stet, host_list.stet | Hold and search the entries, and read a host's list |
| name_keys.stet, visible.stet, numbers.stet | Decide which names are the same, match a search or come first |
| view.stet, look.stet, scrolling.stet | Say what each screen shows, and what its keys do |
| cabinet.stet, finale.stet, eye.stet | Draw the drawers, the card and its ledger, and the eye |
| shorten.stet, direction.stet | Shorten a long name, and keep a right-to-left one in its place |
| main.stet | Takes over the terminal |

To check a change, run `stet prove --thorough` and then `stet test --thorough --scripts`. NOTES.md
has the rules that a change has to keep.
