# Reviews

## 2027-01-09, of commit 4efe88a
One small bug, in reading a list. I found none in the game's rules, and no panic.

### What I tried
- The built program in tmux: whole games with lies, a retry and a shown card, resizing during a
  round, keys in a burst, function keys, and keys while the terminal is too small.
- Lists of films and their sequels, sonatas, episodes and paths, and titles in seven scripts. Titles
  of 33 to 36 columns, around the width at which a drawer changes to two columns.
- A list through a link or a pipe, in UTF-16, cut in the middle of a character, or naming a folder.
- Tests that I didn't commit, with names made of emoji, marks, and wide and invisible characters. In
  6,000 layouts, every drawer that fitted without shortening was unchanged. In 3,000 lists, no
  shortened name overflowed or read the same as another. In 300, every part of up to five characters
  found its name. 100,000 random keys, with resizes, caused no panic.
- A million titles, which are about as quick as before the shortening. Only a contrived list was
  slow: 900 entries of 20 KB that differ just in the middle take 2 to 3 s for each key.

### Bugs
1. **The flags of Scotland and Wales are silently dropped as twins of England's.**
   - Input: a list of the Six Nations' flags, one emoji on each line, made by

         python3 -c 'for c in "eng","sct","wls": print("\U0001f3f4"+"".join(chr(0xe0000+ord(x)) for x in "gb"+c)+"\U000e007f")' > flags.txt
         printf '🇮🇪\n🇫🇷\n🇮🇹\n' >> flags.txt

   - Right answer: "6 cards". These are three different emoji, with different pictures. README.md
     says that no entry is lost, and merges only those that differ in case, in a gap or invisibly.
   - What it did: "4 cards", with England's flag alone of the three, and no warning. With just the
     first three lines, it exits with 1: "the list needs at least two different entries".

### For the owner to decide
Each of these is a gap that README.md or NOTES.md names or allows. I saw each, and the worst is first.
1. **A shortened sequel can pass for the original, if that's 17 columns or less.** With 46 creatures,
   "The Addams Family" and "The Addams Family 2" at 80 by 24, one drawer has "The Addams Family" and
   another "The Addams Famil…". A guest who chose the first and followed the second was told of three
   lies when she showed her card. "Independence Day" and "Independence Day…" are a similar pair.
   NOTES.md only rules out a likeness to another *long* entry, but README.md's "Long titles" tells a
   host that a guest doesn't see hers in two drawers. Should short names be protected too?
2. **Typing a digit for a subscript or a superscript gives an answer.** With the list H₂O, CO₂, NH₃,
   CH₄, typing "h2o" in round 1 opens drawer 2, and searches round 2 for "o". Typing "alien3" for
   "Alien³" opens drawer 3. The hints do say that 1-4 open a drawer, but an ordinary keyboard has no
   other way to spell these names (rules 7 and 10). Should ₂, ³ and ③ count as digits, as ３ does?
3. **With years in the list, the end that's kept may be just the year.** "The Godfather Part II
   (1974)" and "The Godfather Part III (1990)" read "The Godf…I (1974)" and "The Godf…I (1990)". A
   guest who doesn't remember the year has to search, in view of the room.
4. **Seasons and episodes take more scrolling than one column would.** At 80 by 24, each of 48 titles
   like "The Simpsons, Season 2, Episode 4" wraps to three rows. A drawer's 12 take 18 rows, where
   one column would take 12.
5. **Different entries can be merged without a word.** "Maße" and "Masse" become one card, as do "Us"
   and "US". A Latin "A" and a Cyrillic "А" stay as two that look the same. Should a host be told?
6. **A denial's line can read as if she had denied her own card.** Below the card "Harry Potter and
   the Deathly Hallows: Part 2", her denial of Part 1 reads "You denied Harry Potter and the De…, and
   rightly."
7. **On the smallest terminals, some names can't be read whole.** At 80 by 11, a search's only match
   stays "Dr. Strangelove …". In the list that → opens, two entries of 400 characters that differ
   only at their ends look the same.

## 2027-01-09, a second review, of commit 0df32fb
Two slight bugs, in the order of a list and with the mouse's wheel. Neither changes which card is
drawn. I found none in the game's rules, and no panic. The code is as it was for the review above,
so its findings are still open.

### What I tried
- The built program in tmux, with the mouse, Home and End, Alt, pastes that hold digits and control
  characters, Ctrl-Z and a resize before `fg`, closing the terminal, and redirected input and output.
- About 60 searches spelled otherwise than the name, with curly quotes, dashes, ligatures and the
  digits of six other scripts. A list given twice over, once with its accents as separate characters.
- Lists of amounts, paths, Hebrew and Ukrainian names, and 5,000 words.
- Long titles with digits on the shortest terminal of each width from 24 to 49, and of 79 and 80,
  before and after two retries. Every drawer had a row of names, and no hint was cut off.
- A model of the dealer in Python, over every run of answers, for 2 to 300 entries. It agrees with
  README.md's six and eight rounds, and from 5 entries up it's within one round of the lower bound.
- A million entries, 200,000 web addresses, 5,000 paragraphs and an entry of 1 MB. Each loads in
  about a second or less, and scrolls a row in 30 ms or less.

### Bugs
1. **Numbers with a thousands separator are out of order.**
   - Input: `printf '%s\n' '$100' '$500' '$1,000' '$2,000' '$32,000' '$1,000,000' > prizes.txt`
   - Right answer: that order, since NOTES.md has "whole numbers by their value". A guest relies on
     the order to find her choice without searching.
   - What it did: $1,000, $1,000,000, $2,000, $32,000, $100, $500. Likewise, "20,000 Leagues" comes
     before "300".
2. **The mouse's wheel scrolls just one drawer.**
   - Input: start a game with the creatures at 80 by 16, and turn the wheel down a notch over
     drawer 1. In tmux, that's `tmux send-keys -l $'\e[<65;10;6M'`.
   - Right answer: all four move, or none does. NOTES.md says "The drawers scroll together."
   - What it did: drawer 1 moved three rows and the others stayed, and after ↓ they were still out
     of step. So the room sees which drawer she's looking through. In the list that → opens, the
     wheel and a click do nothing. Neither README.md nor NOTES.md mentions the mouse.

### For the owner to decide
The worst is first.
1. **Hebrew or Arabic names may appear in the wrong drawer,** on a terminal that reorders
   right-to-left text. I had no such terminal, so this isn't counted as a bug. I put the rows of a
   round through FriBidi, an implementation of Unicode's reordering, with a list of eight Hebrew
   names: `printf '%s\n' כלב חתול סוס פרה אריה נמר דוב זאב`. All eight crossed to the drawer beside
   their own, and the drawers' numbers stayed put. An honest guest would then lie in every round.
   The program sends nothing that turns reordering off or keeps the drawers apart. It's worth one
   look on such a terminal. Are these lists meant to work?
2. **Typing a name in full can mark another card, if it begins with /.** With the list /bin,
   /home/usr, /usr and /usr/bin, press → at the end, and type "/usr" and Enter. It shows the ledger
   for /home/usr. NOTES.md says that the / isn't part of the search, and also that the mark goes to
   the entry that's spelled in full. Which should give way?
3. **In a round, a short name can be buried among the longer ones that contain it.** With 5,000
   words at 80 by 24, typing "in" gave over 150 matches in each drawer, and the word itself took
   four presses of PgDn. She has nothing more to type. Should an exact match come first, or be
   marked?
4. **"Alphabetical order" doesn't hold for every alphabet.** The Ukrainian Євген and Іван come after
   Яків, though Я is the last letter. "¡Three Amigos!" comes after "Zurich".
