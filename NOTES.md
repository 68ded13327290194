# Notes

## Open questions about the spec
None.

## Rules that must always hold
1. It names my choice if all my lies, false denials included, are within my allowance, as raised by
   any retries.
2. In every round, every item is in exactly one drawer, even if it's ruled out. My choice never
   seems to be in two, or in one that doesn't hold it, whether names are shortened or my terminal
   reorders right-to-left text.
3. An item is ruled out only when it would require too many lies.
4. Whichever card it draws or I show, its ledger marks every lie that I told and nothing else.
5. Whatever I answer or deny, the game comes to an end.
6. It learns only from the drawers that I open and the cards that I deny, and never from what I
   search for or show.
7. Typing any entry's name, from the start of a round, never gives an answer or takes one back,
   whatever the list, even if I type plain digits for its raised, lowered or circled ones.
8. A name that fits its column is never shortened.
9. I can find my choice by typing any part of its name, shown or not.
10. No entry is dropped from my list unless it differs from an earlier one only in case, in the
    width of a gap or in a way that can't be seen, and no list is refused for having such twins. A
    soft hyphen can't be seen, but these can: a flag's tags, a character that joins or parts emoji,
    cursive letters or an Indic cluster, and a selector that changes an emoji to a sign or back, or
    picks a form of a Chinese, Mongolian or Myanmar letter.

## Other rules
### The game
- It ends as soon as just one item is possible, or none is, even if she has lies left.
- A list of two or three leaves some drawers empty. Opening one is a lie like any other.
- Between rounds, the Catalog says that she has lied only if that's so whatever she chose. A false
  denial is a lie, so it always says so once it's trying again.
- Tab and → don't work on "I have it." The hints offer ←, Tab and → only where they work.
- After Tab, the rounds go on with the next number. Taking back a Tab gives back the try, and
  returns to the screen where she pressed it.
- Nothing is saved. Ctrl-Q exits with 0, and Ctrl-C with 130.

### Searching
- A search is cleared at each answer. After Enter, a / begins a new one. For ←, a / with nothing
  after it counts as an empty search.
- A search tells flags apart, and ignores the other invisible characters.
- A circled number counts as its digits, so ⑫ is 12, and a sign with a digit in it as its plain
  spelling, so ㎡ is m2.
- If a list has the digits 1 to 4, every round begins with digits being typed, even one that ←
  brings back, and the screen always says what a digit will do. After Enter she may still scroll,
  and a second Enter changes nothing. Space or Backspace goes back to searching even if the search
  is empty.

### The screen
- A terminal has to be at least 80 by 11, 40 by 14 or 24 by 20. A smaller one says so, and the game
  waits until it's larger. On one beyond 120 by 36, the page is centered.
- The eye is left out if there's no room for all of it. If the heading has no room for a raised
  allowance beside the title, the title gives way.
- For PgUp and PgDn, a page is one row less than the shortest drawer shows.
- A long entry wraps, unless its drawer shortens it. Each drawer decides for itself, however few
  names it lists, so even a search's only match is shortened if it's taller than its drawer. Its
  columns are as wide as its own width allows.
- Shortened names aren't told apart by just case, accents, a space before the … or how a digit is
  written. One whose beginning isn't enough keeps half a column of that. A name that begins like
  over 1,000 other long ones may be left whole.
- A right-to-left name starts at the left of its column, like any other, and each row of one that
  wraps has the whole name's direction. The card, a denial and the search keep its direction too.

### The card and its ledger
- A drawn card that's taller than the screen scrolls. Above a ledger, a card is cut short at half
  the page.
- A denial's line is in its place among the rounds. Tab on "No card fits" has no line.
- A summary lists the rounds in which she lied, and then says if she denied her own card. If it
  would crowd out the ledger's lines, it scrolls with them.
- "One too many!" goes by the allowance as it now stands, and any other lie ends "A lie!"

### The list that → opens
- It begins with no search and its first entry marked. When a search moves the mark, an entry with
  just the accents that she typed comes before one that has others. With no match, Enter does
  nothing.
- ↑ and ↓ move the mark by an entry, and it stops at the ends. The entries are in columns if they
  all fit, and then PgUp and PgDn go to the ends. Otherwise they're in one column, and a page is as
  many as fill all but one row, or at least one.
- Of an entry that's taller than the list, only the start can be seen, but a search finds any of it.
- Esc goes from a shown card's ledger to the list as she left it, from a search (even an empty one)
  to the whole list, and from there to the screen where she pressed →. Tab and ← do nothing there.
