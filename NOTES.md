# Notes

## Open questions about the spec
None.

## Rules that must always hold
1. If I stay within my allowance of lies, it names my choice.
2. In every round, my choice is in exactly one drawer, and so is every other item.
3. An item is ruled out only when it would require too many lies.
4. Whichever card it draws or I show, its ledger marks every lie that I told and nothing else.
5. Whatever I answer or deny, the game comes to an end.
6. It learns only from the drawers that I open and the cards that I deny, and never from what I
   search for or show.
7. Typing any entry's name, from the start of a round, never gives an answer or takes one back,
   whatever the list, even if I type plain digits for its raised, lowered or circled ones.
8. When it tries again, it names my choice if all my lies, false denials included, are within the
   raised allowance.
9. A name that fits its column is never shortened.
10. I can find my choice by typing any part of its name, shown or not.
11. My choice never seems to be in two drawers, or in a drawer that doesn't hold it, whether names
    are shortened or my terminal reorders right-to-left text.
12. No entry is dropped from my list unless it differs from another only in case, in a gap or in a
    way that can't be seen.

## Other rules
- There are four drawers, and items that are ruled out stay in them.
- If she lies too often, it names the one item that fits her answers, or says that none does.
- The game ends as soon as just one item is possible, even if she has lies left.
- The drawers hold equally many items, give or take one, so a list of two or three leaves some
  empty. Opening an empty one is a lie like any other.
- Entries that differ only in case, in the width of a gap or invisibly are one entry, spelled as the
  first was. Accents make a different entry. No list is refused for having such twins, and the later
  ones are dropped without a word.
- These invisible characters make a different entry: a flag's tags, one that joins or parts emoji,
  cursive letters or an Indic cluster, and a selector that changes an emoji to a sign or back, or
  picks a form of a Chinese, Mongolian or Myanmar letter. A soft hyphen doesn't. A search tells
  flags apart, and ignores the rest.
- Any of Unicode's line breaks ends a line of a list. Lines that would look blank are skipped.
- A list is refused, with exit code 1, if it can't be read, isn't UTF-8, has a control character
  other than white space, or has fewer than two different entries.
- A long entry wraps, unless its drawer shortens it.
- In a round, on a terminal at least 80 wide, a drawer that can't show all that it lists, whole and
  without scrolling, has two columns, however few names it lists. Each drawer decides for itself,
  and its columns are as wide as its own width allows.
- A shortened name never reads as if it were another entry, however short, even ignoring case,
  accents and a space before the …, or my choice would seem to be in two drawers (rule 11). If its
  beginning isn't enough, it keeps half a column of that, and then its end, or else the place where
  it differs. If that isn't enough either, it wraps whole within its column. So may one that begins
  like over 1,000 other long names.
- A match that's taller than its drawer is shortened like any other, even if it's the only one.
- A right-to-left name starts at the left of its column, like any other, and each row of one that
  wraps has the whole name's direction. The card, a denial and the search keep its direction too.
- The keys scroll all the drawers together. A page is one row less than the shortest of them shows.
- A drawn card that's taller than the screen scrolls. Above a ledger, a card is cut short at half
  the page.
- A terminal has to be at least 80 by 11, 40 by 14 or 24 by 20. A smaller one says so, and the game
  waits until it's larger.
- A search matches any part of a name, ignoring case and accents. It's cleared at each answer.
- A / that begins a search isn't part of it. After Enter, a / begins a new one.
- A circled number counts as its digits, so ⑫ is 12, and a sign with a digit in it as its plain
  spelling, so ㎡ is m2. Shortened names aren't told apart by just how a digit is written.
- If a list has the digits 1 to 4, every round begins with digits being typed, even one that ←
  brings back, and the screen always says what a digit will do. After Enter she may still scroll,
  and a second Enter changes nothing. Space or Backspace goes back to searching even if the search
  is empty.
- The hints offer ←, Tab and → only where they work. For ←, a / with nothing after it counts as an
  empty search.
- Between rounds, the Catalog says that she has lied only if that's so whatever she chose. A false
  denial is a lie, so it always says so once it's trying again.
- Tab and → work on the drawn card, on its ledger and on "No card fits", but not on "I have it."
- After Tab, all her answers stand, and the rounds go on with the next number. If the heading has no
  room for the raised allowance beside the title, the title gives way.
- Taking back a Tab gives back the try, and returns to the screen where she pressed it.
- A ledger has a line for each denial, in its place among the rounds, with the name cut short at 24
  columns. Tab on "No card fits" has no line.
- A summary lists the rounds in which she lied, and then says if she denied her own card. If it
  would crowd out the ledger's lines, it scrolls with them.
- The first lie beyond the allowance as it now stands ends "One too many!", and any later one ends
  "A lie!"
- The list that → opens begins with no search and its first entry marked. Whenever the text of the
  search changes, the mark goes to the entry that's spelled in full, or else to the first match. An
  entry with just the accents that she typed comes before one that has others.
- In that list, ↑ and ↓ move the mark by an entry, and it stops at the ends. With no match, Enter
  does nothing. The entries are in columns if they all fit, and then PgUp and PgDn go to the ends.
  Otherwise they're in one column, and a page is as many as fill all but one row, or at least one.
  Of an entry that's taller than the list, only the start can be seen, but a search finds any of it.
- Esc goes from a shown card's ledger to the list as she left it, from a search (even an empty one)
  to the whole list, and from there to the screen where she pressed →. Tab and ← do nothing there.
- The next game has the allowance that was set on the opening screen. Nothing is saved.
- Ctrl-Q exits with 0, and Ctrl-C with 130.
