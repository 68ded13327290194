# Notes

## Open questions about the spec
- **How many drawers are "a few"?** There are four.
- **Does "every item" include those that are ruled out?** Yes. They stay in the drawers, so the
  guest always finds her choice, and can't see the field narrowing.
- **What if she lies too often?** The program can't always tell. It names the one item that fits
  her answers, which is then wrong, or says that none does.

## Rules that must always hold
1. If I stay within my allowance of lies, it names my choice.
2. In every round, my choice is in exactly one drawer, and so is every other item.
3. An item is ruled out only when it would require too many lies.
4. It points out every round in which I lied, and never one in which I told the truth.
5. Whatever I answer, the game comes to an end.
6. It learns only from the drawers that I open, and never from what I search for.
