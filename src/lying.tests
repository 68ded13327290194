// How a guest in a test means to answer. Rounds and drawers count from 1, as on the screen.

// In this round, she opens the drawer that's `shift` places on from the true one.
pub data Lie { round: RoundNumber, shift: Shift }
pub type RoundNumber = Int where 1 <= it <= 8
pub type Shift = Int where 1 <= it <= 3

pub type Plan = honest | lies(List<Lie>) | always_lies

pub fn lies_in(rounds: [RoundNumber]) -> Plan {
  :lies(rounds.map(round => Lie { round, shift: 1 }))
}

// Returns the drawer that she opens, if her choice is in `holder`.
pub fn Plan.answer(self, round: Int, holder: Int) -> Int {
  shift = match self {
    :honest => 0
    :lies(lies) => lies.first_where(lie => lie.round == round)?.shift else 0
    :always_lies => 1
  }

  (holder - 1 + shift) % 4 + 1
}
