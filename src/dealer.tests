type SmallSpare = Int where -1 <= it <= 2

fn dealt(spare_lies: [SpareLies], seed: Int) -> Deal {
  var rng = random.new(seed)
  deal(spare_lies, edit rng)
}

test stories_within {
  -1, 5 => 0
  0, 5  => 1
  1, 5  => 16
  2, 0  => 1
  2, 2  => 16
  2, 8  => 277
}

test "64 items and one lie fit five rounds exactly, as in the Hamming code" {
  expect rounds_after_this(List.filled(64, SpareLies(1))) == 4
  expect rounds_after_this(List.filled(65, SpareLies(1))) == 5
}

test "the drawers are equally full, give or take one" (spares: List<SmallSpare>, seed: Int) {
  filled = dealt(spares.map(spare => SpareLies(spare)), seed)
  for drawer in Drawer.all {
    expect spares.size / 4 <= filled.contents(drawer).size <= spares.size.ceil_div(4)
  }
}

test "the last four items that are possible get a drawer each" (seed: Int) {
  filled = dealt([-1, 0, -1, 2, -2, 0, -1, 1, -1], seed)
  expect Set.of([1, 3, 5, 7].map(item => filled.drawer_of[item])).size == 4
}

test "the likeliest item doesn't keep to one drawer" {
  expect Set.of(List.filled_by(40, seed => dealt([2, 0, 0, 0], seed).drawer_of[0])).size == 4
}

test "items that are alike don't keep the same company" {
  deals = List.filled_by(40, seed => dealt(List.filled(8, SpareLies(1)), seed).drawer_of)
  for other in 1..8 {
    expect deals.any(drawer_of => drawer_of[other] == drawer_of[0])
  }
}
