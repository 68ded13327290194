// The drawers, and one round's way of filling them. An item is known by its position in the
// catalog.

pub table Drawer | number: Int | key: Char {
  first          | 1           | '1'
  second         | 2           | '2'
  third          | 3           | '3'
  fourth         | 4           | '4'
}

pub fn Drawer.of_key(key: Char) -> Drawer? { Drawer.all.first_where(drawer => drawer.key == key) }

// Says which drawer holds each item, so no item can be left out or be in two.
pub data Deal { drawer_of: List<Drawer> }

// Returns the items in a drawer, in the catalog's order.
pub fn Deal.contents(self, drawer: Drawer) -> List<Size> {
  claim every item in result { item < @drawer_of.size }
  claim every item, holder in @drawer_of { result.has(item) == (holder == drawer) }
  claim every at in 1..result.size { result[at - 1] < result[at] }

  var items = List<Size>()
  for item, holder in @drawer_of {
    if holder == drawer { items.push(item) }
  }

  items
}

pub proof fn each_item_is_in_exactly_one_drawer(deal: Deal, item: Size) {
  require item < deal.drawer_of.size

  claim Int(deal.contents(:first).has(item))
      + Int(deal.contents(:second).has(item))
      + Int(deal.contents(:third).has(item))
      + Int(deal.contents(:fourth).has(item))
    == 1
}

test "a drawer lists its own items in order" {
  deal = Deal { drawer_of: [:third, :first, :third, :fourth] }
  expect Drawer.all.map(drawer => deal.contents(drawer)) == [[1], [], [0, 2], [3]]
}
