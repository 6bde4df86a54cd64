import random

// Every order of the columns that begins with `first`.
fn orders(count: Size, first: [Size] = []) -> List<List<Size>> {
  if first.size == count { return [copy first] }
  unused = List.filled_by(count, column => Size(column)).filter(column => not first.has(column))
  unused.flat_map(column => orders(count, first + [column]))
}

fn total(costs: [List<Int>], columns: [Size]) -> Int {
  List.filled_by(columns.size, row => costs[row][columns[row]]).sum()
}

test "the cheapest assignment and its ties are those that trying every one gives" (seed: u32) {
  var rng = random.new(seed)
  count = Size(rng.between(1, 5))
  costs = List.filled_by(count, row => List.filled_by(count, column => {
    if row != column and rng.chance(0.1) { impossible } else { rng.below(4) }
  }))

  columns = cheapest(costs)
  expect orders(count).all(order => total(costs, order) >= total(costs, columns))

  best = orders(count).filter(order => total(costs, order) == total(costs, columns))
  var found = UnionFind(), expected = UnionFind()
  for (row, column) in as_cheap(costs, columns) {
    expect best.any(order => order[row] == column)
    _ = found.union(row, columns.find(column) else panic("each column has a row"))
  }

  for order in best {
    for row, column in order {
      _ = expected.union(row, columns.find(column) else panic("each column has a row"))
    }
  }

  for a in 0..count {
    for b in 0..a {
      expect (found.find(a) == found.find(b)) == (expected.find(a) == expected.find(b))
    }
  }
}
