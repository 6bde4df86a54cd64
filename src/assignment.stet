// Gives each row of a square table of costs a column of its own.
import graph { Graph, UnionFind }

// The cost of a row and a column that don't go together. It's more than all other costs in all.
pub const impossible = 1 << 30

// A column for each row, at the least cost. Between equal ways, the most rows keep their own.
pub fn cheapest(costs: [List<Int>]) -> List<Size> {
  count = costs.size
  var weights = List<u32>()
  for from, row in costs {
    for to, cost in row {
      weight = cost * (count + 1) + if from == to { 0 } else { 1 }
      weights.push(u32(if cost == impossible { impossible } else { weight }))
    }
  }

  graph.min_cost_assignment(count, count, weights)
    .map(column => Size(column else panic("there are as many columns as rows")))
}

// Rows and columns that go together in other assignments that are as cheap as `columns`. There are
// just enough of them to connect each set of rows that can trade columns.
pub fn as_cheap(costs: [List<Int>], columns: [Size]) -> List<(Size, Size)> {
  slack = slack_of(costs, columns)
  trades = Graph.filled_by(costs.size, (edit edges, row) => {
    for other, spare in slack[row] {
      if spare == 0 { edges.add(other) }
    }
  })

  cycles = trades.strongly_connected_components().labels
  var sets = UnionFind(), found = List<(Size, Size)>()
  for row in 0..costs.size {
    for other, spare in slack[row] {
      if spare == 0 and cycles[row] == cycles[other] and sets.union(row, other) {
        found.push((row, columns[other]))
      }
    }
  }

  found
}

// What it costs for each row to take each other's column, with every row's price set by Bellman and
// Ford's method so that none of these is negative. A cycle of trades is free just if each one is.
fn slack_of(costs: [List<Int>], columns: [Size]) -> List<List<Int>> {
  var prices = List.filled(costs.size, 0)
  loop {
    var is_stable = true
    slack = List.filled_by(costs.size, row => List.filled_by(costs.size, other => {
      column = columns[other]
      spare = prices[row] + costs[row][column] - costs[other][column] - prices[other]
      if spare < 0 {
        prices[other] += spare
        is_stable = false
      }

      spare
    }))

    if is_stable { return slack }
  }
}
