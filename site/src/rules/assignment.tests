expect cheapest_assignment([]) == []
expect cheapest_assignment([[1, 2], [2, 9]]) == [1, 0]

// Tries every way to give the free rows to the columns that are left.
fn least_total(costs: [List<Int>], free_rows: [Int]) -> Int {
  column = costs.size - free_rows.size
  totals = free_rows.map(row => {
    costs[row][column] + least_total(costs, free_rows.filter(other => other != row))
  })

  totals.min() else 0
}

test "it's as cheap as the best of every possible assignment" (cells: [u8; 25]) {
  size = each(1..=5)
  rows = List.filled_by(size, row => row)
  costs = rows.map(row => List.filled_by(size, column => Int(cells[row * 5 + column])))
  owners = cheapest_assignment(costs)
  expect owners.sorted() == rows
  expect rows.sum(column => costs[owners[column]][column]) == least_total(costs, rows)
}
