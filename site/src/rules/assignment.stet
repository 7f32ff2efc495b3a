// The Hungarian method. Taking the best pair first would let a left arm steal the right arm's
// partner, so this finds the pairs that are cheapest all together.

// Given a square table of costs, returns the row that each column gets.
pub fn cheapest_assignment(costs: [List<Int>]) -> List<Int> {
  size = costs.size
  var market = Market {
    row_prices: List.filled(size, 0),
    column_prices: List.filled(size + 1, 0),
    owners: List<Int?>.filled(size + 1, none),
  }

  for row in 0..size { market.place(row, costs) }
  market.owners[..size].map(owner => owner else panic("every column gets a row"))
}

// No cost is below its row's and column's prices together, and each assigned cost equals them.
// There's a spare last column, where a new row waits.
type Market { row_prices: List<Int>, column_prices: List<Int>, owners: List<Int?> }

// The cheapest way found so far to get to a column.
type Route { cost: Int = Int.max_value(), via: Int = 0, is_settled: Bool = false }

// Finds the cheapest chain of rows that ends at a free column, and moves each one along it.
fn Market.place(edit self, row: Int, costs: [List<Int>]) {
  spare = costs.size
  @owners[spare] = row
  var routes = List.filled(spare + 1, Route {}), column = spare
  while @owners[column] is some(owner) {
    routes[column].is_settled = true
    for other, cost in costs[owner] {
      extra = cost - @row_prices[owner] - @column_prices[other]
      if not routes[other].is_settled and extra < routes[other].cost {
        routes[other] = Route { cost: extra, via: column }
      }
    }

    column = nearest_column(routes)
    @reprice(edit routes, column)
  }

  while column != spare {
    @owners[column] = @owners[routes[column].via]
    column = routes[column].via
  }
}

fn nearest_column(routes: [Route]) -> Int {
  var nearest = 0, least = Int.max_value()
  for column, route in routes {
    if not route.is_settled and route.cost < least {
      nearest = column
      least = route.cost
    }
  }

  nearest
}

// Changes the prices just enough that the route to `nearest` costs nothing.
fn Market.reprice(edit self, edit routes: List<Route>, nearest: Int) {
  step = routes[nearest].cost
  for column in 0..routes.size {
    if routes[column].is_settled and @owners[column] is some(owner) {
      @row_prices[owner] += step
      @column_prices[column] -= step
    } else {
      routes[column].cost -= step
    }
  }
}
