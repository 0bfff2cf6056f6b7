// Decides where each place goes in the diagram. A place's column is the number of links between it
// and headquarters, whatever its owner has said, so nothing moves when an answer changes.

pub data Spot { column: Int, row: F64 }

// Places are numbered from 0, and `spots` has one for each.
pub data Placement { spots: List<Spot>, columns: Int, rows: F64 }

const least_columns = 4

// Place 0 and whatever is linked to it go at the top. Each other group of linked places goes below
// that, and the places with no links come last.
pub fn arrange(count: Size, links: [(Int, Int)]) -> Placement {
  var neighbors = List.filled(count, List<Int>())
  for (a, b) in links {
    neighbors[a].push(b)
    neighbors[b].push(a)
  }

  var spots = Map<Int, Spot>(), rows = 0.0
  for first in 0..count {
    if spots.has(first) or (first > 0 and neighbors[first].is_empty()) { continue }
    group = arrange_group(neighbors, first)
    heights = group.values().map(spot => spot.row)
    (top, bottom) = (heights.min() else never, heights.max() else never)
    for place, spot in group { spots[place] = Spot { ..spot, row: spot.row - top + rows } }
    rows += bottom - top + 1.25
  }

  columns = max(least_columns, (spots.values().map(spot => spot.column).max() else 0) + 1)
  var unlinked = 0
  for place in 0..count {
    if spots.has(place) { continue }
    spots[place] = Spot { column: unlinked % columns, row: rows + F64(unlinked / columns) }
    unlinked += 1
  }

  last_row = spots.values().map(spot => spot.row).max() else 0.0
  Placement { spots: List.filled_by(count, place => spots[place]), columns, rows: last_row + 1.0 }
}

// Goes outward from `first` a column at a time. Each place is put as near as it can be to those
// that lead to it, which keeps most links from crossing.
fn arrange_group(neighbors: [List<Int>], first: Int) -> Map<Int, Spot> {
  var spots = Map<Int, Spot>(), latest: List<Int> = [first], column = 0
  spots[first] = Spot { column, row: 0.0 }
  while not latest.is_empty() {
    column += 1
    reached = latest.flat_map(place => neighbors[place].filter(next => not spots.has(next)))
    var wishes = Set.of(reached).keys().sorted().map(place => {
      (place, average(neighbors[place].filter_map(other => spots.get(other)?.row)))
    })

    wishes.sort_with((a, b) => a.1 < b.1)
    latest = wishes.map(wish => wish.0)
    for i, row in spread(wishes.map(wish => wish.1)) { spots[latest[i]] = Spot { column, row } }
  }

  spots
}

fn average(numbers: [F64]) -> F64 { numbers.sum() / F64(numbers.size) }

// Places in consecutive rows, which are centered on the average of the rows that they wished for.
data Run { size: Int, total: F64 }

fn Run.top(self) -> F64 { @total / F64(@size) - F64(@size - 1) / 2.0 }

// Moves these sorted rows as little as it can, so that they're at least one apart.
fn spread(wishes: [F64]) -> List<F64> {
  var runs = List<Run>()
  for wish in wishes {
    var run = Run { size: 1, total: wish }
    while runs.last() is some(above) and above.top() + F64(above.size) > run.top() {
      run = Run { size: above.size + run.size, total: above.total + run.total }
      _ = runs.pop()
    }

    runs.push(run)
  }

  runs.flat_map(run => List.filled_by(run.size, i => run.top() + F64(i)))
}
