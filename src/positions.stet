// Where things are in a list, for code that refers to them by number.

pub spec fn are_of(positions: Map<Text, Int>, ids: [Text]) -> Bool {
  (every at, id in ids { positions.get(id) == at })
    and every id, at in positions { 0 <= at < ids.size and ids[at] == id }
}

pub fn of(ids: [Text]) -> Map<Text, Int> {
  claim every id, at in result { 0 <= at < ids.size and ids[at] == id }
  claim if ids.all_distinct(id => id) { are_of(result, ids) }

  var positions = Map<Text, Int>()
  for at, id in ids { positions[id] = at }
  positions
}
