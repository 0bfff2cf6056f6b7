// Owners' ids in order of name, as the lists, the groups, the diagram and the visit sheet have
// them.
import ../share/spacing
import ./state { State }

pub fn all(db: State) -> List<Text> {
  claim result.all_distinct(id => id)
  claim every id: Text { result.has(id) == (db.owners.row(id) is not none) }

  owners = db.owners.all().to_map()
  var ids = owners.keys()
  spacing.sort_by_name(edit ids, id => owners[id].name)
  ids
}

// Just a plan's owners. One who is repeated comes once, and one who has been removed is left out.
pub fn among(db: State, plan: [Text]) -> List<Text> {
  wanted = Set.of(plan)
  all(db).filter(id => wanted.has(id))
}
