// These tests break each rule on purpose. The mutations never do, so nothing else would notice if a
// rule were weakened or removed.

fn sample_state() -> State {
  var db = State {}
  put_place(edit db, headquarters_id, :headquarters)
  put_place(edit db, "hall", :shelter)
  db
}

fn put_place(edit db: State, id: Str, kind: rows.Kind, address: Str = "") {
  db.places.put(id, Place { name: id, address, notes: "", kind })
}

// Returns whether the rules let `user_id` make this edit. Cora is the coordinator.
fn is_allowed(user_id: Str, make_edit: fn(edit State)) -> Bool {
  before = sample_state()
  role: Role = if user_id == "cora" { :coordinator } else { :volunteer }
  var after = copy before, tx = saved_state.fake_tx(user_id, Moment.epoch(), role.rank())
  make_edit(edit after)
  saved_state.run_rules(before, after, edit tx)
  tx.broken_rule is none
}

test "only a coordinator can set someone else's name" {
  expect is_allowed(each("ann", "cora"), db => db.names.put("ann", "Ann"))
  expect not is_allowed("bo", db => db.names.put("ann", "Ann"))
}

test "only a coordinator can remove a place" {
  expect is_allowed("cora", db => db.places.remove("hall"))
  expect not is_allowed("ann", db => db.places.remove("hall"))
}

test "only a coordinator can change headquarters" {
  expect is_allowed("cora", db => put_place(edit db, headquarters_id, :headquarters, "1 High St"))
  expect not is_allowed(
    "ann",
    db => put_place(edit db, headquarters_id, :headquarters, "1 High St"),
  )
}
