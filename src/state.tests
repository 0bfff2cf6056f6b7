// These tests break each rule on purpose. The mutations never do, so nothing else would notice if a
// rule were weakened or removed.

// Ann looks after the mill's owner.
fn sample_state() -> State {
  var db = State {}
  put_place(edit db, headquarters_id, :headquarters)
  put_place(edit db, "hall", :shelter)
  put_owner(edit db, "mill", "ann")
  db
}

fn put_owner(edit db: State, id: Str, volunteer_id: Text?, phone: Str = "") {
  db.owners.put(id, Owner { name: id, volunteer_id })
  db.contacts.put(id, Private(id, Contact { phone }))
}

fn put_place(edit db: State, id: Str, kind: rows.Kind, address: Str = "") {
  db.places.put(id, Place { name: id, address, notes: "", kind })
}

// Returns whether the rules let `user_id` make this edit. Cora is the coordinator.
fn is_allowed(user_id: Str, make_edit: fn(edit State)) -> Bool {
  before = sample_state()
  role: Role = if user_id == "cora" { :coordinator } else { :volunteer }
  var after = copy before, tx = saved_state.fake_tx(user_id, Moment.epoch(), role.rank())
  make_edit(edit after)
  saved_state.run_rules(before, after, edit tx)
  tx.broken_rule is none
}

test "only a coordinator can set someone else's name" {
  expect is_allowed(each("ann", "cora"), db => db.names.put("ann", "Ann"))
  expect not is_allowed("bo", db => db.names.put("ann", "Ann"))
}

test "only a coordinator can remove a place" {
  expect is_allowed("cora", db => db.places.remove("hall"))
  expect not is_allowed("ann", db => db.places.remove("hall"))
}

test "only a coordinator can change headquarters" {
  expect is_allowed("cora", db => put_place(edit db, headquarters_id, :headquarters, "1 High St"))
  expect not is_allowed(
    "ann",
    db => put_place(edit db, headquarters_id, :headquarters, "1 High St"),
  )
}

test "a volunteer can only add or correct their own owners, and can't reassign or remove them" {
  expect is_allowed("bo", db => put_owner(edit db, "abbey", "bo"))
  expect not is_allowed("ann", db => put_owner(edit db, "abbey", "bo"))
  expect is_allowed("cora", db => put_owner(edit db, "mill", "bo"))
  expect not is_allowed(each("ann", "bo"), db => put_owner(edit db, "mill", "bo"))
  expect not is_allowed("ann", db => db.owners.remove("mill"))

  renamed = Owner { name: "Mill Ltd", volunteer_id: "ann" }
  expect is_allowed("ann", db => db.owners.put("mill", renamed))
  expect not is_allowed("bo", db => db.owners.put("mill", renamed))
}

test "only an owner's volunteer or a coordinator can change their contact details" {
  expect is_allowed(each("ann", "cora"), db => put_owner(edit db, "mill", "ann", "555-0100"))
  expect not is_allowed("bo", db => put_owner(edit db, "mill", "ann", "555-0100"))
}
