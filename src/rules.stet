// The tests behind `State.rules`. Each compares the book before a change with the book after it.
// Those that take a `user_id` say what that volunteer may do, and coordinators aren't held to them.
import ./rows { Place, headquarters_id }
import ./state { State }

// ## What a volunteer may change

pub fn changes_only_own_name(before: State, after: State, user_id: Str) -> Bool {
  after.names.all_changes(before.names, (member_id, _, _) => member_id == user_id)
}

// An owner has to be theirs both before and after, so they can't reassign or remove one.
pub fn changes_only_own_owners(before: State, after: State, user_id: Str) -> Bool {
  after.owners.all_changes(before.owners, (id, old_owner, _) => {
    (old_owner is none or before.is_assigned(user_id, id)) and after.is_assigned(user_id, id)
  })
}

pub fn changes_only_own_contacts(before: State, after: State, user_id: Str) -> Bool {
  after.contacts.all_changes(before.contacts, (id, _, _) => after.is_assigned(user_id, id))
}

// A site's row holds its owner's answer.
pub fn changes_only_own_sites(before: State, after: State, user_id: Str) -> Bool {
  after.places.all_old_rows(before.places, place => match place.kind {
    :site(owner_id, _) => before.is_assigned(user_id, owner_id)
    else => true
  })
}

pub fn logs_only_for_own_owners(before: State, after: State, user_id: Str) -> Bool {
  after.log.all_changes(before.log, (key, _, _) => before.is_assigned(user_id, key.0))
    and after.notes.all_changes(before.notes, (key, _, _) => before.is_assigned(user_id, key.0))
}

pub fn confirms_nothing(before: State, after: State) -> Bool {
  after.places.all_changes(before.places, (_, old_place, new_place) => {
    not (new_place is some(place) and place.kind is :site(_, :confirmed)) or old_place == new_place
  })
}

pub fn removes_no_place(before: State, after: State) -> Bool {
  after.places.all_changes(before.places, (_, _, place) => place is not none)
}

pub fn leaves_headquarters(before: State, after: State) -> Bool {
  after.places.all_changes(before.places, (id, _, _) => id != headquarters_id)
}

// ## What holds for everyone

pub fn places_move_in_order(before: State, after: State) -> Bool {
  after.places.all_changes(before.places, (_, old_place, new_place) => {
    place = new_place else return true
    may_become(old_place?.kind, place.kind)
  })
}

// A site starts with no answer, keeps its owner, and is only confirmed after a yes.
fn may_become(old_kind: rows.Kind?, kind: rows.Kind) -> Bool {
  match (old_kind, kind) {
    (none, :site(_, stage)) => stage is :not_asked
    (none, _) => true
    (some(:site(old_owner, old_stage)), :site(owner, stage)) =>
      owner == old_owner and (stage is not :confirmed or old_stage.is_promised())
    (some(other), _) => other == kind
  }
}

pub fn answers_are_logged(before: State, after: State) -> Bool {
  after.places.all_changes(before.places, (_, old_place, new_place) => {
    (some(:site(owner_id, old_stage)), some(:site(_, stage))) =
      (old_place?.kind, new_place?.kind) else return true

    stage == old_stage or after.log.count_under(owner_id) > before.log.count_under(owner_id)
  })
}

// An entry is added in its author's name with the time, and only ever goes along with its owner.
pub fn log_is_honest(before: State, after: State, user_id: Str, now: Moment) -> Bool {
  after.log.all_changes(before.log, (key, old_entry, new_entry) => match new_entry {
    some(entry) => old_entry is none and entry.author_id == user_id and entry.at == now
    none => not after.owners.has(key.0)
  })
}

pub fn tests_are_signed(before: State, after: State, user_id: Str) -> Bool {
  after.links.all_changes(before.links, (_, _, new_test) => {
    new_test is none or new_test?.recorder_id == user_id
  })
}

// Putting another test in its place counts as losing it, whoever does that.
pub fn tests_are_kept(before: State, after: State, user_id: Str, is_coordinator: Bool) -> Bool {
  after.links.all_changes(before.links, (_, old_test, new_test) => {
    test = old_test else return true
    new_test is none and (is_coordinator or test.recorder_id == user_id)
  })
}

pub fn removed_owners_are_forgotten(before: State, after: State) -> Bool {
  after.owners.all_changes(before.owners, (id, _, owner) => {
    owner is not none
      or (not after.contacts.has(id)
        and after.log.count_under(id) == 0
        and after.notes.count_under(id) == 0)
  })
}

// ## How rows agree with each other

pub fn has_one_headquarters(before: State, after: State) -> Bool {
  after.places.all_changes(before.places, (id, _, new_place) => {
    place = new_place else return true
    (place.kind is :headquarters) == (id == headquarters_id)
  })
}

pub fn sites_have_owners(before: State, after: State) -> Bool {
  owners_exist = after.places.all_changes(before.places, (_, _, place) => {
    after.owners.has(place?.owner_id() else return true)
  })

  none_left_behind = after.owners.all_changes(before.owners, (id, _, owner) => {
    owner is not none or after.places.count_by(it => it.owner, id) == 0
  })

  owners_exist and none_left_behind
}

pub fn links_join_places(before: State, after: State) -> Bool {
  ends_exist = after.links.all_changes(before.links, ((a, b), _, new_test) => {
    new_test is none or (a < b and after.places.has(a) and after.places.has(b))
  })

  none_left_behind = after.places.all_changes(before.places, (id, _, place) => {
    place is not none or after.links.count_by(it => it.end, id) == 0
  })

  ends_exist and none_left_behind
}
