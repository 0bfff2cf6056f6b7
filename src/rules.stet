// The checks behind `State.rules` and `State.invariants`. Each compares the book before a change
// with the book after it, and `user_id` is whoever made the change. state.stet has the same
// subjects in the same order, and says whom each rule binds.
import ../share/stages { Stage }
import ./rows { Entry, Event, LinkTest, Name, Pair, Place, headquarters_id }
import ./state { Places, State }
import ./unique_names

// ## People

pub fn invitations_are_signed(
  before: State,
  after: State,
  user_id: Str,
  is_coordinator: Bool,
) -> Bool {
  after.inviters.all_changes(before.inviters, (_, _, inviter_id) => {
    is_coordinator and (inviter_id is none or inviter_id == user_id)
  })
}

pub fn changes_only_own_name(before: State, after: State, user_id: Str) -> Bool {
  after.names.all_changes(before.names, (member_id, _, _) => member_id == user_id)
}

// ## Names

// An earlier release may have saved two names that read the same, and those can stay as they are.
pub fn new_names_are_distinct(before: State, after: State) -> Bool {
  of_people = after.names.all_changes(before.names, (_, old_name, name) => {
    is_distinct(old_name, name else return true, key => {
      after.names.all().values().count(other => unique_names.key(other) == key)
    })
  })

  of_places = after.places.all_changes(before.places, (_, old_place, place) => {
    is_distinct(old_place?.name, place?.name else return true, key => {
      after.places.count_by(it => it.name, key)
    })
  })

  of_owners = after.owners.all_changes(before.owners, (_, old_owner, owner) => {
    is_distinct(old_owner?.name, owner?.name else return true, key => {
      after.owners.count_by(it => it.name, key)
    })
  })

  of_people and of_places and of_owners
}

fn is_distinct(old_name: Name?, name: Name, count_holders: fn(Text) -> Int) -> Bool {
  old_name == name
    or (not unique_names.key(name).is_empty() and count_holders(unique_names.key(name)) == 1)
}

// ## Owners

pub fn removed_owners_are_forgotten(before: State, after: State) -> Bool {
  after.owners.all_changes(before.owners, (id, _, owner) => {
    owner is not none
      or (not after.contacts.has(id)
        and after.log.count_under(id) == 0
        and after.notes.count_under(id) == 0)
  })
}

// An owner has to be theirs both before and after, so they can't reassign or remove one.
pub fn changes_only_own_owners(before: State, after: State, user_id: Str) -> Bool {
  after.owners.all_changes(before.owners, (id, old_owner, _) => {
    (old_owner is none or before.is_assigned(user_id, id)) and after.is_assigned(user_id, id)
  })
}

pub fn changes_only_own_contacts(before: State, after: State, user_id: Str) -> Bool {
  after.contacts.all_changes(before.contacts, (id, _, _) => after.is_assigned(user_id, id))
}

// A new name could make them someone who has never said yes.
pub fn keeps_owners_relied_on(before: State, after: State) -> Bool {
  after.owners.all_changes(before.owners, (id, old_owner, new_owner) => {
    (some(was), some(owner)) = (old_owner, new_owner) else return true
    owner.name == was.name or not before.has_yes_from(id)
  })
}

// ## Places

pub fn removes_no_place(before: State, after: State) -> Bool {
  after.places.all_changes(before.places, (_, _, place) => place is not none)
}

// A new name or address could make it a building that nobody has tested or offered.
pub fn keeps_places_relied_on(before: State, after: State) -> Bool {
  after.places.all_changes(before.places, (id, old_place, new_place) => {
    (some(was), some(place)) = (old_place, new_place) else return true
    is_same = place.name == was.name and (place.address == was.address or was.address.is_blank())
    is_same or not before.has_test_or_yes(id)
  })
}

pub fn leaves_headquarters(before: State, after: State) -> Bool {
  after.places.all_changes(before.places, (id, _, _) => id != headquarters_id)
}

// ## Answers

pub fn places_move_in_order(before: State, after: State) -> Bool {
  after.places.all_changes(before.places, (_, old_place, new_place) => {
    place = new_place else return true
    may_become(old_place?.kind, place.kind)
  })
}

// A site starts with no answer, keeps its owner, and is only confirmed after a yes.
fn may_become(old_kind: rows.Kind?, kind: rows.Kind) -> Bool {
  match (old_kind, kind) {
    (none, :site(_, stage)) => stage is :not_asked
    (none, _) => true
    (some(:site(old_owner, old_stage)), :site(owner, stage)) =>
      owner == old_owner and (stage is not :confirmed or old_stage.is_promised())
    (some(other), _) => other == kind
  }
}

// A site's row holds its owner's answer. Anyone may add a site that has no answer yet.
pub fn changes_only_own_sites(before: State, after: State, user_id: Str) -> Bool {
  after.places.all_changes(before.places, (_, old_place, new_place) => {
    is_new_and_blank = old_place is none and new_place?.kind is some(:site(_, :not_asked))
    may_change(before, user_id, old_place)
      and (is_new_and_blank or may_change(before, user_id, new_place))
  })
}

fn may_change(db: State, user_id: Str, place: Place?) -> Bool {
  some(:site(owner_id, _)) = place?.kind else return true
  db.is_assigned(user_id, owner_id)
}

pub fn confirms_nothing(before: State, after: State) -> Bool {
  after.places.all_changes(before.places, (_, old_place, new_place) => {
    not (new_place is some(place) and place.kind is :site(_, :confirmed)) or old_place == new_place
  })
}

// ## The log

// An entry is added in its author's name with the time, and only ever goes along with its owner.
pub fn log_is_honest(before: State, after: State, user_id: Str, now: Moment) -> Bool {
  after.log.all_changes(before.log, (key, old_entry, new_entry) => match new_entry {
    some(entry) => old_entry is none and entry.author_id == user_id and entry.at == now
    none => not after.owners.has(key.0)
  })
}

// A note is shown as part of its entry, so it comes with that and is as fixed.
pub fn notes_are_fixed(before: State, after: State) -> Bool {
  after.notes.all_changes(before.notes, (key, old_note, new_note) => match new_note {
    some(_) => old_note is none and not before.log.has(key) and after.log.has(key)
    none => not after.owners.has(key.0)
  })
}

// A site whose answer changes is named in a new entry of its owner's, which tells of that change.
pub fn answers_are_logged(before: State, after: State) -> Bool {
  after.places.all_changes(before.places, (_, old_place, new_place) => {
    (some(was), some(place)) = (old_place, new_place) else return true
    (:site(owner_id, from), :site(_, to)) = (was.kind, place.kind) else return true
    from == to or any_new_entry(before, after, owner_id, entry => {
      entry.site_names.has(was.name) and tells_of(entry.event, from, to)
    })
  })
}

fn any_new_entry(before: State, after: State, owner_id: Str, fits: fn(Entry) -> Bool) -> Bool {
  not after.log.all_changes(before.log, (key, _, new_entry) => {
    not (key.0 == owner_id and new_entry is some(entry) and fits(entry))
  })
}

pub fn entries_are_true(before: State, after: State) -> Bool {
  after.log.all_changes(before.log, ((owner_id, _), _, new_entry) => {
    check_entry(new_entry else return true, owner_id, before.places, after.places)
  })
}

// An entry names only its owner's sites, and tells what became of each.
pub spec fn is_true(entry: Entry, owner_id: Str, before: Places, after: Places) -> Bool {
  is_each_told = every name in entry.site_names {
    any id: Text {
      is_told(before.row(id), after.row(id), owner_id, name, entry.event)
    }
  }

  entry.site_names.size > 0 and is_each_told
}

fn check_entry(entry: Entry, owner_id: Str, before: Places, after: Places) -> Bool {
  claim result == is_true(entry, owner_id, before, after)

  ids = before.all_with_key(it => it.owner, owner_id).keys()
  prove every id: Text {
    if before.row(id)?.owner_id() == owner_id { ids.has(id) }
  }

  is_each_told = entry.site_names.all(name => {
    ids.any(id => is_told(before.get(id), after.get(id), owner_id, name, entry.event))
  })

  entry.site_names.size > 0 and is_each_told
}

pub fn is_told(
  old_place: Place?,
  new_place: Place?,
  owner_id: Str,
  name: Str,
  event: Event,
) -> Bool {
  (some(was), some(place)) = (old_place, new_place) else return false
  (:site(owner, from), :site(_, to)) = (was.kind, place.kind) else return false
  owner == owner_id and was.name == name and tells_of(event, from, to)
}

// This is written apart from `Stage.after`, so that a mistake there can't change it too.
table tells_of(event: Event, from: Stage, to: Stage) -> Bool {
  :considering  | _                                       | :considering => true
  :yes          | :confirmed                              | :confirmed   => true
  :yes          | :confirmed                              | _            => false
  :yes          | _                                       | :agreed      => true
  :confirmation | :agreed                                 | :confirmed   => true
  :withdrawal   | :agreed or :confirmed                   | :withdrawn   => true
  :no           | :withdrawn                              | :withdrawn   => true
  :no           | :not_asked or :considering or :declined | :declined    => true
  _             | _                                       | _            => false
}

// Nobody is said to have withdrawn what they hadn't offered, and no yes is taken back by a plain
// no.
claim every from: Stage, to: Stage {
  had_a_yes = from is :agreed | :confirmed
  (had_a_yes or not tells_of(:withdrawal, from, to)) and not (had_a_yes and tells_of(:no, from, to))
}

pub fn logs_only_for_own_owners(before: State, after: State, user_id: Str) -> Bool {
  after.log.all_changes(before.log, (key, _, _) => before.is_assigned(user_id, key.0))
    and after.notes.all_changes(before.notes, (key, _, _) => before.is_assigned(user_id, key.0))
}

// ## Radio tests

// A test that only moves between the two tables keeps its recorder.
pub fn tests_are_signed(before: State, after: State, user_id: Str) -> Bool {
  standing_are_signed = after.links.all_changes(before.links, (pair, old_test, new_test) => {
    test = new_test else return true
    test.recorder_id == user_id
      or (old_test is some(removed) and before.test_before(pair, removed) == test)
  })

  earlier_once_stood = after.earlier_tests.all_changes(
    before.earlier_tests,
    ((a, b, _), _, new_test) => { new_test is none or new_test == before.links.get((a, b)) },
  )

  standing_are_signed and earlier_once_stood
}

// A test stops standing when it's put behind a later one, or is removed and leaves the one before
// it. An earlier test only moves in order to stand again.
pub fn tests_are_kept(before: State, after: State, user_id: Str, is_coordinator: Bool) -> Bool {
  standing_are_kept = after.links.all_changes(before.links, (pair, old_test, new_test) => {
    test = old_test else return true
    is_behind = new_test is some(later) and after.test_before(pair, later) == test
    is_removed = new_test == before.test_before(pair, test)
    may_remove = is_coordinator or test.recorder_id == user_id
    is_behind or (is_removed and may_remove) or not has_both_places(after, pair)
  })

  earlier_are_kept = after.earlier_tests.all_changes(
    before.earlier_tests,
    ((a, b, _), old_test, _) => {
      old_test is none or old_test == after.links.get((a, b)) or not has_both_places(after, (a, b))
    },
  )

  standing_are_kept and earlier_are_kept
}

fn has_both_places(db: State, pair: Pair) -> Bool {
  db.places.has(pair.0) and db.places.has(pair.1)
}

// A test that only stands again after a removal isn't new, whatever its date.
pub fn tests_are_dated_in_order(before: State, after: State, now: Moment) -> Bool {
  after.links.all_changes(before.links, (pair, old_test, new_test) => {
    test = new_test else return true
    if old_test is some(replaced) {
      if before.test_before(pair, replaced) == test { return true }
      if test.tested_on < replaced.tested_on { return false }
    }

    test.tested_on <= before.today(now)
  })
}

// ## The invariants: how rows agree with each other

// Who may open a private row goes by the owner that it names, and it's found by its key.
pub fn private_rows_name_their_owners(before: State, after: State) -> Bool {
  after.contacts.all_changes(before.contacts, (id, _, row) => row is none or row?.owner == id)
    and after.notes.all_changes(before.notes, (key, _, row) => row is none or row?.owner == key.0)
}

pub fn has_one_headquarters(before: State, after: State) -> Bool {
  after.places.all_changes(before.places, (id, _, new_place) => {
    place = new_place else return true
    (place.kind is :headquarters) == (id == headquarters_id)
  })
}

pub fn sites_have_owners(before: State, after: State) -> Bool {
  owners_exist = after.places.all_changes(before.places, (_, _, place) => {
    after.owners.has(place?.owner_id() else return true)
  })

  none_left_behind = after.owners.all_changes(before.owners, (id, _, owner) => {
    owner is not none or after.places.count_by(it => it.owner, id) == 0
  })

  owners_exist and none_left_behind
}

pub fn links_join_places(before: State, after: State) -> Bool {
  ends_exist = after.links.all_changes(before.links, ((a, b), _, new_test) => {
    new_test is none or (a < b and after.places.has(a) and after.places.has(b))
  })

  none_left_behind = after.places.all_changes(before.places, (id, _, place) => {
    place is not none or after.links.count_by(it => it.end, id) == 0
  })

  ends_exist and none_left_behind
}

pub fn earlier_tests_have_links(before: State, after: State) -> Bool {
  links_exist = after.earlier_tests.all_changes(before.earlier_tests, ((a, b, _), _, new_test) => {
    new_test is none or after.links.has((a, b))
  })

  none_left_behind = after.links.all_changes(before.links, (pair, _, new_test) => {
    new_test is not none or after.earlier_tests.count_under(pair) == 0
  })

  links_exist and none_left_behind
}

pub spec fn is_each_standing_test_latest(db: State) -> Bool {
  every a: Text, b: Text, id: Text {
    if db.earlier_tests.row((a, b, id)) is some(earlier) {
      db.links.row((a, b)) is some(standing) and earlier.tested_on <= standing.tested_on
    }
  }
}

// Only a removal moves a pair's date back, so only that has to go through the pair's earlier tests.
pub fn latest_tests_stand(before: State, after: State) -> Bool {
  new_rows_fit = after.earlier_tests.all_changes(before.earlier_tests, ((a, b, _), _, new_test) => {
    is_no_later(new_test else return true, after.links.get((a, b)))
  })

  // A proof can't follow how these are found, so the next check shows it that none is left out.
  pairs = pairs_moved_back(before, after)
  others_move_on = after.links.all_changes(before.links, (pair, old_test, new_test) => {
    is_no_later(old_test else return true, new_test) or pairs.has(pair)
  })

  new_rows_fit and others_move_on and earlier_tests_fit(after, pairs)
}

fn pairs_moved_back(before: State, after: State) -> Set<Pair> {
  var pairs = Set<Pair>()
  _ = after.links.all_changes(before.links, (pair, old_test, new_test) => {
    if old_test is some(test) and not is_no_later(test, new_test) { pairs.add(pair) }
    true
  })

  pairs
}

fn earlier_tests_fit(db: State, pairs: Set<Pair>) -> Bool {
  claim if result {
    every pair in pairs { is_latest(db, pair) }
  }

  for pair in pairs {
    invariant every other in pairs { _rest.has(other) or is_latest(db, other) }

    standing = db.links.get(pair)
    tests = db.earlier_tests.all().under(pair).to_list()
    if not tests.all(((_, test)) => is_no_later(test, standing)) { return false }
  }

  true
}

spec fn is_latest(db: State, pair: Pair) -> Bool {
  every id: Text {
    if db.earlier_tests.row((pair.0, pair.1, id)) is some(test) {
      is_no_later(test, db.links.row(pair))
    }
  }
}

fn is_no_later(test: LinkTest, standing: LinkTest?) -> Bool {
  standing is some(latest) and test.tested_on <= latest.tested_on
}
