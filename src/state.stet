// What the server saves, and the rules that it follows. Rows are held in memory, and each change is
// synced to a log on disk before the reply is sent.
import time
import zone { Zone }
import server/members
import server/private_rows { Private }
import server/saved_state
import server/store
import ./roles { Role }
import ./rules
import ./rows {
  Contact, Entry, EntryIndexes, LinkIndexes, LinkTest, Name, Note, Owner, OwnerIndexes, Pair, Place,
  PlaceIndexes,
}

pub type Places = store.Table<Text, Place, store.InMemory, PlaceIndexes>

pub type State {
  // By user id. Show these to others, and not email addresses.
  pub names: store.Table<Text, Name> = store.Table(),

  // Who last invited each person, with both as user ids. A row stays after they've accepted, and
  // there's none for an invitation that an earlier release sent.
  pub inviters: store.Table<Text, Text> = store.Table(),

  pub places: Places = store.Table(),                                                  // by id
  pub owners: store.Table<Text, Owner, store.InMemory, OwnerIndexes> = store.Table(),  // by id

  // The test that stands for each pair, which is its latest.
  pub links: store.Table<Pair, LinkTest, store.InMemory, LinkIndexes> = store.Table(),

  // Every other test, by its pair and the id of the test that took its place. It stands again if
  // that one is removed.
  pub earlier_tests: store.Table<(Text, Text, Text), LinkTest> = store.Table(),

  // By the owner's id, which is also what each row is private to.
  pub contacts: store.Table<Text, Private<Contact>> = store.Table(),

  // Both are by the owner's id and the entry's, so each owner's are together and in order.
  pub log: store.Table<(Text, Text), Entry, store.InMemory, EntryIndexes> = store.Table(),
  pub notes: store.Table<(Text, Text), Private<Note>> = store.Table(),

  // This has one row, which comes from the settings at each start. It's here for the rules to read.
  pub readonly time_zone: store.Table<Text, Zone, store.Unsaved> = store.Table(),
}

const zone_key = "network"

// Panics if it has been set already, so no route can change what day it is.
pub fn State.set_time_zone(edit self, take zone: Zone) { @time_zone.insert(zone_key, zone) }

// The date in the network's time zone.
pub fn State.today(self, now: Moment) -> time.Date {
  network_zone = @time_zone.get(zone_key) else panic("main sets the zone before it serves")
  network_zone.to_local(now).date
}

pub fn State.is_assigned(self, user_id: Str, owner_id: Str) -> Bool {
  // The rules and the code both call this, so only this claim would notice a mistake in it.
  claim result
    == (@owners.row(owner_id) is some(owner) and owner.volunteer_id is some(id) and id == user_id)

  @owners.get(owner_id)?.volunteer_id == user_id
}

// The test that would stand if this one were removed.
pub fn State.test_before(self, pair: Pair, test: LinkTest) -> LinkTest? {
  // The rules and the code both call this too.
  claim result == @earlier_tests.row((pair.0, pair.1, test.id))

  @earlier_tests.get((pair.0, pair.1, test.id))
}

// Whether a test, worked or failed, or an owner's yes rests on this place being the building that
// it is. A pair that has earlier tests always has one standing.
pub fn State.has_test_or_yes(self, place_id: Str) -> Bool {
  // The rules and the code both call this, and the next.
  spec is_tested = any a: Text, b: Text {
    @links.row((a, b)) is not none and (a == place_id or b == place_id)
  }

  claim result == (is_tested or @places.row(place_id)?.kind is some(:site(_, :agreed | :confirmed)))

  @links.count_by(it => it.end, place_id) > 0
    or (@places.get(place_id)?.stage() is some(stage) and stage.is_promised())
}

// Whether any of this owner's sites has a yes, confirmed or not.
pub fn State.has_yes_from(self, owner_id: Str) -> Bool {
  claim result == any id: Text {
    @places.row(id)?.kind is some(:site(owner, :agreed | :confirmed)) and owner == owner_id
  }

  sites = @places.all_with_key(it => it.owner, owner_id).values()
  sites.any(site => site.stage() is some(stage) and stage.is_promised())
}

pub State is store.Tables

pub const database = saved_state.Database<State>.new()

// Users sign in with an email address that they've shown is theirs. Their session is in a cookie.
pub const store_options: saved_state.Options = saved_state.Options {
  members: members.Options {
    token_transport: :cookie,
    names: :confirmed_emails,
    // So that a coordinator who leaves can be removed by another.
    top_role: Role.coordinator.rank(),
  },
}

pub State is saved_state.Stored {
  keeps_members = true
  keeps_jobs = true
  staff_role = Role.coordinator.rank()

  // This runs after every change, whichever mutation made it. If a rule is broken, nothing is
  // saved. The rules are by subject. One that's inside `if is_volunteer` binds only volunteers, and
  // every other binds coordinators too.
  fn rules(before: State, after: State, edit tx: saved_state.Tx) {
    // A new table won't compile until it's listed here, and it should then get a rule.
    State {
      names: _,
      inviters: _,
      places: _,
      owners: _,
      links: _,
      earlier_tests: _,
      contacts: _,
      log: _,
      notes: _,
      time_zone: _,
    } = after

    (user_id, is_coordinator) = (tx.user_id, roles.is_coordinator(tx.role))
    is_volunteer = not is_coordinator

    // ## People

    invitations_are_signed = tx.keeps_rule(
      "an invitation is recorded as the coordinator's who sent it",
      rules.invitations_are_signed(before, after, user_id, is_coordinator),
    )
    proved require invitations_are_signed

    if is_volunteer {
      changes_only_own_name = tx.keeps_rule(
        "only a coordinator can set someone else's name",
        rules.changes_only_own_name(before, after, user_id),
      )
      proved require changes_only_own_name
    }

    // ## Names

    tx.guard_rule(
      "a new name shows, and doesn't read the same as another of its kind",
      rules.new_names_are_distinct(before, after),
    )

    // ## Owners

    removed_owners_are_forgotten = tx.keeps_rule(
      "nothing is kept about an owner who is removed",
      rules.removed_owners_are_forgotten(before, after),
    )
    proved require removed_owners_are_forgotten

    if is_volunteer {
      changes_only_own_owners = tx.keeps_rule(
        "a volunteer can only add or correct their own owners, and can't reassign or remove them",
        rules.changes_only_own_owners(before, after, user_id),
      )
      proved require changes_only_own_owners

      changes_only_own_contacts = tx.keeps_rule(
        "only an owner's volunteer or a coordinator can change their contact details",
        rules.changes_only_own_contacts(before, after, user_id),
      )
      proved require changes_only_own_contacts

      keeps_owners_relied_on = tx.keeps_rule(
        "only a coordinator can rename an owner who has a yes standing",
        rules.keeps_owners_relied_on(before, after),
      )
      proved require keeps_owners_relied_on
    }

    // ## Places

    if is_volunteer {
      removes_no_place = tx.keeps_rule(
        "only a coordinator can remove a place",
        rules.removes_no_place(before, after),
      )
      proved require removes_no_place

      keeps_places_relied_on = tx.keeps_rule(
        "only a coordinator can rename or move a place that has a test or a yes",
        rules.keeps_places_relied_on(before, after),
      )
      proved require keeps_places_relied_on

      tx.guard_rule(
        "only a coordinator can change headquarters",
        rules.leaves_headquarters(before, after),
      )
    }

    // ## Answers

    places_move_in_order = tx.keeps_rule(
      "a site starts with no answer, keeps its owner, and is only confirmed after a yes",
      rules.places_move_in_order(before, after),
    )
    proved require places_move_in_order

    if is_volunteer {
      changes_only_own_sites = tx.keeps_rule(
        "only an owner's volunteer or a coordinator can change their answer or their sites",
        rules.changes_only_own_sites(before, after, user_id),
      )
      proved require changes_only_own_sites

      confirms_nothing = tx.keeps_rule(
        "only a coordinator can confirm a site, or change one that stays confirmed",
        rules.confirms_nothing(before, after),
      )
      proved require confirms_nothing
    }

    // ## The log

    log_is_honest = tx.keeps_rule(
      "the log says truly who wrote each entry and when, and can't be edited",
      rules.log_is_honest(before, after, user_id, tx.now),
    )
    proved require log_is_honest

    notes_are_fixed = tx.keeps_rule(
      "a note is written with its entry, and can't be edited",
      rules.notes_are_fixed(before, after),
    )
    proved require notes_are_fixed

    answers_are_logged =
      tx.keeps_rule("every answer is logged", rules.answers_are_logged(before, after))
    proved require answers_are_logged

    entries_are_true = tx.keeps_rule(
      "an entry says truly what happened, and to which sites",
      rules.entries_are_true(before, after),
    )
    proved require entries_are_true

    if is_volunteer {
      logs_only_for_own_owners = tx.keeps_rule(
        "only an owner's volunteer or a coordinator can write in their log",
        rules.logs_only_for_own_owners(before, after, user_id),
      )
      proved require logs_only_for_own_owners
    }

    // ## Radio tests

    tests_are_signed = tx.keeps_rule(
      "a test is recorded in its recorder's name",
      rules.tests_are_signed(before, after, user_id),
    )
    proved require tests_are_signed

    tests_are_kept = tx.keeps_rule(
      "a test is never lost or altered, unless its recorder or a coordinator removes it",
      rules.tests_are_kept(before, after, user_id, is_coordinator),
    )
    proved require tests_are_kept

    tests_are_dated_in_order = tx.keeps_rule(
      "a new test isn't dated after the network's today, or before the one that it replaces",
      rules.tests_are_dated_in_order(before, after, tx.now),
    )
    proved require tests_are_dated_in_order
  }

  // These run after every change too, and on all of the rows when a new release starts.
  fn invariants(before: State, after: State, edit checks: saved_state.Checks) {
    private_rows_name_their_owners = checks.keeps_rule(
      "contact details and notes are private to the owner that they're about",
      rules.private_rows_name_their_owners(before, after),
    )
    proved require private_rows_name_their_owners

    checks.guard_rule("there's at most one headquarters", rules.has_one_headquarters(before, after))
    checks.guard_rule("every site's owner is in the book", rules.sites_have_owners(before, after))
    checks.guard_rule(
      "every link joins two different places that are in the book",
      rules.links_join_places(before, after),
    )
    checks.guard_rule(
      "earlier tests are only kept for a pair that has one standing",
      rules.earlier_tests_have_links(before, after),
    )
    are_latest = rules.latest_tests_stand(before, after)
    checks.guard_rule("the test that stands is its pair's latest", are_latest)

    // That guard skips most rows, so this proves that it misses none that matter.
    prove if checks.have_passed() and rules.is_each_standing_test_latest(before) {
      are_latest or rules.is_each_standing_test_latest(after)
    }

    proved require if rules.is_each_standing_test_latest(before) and checks.have_passed() {
      rules.is_each_standing_test_latest(after)
    }
  }
}
