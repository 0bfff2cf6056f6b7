// Proves that nothing a volunteer is sent depends on the contact details or notes of an owner who
// isn't theirs. Nothing calls this code, so read each function's body to see what's proved.
import calls { Edit, Seen }
import server/backend { Now, Tx, User }
import server/private_rows { Private }
import ./account
import ./answers { Reply, Standing }
import ./diagram
import ./directory
import ./links
import ./network { Supposing }
import ./overview
import ./owners { Details }
import ./roles { Role }
import ./rows { Contact, Note, Notes }
import ./sheet
import ./state { State }

// ## What's saved about someone else's owner

// What's confidential about an owner, and one entry of their log. None stands for no row.
pub data Secrets { owner_id: Text, contact: Contact?, entry_id: Text, note: Note? }

// Every query that a volunteer can call. Add a case for each new one.
pub type Query =
  | me
  | is_set_up
  | diagram(Supposing)
  | place_names
  | shelters
  | sites
  | place(id: Text)
  | links(place_id: Text?)
  | today(Now)
  | overview
  | owner_names
  | owners
  | owner(id: Text)
  | sheet(plan: List<Text>)

pub fn no_query_reveals(user: User, db: State, secrets: Secrets, query: Query) -> ProofOnly<Bool>
    fails nothing {
  claim result

  if not is_hidden_from(user, db, secrets) { return proof_only(true) }
  other = with_secrets(copy db, secrets)
  match query {
    :me => agree(db, other, it => account.me(user, it))
    :is_set_up => agree(db, other, it => account.is_set_up(user, it))
    :diagram(supposing) => agree(db, other, it => diagram.get(user, it, supposing))
    :place_names => agree(db, other, it => directory.names(user, it))
    :shelters => agree(db, other, it => directory.shelters(user, it))
    :sites => agree(db, other, it => directory.sites(user, it))
    :place(id) => agree(db, other, it => directory.page(user, it, id))
    :links(place_id) => agree(db, other, it => links.list(user, it, place_id))
    :today(now) => agree(db, other, it => links.today(user, it, now))
    :overview => agree(db, other, it => overview.get(user, it))
    :owner_names => agree(db, other, it => owners.names(user, it))
    :owners => agree(db, other, it => owners.list(user, it))
    :owner(id) => agree(db, other, it => owners.page(user, it, id))
    :sheet(plan) => {
      prove every id: Text {
        identical(sheet.confidential_for(db, user, id), sheet.confidential_for(other, user, id))
      }

      agree(db, other, it => sheet.get(user, it, plan))
    }
  }
}

// This is the only volunteer's mutation that opens what's confidential, as main.stet claims.
pub fn no_correction_reveals(
  user: User,
  db: State,
  tx: Tx,
  secrets: Secrets,
  id: Text,
  change: Edit<Details>,
) -> ProofOnly<Bool> fails nothing {
  claim result

  if not is_hidden_from(user, db, secrets) { return proof_only(true) }
  other = with_secrets(copy db, secrets)
  first = trial(copy db, copy tx, (edit it, _) => owners.update(user, edit it, id, change))
  second = trial(other, copy tx, (edit it, _) => owners.update(user, edit it, id, change))
  proof_only(identical(first.outcome, second.outcome) and shows_the_same(first.db, second.db))
}

// This doesn't ask access.stet, or a mistake there would change the rule along with the code.
fn is_hidden_from(user: User, db: State, secrets: Secrets) -> Bool {
  Secrets { owner_id, entry_id, .. } = secrets
  is_theirs = db.owners.get(owner_id)?.volunteer_id is some(id) and id == user.id

  // `State.invariants` has this for every row.
  is_filed_truly = (db.contacts.get(owner_id)?.owner else owner_id) == owner_id
    and (db.notes.get((owner_id, entry_id))?.owner else owner_id) == owner_id

  user.role < Role.coordinator.rank() and not is_theirs and is_filed_truly
}

fn with_secrets(take db: State, secrets: Secrets) -> State {
  Secrets { owner_id, contact, entry_id, note } = secrets
  match contact {
    some(row) => db.contacts.put(owner_id, Private(owner_id, row))
    none => db.contacts.remove(owner_id)
  }

  match note {
    some(row) => db.notes.put((owner_id, entry_id), Private(owner_id, row))
    none => db.notes.remove((owner_id, entry_id))
  }

  db
}

// ## What's typed in
// Whatever contact details or note someone saves, the rest of the book ends up the same.

pub fn added_contact_stays_apart(
  user: User,
  db: State,
  tx: Tx,
  one: Details,
  other: Details,
) -> ProofOnly<Bool> fails nothing {
  claim result

  if one.name != other.name { return proof_only(true) }
  first =
    trial(copy db, copy tx, (edit it, edit its_tx) => owners.add(user, edit it, edit its_tx, one))
  second =
    trial(copy db, copy tx, (edit it, edit its_tx) => owners.add(user, edit it, edit its_tx, other))
  prove identical(first.outcome, second.outcome)
  proof_only(shows_the_same(first.db, second.db))
}

pub fn corrected_contact_stays_apart(
  user: User,
  db: State,
  tx: Tx,
  id: Text,
  one: Edit<Details>,
  other: Edit<Details>,
) -> ProofOnly<Bool> fails nothing {
  claim result

  first = trial(copy db, copy tx, (edit it, _) => owners.update(user, edit it, id, one))
  second = trial(copy db, copy tx, (edit it, _) => owners.update(user, edit it, id, other))
  (:replied(saved), :replied(other_saved)) =
    (first.outcome, second.outcome) else return proof_only(true)
  proof_only(saved.name != other_saved.name or shows_the_same(first.db, second.db))
}

pub fn note_stays_apart(
  user: User,
  db: State,
  tx: Tx,
  seen: Seen<Standing>,
  one: Reply,
  note: Notes,
) -> ProofOnly<Bool> fails nothing {
  claim result

  other = Reply { ..one, note }
  first = trial(
    copy db,
    copy tx,
    (edit it, edit its_tx) => answers.record(user, edit it, edit its_tx, seen, one),
  )
  second = trial(
    copy db,
    copy tx,
    (edit it, edit its_tx) => answers.record(user, edit it, edit its_tx, seen, other),
  )
  proof_only(shows_the_same(first.db, second.db))
}

// ## Comparing two runs

type Outcome<T, E> = replied(T) | refused(E)

fn outcome<T, E>(f: fn() -> T fails E) -> Outcome<T, E> {
  :replied(f() catch failure { return :refused(failure) })
}

// Whether two books give the same reply, or the same refusal.
fn agree<T, E>(one: State, other: State, ask: fn(State) -> T fails E) -> ProofOnly<Bool> {
  (first, second) = (outcome(() => ask(one)), outcome(() => ask(other)))
  proof_only(identical(first, second))
}

data Trial<T, E> { outcome: Outcome<T, E>, db: State }

fn trial<T, E>(
  take db: State,
  take tx: Tx,
  change: fn(edit State, edit Tx) -> T fails E,
) -> Trial<T, E> {
  // allow(lost-edit): nothing here is meant to be saved.
  ending = outcome(() => change(edit db, edit tx))
  Trial { outcome: ending, db }
}

spec fn shows_the_same(one: State, other: State) -> Bool {
  // A new table won't compile until it's listed here. No change can set the time zone.
  State {
    names,
    inviters,
    places,
    owners,
    links,
    earlier_tests,
    contacts: _,
    log,
    notes: _,
    time_zone: _,
  } = one

  identical(names.contents(), other.names.contents())
    and identical(inviters.contents(), other.inviters.contents())
    and identical(places.contents(), other.places.contents())
    and identical(owners.contents(), other.owners.contents())
    and identical(links.contents(), other.links.contents())
    and identical(earlier_tests.contents(), other.earlier_tests.contents())
    and identical(log.contents(), other.log.contents())
}
