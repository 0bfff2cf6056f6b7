// Three people work on a small book at random, and each step is compared with a plain model of
// NOTES.md. This covers what the proofs leave out: that permitted changes go through, that the
// screens' queries answer, the order of ties, and the counts in the log.
import calls { Seen }
import random
import server/scenarios { TestClient }
import ../share/stages { Answer, Stage }
import ./answers { Reply }
import ./helpers {
  add_headquarters, add_owner, add_shelter, assign, coordinator, id_of, joined, owner_page,
  remove_place, standing,
}
import ./main { play }
import ./overview
import ./rows { Event, headquarters_id }
import ./directory
import ./sheet

// They're added in this order, which isn't that of their names.
const owner_names: List<Text> = ["Zoo", "abbey", "Mill", "Depot"]

const person_names: List<Text> = ["Coordinator", "Ann", "Bo"]

// People and owners are given by their position. The first person is the coordinator. `note` is the
// latest, with its author.
data Owner { id: Text, volunteer: Int = 0, entry_count: Int = 0, note: (Text, Int)? = none }
data Site { id: Text, name: Text, owner: Int, stage: Stage = :not_asked }

data Model {
  people: List<TestClient>,
  owners: List<Owner>,
  shelters: List<Text>,
  sites: List<Site> = [],
  links: List<(Text, Text)> = [],  // the working ones, both ways round
}

fn Model.cora(self) -> TestClient { @people[0] }

fn Model.new() -> Model {
  cora = coordinator()
  add_headquarters(cora)
  var model = Model {
    people: [cora, joined("Ann"), joined("Bo")],
    owners: owner_names.map(name => Owner { id: add_owner(cora, name) }),
    shelters: List.filled_by(4, i => add_shelter(cora, "Hall {i}")),
  }

  for i in 0..6 { model.add_site(i % owner_names.size, "Roof {i}") }
  model
}

// The shelters that are connected, if these owners were to say yes.
fn Model.connected(self, agreeing: [Int] = []) -> List<Text> {
  hosts = @sites.filter(site => {
    site.stage is :confirmed
      or (agreeing.has(site.owner) and site.stage is not (:declined | :withdrawn))
  })

  var reached: List<Text> = [headquarters_id]
  for _ in 0..=hosts.size {
    for (from, to) in @links {
      is_sender = from == headquarters_id or hosts.any(host => host.id == from)
      if is_sender and reached.has(from) and not reached.has(to) { reached.push(to) }
    }
  }

  @shelters.filter(id => reached.has(id))
}

fn Model.ranking(self) -> List<(Text, Int)> {
  var ranked = List<(Text, Int)>()
  for owner, name in owner_names {
    if @sites.any(site => site.owner == owner and site.stage is :not_asked | :considering) {
      ranked.push((name, @connected(agreeing: [owner]).size - @connected().size))
    }
  }

  ranked.sort_by(((name, gain)) => (-gain, name.lower_ascii()))
  ranked
}

// ## The steps

fn Model.add_site(edit self, owner: Int, name: Str) {
  @sites.push(Site { id: helpers.add_site(@people[1], @owners[owner].id, name), name, owner })
}

fn Model.replace_site(edit self, at: Int) {
  Site { id, name, owner, .. } = copy @sites[at]
  remove_place(@cora(), id)
  @sites.remove(at)
  @links.retain(((from, to)) => from != id and to != id)
  @add_site(owner, name)
}

// Every test is on the same day, so the one that's recorded last stands.
fn Model.record_test(edit self, by: Int, from: Text, to: Text, worked: Bool) {
  if from == to { return }
  helpers.record_test(@people[by], from, to, worked: worked)
  @links.retain(link => link != (from, to) and link != (to, from))
  if worked { @links += [(from, to), (to, from)] }
}

fn Model.answer(edit self, by: Int, owner: Int, answer: Answer, chosen: [Site], note: Str) {
  client = copy @people[by]
  reply = Reply { answer, site_ids: chosen.map(site => site.id), note }
  call = Server.answers.record(Seen.of(standing(client, @owners[owner].id)), reply)
  if by != 0 and by != @owners[owner].volunteer {
    expect client.send(call) fails e and e.kind is :forbidden
    return
  }

  if chosen.is_empty() {
    expect client.send(call) fails e and e.kind is :invalid
    return
  }

  client.send(call)
  if not note.is_blank() { @owners[owner].note = (Text(note), by) }
  entries: List<(Event, List<Site>)> = match answer {
    :considering => [(:considering, chosen)]
    :yes => [(:yes, chosen)]
    :no => [
      (:withdrawal, chosen.filter(site => site.stage is :agreed | :confirmed)),
      (:no, chosen.filter(site => site.stage is not (:agreed | :confirmed))),
    ]
  }

  @move(owner, entries.filter(((_, sites)) => not sites.is_empty()), stage => match answer {
    :considering => :considering
    :yes => if stage is :confirmed { :confirmed } else { :agreed }
    :no => if stage is :agreed | :confirmed | :withdrawn { :withdrawn } else { :declined }
  })
}

fn Model.confirm(edit self, owner: Int) {
  waiting = @sites.filter(site => site.owner == owner and site.stage is :agreed)
  if waiting.is_empty() {
    expect helpers.confirm(@cora(), @owners[owner].id) fails e and e.kind is :invalid
    return
  }

  helpers.confirm(@cora(), @owners[owner].id)
  @move(owner, [(:confirmation, waiting)], _ => :confirmed)
}

// Moves the model's sites, and expects the log to have gained just these entries, newest first.
fn Model.move(edit self, owner: Int, entries: [(Event, List<Site>)], next: fn(Stage) -> Stage) {
  log = owner_page(@cora(), @owners[owner].id).log
  @owners[owner].entry_count += entries.size
  expect log.size == @owners[owner].entry_count
  for i, (event, chosen) in entries {
    before = @connected().size
    for edit site in @sites {
      if chosen.any(it => it.id == site.id) { site.stage = next(site.stage) }
    }

    expect (log[i].event, log[i].site_names) == (event, chosen.map(site => site.name).sorted())
    expect log[i].shelter_change == @connected().size - before
  }
}

fn Model.take_step(edit self, edit dice: random.Rng) {
  (by, owner) = (dice.below(@people.size), dice.below(@owners.size))
  match dice.below(20) {
    0 => @replace_site(dice.below(@sites.size))
    1..=2 => if by != 0 {
      assign(@cora(), @owners[owner].id, id_of(@people[by]))
      @owners[owner].volunteer = by
    }
    3..=6 => @confirm(owner)
    7..=14 => {
      chosen = @sites.filter(site => site.owner == owner and dice.below(5) > 0)
      note = ["", " ", "Note {@owners[owner].entry_count}"][dice.below(3)]
      @answer(by, owner, [Answer.yes, :yes, :yes, :no, :considering][dice.below(5)], chosen, note)
    }
    else => @test_a_pair(edit dice)
  }
}

// Sites are picked more often than shelters are, so that routes have several hops.
fn Model.test_a_pair(edit self, edit dice: random.Rng) {
  sites = @sites.map(site => site.id)
  (near, far) = ([Text(headquarters_id), headquarters_id] + sites, sites + @shelters)
  (from, to) = (near[dice.below(near.size)], far[dice.below(far.size)])
  @record_test(dice.below(@people.size), from, to, dice.below(5) > 0)
}

fn Model.expect_to_match(self) {
  shown = @people[2].send(Server.overview.get())
  expect shown.connected_count == @connected().size
  expect shown.cut_off.map(it => it.id) == @shelters.filter(id => not @connected().has(id))
  expect shown.undecided.map(lead => (lead.owner.name, Int(lead.shelters.size))) == @ranking()
  expect shown.link_count * 2 == @links.size and shown.shelter_count == @shelters.size
  expect shown.host_count == @sites.count(site => site.stage is :confirmed)

  sites = @people[2].send(Server.directory.sites())
  expect sites.map(it => (it.name, it.stage))
    == @sites.sorted_by(it => it.name).map(it => (it.name, it.stage))
}

fn Model.expect_sheet_to_match(self, reader: Int, plan: [Int]) {
  shown = @people[reader].send(Server.sheet.get(plan.map(owner => @owners[owner].id) + ["gone"]))
  gained = @connected(agreeing: plan).filter(id => not @connected().has(id))
  expect shown.shelters.map(it => it.id) == gained

  planned = Set.of(plan).keys().sorted_by(owner => owner_names[owner].lower_ascii())
  expect shown.visits.map(it => it.owner.name) == planned.map(owner => owner_names[owner])
  for i, visit in shown.visits {
    Owner { volunteer, note, .. } = copy @owners[planned[i]]
    expect visit.owner.volunteer?.name
      == if volunteer != 0 { person_names[volunteer] } else { none }
    open = @sites.filter(
      it => it.owner == planned[i] and it.stage is not (:confirmed | :declined | :withdrawn)
    )
    expect visit.sites.map(it => (it.name, it.stage))
      == open.sorted_by(it => it.name).map(it => (it.name, it.stage))

    expect (visit.confidential is not none) == (reader == 0 or reader == volunteer)
    known = visit.confidential else continue
    expect known.latest_note.map(it => (it.text, it.author))
      == note.map(((text, by)) => (text, person_names[by]))
  }
}

test "whatever is answered, confirmed and tested, the book agrees with a plain model" (seed: Int)
    with scenarios {
  set_time_limit(5m)
  play(() => {
    var model = Model(), dice = random.new(seed)
    for _ in 0..16 { model.test_a_pair(edit dice) }
    for _ in 0..60 {
      model.take_step(edit dice)
      model.expect_to_match()
      plan = List.filled_by(dice.below(6), _ => dice.below(owner_names.size))
      model.expect_sheet_to_match(dice.below(person_names.size), plan)
    }
  })
}
