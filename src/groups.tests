import random
import ../share/stages { Stage }
import ./network { sketch }
import ./state

// ## A plain model of the rules for groups, which tries every two and every three owners

// An owner's id is their name. Any place that isn't "hq" or a site is a shelter.
data Model {
  owners: List<Text>,
  sites: List<(Text, Text, Stage)>,
  shelters: List<Text>,
  links: List<(Text, Text)>,
}

// Sites are linked to those just before them, so that routes need several owners.
fn Model.new(seed: Int) -> Model {
  var dice = random.new(seed)
  owners = List.filled_by(4 + dice.below(5), i => "o{i}")
  stages = Stage.all[..] + [Stage.not_asked, :not_asked, :not_asked, :not_asked, :confirmed]
  sites = List.filled_by(14, i => {
    ("s{i}", owners[dice.below(owners.size)], stages[dice.below(stages.size)])
  })

  shelters = List.filled_by(8, i => "t{i}")
  var links = List<(Text, Text)>()
  for i in 0..sites.size {
    for _ in 0..2 {
      before = i - 1 - dice.below(5)
      links.push((if before < 0 { "hq" } else { "s{before}" }, "s{i}"))
    }
  }

  for shelter in shelters {
    for _ in 0..=dice.below(2) { links.push((shelter, "s{dice.below(sites.size)}")) }
  }

  Model { owners, sites, shelters, links }
}

fn Model.network(self) -> Network { sketch(@sites, @links.map(((a, b)) => "{a}-{b}").join(" ")) }

fn Model.connected(self, agreeing: [Text]) -> List<Text> {
  var reached: List<Text> = ["hq"], done = 0
  while done < reached.size {
    from = copy reached[done]
    done += 1
    is_host = @sites.any(((id, owner, stage)) => {
      id == from
        and (stage is :confirmed or (agreeing.has(owner) and stage is not (:declined | :withdrawn)))
    })

    if from != "hq" and not is_host { continue }
    for (a, b) in @links {
      if a == from and not reached.has(b) { reached.push(b) }
      if b == from and not reached.has(a) { reached.push(a) }
    }
  }

  @shelters.filter(id => reached.has(id))
}

fn Model.gain(self, members: [Text]) -> List<Text> {
  today = @connected([])
  @connected(members).filter(id => not today.has(id))
}

fn Model.is_group(self, members: [Text]) -> Bool {
  by_the_rest = members.map(left_out => @connected(members.filter(it => it != left_out)))
  @gain(members).any(id => by_the_rest.all(shelters => not shelters.has(id)))
}

// Each group's members and gain.
fn Model.ranking(self) -> List<(List<Text>, List<Text>)> {
  open = @owners.filter(it => {
    @sites.any(((_, owner, stage)) => owner == it and stage is :not_asked | :considering | :agreed)
  })

  var sets = List<List<Text>>()
  for i, a in open {
    for j in i + 1..open.size {
      sets.push([a, open[j]])
      for c in open[j + 1..] { sets.push([a, open[j], c]) }
    }
  }

  sets
    .filter(members => @is_group(members))
    .map(members => (members, @gain(members)))
    .sorted_by(((members, gain)) => (-F64(gain.size) / F64(members.size), members.size, members))
}

test "the search finds and ranks the groups that a plain model does" (seed: Int) {
  model = Model(seed)
  Groups { graph, ranked, .. } =
    find(model.network(), model.owners) else panic("this book is small")
  expect ranked.map(it => (graph.ids_of(it.team), Int(it.figure)))
    == model.ranking().map(((members, gain)) => (members, Int(gain.size)))
}

test "a shelter's best group is the model's first pair for it, or else its first three" (
  seed: Int,
) {
  model = Model(seed)
  found = find(model.network(), model.owners) else panic("this book is small")
  ranking = model.ranking()
  for id in model.shelters {
    able = ranking.filter(((_, gain)) => gain.has(id)).map(((members, _)) => members)
    expect found.best_for(id) == (able.filter(it => it.size == 2) + able).first()
  }
}

// ## The limit

test "under any limit, the search gives the whole ranking or none of it" (seed: Int, limit: u8) {
  model = Model(seed)
  found = find(model.network(), model.owners, work_limit: Int(limit) * 8)
  expect found is none or found?.ranked == find(model.network(), model.owners)?.ranked
}

test "the limit is on the teams of one size, times the places and working links" {
  sites = ["a", "b", "c"].map(id => (Text(id), Text(id), Stage.not_asked))
  network = sketch(sites, "hq-a a-b a-c b-gym c-gym hq/gym")
  expect find(network, ["a", "b", "c"], work_limit: 2 * (5 + 5))?.ranked
    == some([Group { team: [0, 1], figure: 1 }, Group { team: [0, 2], figure: 1 }])
  expect find(network, ["a", "b", "c"], work_limit: 2 * (5 + 5) - 1) is none
}

expect find(Network(state.empty_state()), [])?.ranked.size == 0
