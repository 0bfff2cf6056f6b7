part of graph

// ## Why `reach` finds just what a search from headquarters would

spec fn Graph.is_partway(self, team: Team, found: [Bool], waiting: [Int]) -> Bool {
  found.size == @place_ids.size
    and (every at in 0..found.size {
      if found[at] { @reaches(team, at) } else { not @today[at] }
    })
    and every at in waiting { @reaches(team, at) and @is_host(team, at) }
}

spec fn Graph.is_followed(self, team: Team, found: [Bool], at: Int) -> Bool {
  require found.size == @place_ids.size and 0 <= at < found.size

  if found[at] and @is_host(team, at) {
    every next in @neighbors[at] { found[next] }
  }
}

proof fn Graph.starts_from_today(self, team: Team) {
  require @is_team(team)
  claim every at in 0..@today.size {
    if @today[at] { @reaches(team, at) }
  }

  @network.more_hosts_connect_more(:today, :yes_from(@members(team)))
}

proof fn Graph.today_is_followed(self) {
  claim every at in 0..@today.size {
    if @today[at] and @stations[at] is :host {
      every next in @neighbors[at] { @today[next] }
    }
  } by {
    prove every next in @neighbors[at] { @today[next] } by {
      @network.sending_connects(:today, @place_ids[at], @place_ids[next])
    }
  }
}

pub proof fn Graph.hosts_match(self, team: Team) {
  require @is_team(team)
  claim every at, id in @place_ids {
    @network.is_host(:yes_from(@members(team)), id)
      == (@stations[at] is :host or (@stations[at] is :open(owner) and team.has(owner)))
  }
}

proof fn Graph.reaches_neighbors(self, team: Team, at: Int) {
  require @reaches(team, at) and @is_host(team, at)
  claim every next in @neighbors[at] { @reaches(team, next) } by {
    @network.sending_connects(:yes_from(@members(team)), @place_ids[at], @place_ids[next])
  }
}

proof fn Graph.misses_nothing(self, team: Team, found: [Bool]) {
  require @is_team(team) and @is_partway(team, found, [])
  require every at in 0..found.size { @is_followed(team, found, at) }
  claim every at in 0..found.size {
    if @reaches(team, at) { found[at] }
  }

  @stays_within(team, at => found.get(at) == true)
}

// If some places include today's, and no host among them leads elsewhere, a team reaches no other.
proof fn Graph.stays_within(self, team: Team, is_inside: fn(Int) -> Bool) {
  require @is_team(team)
  require every at in 0..@today.size {
    if @today[at] { is_inside(at) }
  }

  require every at in 0..@today.size {
    if is_inside(at) and @reaches(team, at) and @is_host(team, at) {
      every next in @neighbors[at] { is_inside(next) }
    }
  }

  claim every at: Int {
    if @reaches(team, at) { is_inside(at) }
  }

  yes = Supposing.yes_from(@members(team))
  @hosts_match(team)
  prove every to, id in @place_ids {
    if @network.are_linked(headquarters_id, id) { @today[to] }
  } by {
    prove @network.is_route(:today, [headquarters_id, id])
  }

  prove @network.is_route(:today, [headquarters_id])
  @network.stays_within(yes, id => every at in 0..@place_ids.size {
    if @place_ids[at] == id { is_inside(at) }
  })
}

// ## Why a team is only worth trying if it grows from a smaller one

// If a place needs all of a team, then one of them has a site that needs all of the others.
pub proof fn Graph.grows_from_smaller(self, team: Team, goal: Int) {
  require @needs_all(team, goal) and team.size > 0
  claim any at in 0..@stations.size { @is_last_step(team, at) }

  // Otherwise no route could leave the places that they'd reach with someone left out.
  if every at in 0..@stations.size { not @is_last_step(team, at) } {
    @starts_from_today(without(team, team[0]))
    prove every at in 0..@stations.size {
      if @can_spare_one(team, at) and @is_host(team, at) {
        every next in @neighbors[at] { @can_spare_one(team, next) }
      }
    } by {
      @sparing_spreads(team, at)
    }

    @stays_within(team, at => @can_spare_one(team, at))
  }
}

pub spec fn Graph.is_last_step(self, team: Team, at: Int) -> Bool {
  @stations.get(at) is some(:open(owner))
    and team.has(owner)
    and @needs_all(without(team, owner), at)
}

spec fn Graph.can_spare_one(self, team: Team, at: Int) -> Bool {
  any owner in team { @reaches(without(team, owner), at) }
}

proof fn Graph.sparing_spreads(self, team: Team, at: Int) {
  require @is_team(team)
    and @can_spare_one(team, at)
    and @is_host(team, at)
    and not @is_last_step(team, at)
  claim every next in @neighbors[at] { @can_spare_one(team, next) }

  if @stations[at] is :open(owner) {
    rest = without(team, owner)
    prove every other in rest {
      if @reaches(without(rest, other), at) { @reaches(without(team, other), at) }
    } by {
      @more_reach_more(without(rest, other), without(team, other))
    }
  }

  prove any other in team {
    @reaches(without(team, other), at) and @is_host(without(team, other), at)
  }

  prove every other in team {
    if @reaches(without(team, other), at) and @is_host(without(team, other), at) {
      every next in @neighbors[at] { @reaches(without(team, other), next) }
    }
  } by {
    @reaches_neighbors(without(team, other), at)
  }
}

pub proof fn Graph.more_reach_more(self, fewer: Team, more: Team) {
  require @is_team(fewer) and @is_team(more) and every owner in fewer { more.has(owner) }
  claim every at: Int {
    if @reaches(fewer, at) { @reaches(more, at) }
  }

  @network.more_hosts_connect_more(:yes_from(@members(fewer)), :yes_from(@members(more)))
}
