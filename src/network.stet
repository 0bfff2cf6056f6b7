// Which places headquarters can reach, today or supposing that something changed. It's worked out
// from the saved rows on every read, so no stored path can outlive a withdrawal.
import ./rows { Place, headquarters_id }
import ./state { State }

pub type Network {
  pub readonly places: Map<Text, Place>,  // by id
  neighbors: Map<Text, Set<Text>>,
}

pub fn Network.new(db: State) -> Network {
  claim every id: Text { result.places.get(id) == db.places.row(id) }
  claim every a: Text, b: Text {
    result.are_linked(a, b)
      == (db.links.row((a, b))?.worked == true or db.links.row((b, a))?.worked == true)
  }

  var network = Network { places: db.places.all().to_map(), neighbors: Map() }
  tests = db.links.all().to_map()
  for (from, to), latest in tests {
    invariant every id: Text { network.places.get(id) == db.places.row(id) }
    invariant every a: Text, b: Text {
      network.are_linked(a, b)
        == ((tests.get((a, b))?.worked == true and not _rest.has((a, b)))
          or (tests.get((b, a))?.worked == true and not _rest.has((b, a))))
    }

    if latest.worked {
      network.neighbors.get_or_insert(from, Set()).add(to)
      network.neighbors.get_or_insert(to, Set()).add(from)
    }
  }

  network
}

pub fn Network.are_linked(self, a: Str, b: Str) -> Bool {
  @neighbors.get(a) is some(others) and others.has(b)
}

pub fn Network.neighbors_of(self, id: Str) -> List<Text> {
  claim every other: Text { result.has(other) == @are_linked(id, other) }

  @neighbors.get(id)?.keys() else []
}

// `yes_from` has each owner agree to every site that they haven't refused, and has that confirmed.
// `confirmed` only confirms the yes that an owner has already given.
pub type Supposing =
  | today
  | yes_from(owner_ids: List<Text>)
  | confirmed(owner_id: Text)
  | withdrawn(site_id: Text)
  | everyone_agrees

// ## What it means to be connected

pub spec fn Network.is_host(self, supposing: Supposing, id: Str) -> Bool {
  some(:site(owner, stage)) = @places.get(id)?.kind else return false
  is_open = stage != :declined and stage != :withdrawn
  match supposing {
    :today => stage == :confirmed
    :yes_from(owner_ids) => stage == :confirmed or (owner_ids.has(owner) and is_open)
    :confirmed(owner_id) => stage == :confirmed or (owner == owner_id and stage == :agreed)
    :withdrawn(site_id) => stage == :confirmed and id != site_id
    :everyone_agrees => is_open
  }
}

// A route starts at headquarters, each step is a tested link, and every stop on the way is a host.
pub spec fn Network.is_route(self, supposing: Supposing, route: [Text]) -> Bool {
  route.size >= 1
    and route[0] == headquarters_id
    and (every i in 1..route.size { @are_linked(route[i - 1], route[i]) })
    and (every i in 1..route.size - 1 { @is_host(supposing, route[i]) })
}

pub spec fn Network.is_connected(self, supposing: Supposing, id: Str) -> Bool {
  any route: List<Text> { @is_route(supposing, route) and route[route.size - 1] == id }
}

// No route to this place has fewer hops.
pub spec fn Network.is_shortest_route(self, supposing: Supposing, route: [Text], id: Str) -> Bool {
  @is_route(supposing, route) and route[route.size - 1] == id and every other: List<Text> {
    if @is_route(supposing, other) and other[other.size - 1] == id { route.size <= other.size }
  }
}

// ## The search

// A route to each place that's connected, by its id.
pub type Routes = Map<Text, List<Text>>

// This searches breadth first, so each route has the fewest hops that there can be.
pub fn Network.routes(self, supposing: Supposing) -> Routes {
  claim every id, route in result { @is_route(supposing, route) and route[route.size - 1] == id }
  claim every id: Text { result.has(id) == @is_connected(supposing, id) }
  claim every id, route in result { @is_shortest_route(supposing, route, id) }

  // Nobody is told to rely on a roof that its owner has taken back, or that isn't confirmed yet.
  claim if supposing is :today {
    every _, route in result {
      every i in 1..route.size - 1 { @places.get(route[i])?.kind is some(:site(_, :confirmed)) }
    }
  }

  // Whoever is supposed to say yes, a site that's refused or withdrawn is on no route.
  claim every _, route in result {
    every i in 1..route.size - 1 {
      @places.get(route[i])?.kind is not some(:site(_, :declined | :withdrawn))
    }
  }

  var routes = Routes(), waiting: List<Text> = [headquarters_id], done = 0
  routes[headquarters_id] = [headquarters_id]
  while done < waiting.size {
    invariant 0 <= done <= waiting.size and @are_routes(supposing, routes)
    invariant every id: Text { routes.has(id) == waiting.has(id) }
    invariant every i in 0..done { @is_followed(supposing, routes, waiting[i]) }

    // Those that wait are in order of their hops, and none is two further than the next in line.
    invariant every i in done..waiting.size {
      every j in i..waiting.size { hops(routes, waiting[i]) <= hops(routes, waiting[j]) }
    }

    invariant every i in done..waiting.size {
      every other: Text { hops(routes, other) <= hops(routes, waiting[i]) + 1 }
    }

    id = copy waiting[done]
    if @passes_on(supposing, id) { waiting.append(@follow_links(supposing, id, edit routes)) }
    done += 1
  }

  prove every route: List<Text> {
    if @is_route(supposing, route) { is_matched(routes, route) }
  } by {
    @finds_every_route(supposing, routes, route)
  }

  routes
}

// Adds a route through `id` to each of its neighbors that has none yet, and returns those.
fn Network.follow_links(self, supposing: Supposing, id: Str, edit routes: Routes) -> List<Text> {
  proved require @are_routes(supposing, routes) and routes.has(id) and @passes_on(supposing, id)
  proved require every other: Text { hops(routes, other) <= hops(routes, id) + 1 }
  claim @are_routes(supposing, routes) and @is_followed(supposing, routes, id)
  claim every other: Text {
    hops(routes, other)
      == if result.has(other) { hops(old routes, id) + 1 } else { hops(old routes, other) }
  }

  claim every other in result { not (old routes).has(other) }
  claim every other: Text {
    routes.has(other) == ((old routes).has(other) or result.has(other))
  }

  neighbors = @neighbors.get(id) else return []
  added = neighbors.keys().filter(next => not routes.has(next))
  so_far = copy routes[id]
  spec before = routes
  for done, next in added {
    invariant @are_routes(supposing, routes)
    invariant every other: Text {
      routes.has(other) == (before.has(other) or added[..done].has(other))
    }

    invariant every other: Text {
      hops(routes, other)
        == if added[..done].has(other) { hops(before, id) + 1 } else { hops(before, other) }
    }

    routes[next] = so_far + [next]
  }

  added
}

pub fn Network.passes_on(self, supposing: Supposing, id: Str) -> Bool {
  claim result == (id == headquarters_id or @is_host(supposing, id))

  if id == headquarters_id { return true }
  some(:site(owner_id, stage)) = @places.get(id)?.kind else return false
  match supposing {
    :withdrawn(site_id) if site_id == id => false
    :yes_from(asked) if asked.has(owner_id) => not stage.is_refused()
    :confirmed(asked) if asked == owner_id => stage.is_promised()
    :everyone_agrees => not stage.is_refused()
    else => stage is :confirmed
  }
}

// ## Why the search misses nothing, and no shorter way

spec fn hops(routes: Routes, id: Str) -> Int { (routes.get(id)?.size else 1) - 1 }

// A route that's no longer has been found to where this one ends.
spec fn is_matched(routes: Routes, route: [Text]) -> Bool {
  routes.has(route[route.size - 1]) and hops(routes, route[route.size - 1]) < route.size
}

spec fn Network.are_routes(self, supposing: Supposing, routes: Routes) -> Bool {
  routes.get(headquarters_id)?.size == 1
    and every id, route in routes { @is_route(supposing, route) and route[route.size - 1] == id }
}

// If this place passes messages on, each of its neighbors has a route with at most one more hop.
spec fn Network.is_followed(self, supposing: Supposing, routes: Routes, id: Str) -> Bool {
  if id == headquarters_id or @is_host(supposing, id) {
    every next: Text {
      if @are_linked(id, next) {
        routes.has(next) and hops(routes, next) <= hops(routes, id) + 1
      }
    }
  }
}

// Once every place that was found has been followed, no route can lead out of them, or cut a
// corner.
proof fn Network.finds_every_route(self, supposing: Supposing, routes: Routes, route: [Text]) {
  require routes.get(headquarters_id)?.size == 1
  require every id, _ in routes { @is_followed(supposing, routes, id) }
  claim if @is_route(supposing, route) { is_matched(routes, route) }

  if route.size > 1 {
    @finds_every_route(supposing, routes, route[..route.size - 1])
  }
}

// ## What another search can rely on

// Whether a message from headquarters gets to one place, and is sent on from there to the other.
pub spec fn Network.sends(self, supposing: Supposing, from: Str, to: Str) -> Bool {
  @is_connected(supposing, from)
    and (from == headquarters_id or @is_host(supposing, from))
    and @are_linked(from, to)
}

pub proof fn Network.sending_connects(self, supposing: Supposing, from: Text, to: Text) {
  require @sends(supposing, from, to)
  claim @is_connected(supposing, to)

  prove if from == headquarters_id { @is_route(supposing, [from, to]) }
  prove every route: List<Text> {
    if @is_route(supposing, route) and route[route.size - 1] == from and from != headquarters_id {
      @is_connected(supposing, to)
    }
  } by {
    @route_connects(supposing, route + [to])
  }
}

// A List's size has a limit, and a route that's over it must have a loop that can be cut out.
proof fn Network.route_connects(self, supposing: Supposing, route: List<Text>) {
  require @is_route(supposing, route)
  decreases route.size
  claim @is_connected(supposing, route[route.size - 1])

  if route.size > @places.size + 2 {
    stops = route[1..route.size - 1]
    if stops.all_distinct(id => id) { pigeonhole(stops, id => id, @places.keys()) }
    prove every j in 1..route.size - 1 {
      every i in 1..j {
        if route[i] == route[j] { @is_connected(supposing, route[route.size - 1]) }
      }
    } by {
      @route_connects(supposing, route[..i] + route[j..])
    }
  }
}

pub proof fn Network.more_hosts_connect_more(self, fewer: Supposing, more: Supposing) {
  require every id: Text {
    if @is_host(fewer, id) { @is_host(more, id) }
  }

  claim every id: Text {
    if @is_connected(fewer, id) { @is_connected(more, id) }
  }
}

// If no message leaves some part of the network, nothing outside it is connected.
pub proof fn Network.stays_within(self, supposing: Supposing, is_inside: fn(Text) -> Bool) {
  require is_inside(headquarters_id)
  require every from: Text, to: Text {
    if is_inside(from) and @sends(supposing, from, to) { is_inside(to) }
  }

  claim every id: Text {
    if @is_connected(supposing, id) { is_inside(id) }
  }

  prove every route: List<Text> {
    if @is_route(supposing, route) { is_inside(route[route.size - 1]) }
  } by {
    prove every i in 0..route.size { @is_route(supposing, route[..i + 1]) }
    prove every i in 1..route.size { @sends(supposing, route[i - 1], route[i]) } by {
      prove @is_route(supposing, route[..i])
    }

    prove every i in 0..route.size { is_inside(route[i]) }
  }
}
