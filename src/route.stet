// The routes by which stories have reached someone, as they're kept and as they fade.

import bytes { Bytes }
import ./chain { Chain }
import ./story { PersonId }
import ./temperament { Ticks, fading }
import ./trail { Trail }
import ./weight { Weight }

// One source's story of one deed, as somebody remembers it from one chain of tellers. The game is
// shown each as an `Account`.
pub data Route {
  chain: Chain,
  // How sure its teller was, or how clearly a witness saw it, less what has faded since.
  strength: Weight,
  // Those whom the holder has passed it on to.
  told: Set<PersonId> = Set(),
}

// Whether this could stand in for another route from its source, if it were as convincing. A lie
// can't for what was witnessed, which has to count again if the lie is discounted.
pub fn Route.covers(self, other: Route) -> Bool {
  @chain.last().story.covers(other.chain.last().story)
    and (@chain.origin == :witness or other.chain.origin == :liar)
}

// The routes that are remembered of one source's story, in the order that they were heard. Every
// tick visits them all, and most stories have just one. So it's held in place, with `later` beside
// the fields that a tick reads. With a plain list, ticks took a third longer. Other code walks
// them by `size` and `at`, and needn't know that.
pub data Routes { later: List<Route> = [], first: Route }

// A save in format 1 has a lone route in its place. saving.stet lists the formats.
pub Routes is Bytes {
  version = 2
  fn upgrade(take old: Route) -> Routes { Routes { first: old } }
}

pub Route is Bytes

pub fn Routes.size(self) -> Int { 1 + @later.size }

pub fn Routes.at(self, index: Int) -> edit Route {
  require 0 <= index <= @later.size

  if index == 0 { @first } else { @later[index - 1] }
}

pub fn Routes.any(self, test: pure fn(Route) -> Bool) -> Bool {
  test(@first) or any at in 0..@later.size { test(@later[at]) }
}

pub fn Routes.all(self, test: pure fn(Route) -> Bool) -> Bool {
  test(@first) and every at in 0..@later.size { test(@later[at]) }
}

pub spec fn Routes.as_heard(self) -> [Route] { [@first] + @later }

// These routes less those that pass the test, and then one more.
pub fn Routes.replacing(self, is_dropped: pure fn(Route) -> Bool, take added: Route) -> Routes {
  claim identical(result.as_heard(), @as_heard().filter(held => not is_dropped(held)) + [old added])

  var kept = [@first] + @later
  kept.retain(held => not is_dropped(held))
  kept.push(added)
  first = kept.remove(0)
  Routes { first, later: kept }
}

// The routes of one deed, by their source, who counts once however many there are.
pub type Sources = Map<PersonId, Routes>

// What's left of a route after one tick, unless it has faded away.
pub spec fn faded(route: Route, memory: Ticks) -> Route? {
  strength = route.strength - fading(memory, route.chain.last().story.impact)
  if strength > 0 { Route { ..route, strength } } else { none }
}

spec fn Routes.recalls(self, route: Route) -> Bool {
  @any(kept => kept.chain == route.chain and kept.strength >= route.strength)
}

pub spec fn is_among(route: Route, sources: Sources) -> Bool {
  opaque
  sources.get(route.chain.source()) is some(routes) and routes.recalls(route)
}

pub spec fn have_faded(before: Sources, after: Sources) -> Bool {
  opaque
  every source, routes in after {
    before.get(source) is some(were)
      and routes.all(route => were.any(was => route.is_faded_from(was)))
  }
}

pub fn fade_sources(edit sources: Sources, memory: Ticks) {
  claim have_faded(old sources, sources)
  claim every route: Route {
    if is_among(route, old sources) and faded(route, memory) is some(left) {
      is_among(left, sources)
    }
  }

  for _, edit routes in sources { routes.fade(memory) }
  sources.retain((_, routes) => routes.first.strength > 0)
}

// Drops the routes that have faded away, except that one is left if they all have.
fn Routes.fade(edit self, memory: Ticks) {
  claim @all(route => (old self).any(was => route.is_faded_from(was)))
  claim every route: Route {
    if (old self).recalls(route) and faded(route, memory) is some(left) { @recalls(left) }
  }

  claim @first.strength > 0 or @later.is_empty()

  @first.fade(memory)
  if @later.is_empty() { return }
  for edit route in @later { route.fade(memory) }
  prove every route: Route {
    if (old self).recalls(route) and faded(route, memory) is some(left) { @recalls(left) }
  }

  @later.retain(route => route.strength > 0)
  if @first.strength == 0 and not @later.is_empty() { @first = @later.remove(0) }
}

pub spec fn Route.is_faded_from(self, was: Route) -> Bool {
  @chain == was.chain and @strength <= was.strength
}

fn Route.fade(edit self, memory: Ticks) {
  @strength = max(@strength - fading(memory, @chain.last().story.impact), 0)
}
