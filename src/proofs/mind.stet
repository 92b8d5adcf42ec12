part of mind

proof fn foremost_is_best(mind: Mind, routes: [Route], topic: Topic) {
  spec best = mind.foremost(routes, topic)
  claim if best is some(voice) {
    voice.story.gives(topic) and routes.any(route => mind.voice(route) == voice)
  }

  claim every route in routes {
    if route.chain.last().story.gives(topic) {
      best is some(voice) and voice.weight >= mind.weight_of(route)
    }
  }

  if routes.size > 0 { foremost_is_best(mind, routes[..routes.size - 1], topic) }
}

// Fading leaves each route under its own deed and source.
proof fn stays_filed(deed: DeedId, before: Sources, after: Sources) {
  require have_faded(before, after)
  require every source, routes in before {
    routes.all(route => route.chain.deed == deed and route.chain.source() == source)
  }

  claim every source, routes in after {
    routes.all(route => route.chain.deed == deed and route.chain.source() == source)
  }
}

// Nor does it give anyone a chain, or a stronger memory of one.
proof fn nothing_gained(before: Mind, after: Mind) {
  require identical(before.lies, after.lies)
  require every deed, sources in after.memories {
    before.memories.get(deed) is some(were) and have_faded(were, sources)
  }

  claim every chain: Chain {
    if after.holds(chain) { before.holds(chain) }
  }

  claim every route: Route {
    if after.recalls(route) { before.recalls(route) }
  }

  prove every deed: DeedId, source: PersonId {
    if after.routes(deed, source) is some(routes) {
      before.routes(deed, source) is some(were)
        and routes.all(route => were.any(was => route.is_faded_from(was)))
    }
  }
}

// A stronger memory of the same chain is worth no less.
pub proof fn recalled_is_as_good(mind: Mind, route: Route) {
  require mind.recalls(route)
  claim mind.has_as_good_as(route)

  prove every kept: Route {
    if kept.chain == route.chain and kept.strength >= route.strength {
      mind.weight_of(kept) >= mind.weight_of(route)
    }
  }
}

spec fn weigh_alike(a: Mind, b: Mind) -> Bool {
  every route: Route { a.weight_of(route) == b.weight_of(route) }
}

// Two people who weigh routes alike find the same one best.
proof fn same_foremost(a: Mind, b: Mind, routes: [Route], topic: Topic) {
  require weigh_alike(a, b)
  claim a.foremost(routes, topic) == b.foremost(routes, topic)

  if routes.size > 0 { same_foremost(a, b, routes[..routes.size - 1], topic) }
}

// A route that a held one makes redundant wouldn't have counted on any topic.
proof fn spare_route(mind: Mind, routes: [Route], heard: Route, topic: Topic) {
  spec voice = mind.voice(heard)

  require routes.any(held => held.covers(heard) and not voice.beats(mind.voice(held)))

  claim prevailing(mind.foremost(routes, topic), voice, topic) == mind.foremost(routes, topic)

  last = routes[routes.size - 1]
  if not last.covers(heard) or voice.beats(mind.voice(last)) {
    spare_route(mind, routes[..routes.size - 1], heard, topic)
  }
}

// Nor would the routes that a new one makes redundant.
proof fn dropped_routes(mind: Mind, routes: [Route], heard: Route, topic: Topic) {
  spec voice = mind.voice(heard)
  spec kept = routes.filter(held => not (heard.covers(held) and voice.beats(mind.voice(held))))
  spec of_kept = mind.foremost(kept, topic)
  spec of_all = mind.foremost(routes, topic)
  claim of_kept == of_all
    or (voice.story.gives(topic) and is_beaten(of_kept, voice) and is_beaten(of_all, voice))

  if routes.size > 0 {
    dropped_routes(mind, routes[..routes.size - 1], heard, topic)
  }
}

spec fn is_beaten(held: Voice?, voice: Voice) -> Bool {
  if held is some(earlier) { voice.beats(earlier) }
}

proof fn voices_of_sources(
  mind: Mind,
  deed: DeedId,
  sources: [PersonId],
  said: [Testimony],
  topic: Topic,
) {
  require said.size == sources.size
  require every at in 0..said.size {
    said[at].on(topic) == mind.best_route(deed, sources[at], topic)
  }

  claim voices_on(said, topic) == sources.filter_map(source => mind.best_route(deed, source, topic))

  if said.size > 0 {
    voices_of_sources(mind, deed, sources[..said.size - 1], said[..said.size - 1], topic)
  }
}

proof fn same_best_routes(a: Mind, b: Mind, deed: DeedId, sources: [PersonId], topic: Topic) {
  require every source in sources {
    a.best_route(deed, source, topic) == b.best_route(deed, source, topic)
  }

  claim sources.filter_map(source => a.best_route(deed, source, topic))
    == sources.filter_map(source => b.best_route(deed, source, topic))

  if sources.size > 0 {
    same_best_routes(a, b, deed, sources[..sources.size - 1], topic)
  }
}
