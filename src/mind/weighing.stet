// What a route is worth to someone, and what they believe once each source has been counted.

part of mind

// Nobody's word is quite as good as one's own eyes.
const best_hearsay: Percent = 95

// How far this person would believe a route by itself. It's worked out afresh each time, so that
// losing trust in someone, or hearing their confession, also discredits what they've already said.
// Someone who has lied about a deed sees through every lie that they hear of it.
pub fn Mind.weight_of(self, route: Route) -> Weight {
  claim result <= route.strength
  claim if route.chain.links.size > 1 {
    result <= weight.of_percent(@trust_in(route.chain.source()))
  }

  teller = route.chain.teller() else return route.strength
  worth = @hearsay(route.strength, teller, route.chain.source())
  if route.chain.origin == :witness { return worth }
  if @lied_about.has(route.chain.deed) { return 0 }
  weight.less_share(worth, @confessed(route.chain.deed, route.chain.source()))
}

fn Mind.hearsay(self, strength: Weight, teller: PersonId, source: PersonId) -> Weight {
  // A good friend can't make a story worth more than its source's own word.
  limit = weight.of_percent(min(@trust_in(source), best_hearsay))
  min(strength * @trust_in(teller) / 100, limit)
}

pub fn Mind.voice(self, route: Route) -> Voice {
  Voice { story: route.chain.last().story, weight: @weight_of(route), strength: route.strength }
}

// Whether this person remembers a story of the deed that names this doer.
pub spec fn Mind.has_heard(self, deed: DeedId, doer: PersonId) -> Bool {
  @memories.get(deed) is some(sources)
    and any _, routes in sources { routes.any(route => route.chain.last().story.doer == doer) }
}

// Whether this person remembers a story of the belief's deed, and one that names its doer.
pub spec fn Mind.bears_out(self, held: Belief) -> Bool {
  @memories.get(held.deed) is some(sources)
    and not sources.is_empty()
    and if held.story.doer is some(doer) { @has_heard(held.deed, doer) }
}

// Whether the voice is one of these routes, and as convincing as any of them that gives the detail.
spec fn Mind.is_best(self, voice: Voice, routes: Routes, gives: pure fn(Story) -> Bool) -> Bool {
  routes.any(route => route.chain.last().story == voice.story and @weight_of(route) == voice.weight)
    and routes.all(route => if gives(route.chain.last().story) {
      gives(voice.story) and @weight_of(route) <= voice.weight
    })
}

// The most convincing of these routes that speaks of the topic, or the earliest in a tie.
spec fn Mind.foremost(self, routes: [Route], topic: Topic) -> Voice? {
  last = routes.last() else return none
  prevailing(@foremost(routes[..routes.size - 1], topic), @voice(last), topic)
}

// The one route that a source counts as on a topic, if it has spoken of it.
pub spec fn Mind.best_route(self, deed: DeedId, source: PersonId, topic: Topic) -> Voice? {
  routes = try @routes(deed, source)
  @foremost(routes.as_heard(), topic)
}

spec fn Mind.sources(self, deed: DeedId) -> [PersonId] {
  if @memories.get(deed) is some(sources) { sources.keys() } else { [] }
}

// Each source's best route on a topic.
pub spec fn Mind.best_routes(self, deed: DeedId, topic: Topic) -> [Voice] {
  @sources(deed).filter_map(source => @best_route(deed, source, topic))
}

fn Mind.testimonies(self, deed: DeedId) -> List<Testimony> {
  claim every topic: Topic { voices_on(result, topic) == @best_routes(deed, topic) }
  claim every source in result {
    if source.doer.story.doer is some(named) { @has_heard(deed, named) }
  }

  sources = @memories.get(deed) else return []
  testimonies = sources.map((_, routes) => @testimony(routes))
  prove every topic: Topic { voices_on(testimonies, topic) == @best_routes(deed, topic) } by {
    prove every at in 0..testimonies.size {
      testimonies[at].on(topic) == @best_route(deed, @sources(deed)[at], topic)
    }

    voices_of_sources(self, deed, @sources(deed), testimonies, topic)
  }

  testimonies
}

fn Mind.testimony(self, routes: Routes) -> Testimony {
  // **One voice** and **Nothing taken back.** A source counts as its best route for each thing.
  claim @is_best(result.best, routes, _ => true)
  claim @is_best(result.doer, routes, story => story.doer is not none)
  claim @is_best(result.target, routes, story => story.target is not none)
  claim @is_best(result.place, routes, story => story.place is not none)

  claim every topic: Topic { result.on(topic) == @foremost(routes.as_heard(), topic) }

  var testimony = Testimony(@voice(routes.at(0)))
  for index in 1..routes.size() {
    invariant every topic: Topic {
      testimony.on(topic) == @foremost(routes.as_heard()[..index], topic)
    }

    testimony.add(@voice(routes.at(index)))
  }

  testimony
}

pub fn Mind.belief(self, deed: DeedId) -> Belief? {
  claim if result is some(held) { held.deed == deed and @bears_out(held) }
  claim (result is not none) == (@memories.get(deed) is some(sources) and not sources.is_empty())

  // **One voice.** A lone source makes someone exactly as sure as its best route does.
  claim if result is some(held) and @memories.get(deed) is some(sources) and sources.size == 1 {
    every _, routes in sources {
      routes.any(route => held.certainty == weight.to_percent(@weight_of(route)))
        and routes.all(route => held.certainty >= weight.to_percent(@weight_of(route)))
    }
  }

  // **One voice** and **No framing.** These hold for any number of sources.
  claim if result is some(held) {
    held.rests_on(
      @best_routes(deed, :doer),
      @best_routes(deed, :target),
      @best_routes(deed, :place),
      @temperament.doubt,
    ) and held.leans_with(@best_routes(deed, :deed))
  }

  claim if result is some(held) {
    held.certainty == confirmed(@best_routes(deed, :deed)).percent()
  }

  testimonies = @testimonies(deed)
  if testimonies.is_empty() {
    none
  } else {
    belief.weigh(deed, testimonies, @alibis(deed), @temperament.doubt)
  }
}

pub fn Mind.beliefs(self) -> List<Belief> {
  claim every held in result { @bears_out(held) and @belief(held.deed) == held }
  claim every deed, sources in @memories {
    sources.is_empty() or result.any(held => held.deed == deed)
  }

  claim every at in 1..result.size { Int(result[at - 1].deed) < Int(result[at].deed) }

  var beliefs = List<Belief>()
  for deed, _ in @memories {
    invariant every held in beliefs { not _rest.has(held.deed) }
    invariant every later in 0..beliefs.size {
      every earlier in 0..later { beliefs[earlier].deed != beliefs[later].deed }
    }

    if @belief(deed) is some(held) { beliefs.push(held) }
  }

  beliefs.sort_by(held => Int(held.deed))
  beliefs
}
