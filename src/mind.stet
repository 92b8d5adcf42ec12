// What one person remembers, and how far they trust the others.

part laws, mind_denials, proofs/denials, proofs/mind

import bytes { Bytes }
import ./belief {
  Belief, Testimony, Voice, Vote, agree_on, confirmed, only_clears, prevailing, summed, voices_on,
}
import ./chain { Chain }
import ./denial { Denial, DenialKey, Denials, HeldDenial }
import ./evidence { percent_in_order, plus_in_order }
import ./route { Route, Routes, Sources, fade_sources, faded, have_faded }
import ./story { DeedId, PersonId, Story, Topic, gravest }
import ./temperament { Temperament, fading }
import ./weight { Percent, Weight }

pub type Mind {
  pub readonly temperament: Temperament,
  trust: Map<PersonId, Percent> = Map(),
  pub readonly memories: Map<DeedId, Sources> = Map(),
  // What they say of a deed in place of what they know. They neither believe these nor forget them.
  pub readonly lies: Map<DeedId, Route> = Map(),
  // The deeds that they've ever lied about, as the record has it.
  pub readonly lied_about: Set<DeedId> = Set(),
  pub readonly denials: Denials = Denials(),
}
  // **One voice.** Each route is filed under its own deed and source.
  claim every deed, sources in @memories {
    every source, routes in sources {
      routes.all(route => route.chain.deed == deed and route.chain.source() == source)
    }
  }
  claim every deed, lie in @lies { lie.chain.deed == deed }
  // **Chain.** There are only two ways to come by a story.
  claim every method except [learn, start_lying] {
    every chain: Chain {
      if @holds(chain) { (old self).holds(chain) }
    }
  }
  // **One voice.** Nothing else makes a memory stronger.
  claim every method except [learn] {
    every route: Route {
      if @recalls(route) { (old self).recalls(route) }
    }
  }

pub Mind is Bytes { is_saved = true }

// Whether this person remembers a route of the deed, from this source, that passes the test.
pub spec fn Mind.has_route(
  self,
  deed: DeedId,
  source: PersonId,
  test: pure fn(Route) -> Bool,
) -> Bool {
  @routes(deed, source) is some(routes) and routes.any(test)
}

// Whether this person has a story by this very chain, as a memory or as a lie.
pub spec fn Mind.holds(self, chain: Chain) -> Bool {
  @has_route(chain.deed, chain.source(), route => route.chain == chain)
    or (@lies.get(chain.deed) is some(lie) and lie.chain == chain)
}

// Whether this person remembers the route's chain, at least as strongly.
pub spec fn Mind.recalls(self, route: Route) -> Bool {
  @has_route(
    route.chain.deed,
    route.chain.source(),
    kept => kept.chain == route.chain and kept.strength >= route.strength,
  )
}

// Whether this person remembers a route from this one's source that's at least as convincing, and
// that has every name and place that this one has. A lie is never as good as what was witnessed.
pub spec fn Mind.has_as_good_as(self, route: Route) -> Bool {
  said = route.chain.last().story
  @has_route(route.chain.deed, route.chain.source(), kept => {
    @weight_of(kept) >= @weight_of(route)
      and (if route.chain.origin == :witness { kept.chain.origin == :witness })
      and (said.doer is none or said.doer == kept.chain.last().story.doer)
      and (said.target is none or said.target == kept.chain.last().story.target)
      and (said.place is none or said.place == kept.chain.last().story.place)
  })
}

// Whether this person remembers a story of the deed that names this doer.
pub spec fn Mind.has_heard(self, deed: DeedId, doer: PersonId) -> Bool {
  @memories.get(deed) is some(sources)
    and any _, routes in sources { routes.any(route => route.chain.last().story.doer == doer) }
}

// Whether this person remembers a story of the belief's deed, and one that names its doer.
pub spec fn Mind.bears_out(self, held: Belief) -> Bool {
  @memories.get(held.deed) is some(sources)
    and not sources.is_empty()
    and if held.story.doer is some(doer) { @has_heard(held.deed, doer) }
}

// What a telling was to the one who heard it.
pub type Novelty =
  // They knew nothing of this deed.
  | news
  // They knew of the deed, but not from this source.
  | new_source
  // They already had this source's story, so it confirms nothing.
  | same_source

// Nobody's word is quite as good as one's own eyes.
const best_hearsay: Percent = 95

pub fn Mind.new(temperament: Temperament) -> Mind { Mind { temperament } }

pub fn Mind.set_trust(edit self, person: PersonId, trust: Percent) { @trust[person] = trust }

pub fn Mind.trust_in(self, person: PersonId) -> Percent {
  @trust.get(person) else @temperament.trust
}

// How far this person would believe a route by itself. It's worked out afresh each time, so that
// losing trust in someone, or hearing their confession, also discredits what they've already said.
// Someone who has lied about a deed sees through every lie that they hear of it.
pub fn Mind.weight_of(self, route: Route) -> Weight {
  claim result <= route.strength
  claim if route.chain.links.size > 1 {
    result <= weight.of_percent(@trust_in(route.chain.source()))
  }

  teller = route.chain.teller() else return route.strength
  worth = @hearsay(route.strength, teller, route.chain.source())
  if route.chain.origin == :witness { return worth }
  if @lied_about.has(route.chain.deed) { return 0 }
  weight.less_share(worth, @confessed(route.chain.deed, route.chain.source()))
}

fn Mind.hearsay(self, strength: Weight, teller: PersonId, source: PersonId) -> Weight {
  // A good friend can't make a story worth more than its source's own word.
  limit = weight.of_percent(min(@trust_in(source), best_hearsay))
  min(strength * @trust_in(teller) / 100, limit)
}

// Whether this person remembers any story of the deed. Their own lie isn't one.
pub fn Mind.remembers(self, deed: DeedId) -> Bool {
  @memories.get(deed) is some(sources) and not sources.is_empty()
}

pub fn Mind.routes(self, deed: DeedId, source: PersonId) -> read Routes? {
  (try @memories.get(deed)).get(source)
}

pub fn Mind.voice(self, route: Route) -> Voice {
  Voice { story: route.chain.last().story, weight: @weight_of(route), strength: route.strength }
}

// Whether the voice is one of these routes, and as convincing as any of them that gives the detail.
spec fn Mind.is_best(self, voice: Voice, routes: Routes, gives: pure fn(Story) -> Bool) -> Bool {
  routes.any(route => route.chain.last().story == voice.story and @weight_of(route) == voice.weight)
    and routes.all(route => if gives(route.chain.last().story) {
      gives(voice.story) and @weight_of(route) <= voice.weight
    })
}

// The most convincing of these routes that speaks of the topic, or the earliest in a tie.
spec fn Mind.foremost(self, routes: [Route], topic: Topic) -> Voice? {
  last = routes.last() else return none
  prevailing(@foremost(routes[..routes.size - 1], topic), @voice(last), topic)
}

// The one route that a source counts as on a topic, if it has spoken of it.
pub spec fn Mind.best_route(self, deed: DeedId, source: PersonId, topic: Topic) -> Voice? {
  routes = try @routes(deed, source)
  @foremost([routes.first] + routes.later, topic)
}

spec fn Mind.sources(self, deed: DeedId) -> [PersonId] {
  if @memories.get(deed) is some(sources) { sources.keys() } else { [] }
}

// Each source's best route on a topic.
pub spec fn Mind.best_routes(self, deed: DeedId, topic: Topic) -> [Voice] {
  @sources(deed).filter_map(source => @best_route(deed, source, topic))
}

fn Mind.testimonies(self, deed: DeedId) -> List<Testimony> {
  claim every topic: Topic { voices_on(result, topic) == @best_routes(deed, topic) }
  claim every source in result {
    if source.doer.story.doer is some(named) { @has_heard(deed, named) }
  }

  sources = @memories.get(deed) else return []
  testimonies = sources.map((_, routes) => @testimony(routes))
  prove every topic: Topic { voices_on(testimonies, topic) == @best_routes(deed, topic) } by {
    prove every at in 0..testimonies.size {
      testimonies[at].on(topic) == @best_route(deed, @sources(deed)[at], topic)
    }

    voices_of_sources(self, deed, @sources(deed), testimonies, topic)
  }

  testimonies
}

fn Mind.testimony(self, routes: Routes) -> Testimony {
  // **One voice** and **Nothing taken back.** A source counts as its best route for each thing.
  claim @is_best(result.best, routes, _ => true)
  claim @is_best(result.doer, routes, story => story.doer is not none)
  claim @is_best(result.target, routes, story => story.target is not none)
  claim @is_best(result.place, routes, story => story.place is not none)

  claim every topic: Topic {
    result.on(topic) == @foremost([routes.first] + routes.later, topic)
  }

  var testimony = Testimony(@voice(routes.first))
  for at, route in routes.later {
    invariant every topic: Topic {
      testimony.on(topic) == @foremost([routes.first] + routes.later[..at], topic)
    }

    testimony.add(@voice(route))
  }

  testimony
}

pub fn Mind.belief(self, deed: DeedId) -> Belief? {
  claim if result is some(held) { held.deed == deed and @bears_out(held) }
  claim (result is not none) == (@memories.get(deed) is some(sources) and not sources.is_empty())

  // **One voice.** A lone source makes someone exactly as sure as its best route does.
  claim if result is some(held) and @memories.get(deed) is some(sources) and sources.size == 1 {
    every _, routes in sources {
      routes.any(route => held.certainty == weight.to_percent(@weight_of(route)))
        and routes.all(route => held.certainty >= weight.to_percent(@weight_of(route)))
    }
  }

  // **One voice** and **No framing.** These hold for any number of sources.
  claim if result is some(held) {
    held.rests_on(
      @best_routes(deed, :doer),
      @best_routes(deed, :target),
      @best_routes(deed, :place),
      @temperament.doubt,
    ) and held.leans_with(@best_routes(deed, :deed))
  }

  claim if result is some(held) {
    held.certainty == confirmed(@best_routes(deed, :deed)).percent()
  }

  testimonies = @testimonies(deed)
  if testimonies.is_empty() {
    none
  } else {
    belief.weigh(deed, testimonies, @alibis(deed), @temperament.doubt)
  }
}

pub fn Mind.beliefs(self) -> List<Belief> {
  claim every held in result { @bears_out(held) and @belief(held.deed) == held }
  claim every deed, sources in @memories {
    sources.is_empty() or result.any(held => held.deed == deed)
  }

  claim every at in 1..result.size { Int(result[at - 1].deed) < Int(result[at].deed) }

  var beliefs = List<Belief>()
  for deed, _ in @memories {
    invariant every held in beliefs { not _rest.has(held.deed) }
    invariant every later in 0..beliefs.size {
      every earlier in 0..later { beliefs[earlier].deed != beliefs[later].deed }
    }

    if @belief(deed) is some(held) { beliefs.push(held) }
  }

  beliefs.sort_by(held => Int(held.deed))
  beliefs
}

// A route is only dropped for another from its source that's as convincing and covers it.
pub fn Mind.learn(edit self, take route: Route) -> Novelty {
  spec heard = old route
  spec before = old self
  spec earlier = before.routes(heard.chain.deed, heard.chain.source())

  // **Nothing taken back.** No detail is lost or weakened, whichever route came first.
  claim @has_as_good_as(heard)
  claim if earlier is some(routes) { routes.all(held => @has_as_good_as(held)) }
  claim every other: Route {
    if before.has_as_good_as(other) { @has_as_good_as(other) }
  }

  // **Lies erase nothing.** Every account that began with a witness outlasts the hearing of a lie.
  claim if heard.chain.origin == :liar {
    every other: Route {
      if other.chain.origin == :witness and before.recalls(other) { @recalls(other) }
    }
  }

  // On each topic, the source counts as the better of this route and the one that it counted as.
  claim every topic: Topic {
    @best_route(heard.chain.deed, heard.chain.source(), topic) == prevailing(
      before.best_route(heard.chain.deed, heard.chain.source(), topic),
      before.voice(heard),
      topic,
    )
  }

  claim @sources(heard.chain.deed)
    == before.sources(heard.chain.deed) + if earlier is none { [heard.chain.source()] } else { [] }
  claim identical(@trust, before.trust) and @temperament == before.temperament
  claim identical(@denials, before.denials) and identical(@lied_about, before.lied_about)

  // **One voice.** A second route strengthens no other, and touches no other source.
  claim (result == :same_source) == (earlier is not none)
  claim if earlier is none {
    identical(@routes(heard.chain.deed, heard.chain.source()), Routes { first: heard })
  }

  claim @routes(heard.chain.deed, heard.chain.source()) is some(now)
    and now.all(
      kept => identical(kept, heard)
        or before.has_route(heard.chain.deed, heard.chain.source(), held => identical(kept, held))
    )

  claim every other_deed: DeedId, other_source: PersonId {
    (other_deed == heard.chain.deed and other_source == heard.chain.source())
      or identical(@routes(other_deed, other_source), before.routes(other_deed, other_source))
  }

  claim every chain: Chain {
    if @holds(chain) { (old self).holds(chain) or chain == heard.chain }
  }

  claim every other: Route {
    if @recalls(other) {
      before.recalls(other) or (other.chain == heard.chain and other.strength <= heard.strength)
    }
  }

  (deed, source) = (route.chain.deed, route.chain.source())
  known = @routes(deed, source) else {
    novelty: Novelty = if @memories.has(deed) { :new_source } else { :news }
    @memories.get_or_insert(deed, Map()).put(source, Routes { first: route })
    return novelty
  }

  spec all = [known.first] + known.later
  voice = @voice(route)
  if known.any(held => held.covers(route) and not voice.beats(@voice(held))) {
    prove every topic: Topic {
      prevailing(@foremost(all, topic), voice, topic) == @foremost(all, topic)
    } by {
      spare_route(self, all, route, topic)
    }

    return :same_source
  }

  routes = @joined(known, route)
  spec joined = [routes.first] + routes.later
  @memories.get_or_insert(deed, Map()).put(source, routes)
  prove every topic: Topic { @foremost(joined, topic) == before.foremost(joined, topic) } by {
    same_trust(before, self, joined, topic)
  }

  :same_source
}

// Adds a route, and drops those that it makes redundant.
fn Mind.joined(self, known: Routes, take route: Route) -> Routes {
  spec heard = old route
  spec all = [known.first] + known.later
  claim result.any(kept => identical(kept, heard))
  claim result.all(kept => identical(kept, heard) or known.any(held => identical(kept, held)))
  claim known.all(
    held => result.any(kept => identical(kept, held))
      or (heard.covers(held) and @weight_of(heard) >= @weight_of(held))
  )
  claim every topic: Topic {
    @foremost([result.first] + result.later, topic)
      == prevailing(@foremost(all, topic), @voice(heard), topic)
  }

  voice = @voice(route)
  var kept = known.list()
  kept.retain(held => not (route.covers(held) and voice.beats(@voice(held))))
  spec rest = kept
  prove every topic: Topic {
    prevailing(@foremost(rest, topic), voice, topic)
      == prevailing(@foremost(all, topic), voice, topic)
  } by {
    dropped_routes(self, all, route, topic)
  }

  kept.push(route)
  first = kept.remove(0)
  Routes { first, later: kept }
}

// What this person has left of a route after one tick, if anything.
pub spec fn Mind.a_tick_later(self, route: Route) -> Route? { faded(route, @temperament.memory) }

// Lets one tick pass. What has faded away is forgotten completely, along with who told it.
pub fn Mind.fade(edit self) {
  claim every route: Route {
    if (old self).recalls(route) and (old self).a_tick_later(route) is some(left) { @recalls(left) }
  }

  for _, edit sources in @memories { fade_sources(edit sources, @temperament.memory) }
  @memories.retain((_, sources) => not sources.is_empty())

  // The claims on Mind's methods take a much longer search without this.
  prove every deed, sources in @memories {
    (old @memories).get(deed) is some(were) and have_faded(were, sources)
  }

  prove every deed, sources in @memories {
    every source, routes in sources {
      routes.all(route => route.chain.deed == deed and route.chain.source() == source)
    }
  } by {
    stays_filed(deed, (old @memories)[deed], sources)
  }

  proof nothing_gained(old self, self)
}

pub fn Mind.start_lying(edit self, take chain: Chain) {
  claim @lies.get((old chain).deed) is some(lie) and lie.chain == old chain
  claim every held: Chain {
    if @holds(held) { (old self).holds(held) or held == old chain }
  }

  deed = chain.deed
  @lies[deed] = Route { chain, strength: weight.full }
  @note_lied(deed)
}

pub fn Mind.note_lied(edit self, deed: DeedId) { @lied_about.add(deed) }

pub fn Mind.stop_lying(edit self, deed: DeedId) { _ = @lies.swap_remove(deed) }

// Notes that this person has passed a story on, given the chain that its hearer gets.
pub fn Mind.note_told(edit self, heard: Chain) {
  hearer = heard.last().person
  if edit @lies.get(heard.deed) is some(lie) {
    lie.told.add(hearer)
    return
  }

  edit sources = @memories.get(heard.deed) else panic("a teller knows the deed")
  edit routes = sources.get(heard.source()) else panic("a teller knows the source")
  if routes.first.chain.leads_to(heard) {
    routes.first.told.add(hearer)
    return
  }

  edit route = routes.later.first_where(held => held.chain.leads_to(heard))
    else panic("a teller holds the route")
  route.told.add(hearer)
}
