// Spreads eyewitness accounts among villagers who forget, embellish and doubt. The game reports
// deeds, witnesses and meetings, and asks what each villager believes.

import bytes
import ./src/account { Account, are_listed, list_accounts }
import ./src/attitude { Attitude, judge }
import ./src/belief { Belief }
import ./src/chain { Chain, Link }
import ./src/chronicle { Chronicle, Deed }
import ./src/denial { Denial, DenialLink }
import ./src/gossip
import ./src/gossip_spec {
  is_passed_on, is_relayed, is_within_worth, only_fades, was_heard, was_unasked,
}
import ./src/meeting { Meeting, Talk }
import ./src/mind { Mind }
import ./src/minds { Minds, has_chain, has_denial, no_denial_learned, recalls }
import ./src/route { Route }
import ./src/saving { SavedVillage }
import ./src/soundness {
  chain_stays_sound, copy_is_sound, denial_stays_sound, has_sound_chains, has_sound_denials,
  has_sound_record, is_sound, is_sound_chain, is_sound_denial, liars_know, names_villagers,
}
import ./src/story { DeedId, PersonId, Sighting, Story }
import ./src/temperament { Temperament }
import ./src/trail { Trail }
import ./src/weight { Percent }

// A panic would cost the game its village.
must only panic explicitly

// Why a call was refused. A call that's refused changes nothing.
pub type Problem =
  | unknown_person(PersonId)
  | unknown_deed(DeedId)
  | already_added(PersonId)
  | listed_twice(PersonId)
  | bad_save
  // Nobody can vouch for themselves.
  | own_alibi(PersonId)
  // A voucher has to remember some story of the deed.
  | knows_nothing(PersonId)
  // Only someone who has had a lie declared about a deed can confess.
  | never_lied(PersonId)
  // A question has to be put to someone who's at its meeting.
  | not_at_meeting(PersonId)

Problem is Shown {
  fn text(self) -> Text {
    match self {
      :unknown_person(person) => "person {Int(person)} hasn't been added to the village"
      :unknown_deed(deed) => "there's no deed {Int(deed)}"
      :already_added(person) => "person {Int(person)} is already in the village"
      :listed_twice(person) => "person {Int(person)} is listed twice"
      :bad_save => "that isn't a saved village, or it's damaged"
      :own_alibi(person) => "person {Int(person)} can't vouch for themselves"
      :knows_nothing(person) => "person {Int(person)} remembers no story of that deed"
      :never_lied(person) => "person {Int(person)} has never had a lie declared about that deed"
      :not_at_meeting(person) => "person {Int(person)} is asked at a meeting that they aren't at"
    }
  }
}

// One source's denial of a deed, by the best route that has brought it to a villager.
pub data DenialAccount {
  denial: Denial,
  // How convincing it is to the villager.
  weight: Percent,
}

// The people, what each of them has heard, and the record of what really happened.
pub type Village {
  minds: Minds = Map(),
  chronicle: Chronicle = Chronicle(),
  now: Int = 0,
  seed: u64,
}
  // **Chain** and **No framing.** Each chain runs unbroken from a witness or a declared liar to the
  // person who holds it.
  claim has_sound_chains(@minds, @chronicle, @now)
  // **Word of mouth.** So does each denial's, from someone who could have given it.
  claim has_sound_denials(@minds, @chronicle, @now)
  claim has_sound_record(@minds, @chronicle, @now)
  claim liars_know(@minds, @chronicle)
  // **Liars aren't fooled.** No lie that's heard has any weight with someone who has ever been
  // declared to lie about that deed.
  claim every person, mind in @minds {
    every route: Route {
      if @chronicle.liars.has((route.chain.deed, person))
          and route.chain.origin == :liar
          and route.chain.links.size > 1 {
        mind.weight_of(route) == 0
      }
    }
  }
  // Outside a tick, nobody gets a story unless they're its source.
  claim every method except [tick] {
    every person: PersonId, chain: Chain {
      if has_chain(@minds, person, chain) and chain.links.size > 1 {
        has_chain(old @minds, person, chain)
      }
    }
  }
  // Nor does anyone become a source, unless the game says so.
  claim every method except [report_deed, declare_lie, invent_deed, start_lying] {
    every person: PersonId, chain: Chain {
      if has_chain(@minds, person, chain) and chain.links.size == 1 {
        has_chain(old @minds, person, chain)
      }
    }
  }
  // **Word of mouth.** Outside a tick, nobody gets a denial except by giving it.
  claim every method except [tick, vouch, confess] { no_denial_learned(old @minds, @minds) }
  // **Nothing taken back.** Outside a tick, no memory is lost or weakened.
  claim every method except [tick] {
    every person: PersonId, route: Route {
      if recalls(old @minds, person, route) { recalls(@minds, person, route) }
    }
  }
  // **Record.** Deeds are only ever added, and only the game adds a deed or a liar.
  claim every method { (old @chronicle.deeds).is_prefix_of(@chronicle.deeds) }
  claim every method except [report_deed, invent_deed] { @chronicle.deeds == old @chronicle.deeds }
  claim every method except [declare_lie, invent_deed, start_lying] {
    @chronicle.liars == old @chronicle.liars
  }
  // **Refusals are harmless.**
  claim every method {
    if fails { identical(self, old self) }
  }

// **Earned reputation.** Each reason is a story about that person which this villager remembers,
// and with no reasons there's no feeling.
spec fn is_earned(attitude: Attitude, minds: Minds) -> Bool {
  minds.get(attitude.villager) is some(mind)
    and attitude.reasons.all(deed => mind.has_heard(deed, attitude.toward))
    and if attitude.reasons.is_empty() { attitude.score == 0 and attitude.stance == :neutral }
}

// Whether all that the witness has of the deed, as its source, is this sighting.
spec fn has_seen(minds: Minds, deed: DeedId, seen: Sighting, truth: Story, tick: Int) -> Bool {
  minds.get(seen.witness) is some(mind)
    and mind.routes(deed, seen.witness) is some(routes)
    and routes.later.is_empty()
    and routes.first.strength * 100 == seen.clarity * weight.full
    and routes.first.chain.origin == :witness
    and routes.first.chain.links is [link]
    and link.tick == tick
    and link.story == Story { ..truth, doer: link.story.doer }
    and match seen.face {
      :recognized => link.story.doer == truth.doer
      :hidden => link.story.doer is none
      :mistaken_for(other) => link.story.doer == other
    }
}

// Whether this very story, as of now, is what the liar has to tell of the deed.
spec fn Village.is_lying(self, liar: PersonId, deed: DeedId, story: Story) -> Bool {
  @minds.get(liar) is some(mind)
    and mind.lies.get(deed) is some(lie)
    and lie.chain.origin == :liar
    and lie.chain.links == [Link { person: liar, tick: @now, story }]
}

// Whether the giver now holds this denial afresh, has gained no other, and is the only one changed.
spec fn has_given(before: Minds, after: Minds, giver: PersonId, denial: Denial) -> Bool {
  after.get(giver) is some(mind)
    and mind.denials.get(denial.deed, denial.key()) is some(held)
    and held.denial == denial
    and held.strength == weight.full
    and held.told.is_empty()
    and (every other: Denial {
      if mind.denials.holds(other) { other == denial or has_denial(before, giver, other) }
    })
    and every person: PersonId {
      person == giver or identical(after.get(person), before.get(person))
    }
}

// Makes an empty village. The same seed and the same calls always give the same results.
export fn Village.new(seed: u64) -> Village { Village { seed } }

// Adds someone who knows nothing yet. The player has to be added too.
export fn Village.add_person(edit self, person: PersonId, temperament: Temperament) fails Problem {
  claim succeeds == not (old @minds).has(person)
  claim if succeeds {
    @minds.get(person) is some(added)
      and added.temperament == temperament
      and added.memories.is_empty()
      and added.lies.is_empty()
      and every other: PersonId { added.trust_in(other) == temperament.trust }
  }

  if @minds.has(person) { fail :already_added(person) }
  @minds[person] = Mind(temperament)
}

// Sets how far a villager takes another's word, including what that person has already said.
export fn Village.set_trust(edit self, villager: PersonId, other: PersonId, trust: Percent)
    fails Problem {
  claim succeeds == ((old @minds).has(villager) and (old @minds).has(other))
  claim if succeeds { @minds[villager].trust_in(other) == trust }
  claim every person, mind in old @minds {
    every trusted: PersonId {
      (person == villager and trusted == other)
        or @minds[person].trust_in(trusted) == mind.trust_in(trusted)
    }
  }

  @check_person(other)
  edit mind = @minds.get(villager) else fail :unknown_person(villager)
  mind.set_trust(other, trust)
}

// Records something that really happened. Only its witnesses learn of it, so list the doer and the
// target too if they should know.
export fn Village.report_deed(edit self, action: Str, truth: Story, sightings: [Sighting]) -> DeedId
    fails Problem {
  claim if succeeds {
    @chronicle.deed(result) is some(added)
      and added.action == action
      and added.truth == truth
      and added.witnesses == sightings.map(each => each.witness)
      and added.tick == @now
  }

  // **Chain.** Each witness remembers just what the game said that they saw, and as clearly.
  claim if succeeds {
    every each in sightings { has_seen(@minds, result, each, truth, @now) }
  }

  claim succeeds
    == (names_villagers(truth, old @minds)
      and (old self).is_group(sightings.map(each => each.witness))
      and every each in sightings {
        if each.face is :mistaken_for(other) { (old @minds).has(other) }
      })

  witnesses = sightings.map(sighting => sighting.witness)
  @check_names(truth)
  @check_group(witnesses)
  for at, sighting in sightings {
    invariant every each in sightings[..at] { names_villagers(truth.as_seen(each.face), @minds) }

    @check_names(truth.as_seen(sighting.face))
  }

  // Nobody can have heard of a deed that isn't in the record yet.
  prove every person, mind in @minds {
    if mind.routes(DeedId(@chronicle.deeds.size), person) is some(routes) {
      has_chain(@minds, person, routes.first.chain)
    }
  }

  deed = @chronicle.add(Deed { action, tick: @now, truth, witnesses })
  for at, sighting in sightings {
    invariant @minds.keys() == (old @minds).keys()
    invariant every each in sightings[..at] { has_seen(@minds, deed, each, truth, @now) }
    invariant every each in sightings[at..] {
      @minds[each.witness].routes(deed, each.witness) is none
    }

    invariant every person: PersonId, chain: Chain {
      if has_chain(@minds, person, chain) and not has_chain(old @minds, person, chain) {
        chain.links.size == 1
          and chain.last().person == person
          and chain.deed == deed
          and chain.origin == :witness
          and chain.last().tick == @now
          and sightings.any(
            each => each.witness == person and chain.last().story == truth.as_seen(each.face)
          )
      }
    }

    link = Link { person: sighting.witness, tick: @now, story: truth.as_seen(sighting.face) }
    edit mind = @minds.get(sighting.witness) else panic("the witnesses were checked")
    _ = mind.learn(Route {
      chain: Chain { deed, origin: :witness, links: [link] },
      strength: weight.of_percent(sighting.clarity),
    })
  }

  // The claim on Village takes a much longer search without this.
  prove every person: PersonId, chain: Chain {
    if has_chain(@minds, person, chain) { is_sound_chain(chain, old @minds, @chronicle, @now) }
  }

  deed
}

// Declares that someone will tell this story of a deed, as if they had seen it, in place of
// anything that they know. It replaces any earlier lie of theirs about the deed. From now on, no
// story of the deed that began as anyone's lie has any weight with them.
export fn Village.declare_lie(edit self, liar: PersonId, deed: DeedId, story: Story) fails Problem {
  claim every pair in @chronicle.liars { (old @chronicle.liars).has(pair) or pair == (deed, liar) }
  claim if succeeds { @is_lying(liar, deed, story) }
  claim succeeds
    == ((old @minds).has(liar)
      and @chronicle.deed(deed) is not none
      and names_villagers(story, old @minds))

  @check_person(liar)
  @check_deed(deed)
  @check_names(story)
  @start_lying(liar, deed, story)
}

// Declares that someone will tell of a deed that never happened.
export fn Village.invent_deed(edit self, liar: PersonId, action: Str, story: Story) -> DeedId
    fails Problem {
  claim if succeeds {
    @chronicle.deed(result) is some(added)
      and added.action == action
      and added.tick == @now
      and added.truth is none
      and added.witnesses.is_empty()
      and every pair in @chronicle.liars {
        (old @chronicle.liars).has(pair) or pair == (result, liar)
      }
  }

  claim if succeeds { @is_lying(liar, result, story) }
  claim succeeds == ((old @minds).has(liar) and names_villagers(story, old @minds))

  @check_person(liar)
  @check_names(story)
  deed = @chronicle.add(Deed { action, tick: @now, truth: none, witnesses: [] })
  @start_lying(liar, deed, story)
  deed
}

// Has someone stop telling their lie about a deed, if they have one. Those who have heard it keep
// it.
export fn Village.stop_lying(edit self, liar: PersonId, deed: DeedId) fails Problem {
  claim succeeds == ((old @minds).has(liar) and @chronicle.deed(deed) is not none)
  claim if succeeds { not @minds[liar].lies.has(deed) }

  @check_deed(deed)
  edit mind = @minds.get(liar) else fail :unknown_person(liar)
  mind.stop_lying(deed)
}

// Has a villager vouch that someone else didn't do a deed. Only they know of the alibi until they
// tell it, and giving it again starts it afresh. If the record says that the subject did it, the
// voucher isn't fooled, but stops naming them.
export fn Village.vouch(edit self, voucher: PersonId, deed: DeedId, subject: PersonId)
    fails Problem {
  claim succeeds
    == ((old @minds).get(voucher) is some(known)
      and known.remembers(deed)
      and @chronicle.deed(deed) is not none
      and (old @minds).has(subject)
      and subject != voucher)

  claim if succeeds {
    has_given(old @minds, @minds, voucher, Denial {
      deed,
      kind: :alibi,
      about: subject,
      origin: if @chronicle.deeds[Int(deed)].truth?.doer == subject { :liar } else { :witness },
      chain: [DenialLink { person: voucher, tick: @now }],
    })
  }

  @check_person(voucher)
  @check_deed(deed)
  @check_person(subject)
  if voucher == subject { fail :own_alibi(voucher) }
  if not @mind(voucher).remembers(deed) { fail :knows_nothing(voucher) }

  origin = @chronicle.origin_of_alibi(deed, subject)
  link = DenialLink { person: voucher, tick: @now }
  edit mind = @minds.get(voucher) else panic("the voucher was checked")
  mind.give(Denial { deed, kind: :alibi, about: subject, origin, chain: [link] })
}

// Has a liar admit to lying about a deed, and stops the lie. Only they know of the confession until
// they tell it, and giving it again starts it afresh.
export fn Village.confess(edit self, liar: PersonId, deed: DeedId) fails Problem {
  claim succeeds == @chronicle.liars.has((deed, liar))
  claim if succeeds { not @minds[liar].lies.has(deed) }
  claim if succeeds {
    has_given(old @minds, @minds, liar, Denial {
      deed,
      kind: :confession,
      about: liar,
      origin: :witness,
      chain: [DenialLink { person: liar, tick: @now }],
    })
  }

  @check_person(liar)
  @check_deed(deed)
  if not @chronicle.liars.has((deed, liar)) { fail :never_lied(liar) }

  link = DenialLink { person: liar, tick: @now }
  edit mind = @minds.get(liar) else panic("the liar was checked")
  mind.stop_lying(deed)
  mind.give(Denial { deed, kind: :confession, about: liar, origin: :witness, chain: [link] })
}

// Moves time on by one tick, in which these meetings take place, and returns what was said. People
// speak from what they knew when the tick began, so a story or a denial travels at most one step.
export fn Village.tick(edit self, meetings: [Meeting]) -> Talk fails Problem {
  // **Chain** and **No framing.** A story only moves by being retold at one of these meetings.
  claim every person: PersonId, chain: Chain {
    if has_chain(@minds, person, chain) and not has_chain(old @minds, person, chain) {
      succeeds
        and is_passed_on(chain, old @minds, meetings, @now)
        and result.stories.any(telling => telling.gave(chain))
    }
  }

  // Each telling was really said, and its hearer holds it or a route that's as good.
  // **Straight answers.** If its teller was asked, it's of that deed, and is what they believe.
  claim if succeeds {
    every telling in result.stories { was_heard(telling, old @minds, @minds, meetings, @now) }
  }

  // **One voice.** A memory only gains strength from its teller, and no more than that route's
  // worth to them.
  claim every person: PersonId, route: Route {
    if recalls(@minds, person, route) and not recalls(old @minds, person, route) {
      is_within_worth(route, old @minds)
    }
  }

  // **Nothing taken back.** Whatever is said, a route only loses what fades from it.
  claim if succeeds { only_fades(old @minds, @minds) }

  // **Word of mouth.** A denial only moves by being told at one of these meetings, and that's
  // reported.
  claim every person: PersonId, denial: Denial {
    if has_denial(@minds, person, denial) and not has_denial(old @minds, person, denial) {
      succeeds
        and is_relayed(denial, old @minds, meetings, @now)
        and result.denials.any(telling => telling.gave(denial))
    }
  }

  // **Straight answers.** A denial is never an answer.
  claim if succeeds {
    every telling in result.denials { was_unasked(telling, meetings) }
  }

  claim succeeds == meetings.all(meeting => (old self).is_possible(meeting))

  for meeting in meetings { @check_meeting(meeting) }

  @now += 1
  talk = gossip.spread(edit @minds, meetings, @now, @seed)
  prove every person: PersonId, chain: Chain {
    if has_chain(@minds, person, chain) { is_sound_chain(chain, old @minds, @chronicle, @now) }
  } by {
    if not has_chain(old @minds, person, chain) {
      chain_stays_sound(chain, old @minds, @chronicle, @now)
    }
  }

  prove every person: PersonId, denial: Denial {
    if has_denial(@minds, person, denial) { is_sound_denial(denial, old @minds, @chronicle, @now) }
  } by {
    if not has_denial(old @minds, person, denial) {
      denial_stays_sound(denial, old @minds, @chronicle, @now)
    }
  }

  talk
}

// Returns the record of a deed, whatever has been said about it since.
export fn Village.what_happened(self, deed: DeedId) -> Deed fails Problem {
  claim if @chronicle.deed(deed) is some(record) { succeeds and result == record } else { fails }

  @chronicle.deed(deed) else fail :unknown_deed(deed)
}

// Returns what a villager makes of a deed, or none if they know nothing of it.
export fn Village.belief(self, villager: PersonId, deed: DeedId) -> Belief? fails Problem {
  claim if succeeds and result is some(held) {
    held.deed == deed and @minds[villager].bears_out(held)
  }

  claim succeeds == (@minds.has(villager) and @chronicle.deed(deed) is not none)
  claim if succeeds { result == @minds[villager].belief(deed) }

  // **One voice.** Someone who has a deed from one other person is no surer than their trust in
  // them.
  claim if succeeds
      and result is some(held)
      and @minds[villager].memories.get(deed) is some(sources)
      and sources.size == 1 {
    every source, _ in sources {
      source == villager or held.certainty <= @minds[villager].trust_in(source)
    }
  }

  mind = @mind(villager)
  @check_deed(deed)
  prove every source: PersonId {
    if mind.routes(deed, source) is some(routes) {
      routes.all(route => has_chain(@minds, villager, route.chain))
        and routes.all(
          route => source == villager
            or mind.weight_of(route) <= weight.of_percent(mind.trust_in(source))
        )
    }
  }

  mind.belief(deed)
}

// Returns what a villager makes of each deed that they know of, with the oldest deed first.
export fn Village.beliefs(self, villager: PersonId) -> List<Belief> fails Problem {
  claim if succeeds {
    every held in result {
      @minds[villager].bears_out(held) and held == @minds[villager].belief(held.deed)
    }
  }

  // No deed is left out or listed twice.
  claim succeeds == @minds.has(villager)
  claim if succeeds {
    (every deed, sources in @minds[villager].memories {
      sources.is_empty() or result.any(held => held.deed == deed)
    }) and every at in 1..result.size { Int(result[at - 1].deed) < Int(result[at].deed) }
  }

  @mind(villager).beliefs()
}

// Returns how a villager feels about someone, going only by what that villager believes.
export fn Village.attitude(self, villager: PersonId, toward: PersonId) -> Attitude fails Problem {
  claim if succeeds {
    result.villager == villager and result.toward == toward and is_earned(result, @minds)
  }

  claim succeeds == (@minds.has(villager) and @minds.has(toward))
  claim if succeeds {
    result == judge(villager, toward, @minds[villager].beliefs())
  }

  mind = @mind(villager)
  @check_person(toward)
  judge(villager, toward, mind.beliefs())
}

// Returns everyone else's attitude to a person, in the order that they were added.
export fn Village.reputation(self, person: PersonId) -> List<Attitude> fails Problem {
  claim if succeeds {
    every each in result { each.toward == person and is_earned(each, @minds) }
  }

  // Nobody is left out or listed twice, and each answers as they would if they were asked alone.
  claim succeeds == @minds.has(person)
  claim if succeeds {
    result.map(each => each.villager) == @minds.keys().filter(other => other != person)
  }

  claim if succeeds {
    every each in result {
      each == judge(each.villager, person, @minds[each.villager].beliefs())
    }
  }

  @check_person(person)
  var attitudes = List<Attitude>()
  for villager, mind in @minds {
    if villager != person { attitudes.push(judge(villager, person, mind.beliefs())) }
  }

  attitudes
}

// Returns what a villager has seen or heard of a deed, with one account for each route that they
// remember. The most convincing comes first. A source may have several, and for each detail it
// counts as the first of them that gives that detail. Within one percent, sources are in the order
// that they were first heard.
export fn Village.accounts(self, villager: PersonId, deed: DeedId) -> List<Account> fails Problem {
  // **Chain.** These are chains that the villager really holds.
  claim if succeeds {
    every account in result {
      account.chain.deed == deed and has_chain(@minds, villager, account.chain)
    }
  }

  // No route is left out or listed twice, and each has its own weight.
  claim succeeds == (@minds.has(villager) and @chronicle.deed(deed) is not none)
  claim if succeeds and not @minds[villager].memories.has(deed) { result.is_empty() }
  claim if succeeds and @minds[villager].memories.get(deed) is some(sources) {
    result.size == sources.values().sum(routes => routes.size())
      and every _, routes in sources { are_listed(routes, @minds[villager], result) }
  }

  claim if succeeds {
    every at in 1..result.size { result[at - 1].weight >= result[at].weight }
  }

  mind = @mind(villager)
  @check_deed(deed)
  sources = mind.memories.get(deed) else return []
  list_accounts(mind, sources)
}

// Returns the denials of a deed that a villager holds, with the most convincing first.
export fn Village.denials(self, villager: PersonId, deed: DeedId) -> List<DenialAccount>
    fails Problem {
  claim succeeds == (@minds.has(villager) and @chronicle.deed(deed) is not none)

  // **Word of mouth.** These are just the denials that the villager holds.
  claim if succeeds {
    every denial: Denial {
      result.any(account => account.denial == denial)
        == (denial.deed == deed and has_denial(@minds, villager, denial))
    }
  }

  claim if succeeds {
    every at in 1..result.size { result[at - 1].weight >= result[at].weight }
  }

  mind = @mind(villager)
  @check_deed(deed)
  filed = mind.denials.by_deed.get(deed) else return []
  var accounts = filed.map((_, held) => DenialAccount {
    denial: held.denial,
    weight: weight.to_percent(mind.weight_of_denial(held)),
  })

  accounts.sort_by(account => -account.weight)
  accounts
}

// Returns the whole village, for the game to keep in its own saved file.
export fn Village.save(self) -> List<u8> {
  // **Replay.** Nothing is lost, and `load` has no reason to refuse it.
  claim bytes.is_copy(Village.load(result).contents(), @contents())

  saved = @contents().encode()
  prove if saving.decode(saved) is some(loaded) { is_sound(loaded) } by {
    if saving.decode(saved) is some(loaded) { copy_is_sound(@contents(), loaded) }
  }

  saved
}

// Restores a saved village, which goes on exactly as the original would have.
export fn Village.load(saved: [u8]) -> Village fails Problem {
  claim if saving.decode(saved) is some(contents) and is_sound(contents) {
    succeeds and identical(result.contents(), contents)
  } else {
    fails
  }

  contents = saving.decode(saved) else fail :bad_save
  if not is_sound(contents) { fail :bad_save }
  SavedVillage { minds, chronicle, now, seed } = take contents
  Village { minds, chronicle, now, seed }
}

fn Village.contents(self) -> SavedVillage {
  SavedVillage { minds: @minds, chronicle: @chronicle, now: @now, seed: @seed }
}

fn Village.start_lying(edit self, liar: PersonId, deed: DeedId, story: Story) {
  proved require @chronicle.deed(deed) is not none and names_villagers(story, @minds)
  claim @is_lying(liar, deed, story)

  @chronicle.add_liar(deed, liar)
  chain = Chain { deed, origin: :liar, links: [Link { person: liar, tick: @now, story }] }
  edit mind = @minds.get(liar) else panic("the liar was checked")
  mind.start_lying(chain)
}

fn Village.mind(self, person: PersonId) -> read Mind fails Problem {
  @minds.get(person) else fail :unknown_person(person)
}

fn Village.check_deed(self, deed: DeedId) fails Problem {
  if @chronicle.deed(deed) is none { fail :unknown_deed(deed) }
}

fn Village.check_person(self, person: PersonId) fails Problem {
  if not @minds.has(person) { fail :unknown_person(person) }
}

fn Village.check_names(self, story: Story) fails Problem {
  if story.doer is some(doer) { @check_person(doer) }
  if story.target is some(target) { @check_person(target) }
}

// Whether it's a group, and any question is about a recorded deed and put to one of them.
spec fn Village.is_possible(self, meeting: Meeting) -> Bool {
  @is_group(meeting.people)
    and if meeting.question is some(question) {
      @chronicle.deed(question.deed) is not none and meeting.people.has(question.asked)
    }
}

fn Village.check_meeting(self, meeting: Meeting) fails Problem {
  claim succeeds == @is_possible(meeting)

  @check_group(meeting.people)
  question = meeting.question else return
  @check_deed(question.deed)
  if not meeting.people.has(question.asked) { fail :not_at_meeting(question.asked) }
}

// Whether these are villagers, with none listed twice.
spec fn Village.is_group(self, people: [PersonId]) -> Bool {
  every at in 0..people.size {
    @minds.has(people[at]) and every earlier in 0..at { people[earlier] != people[at] }
  }
}

fn Village.check_group(self, people: [PersonId]) fails Problem {
  claim succeeds == @is_group(people)

  var seen = Set<PersonId>()
  for at, person in people {
    invariant @is_group(people[..at])
    invariant every other: PersonId { seen.has(other) == people[..at].has(other) }

    @check_person(person)
    if seen.has(person) { fail :listed_twice(person) }
    seen.add(person)
  }
}
