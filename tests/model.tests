// Plays random games beside a plain model, which is told only what the game reports and what each
// tick returns. A telling doesn't say which of its teller's routes it came by, so the model tries
// each that fits. It shares no code with the library, so keep it that way.

import random { Rng }
import /src/belief { Belief }
import /src/chain { Link }
import /src/chronicle { Deed }
import /src/denial { Denial, DenialLink }
import /src/meeting { DenialTelling, Meeting, Question, Talk, Telling }
import /src/story { DeedId, Face, PersonId, PlaceId, Sighting, Story }
import /src/temperament { Temperament }
import /src/trail { Trail }
import /village { Village }

const population = 6
const billion = 1_000_000_000

data Memory { deed: DeedId, is_lie: Bool, links: List<Link>, strength: Int }

fn Memory.source(self) -> PersonId { @links[0].person }
fn Memory.end(self) -> Link { @links[@links.size - 1] }

fn Memory.is_route(self, other: Memory) -> Bool {
  @links == other.links and @is_lie == other.is_lie and @deed == other.deed
}

fn Memory.detail(self, at: Int) -> Int? { details(@end().story)[at] }

// Each route that someone has passed on, with who heard it.
type Told = List<(Memory, PersonId)>

// A denial as one person holds it.
data Word { denial: Denial, strength: Int = billion, told: List<PersonId> = [] }

fn Word.people(self) -> List<PersonId> { @denial.chain.map(link => link.person) }
fn Word.source(self) -> PersonId { @people()[0] }
fn Word.holder(self) -> PersonId { @people().reversed()[0] }

// Whether one person holds both, and they differ only in their routes.
fn Word.is_same(self, other: Word) -> Bool {
  @holder() == other.holder()
    and @source() == other.source()
    and (@denial.deed, @denial.kind, @denial.about)
      == (other.denial.deed, other.denial.kind, other.denial.about)
}

fn Word.is_told_in(self, telling: DenialTelling) -> Bool {
  @holder() == telling.teller
    and @source() == telling.source
    and (@denial.deed, @denial.kind, @denial.about) == (telling.deed, telling.kind, telling.about)
}

data Model {
  temperaments: List<Temperament> = [],
  trust: Map<(PersonId, PersonId), Int> = Map(),
  deeds: List<Deed> = [],
  memories: List<Memory> = [],
  lies: List<Memory> = [],
  // Everyone who has ever lied, and about what.
  liars: List<(PersonId, DeedId)> = [],
  words: List<Word> = [],
  // For each person, every Told that would explain what they've said so far.
  histories: List<List<Told>> = List.filled(population, [[]]),
  now: Int = 0,
}

fn Model.trust_between(self, hearer: PersonId, other: PersonId) -> Int {
  @trust.get((hearer, other)) else @temperaments[Int(hearer)].trust
}

// What something is worth to the last of the people that it has passed through.
fn Model.trusted(self, people: [PersonId], strength: Int) -> Int {
  if people.size == 1 { return strength }
  (hearer, teller) = (people[people.size - 1], people[people.size - 2])
  limit = min(@trust_between(hearer, people[0]), 95) * billion / 100
  min(strength * @trust_between(hearer, teller) / 100, limit)
}

fn Model.force(self, word: Word) -> Int { @trusted(word.people(), word.strength) }

fn Model.denials(self, person: PersonId, deed: DeedId) -> List<Word> {
  @words.filter(word => word.denial.deed == deed and word.holder() == person)
}

fn Model.worth(self, memory: Memory) -> Int {
  var worth = @trusted(memory.links.map(link => link.person), memory.strength)
  if not memory.is_lie or memory.links.size == 1 { return worth }
  if @liars.has((memory.end().person, memory.deed)) { return 0 }
  for word in @denials(memory.end().person, memory.deed) {
    if word.denial.kind == :confession and word.source() == memory.source() {
      worth -= (worth * @force(word)).ceil_div(billion)
    }
  }

  worth
}

fn Model.known(self, person: PersonId, deed: DeedId) -> List<Memory> {
  @memories.filter(memory => memory.end().person == person and memory.deed == deed)
}

fn Model.is_better(self, memory: Memory, other: Memory) -> Bool {
  (@worth(memory), memory.strength) > (@worth(other), other.strength)
}

// The doer, the target and the place.
fn details(story: Story) -> [Int?; 3] {
  [story.doer.map(id => Int(id)), story.target.map(id => Int(id)), story.place.map(id => Int(id))]
}

fn adds_detail(story: Story, other: Story) -> Bool {
  [0, 1, 2].any(at => details(story)[at] is not none and details(story)[at] != details(other)[at])
}

// What someone could speak of. A lie takes the place of all that they know of its deed.
fn Model.stock(self, person: PersonId) -> List<Memory> {
  lies = @lies.filter(lie => lie.source() == person)
  lies + @memories.filter(
    memory => memory.end().person == person and lies.all(lie => lie.deed != memory.deed)
  )
}

// Whether this person has given a false alibi to the story's doer.
fn Model.is_shielding(self, speaker: PersonId, deed: DeedId, story: Story) -> Bool {
  @denials(speaker, deed).any(
    word => word.source() == speaker
      and word.denial.origin == :liar
      and story.doer == word.denial.about
  )
}

// Whether its holder would say this among these people. Their beliefs are the village's, which
// `compare` has checked.
fn Model.is_sayable(self, village: Village, memory: Memory, people: [PersonId]) -> Bool {
  (speaker, story) = (memory.end().person, memory.end().story)
  accused = people.filter(person => story.impact < 0 and story.doer == person)
  if @is_shielding(speaker, memory.deed, story) { return false }
  if memory.is_lie and memory.source() == speaker {
    return accused.all(person => person == speaker)
  }

  held = village.belief(speaker, memory.deed) else panic("they remember it")
  is_foremost = @best_of_each(@known(speaker, memory.deed)).has(memory)
  accused.is_empty()
    and @worth(memory) > 0
    and held.is_believed
    and (story.doer is none or story.doer == held.story.doer)
    and (is_foremost or not adds_detail(story, held.story))
}

fn audience(memory: Memory, people: [PersonId], told: Told) -> List<PersonId> {
  people.filter(
    person => memory.end().story.doer != person
      and memory.links.all(link => link.person != person)
      and not told.any(((route, hearer)) => route.is_route(memory) and hearer == person)
  )
}

// What someone who's asked says, by which of their routes, and to whom.
data Answer { route: Memory, story: Story, hearers: List<PersonId> }

// The answer to a meeting's question, if this person is asked there and can give one. Their beliefs
// and accounts are the village's, which `compare` has checked.
fn Model.answer(self, village: Village, speaker: PersonId, meeting: Meeting) -> Answer? {
  Question { deed, asked } = try meeting.question
  if asked != speaker { return none }
  lie = @lies.first_where(each => each.source() == speaker and each.deed == deed)
  route = lie else try @first_listed(village, speaker, deed)
  var story = route.end().story
  if lie is none {
    held = try village.belief(speaker, deed)
    if not held.is_believed or @worth(route) == 0 { return none }

    // It's what they believe, less a target or a place that would be new to the chain.
    story = Story { ..held.story, impact: story.impact }
    if details(story)[1] != route.detail(1) { story.target = none }
    if details(story)[2] != route.detail(2) { story.place = none }
  }

  accused = meeting.people.filter(person => story.impact < 0 and story.doer == person)
  if accused.any(person => person != speaker or lie is none) { return none }
  if @is_shielding(speaker, deed, story) { return none }
  hearers = meeting.people.filter(
    person => story.doer != person and route.links.all(link => link.person != person)
  )

  Answer { route, story, hearers }
}

// The first listed account that names whom they blame, or the first of all if they blame nobody.
fn Model.first_listed(self, village: Village, person: PersonId, deed: DeedId) -> Memory? {
  blamed = village.belief(person, deed)?.story.doer
  chains = village.accounts(person, deed).map(account => account.chain)
  chain = try chains.first_where(each => blamed is none or each.last().story.doer == blamed)
  @known(person, deed)
    .first_where(memory => memory.links == chain.links and memory.is_lie == (chain.origin == :liar))
}

fn Answer.is_told_in(self, telling: Telling) -> Bool {
  (telling.deed, telling.source, telling.story) == (@route.deed, @route.source(), @story)
}

// Those among these people whom its holder would tell a denial.
fn Model.listeners(self, word: Word, people: [PersonId]) -> List<PersonId> {
  doubt = @temperaments[Int(word.holder())].doubt
  if @force(word) * 200 < (doubt * 2 + 1) * billion { return [] }
  people.filter(
    person => not (word.people() + word.told).has(person)
      and not @known(person, word.denial.deed).is_empty()
  )
}

// Whether this could be how its holder put the memory.
fn Model.is_version(self, telling: Telling, memory: Memory) -> Bool {
  (temperament, story) = (@temperaments[Int(telling.teller)], memory.end().story)
  growth = (telling.story.impact - story.impact) * story.impact.sign()
  telling.deed == memory.deed
    and telling.source == memory.source()
    and not adds_detail(telling.story, story)
    and (temperament.vagueness > 0 or not adds_detail(story, telling.story))
    and telling.story.impact.sign() == story.impact.sign()
    and 0 <= growth <= if temperament.embellishment > 0 { (story.impact.abs() + 1) / 2 } else { 0 }
}

// Returns each way that one turn at each of these meetings could give just these tellings, as what
// the speaker would then have told. In a turn, they tell one version or denial to all whom it's
// for.
fn Model.explain(
  self,
  village: Village,
  speaker: PersonId,
  meetings: [Meeting],
  said: [Telling],
  denied: [DenialTelling],
  told: Told,
) -> List<Told> {
  meeting = meetings.first()
    else return if said.is_empty() and denied.is_empty() { [told] } else { [] }
  if meeting.question?.asked == speaker {
    answer = @answer(village, speaker, meeting)
      else return @explain(village, speaker, meetings[1..], said, denied, told)
    turn = said.first_items(answer.hearers.size)
    if turn.map(telling => telling.hearer) != answer.hearers { return [] }
    if not turn.all(telling => answer.is_told_in(telling)) { return [] }
    return @explain(village, speaker, meetings[1..], said[turn.size..], denied, told)
      .map(rest => rest + answer.hearers.map(hearer => (answer.route, hearer)))
  }

  options = @stock(speaker).filter(
    memory => @is_sayable(village, memory, meeting.people)
      and not audience(memory, meeting.people, told).is_empty()
  )

  words = @words.filter(
    word => word.holder() == speaker and not @listeners(word, meeting.people).is_empty()
  )
  chatter = @temperaments[Int(speaker)].chatter
  var ways = List<Told>()
  if chatter < 100 or (options.is_empty() and words.is_empty()) {
    ways.append(@explain(village, speaker, meetings[1..], said, denied, told))
  }

  if chatter == 0 { return ways }
  for word in words {
    hearers = @listeners(word, meeting.people)
    turn = denied.first_items(hearers.size)
    if turn.map(telling => telling.hearer) == hearers and turn.all(each => word.is_told_in(each)) {
      ways.append(@explain(village, speaker, meetings[1..], said, denied[turn.size..], told))
    }
  }

  for memory in options {
    hearers = audience(memory, meeting.people, told)
    turn = said.first_items(hearers.size)
    if turn.map(telling => telling.hearer) != hearers { continue }
    if turn.any(each => each.story != turn[0].story or not @is_version(each, memory)) { continue }
    for rest in @explain(village, speaker, meetings[1..], said[turn.size..], denied, told) {
      ways.push(rest + hearers.map(hearer => (memory, hearer)))
    }
  }

  ways
}

// Checks that everyone said only what they might, and that whoever always speaks up did so if they
// could. The village is as it was before the tick.
fn Model.check_talk(edit self, village: Village, meetings: [Meeting], talk: Talk) {
  for speaker in everyone() {
    attended = meetings.filter(meeting => meeting.people.has(speaker))
    said = talk.stories.filter(telling => telling.teller == speaker)
    denied = talk.denials.filter(telling => telling.teller == speaker)
    held = (@memories + @lies).filter(memory => memory.end().person == speaker)
    var histories = List<Told>()
    for told in @histories[Int(speaker)] {
      for way in @explain(village, speaker, attended, said, denied, told) {
        histories.push_unique(way.filter(((route, _)) => held.any(each => each.is_route(route))))
      }
    }

    expect not histories.is_empty()
    @histories[Int(speaker)] = histories
  }
}

// Checks that the teller had this story to tell, and returns each way that the hearer may get it.
// The village is as it was before the tick.
fn Model.heard(self, village: Village, telling: Telling, meetings: [Meeting]) -> List<Memory> {
  together =
    meetings.filter(met => met.people.has(telling.teller) and met.people.has(telling.hearer))
  var routes = @stock(telling.teller).filter(
    memory => together.any(met => met.question?.asked != telling.teller)
      and @is_version(telling, memory)
      and memory.links.all(link => link.person != telling.hearer)
  )

  for answer in together.filter_map(met => @answer(village, telling.teller, met)) {
    if answer.is_told_in(telling) { routes.push_unique(answer.route) }
  }

  expect not routes.is_empty()

  link = Link { person: telling.hearer, tick: @now, story: telling.story }
  routes.map(told => Memory { ..told, links: told.links + [link], strength: @worth(told) })
}

// Returns what the hearer knows after this, given what they knew. A route goes only if it adds no
// detail to one that's better, or as good and earlier. What was witnessed never goes for a lie.
fn Model.after(self, known: [Memory], memory: Memory) -> List<Memory> {
  is_spare = known.any(
    held => held.source() == memory.source()
      and not @is_better(memory, held)
      and not adds_detail(memory.end().story, held.end().story)
      and not (held.is_lie and not memory.is_lie)
  )

  if is_spare { return known }
  kept = known.filter(
    held => held.source() != memory.source()
      or not @is_better(memory, held)
      or adds_detail(held.end().story, memory.end().story)
      or (memory.is_lie and not held.is_lie)
  )

  kept + [memory]
}

// Fades and passes on denials, once the stories have faded.
fn Model.spread_denials(edit self, tellings: [DenialTelling]) {
  var heard = List<Word>()
  for telling in tellings {
    at = @words.find_where(word => word.is_told_in(telling)) else panic("its teller holds it")
    @words[at].told.push(telling.hearer)
    chain = @words[at].denial.chain + [DenialLink { person: telling.hearer, tick: @now }]
    heard.push(Word { denial: Denial { ..@words[at].denial, chain }, strength: @force(@words[at]) })
  }

  for edit word in @words {
    word.strength -= billion.ceil_div(5 * @temperaments[Int(word.holder())].memory)
  }

  @forget_denials()
  for at, word in heard {
    earlier = @words.filter(held => held.is_same(word))
    expect tellings[at].is_new == earlier.is_empty()
    if earlier.all(held => (@force(word), word.strength) > (@force(held), held.strength)) {
      @hold(word)
    }
  }
}

fn Model.hold(edit self, word: Word) {
  @words.retain(held => not held.is_same(word))
  @words.push(word)
}

fn Model.forget_denials(edit self) {
  @words = @words.filter(word => {
    is_own_confession = word.denial.kind == :confession and word.denial.about == word.holder()
    word.strength > 0
      and (is_own_confession or not @known(word.holder(), word.denial.deed).is_empty())
  })
}

fn Model.tick(edit self, before: Village, village: Village, meetings: [Meeting], talk: Talk) {
  @now += 1
  tellings = talk.stories
  heard = tellings.map(telling => @heard(before, telling, meetings))
  for edit memory in @memories {
    span = @temperaments[Int(memory.end().person)].memory * (25 + memory.end().story.impact.abs())
    memory.strength -= (billion * 25).ceil_div(span)
  }

  @memories.retain(memory => memory.strength > 0)
  @spread_denials(talk.denials)
  for (hearer, deed) in Set.of(tellings.map(telling => (telling.hearer, telling.deed))) {
    var outcomes: List<List<Memory>> = [@known(hearer, deed)]
    for at, telling in tellings {
      if telling.hearer != hearer or telling.deed != deed { continue }
      is_repeat = outcomes[0].any(held => held.source() == telling.source)
      expect (telling.novelty == :same_source) == is_repeat
      expect (telling.novelty == :news) == outcomes[0].is_empty()
      outcomes = outcomes.flat_map(known => heard[at].map(memory => @after(known, memory)))
    }

    shown = village.accounts(hearer, deed).map(account => account.chain.links)
    outcome = outcomes.first_where(
      known => known.size == shown.size and known.all(memory => shown.has(memory.links))
    ) else panic("the story couldn't have come by those chains")
    @memories.retain(memory => memory.end().person != hearer or memory.deed != deed)
    @memories.extend(outcome)
  }

  @forget_denials()
}

// The best of these routes from each source, or the earliest in a tie.
fn Model.best_of_each(self, memories: [Memory]) -> List<Memory> {
  var best = Map<PersonId, Memory>()
  for memory in memories {
    if best.get(memory.source()) is some(other) and not @is_better(memory, other) { continue }
    best[memory.source()] = memory
  }

  best.values()
}

// The chance that at least one of these is right.
fn Model.chance(self, memories: [Memory]) -> F64 {
  var all_wrong = 1.0
  for memory in memories { all_wrong *= 1.0 - F64(@worth(memory)) / F64(billion) }
  1.0 - all_wrong
}

// What one person's routes of a deed come to for one value of a detail, less the alibis for a doer.
fn Model.support(self, memories: [Memory], at: Int, value: Int) -> F64 {
  support = @chance(memories.filter(each => each.detail(at) == value))
  if at > 0 { return support }

  var all_wrong = 1.0
  for word in @denials(memories[0].end().person, memories[0].deed) {
    is_own_lie = word.denial.origin == :liar and word.source() == word.holder()
    if word.denial.kind == :alibi and Int(word.denial.about) == value and not is_own_lie {
      all_wrong *= 1.0 - F64(@force(word)) / F64(billion)
    }
  }

  if 1.0 - support >= all_wrong { 0.0 } else { 1.0 - (1.0 - support) / all_wrong }
}

// How sure these routes make someone of one value of a detail, once its best rival is set against
// it.
fn Model.margin(self, memories: [Memory], at: Int, value: Int) -> F64 {
  var rival = 0.0
  for other in 0..population {
    if other != value { rival = max(rival, @support(memories, at, other)) }
  }

  (@support(memories, at, value) - rival) / (1.0 - rival)
}

// The library rounds to a whole percent.
fn rounds_to(chance: F64, percent: Int) -> Bool { (chance * 100.0 - F64(percent)).abs() <= 0.501 }

fn is_ignored(memory: Memory, doer: PersonId?) -> Bool {
  doer is not none and memory.end().story.doer is not none and memory.end().story.doer != doer
}

// The mean by weight of each source's best route, leaving out those that name someone else.
fn Model.impact(self, known: [Memory], doer: PersonId?) -> Int {
  counted = @best_of_each(known).filter(memory => not is_ignored(memory, doer))
  total = counted.sum(memory => @worth(memory))
  if total == 0 { return 0 }
  counted.sum(memory => memory.end().story.impact * @worth(memory)) / total
}

// Checks what someone makes of one deed.
fn Model.compare(self, village: Village, person: PersonId, deed: DeedId) {
  known = @known(person, deed)
  accounts = village.accounts(person, deed)
  expect accounts.size == known.size and accounts.map(account => -account.weight).is_sorted()
  for memory in known {
    expect accounts.any(
      account => account.chain.links == memory.links
        and (account.chain.origin == :liar) == memory.is_lie
        and rounds_to(@chance([memory]), account.weight)
    )
  }

  expect (village.belief(person, deed) is none) == known.is_empty()
  held = village.belief(person, deed) else return
  expect rounds_to(@chance(@best_of_each(known)), held.certainty)
  expect held.is_believed == (held.certainty > @temperaments[Int(person)].doubt)
  expect held.story.impact == @impact(known, held.story.doer)

  naming = @best_of_each(known.filter(memory => memory.end().story.doer is not none))
  expect (held.suspect is none) == naming.is_empty()
  if held.suspect is some(suspect) {
    expect rounds_to(@margin(naming, 0, Int(suspect.person)), suspect.certainty)
  }

  // A detail is believed if it rounds to more than their doubt.
  threshold = F64(@temperaments[Int(person)].doubt) + 0.5
  for at, believed in details(held.story) {
    credible = @best_of_each(known.filter(memory => memory.detail(at) is not none))
      .filter(memory => at == 0 or not is_ignored(memory, held.story.doer))

    for memory in credible {
      value = memory.detail(at) else panic("these routes give the detail")
      percent = @margin(credible, at, value) * 100.0
      expect if believed == value {
        percent > threshold - 0.001
      } else {
        percent < threshold + 0.001
      }
    }

    // The game finds the chain behind it as README.md says.
    if believed is none { continue }
    giving = accounts.filter(account => details(account.chain.last().story)[at] is not none)
    expect credible.any(memory => memory.detail(at) == believed)
    for memory in credible {
      expect giving.first_where(account => account.chain.source() == memory.source())?.chain.links
        == memory.links
    }
  }
}

fn Model.compare_denials(self, village: Village, person: PersonId, deed: DeedId) {
  (shown, words) = (village.denials(person, deed), @denials(person, deed))
  expect shown.size == words.size and shown.map(account => -account.weight).is_sorted()
  for word in words {
    chance = F64(@force(word)) / F64(billion)
    expect shown.any(account => account.denial == word.denial and rounds_to(chance, account.weight))
  }
}

// Checks how a villager feels about someone, given beliefs that `compare` has checked.
fn compare_attitude(village: Village, villager: PersonId, toward: PersonId, beliefs: [Belief]) {
  blamed = beliefs.filter(held => held.story.doer == toward)
  worth = blamed.map(held => held.story.impact * (held.suspect?.certainty else 0))
  var hundredths = worth.sum()
  for at, held in blamed {
    if held.story.target == villager { hundredths += worth[at] }
  }

  attitude = village.attitude(villager, toward)
  expect attitude.villager == villager and attitude.toward == toward
  expect attitude.reasons == blamed.map(held => held.deed)
  expect attitude.score == hundredths.sign() * (hundredths.abs() / 100)

  steps_up = [-49, -9, 10, 50].count(least => attitude.score >= least)
  expect attitude.stance.name == ["hostile", "wary", "neutral", "friendly", "devoted"][steps_up]
}

// Checks the answer to every question that the game could ask.
fn Model.compare_all(self, village: Village) {
  deeds = List.filled_by(@deeds.size, at => DeedId(at))
  expect deeds.map(deed => village.what_happened(deed)) == @deeds
  for person in everyone() {
    for deed in deeds {
      @compare(village, person, deed)
      @compare_denials(village, person, deed)
    }

    beliefs = deeds.filter_map(deed => village.belief(person, deed))
    expect village.beliefs(person) == beliefs
    for toward in everyone() { compare_attitude(village, person, toward, beliefs) }

    others = everyone().filter(other => other != person)
    expect village.reputation(person) == others.map(other => village.attitude(other, person))
  }
}

fn everyone() -> List<PersonId> { List.filled_by(population, i => PersonId(i)) }

fn anyone(edit rng: Rng) -> PersonId { PersonId(rng.below(population)) }

fn any_story(edit rng: Rng) -> Story {
  Story {
    doer: if rng.below(8) > 0 { anyone(edit rng) } else { none },
    target: if rng.below(8) > 0 { anyone(edit rng) } else { none },
    place: if rng.below(8) > 0 { PlaceId(rng.below(2)) } else { none },
    impact: if rng.below(8) > 0 { rng.between(-100, 100) } else { rng.between(-1, 1) },
  }
}

fn any_face(edit rng: Rng) -> Face {
  match rng.below(4) {
    0 => :hidden
    1 => :mistaken_for(anyone(edit rng))
    else => :recognized
  }
}

fn any_percent(edit rng: Rng) -> Int { [0, 100, 100, 75, rng.between(0, 100)][rng.below(5)] }

fn Model.add_lie(edit self, liar: PersonId, deed: DeedId, story: Story) {
  links = [Link { person: liar, tick: @now, story }]
  @drop_lie(liar, deed)
  @liars.push_unique((liar, deed))
  @lies.push(Memory { deed, is_lie: true, links, strength: billion })
}

fn Model.drop_lie(edit self, liar: PersonId, deed: DeedId) {
  @lies.retain(lie => lie.source() != liar or lie.deed != deed)
  for edit told in @histories[Int(liar)] {
    told.retain(
      ((route, _)) => not (route.is_lie and route.source() == liar and route.deed == deed)
    )
  }
}

fn report_any_deed(edit village: Village, edit model: Model, edit rng: Rng) {
  story = any_story(edit rng)
  witnesses = rng.sample(everyone(), 3)
  sightings = witnesses.map(witness => Sighting {
    witness,
    clarity: any_percent(edit rng),
    face: any_face(edit rng),
  })

  deed = village.report_deed("deed", story, sightings)
  model.deeds.push(Deed { action: "deed", tick: model.now, truth: story, witnesses })
  for seen in sightings {
    var sight = story
    if seen.face is :hidden { sight.doer = none }
    if seen.face is :mistaken_for(other) { sight.doer = other }
    links = [Link { person: seen.witness, tick: model.now, story: sight }]
    model.memories.push(Memory {
      deed,
      is_lie: false,
      links,
      strength: seen.clarity * billion / 100,
    })
  }
}

fn vouch_for_anyone(edit village: Village, edit model: Model, edit rng: Rng) {
  (person, deed) = (anyone(edit rng), DeedId(rng.below(model.deeds.size)))
  known = model.known(person, deed)
  about = rng.choice(known)?.end().story.doer else anyone(edit rng)
  if about == person {
    expect village.vouch(person, deed, about) fails :own_alibi(_)
  } else if known.is_empty() {
    expect village.vouch(person, deed, about) fails :knows_nothing(_)
  } else {
    village.vouch(person, deed, about)
    is_false = model.deeds[Int(deed)].truth?.doer == about
    chain = [DenialLink { person, tick: model.now }]
    model.hold(Word {
      denial: Denial {
        deed,
        kind: :alibi,
        about,
        origin: if is_false { :liar } else { :witness },
        chain,
      },
    })
  }
}

fn confess_to_anything(edit village: Village, edit model: Model, edit rng: Rng) {
  anything = (anyone(edit rng), DeedId(rng.below(model.deeds.size)))
  (person, deed) = model.liars.get(rng.below(model.liars.size + 1)) else anything
  if not model.liars.has((person, deed)) {
    expect village.confess(person, deed) fails :never_lied(_)
    return
  }

  village.confess(person, deed)
  model.drop_lie(person, deed)
  chain = [DenialLink { person, tick: model.now }]
  model.hold(Word {
    denial: Denial { deed, kind: :confession, about: person, origin: :witness, chain },
  })
}

fn any_meeting(model: Model, has_questions: Bool, edit rng: Rng) -> Meeting {
  people = rng.sample(everyone(), 2 + rng.below(2))
  if not has_questions or rng.below(2) == 0 { return Meeting { people } }
  asked = people[rng.below(people.size)]
  Meeting { people, question: Question { deed: DeedId(rng.below(model.deeds.size)), asked } }
}

// Takes one random step in both, and returns what was said in it.
fn step(edit village: Village, edit model: Model, has_questions: Bool, edit rng: Rng) -> Talk {
  (person, story) = (anyone(edit rng), any_story(edit rng))
  deed = DeedId(rng.below(model.deeds.size))
  match rng.below(20) {
    0 => report_any_deed(edit village, edit model, edit rng)
    1 => {
      model.add_lie(person, village.invent_deed(person, "tale", story), story)
      model.deeds.push(Deed { action: "tale", tick: model.now, truth: none, witnesses: [] })
    }
    2 | 3 => {
      village.declare_lie(person, deed, story)
      model.add_lie(person, deed, story)
    }
    4 => {
      village.stop_lying(person, deed)
      model.drop_lie(person, deed)
    }
    5 | 6 => {
      (other, trust) = (anyone(edit rng), any_percent(edit rng))
      village.set_trust(person, other, trust)
      model.trust[(person, other)] = trust
    }
    7 => village = Village.load(village.save())
    else => {
      meetings = List.filled_by(3, _ => any_meeting(model, has_questions, edit rng))
      before = village
      talk = village.tick(meetings)
      model.check_talk(before, meetings, talk)
      model.tick(before, village, meetings, talk)
      return talk
    }
  }

  Talk { stories: [], denials: [] }
}

// Returns what was said at each step.
fn play(
  seed: u64,
  steps: Int,
  has_denials: Bool = false,
  has_questions: Bool = false,
) -> List<Talk> {
  var rng = random.new(seed), village = Village(seed), model = Model {}, talks = List<Talk>()
  for person in everyone() {
    model.temperaments.push(Temperament {
      chatter: any_percent(edit rng),
      trust: any_percent(edit rng),
      doubt: rng.below(50),
      vagueness: if rng.below(6) > 0 { rng.below(101) } else { 0 },
      embellishment: any_percent(edit rng),
      memory: rng.between(1, 30),
    })

    village.add_person(person, model.temperaments[Int(person)])
  }

  report_any_deed(edit village, edit model, edit rng)
  for _ in 0..steps {
    if has_denials and rng.below(2) == 0 { vouch_for_anyone(edit village, edit model, edit rng) }
    if has_denials and rng.below(5) == 0 { confess_to_anything(edit village, edit model, edit rng) }
    if has_denials { model.compare_all(village) }
    talks.push(step(edit village, edit model, has_questions, edit rng))
    model.compare_all(village)
  }

  talks
}

test "a short game agrees with the model" (seed: u64) { _ = play(seed, 15) }

test "a long game agrees with the model, and has plenty of gossip" {
  expect play(u64(each(0..5)), 150).sum(talk => talk.stories.size) > 50
}

test "a short game with denials agrees with the model" (seed: u64) {
  _ = play(seed, 15, has_denials: true)
}

test "a long game with denials agrees with the model, and has both kinds told" {
  told = play(u64(each(0..5)), 150, has_denials: true).flat_map(talk => talk.denials)
  expect told.any(each => each.kind == :alibi) and told.any(each => each.kind == :confession)
}

test "a short game with questions agrees with the model" (seed: u64, has_denials: Bool) {
  _ = play(seed, 15, has_denials, has_questions: true)
}

test "a long game with questions agrees with the model" {
  _ = play(u64(each(0..5)), 150, has_denials: each(false, true), has_questions: true)
}
