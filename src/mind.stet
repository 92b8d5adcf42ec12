// What one person remembers, and how far they trust the others.

import bytes { Bytes }
import ./belief { Belief, Voice }
import ./chain { Chain }
import ./story { DeedId, Impact, PersonId }
import ./weight { Percent, Weight }

pub type Ticks = Int where it >= 1

// How someone treats news. The defaults make an ordinary villager.
pub data Temperament {
  // The chance that they speak up at a meeting. Give the player 0.
  chatter: Percent = 60,
  // How far they take the word of anyone for whom `set_trust` hasn't been called.
  trust: Percent = 75,
  // They only believe what they're more certain of than this.
  doubt: Percent = 30,
  // The chance that they leave out the place when they tell a fresh story. They lose the target
  // half as often, and the doer a quarter as often.
  vagueness: Percent = 20,
  // The chance that they make a story bigger as they tell it.
  embellishment: Percent = 20,
  // How long they remember a trifle that they saw clearly. The gravest deeds last five times as
  // long, and hearsay starts fainter, so it goes sooner.
  memory: Ticks = 200,
}

// One source's story of one deed, as somebody remembers it.
pub data Report {
  chain: Chain,
  // How sure its teller was, or how clearly a witness saw it, less what has faded since.
  strength: Weight,
  // Those whom the holder has passed it on to.
  told: Set<PersonId> = Set(),
}

// The reports of one deed, by their source. So one source never has two.
pub type Reports = Map<PersonId, Report>

pub type Mind {
  pub readonly temperament: Temperament,
  trust: Map<PersonId, Percent> = Map(),
  pub readonly memories: Map<DeedId, Reports> = Map(),
  // What they say of a deed in place of what they know. They neither believe these nor forget them.
  pub readonly lies: Map<DeedId, Report> = Map(),
}
  // **One voice.** Each report is filed under its own deed and source.
  claim every deed, reports in @memories {
    every source, report in reports {
      report.chain.deed == deed and report.chain.source() == source
    }
  }
  claim every deed, lie in @lies { lie.chain.deed == deed }
  // **Chain.** There are only two ways to come by a story.
  claim every method except [learn, start_lying] {
    every chain: Chain {
      if @holds(chain) { (old self).holds(chain) }
    }
  }

pub Mind is Bytes

// Whether this person has a story by this very chain, as a memory or as a lie.
pub spec fn Mind.holds(self, chain: Chain) -> Bool {
  (@report(chain.deed, chain.source()) is some(report) and report.chain == chain)
    or (@lies.get(chain.deed) is some(lie) and lie.chain == chain)
}

// Whether this person remembers a route from the report's source that's at least as convincing, and
// that has every name and place that the report has.
spec fn Mind.has_as_good_as(self, report: Report) -> Bool {
  said = report.chain.last().story
  @report(report.chain.deed, report.chain.source()) is some(kept)
    and @weight_of(kept) >= @weight_of(report)
    and (said.doer is none or said.doer == kept.chain.last().story.doer)
    and (said.target is none or said.target == kept.chain.last().story.target)
    and (said.place is none or said.place == kept.chain.last().story.place)
}

// Whether this person remembers a story of the deed that names this doer.
pub spec fn Mind.has_heard(self, deed: DeedId, doer: PersonId) -> Bool {
  @memories.get(deed) is some(reports)
    and any _, report in reports { report.chain.last().story.doer == doer }
}

// Whether this person remembers a story of the belief's deed, and one that names its doer.
pub spec fn Mind.bears_out(self, held: Belief) -> Bool {
  @memories.get(held.deed) is some(reports)
    and not reports.is_empty()
    and if held.story.doer is some(doer) { @has_heard(held.deed, doer) }
}

pub type Minds = Map<PersonId, Mind>

pub spec fn has_chain(minds: Minds, person: PersonId, chain: Chain) -> Bool {
  minds.get(person) is some(mind) and mind.holds(chain)
}

// Whether each chain ends with the person who holds it.
pub spec fn chains_reach_holders(minds: Minds) -> Bool {
  every person: PersonId, chain: Chain {
    if has_chain(minds, person, chain) { chain.last().person == person }
  }
}

// Whether nobody has a story that they didn't have before.
pub spec fn nothing_learned(before: Minds, after: Minds) -> Bool {
  every person: PersonId, chain: Chain {
    if has_chain(after, person, chain) { has_chain(before, person, chain) }
  }
}

// What a telling was to the one who heard it.
pub type Novelty =
  // They knew nothing of this deed.
  | news
  // They knew of the deed, but not from this source.
  | new_source
  // They already had this source's story, so it confirms nothing.
  | same_source

// Nobody's word is quite as good as one's own eyes.
const best_hearsay: Percent = 95

pub fn Mind.new(temperament: Temperament) -> Mind { Mind { temperament } }

pub fn Mind.set_trust(edit self, person: PersonId, trust: Percent) { @trust[person] = trust }

pub fn Mind.trust_in(self, person: PersonId) -> Percent {
  @trust.get(person) else @temperament.trust
}

// How far this person would believe a report by itself. It's worked out afresh each time, so that
// losing trust in someone also discredits what they've already said.
pub fn Mind.weight_of(self, report: Report) -> Weight {
  claim result <= report.strength
  claim if report.chain.links.size > 1 {
    result <= weight.of_percent(@trust_in(report.chain.source()))
  }

  teller = report.chain.teller() else return report.strength

  // A good friend can't make a story worth more than its source's own word.
  limit = weight.of_percent(min(@trust_in(report.chain.source()), best_hearsay))
  min(report.strength * @trust_in(teller) / 100, limit)
}

pub fn Mind.report(self, deed: DeedId, source: PersonId) -> read Report? {
  (try @memories.get(deed)).get(source)
}

pub fn Mind.belief(self, deed: DeedId) -> Belief? {
  claim if result is some(held) { held.deed == deed and @bears_out(held) }
  claim if result is some(held) and @memories.get(deed) is some(reports) and reports.size == 1 {
    every _, only in reports { held.certainty == weight.to_percent(@weight_of(only)) }
  }

  voices = (try @memories.get(deed)).map((_, report) => Voice {
    story: report.chain.last().story,
    weight: @weight_of(report),
  })

  if voices.is_empty() { none } else { belief.weigh(deed, voices, @temperament.doubt) }
}

pub fn Mind.beliefs(self) -> List<Belief> {
  claim every held in result { @bears_out(held) }

  @memories.filter_map((deed, _) => @belief(deed)).sorted_by(held => Int(held.deed))
}

// Of two routes from one source, only the more convincing is kept.
pub fn Mind.learn(edit self, take report: Report) -> Novelty {
  spec heard = old report
  spec before = old self

  // **Nothing taken back.** No detail is lost or weakened, whichever route came first.
  claim @has_as_good_as(heard)
  claim if before.report(heard.chain.deed, heard.chain.source()) is some(earlier) {
    @has_as_good_as(earlier)
  }

  // **One voice.** A second route is worth the better of the two, and touches no other source.
  claim (result == :same_source)
    == (before.report(heard.chain.deed, heard.chain.source()) is not none)
  claim @report(heard.chain.deed, heard.chain.source()) is some(kept)
    and @weight_of(kept) == match before.report(heard.chain.deed, heard.chain.source()) {
      some(earlier) => max(@weight_of(earlier), @weight_of(heard))
      none => @weight_of(heard)
    }

  claim every other_deed: DeedId, other_source: PersonId {
    (other_deed == heard.chain.deed and other_source == heard.chain.source())
      or identical(@report(other_deed, other_source), before.report(other_deed, other_source))
  }

  claim every chain: Chain {
    if @holds(chain) { (old self).holds(chain) or chain == heard.chain }
  }

  (deed, source) = (report.chain.deed, report.chain.source())
  var novelty: Novelty = if @memories.has(deed) { :new_source } else { :news }
  if @report(deed, source) is some(held) {
    if not @prefers(report, held) { return :same_source }
    novelty = :same_source
  }

  @memories.get_or_insert(deed, Map()).put(source, report)
  novelty
}

fn Mind.prefers(self, report: Report, other: Report) -> Bool {
  (@weight_of(report), report.strength) > (@weight_of(other), other.strength)
}

// Lets one tick pass. What has faded away is forgotten completely, along with who told it.
pub fn Mind.fade(edit self) {
  for _, edit reports in @memories { fade_reports(edit reports, @temperament.memory) }
  @memories.retain((_, reports) => not reports.is_empty())
}

fn fade_reports(edit reports: Reports, memory: Ticks) {
  claim every source, report in reports {
    (old reports).get(source) is some(was) and was.chain == report.chain
  }

  for _, edit report in reports {
    report.strength = max(report.strength - fading(memory, report.chain.last().story.impact), 0)
  }

  reports.retain((_, report) => report.strength > 0)
}

// Each 25 points of impact make a story last as long again as a trifle does.
fn fading(memory: Ticks, impact: Impact) -> Weight {
  (weight.full * 25).ceil_div(25 + impact.abs()).ceil_div(memory)
}

pub fn Mind.start_lying(edit self, take chain: Chain) {
  claim every held: Chain {
    if @holds(held) { (old self).holds(held) or held == old chain }
  }

  deed = chain.deed
  @lies[deed] = Report { chain, strength: weight.full }
}

pub fn Mind.stop_lying(edit self, deed: DeedId) { _ = @lies.swap_remove(deed) }

pub fn Mind.note_told(edit self, deed: DeedId, source: PersonId, hearer: PersonId) {
  if edit @lies.get(deed) is some(lie) {
    lie.told.add(hearer)
    return
  }

  edit reports = @memories.get(deed) else panic("a teller knows the deed")
  edit report = reports.get(source) else panic("a teller holds the report")
  report.told.add(hearer)
}
