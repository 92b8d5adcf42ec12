// Works out what someone says when they're asked about a deed.

import ./chain { Link }
import ./gossip { Meeting, may_hear, may_say, most_convincing }
import ./mind { Mind, Report }
import ./story { DeedId, PersonId, Story }
import ./weight

// Has someone answer a question, if they can, and returns the report that each hearer gets.
pub fn answer(
  speaker: PersonId,
  mind: Mind,
  deed: DeedId,
  meeting: Meeting,
  tick: Int,
) -> List<Report> {
  Reply { account, story } = reply(speaker, mind, deed) else return []
  if not may_say(speaker, mind, deed, story, meeting) { return [] }

  // As in any telling, the speaker's other sources add nothing to its strength.
  strength = mind.weight_of(account)
  var heard = List<Report>()
  for person in meeting.people {
    if may_hear(person, account.chain, story) {
      heard.push(Report { chain: account.chain.extended(Link { person, tick, story }), strength })
    }
  }

  heard
}

// What someone would say, whoever was there, and the account or the lie whose chain it takes.
data Reply { account: read Report, story: Story }

// Lies aside, people only answer what they believe, and they don't own up.
fn reply(speaker: PersonId, mind: Mind, deed: DeedId) -> Reply? {
  if mind.lies.get(deed) is some(lie) {
    return Reply { account: lie, story: lie.chain.last().story }
  }

  held = try mind.belief(deed)
  account = try first_account(mind, deed)

  // A detail that they have from another route stays out, even though they believe it. By this
  // chain, it would be put in the mouth of a source who never said it, and could count twice.
  story = account.chain.last().story.narrowed_to(held.story)
  if not held.is_believed or mind.weight_of(account) == 0 or story.accuses(speaker) { return none }
  Reply { account, story }
}

// The route that `Village.accounts` lists first. Sources are compared by the percent that's shown
// there, and in a tie it's the one that was heard first.
fn first_account(mind: Mind, deed: DeedId) -> read Report? {
  var first: read Report? = none, highest = -1
  for _, routes in try mind.memories.get(deed) {
    report = routes.at(most_convincing(mind, routes))
    percent = weight.to_percent(mind.weight_of(report))
    if percent > highest { (first, highest) = (report, percent) }
  }

  first
}
