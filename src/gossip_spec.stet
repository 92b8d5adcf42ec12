// The terms in which a tick's claims are made. None of this runs.

import ./chain { Chain }
import ./denial { Denial }
import ./meeting { DenialTelling, Meeting, Telling }
import ./mind { Mind }
import ./minds { Minds, has_chain, has_denial }
import ./route { Route }
import ./story { PersonId }
import ./trail { Trail }
import ./weight { Weight }

// Whether the chain is one that a teller holds, with one more link for a person who was with them
// at one of these meetings, and who got a fair retelling of the teller's version.
pub spec fn is_passed_on(chain: Chain, minds: Minds, meetings: [Meeting], tick: Int) -> Bool {
  told = chain.as_told()
  chain.links.size >= 2
    and has_chain(minds, told.last().person, told)
    and not told.passed_through(chain.last().person)
    and meetings.any(
      meeting => meeting.people.has(told.last().person) and meeting.people.has(chain.last().person)
    )
    and chain.last().tick == tick
    and chain.last().story.is_retelling_of(told.last().story)
}

// The same, of one teller at one meeting.
pub spec fn is_retold(chain: Chain, teller: Mind, meeting: Meeting, tick: Int) -> Bool {
  told = chain.as_told()
  chain.links.size >= 2
    and teller.holds(told)
    and not told.passed_through(chain.last().person)
    and meeting.people.has(chain.last().person)
    and chain.last().tick == tick
    and chain.last().story.is_retelling_of(told.last().story)
}

// Whether the teller has this chain to tell, and by itself it's worth that much to them.
pub spec fn is_worth(teller: Mind, told: Chain, test: pure fn(Weight) -> Bool) -> Bool {
  if teller.lies.get(told.deed) is some(lie) {
    lie.chain == told and test(teller.weight_of(lie))
  } else {
    teller.has_route(
      told.deed,
      told.source(),
      held => held.chain == told and test(teller.weight_of(held)),
    )
  }
}

// Whether its strength is just what its teller's one route was worth to them.
pub spec fn is_fairly_handed(route: Route, minds: Minds) -> Bool {
  told = route.chain.as_told()
  minds.get(told.last().person) is some(teller)
    and is_worth(teller, told, worth => worth == route.strength)
}

// Whether it's no stronger than that.
pub spec fn is_within_worth(route: Route, minds: Minds) -> Bool {
  told = route.chain.as_told()
  minds.get(told.last().person) is some(teller)
    and is_worth(teller, told, worth => worth >= route.strength)
}

// Whether the chain is the teller's declared lie, or else they give it some weight, believe that
// the deed happened, and blame anyone whom it names.
pub spec fn stands_by(teller: Mind, told: Chain) -> Bool {
  teller.lies.has(told.deed)
    or (is_worth(teller, told, worth => worth > 0)
      and teller.belief(told.deed) returns _
      and teller.belief(told.deed) is some(held)
      and held.is_believed
      and if told.last().story.doer is some(named) { held.story.doer == named })
}

// Whether the teller holds the route, stands by it, and would hand it on at its own weight.
pub spec fn is_tellable(mind: Mind, route: Route) -> Bool {
  mind.holds(route.chain)
    and stands_by(mind, route.chain)
    and is_worth(mind, route.chain, worth => worth == mind.weight_of(route))
}

// Whether the chain ends with the teller's lie just as it was declared. Or if they have none,
// whether they believe the deed, give the route some weight, keep its impact, name just whom they
// blame, and give its target and its place just if they believe them.
pub spec fn is_straight(teller: Mind, chain: Chain) -> Bool {
  (known, said) = (chain.as_told().last().story, chain.last().story)
  if teller.lies.get(chain.deed) is some(lie) {
    said == lie.chain.last().story
  } else {
    is_worth(teller, chain.as_told(), worth => worth > 0)
      and teller.belief(chain.deed) returns _
      and teller.belief(chain.deed) is some(held)
      and held.is_believed
      and said.impact == known.impact
      and said.doer == held.story.doer
      and (said.target is none or said.target == held.story.target)
      and (said.place is none or said.place == held.story.place)
      and (if known.target == held.story.target { said.target == known.target })
      and (if known.place == held.story.place { said.place == known.place })
  }
}

// Whether, at a meeting with its hearer, its teller was either asked about this very deed and gave
// a straight answer, or wasn't asked and stands by the route.
pub spec fn is_meant(chain: Chain, minds: Minds, meetings: [Meeting]) -> Bool {
  speaker = chain.as_told().last().person
  minds.get(speaker) is some(teller)
    and meetings.any(
      meeting => meeting.people.has(speaker)
        and meeting.people.has(chain.last().person)
        and if meeting.question is some(question) and question.asked == speaker {
          chain.deed == question.deed and is_straight(teller, chain)
        } else {
          stands_by(teller, chain.as_told())
        }
    )
}

// Whether the telling is of a route that its teller had, they meant what they said, and its hearer
// now has that route or one as good.
pub spec fn was_heard(
  telling: Telling,
  before: Minds,
  after: Minds,
  meetings: [Meeting],
  tick: Int,
) -> Bool {
  any route: Route {
    telling.gave(route.chain)
      and is_passed_on(route.chain, before, meetings, tick)
      and is_fairly_handed(route, before)
      and is_meant(route.chain, before, meetings)
      and has_taken_in(after, route)
  }
}

pub spec fn has_taken_in(minds: Minds, route: Route) -> Bool {
  minds.get(route.chain.last().person) is some(hearer) and hearer.has_as_good_as(route)
}

// Whether everyone has each route that they had, less one tick's fading, or else one as good.
pub spec fn only_fades(before: Minds, after: Minds) -> Bool {
  every person: PersonId, route: Route {
    if before.get(person) is some(earlier)
        and earlier.recalls(route)
        and earlier.a_tick_later(route) is some(left) {
      after.get(person) is some(later) and later.has_as_good_as(left)
    }
  }
}

// Whether the two were together at one of these meetings at which the teller wasn't asked anything.
spec fn met_unasked(teller: PersonId, hearer: PersonId, meetings: [Meeting]) -> Bool {
  meetings.any(
    meeting => meeting.people.has(teller)
      and meeting.people.has(hearer)
      and meeting.question?.asked != teller
  )
}

pub spec fn was_unasked(telling: DenialTelling, meetings: [Meeting]) -> Bool {
  met_unasked(telling.teller, telling.hearer, meetings)
}

// Whether the denial is one that a teller holds, with one more link for a person who remembers the
// deed and was with them at one of these meetings, where the teller wasn't asked anything.
pub spec fn is_relayed(denial: Denial, minds: Minds, meetings: [Meeting], tick: Int) -> Bool {
  (told, hearer) = (denial.as_told(), denial.last().person)
  denial.chain.size >= 2
    and has_denial(minds, told.last().person, told)
    and not told.passed_through(hearer)
    and met_unasked(told.last().person, hearer, meetings)
    and denial.last().tick == tick
    and minds.get(hearer) is some(mind)
    and mind.remembers(denial.deed)
}
