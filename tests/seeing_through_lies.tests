// What someone who has lied about a deed makes of the stories of it that they hear.

import /src/story { Story }
import /village { Village }
import ./helpers {
  accounts_of, after_theft, ann, ask, belief_of, blame, bram, certainty, cleo, deed, dov, edda,
  finn, framing, hob, quiet_village, score, silence, steady, tell, theft, wren,
}

const assault = Story { doer: wren, target: edda, place: none, impact: -60 }

// Finn and Hob have told each other and Bram of an assault that Finn invented, and Finn has
// confessed. It's in format 4, when liars could still be fooled. Never write it again.
const fooled_liars: [u8] = embed "format-4-fooled-liars.save"

test "a liar doesn't believe their own tale from an accomplice, even after confessing" {
  var village = quiet_village(each(0..5))
  _ = village.invent_deed(finn, "assault", assault)
  village.declare_lie(hob, deed, assault)
  _ = tell(edit village, hob, finn)
  expect not belief_of(village, finn, deed).is_believed and score(village, finn, wren) == 0

  village.confess(finn, deed)
  village = Village.load(village.save())
  expect ask(edit village, cleo, finn) == silence and score(village, finn, wren) == 0
}

test "a liar believes a witness over an accomplice, and still tells the lie at full weight" {
  var village = after_theft(each(0..5))
  for liar in [finn, hob] { village.declare_lie(liar, deed, framing) }
  _ = tell(edit village, hob, finn)
  expect score(village, finn, dov) == 0

  _ = tell(edit village, ann, finn)
  expect blame(village, finn) == (wren, 80)
  expect score(village, finn, wren) == -32 and score(village, finn, dov) == 0

  for liar in [finn, hob] { _ = tell(edit village, liar, cleo) }
  expect blame(village, cleo) == (dov, 96)

  village.stop_lying(finn, deed)
  expect score(village, finn, wren) == -32 and score(village, finn, dov) == 0
}

test "a new liar sees through a rival's lie that they'd already heard, but only of that deed" {
  var village = after_theft(each(0..5))
  village.declare_lie(hob, deed, framing)
  tale = village.invent_deed(hob, "assault", assault)
  _ = tell(edit village, hob, finn)
  expect blame(village, finn) == (dov, 80)

  village.declare_lie(finn, deed, Story { ..theft, doer: bram })
  expect accounts_of(village, finn) == [(0, [hob, finn])] and blame(village, finn) is none
  expect belief_of(village, finn, tale).certainty == 80
}

test "liars who were fooled in an old save aren't once it's loaded" {
  village = Village.load(fooled_liars)
  expect accounts_of(village, finn) == [(0, [hob, finn])] and score(village, finn, wren) == 0
  expect accounts_of(village, hob) == [(0, [finn, hob])] and score(village, hob, wren) == 0
  expect certainty(village, bram) == 96 and score(village, bram, wren) == -57
}
