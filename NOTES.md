# Notes

## Open questions
- **May a change of blame cost a place that didn't come only with another name?** Yes, for now. The
  owner's exception to rule 8 is for a place or a target that came only with another name, and the
  owner also said that today's behavior stands. It goes further in two cases, so rule 8 covers them:
  - One source said "someone, at the mill", and more convincingly "Wren, at the mill". If the
    villager comes to blame Dov, the mill goes, since no weaker route replaces one that's ignored.
  - One source said "someone, at the mill", and another "Dov, at the well", which is ignored while
    Wren is blamed. If they come to blame Dov, or nobody, the well counts against the mill.

  The first needs only a mistaken witness, and the second needs a liar. The alternative is to ignore
  only the name in a version that blames someone else, and still count its place and target.
- **May a villager pass on a version that they think is partly wrong?** Yes, for now, if it's its
  source's most convincing route and they believe the deed and its doer. So someone who's sure of
  the mill may repeat a liar's "at the well", and someone who thinks it a crime may repeat that it
  was a good turn. The alternative is to repeat only what they believe in full, but then someone
  who's torn over the place couldn't say who did it either.
- **Should a clear sight be proof against gossip?** It isn't, for now. A memory has always begun to
  fade by the time that anything is heard, so enough sources outweigh it. With ordinary
  temperaments, five liars talk a witness to a theft round in the next tick. The alternative is that
  a witness believes their own eyes for as long as the sight by itself beats their doubt.

## Rules that must always hold
1. **Chain.** Nobody knows of a deed without an unbroken chain of tellers, who really met, back to a
   witness or a declared liar. Every chain that's shown is one that the story really travelled, with
   what was really said at each step.
2. **One voice.** Hearing one source's story by several routes never counts as independent
   confirmation. Neither the deed nor any detail is surer from that source than its best route alone
   makes it.
3. **Record.** Retelling never alters the record of what really happened.
4. **Earned reputation.** A villager's attitude to someone comes only from stories about them that
   this villager saw or heard.
5. **No framing.** Retelling never puts a new name in a story, or turns a good deed into a bad one.
6. **Refusals are harmless.** A call that's refused changes nothing.
7. **Replay.** The same seed and the same calls give the same village, even across a saved game.
8. **Nothing taken back.** Hearing a story again with a detail left out never makes a villager less
   sure of that detail, however many sources they have. The one exception is a telling that changes
   whom they blame. They ignore versions that name someone else, so they may then lose a place or a
   target that came with another name, or that a version they no longer ignore contradicts.
9. **Old saves.** A village that an earlier version saved still loads.

## Smaller rules
- The doer and the victim know of a deed only if the game lists them as witnesses.
- Honest gossip can lose a name, but never adds one. A wrong name comes only from a witness who the
  game says was mistaken, or from a declared liar.
- A declared liar is a source, even of a true story. So two liars who agree confirm each other.
- A grudge doesn't outlast the memory of its cause.
- The player is a person like any other, and the game numbers people and places itself. Nobody is
  removed: someone who dies or leaves just stops being in meetings.
- A person who's listed twice in one meeting, or as a witness of one deed, gets the call refused.
  One person may be at several meetings in a tick, and may then tell the same story at each.
- Nobody is accused to their face, or told what they did themselves. Nobody confesses to harm,
  unless the game declares that as their lie.
- A story never goes back to someone in its chain, even if they've forgotten it.
- A teller tells someone each route's version in one tick only, unless the teller has since got it
  by a better route, forgotten it and heard it again, or had the lie declared again.
- Someone who's torn over the doer passes on only versions that name nobody.
- A route other than its source's most convincing is passed on only if the teller believes every
  name and place in it.
- A route is dropped only if another from its source is at least as convincing and has all its names
  and places. It doesn't come back if trust changes later. A weaker route with a different name or
  place is kept, and stands if trust or fading makes it the more convincing.
- Of two routes with the same weight, the one that's stronger in memory is the more convincing, and
  after that, the one that was heard first.
- A hearer weighs their trust in the last teller and in the source, but not in those between.
- A story that isn't trusted is still remembered, and comes to be believed if trust rises. While a
  route has no weight at all, it isn't passed on.
- Once a villager accepts a doer, they ignore the details of versions that name someone else. The
  impact that they believe is the mean of the rest, by weight. If a source's best route for a detail
  or for the impact is ignored, no weaker route takes its place.
- Only the strongest rival counts against a name or a place.
- Nobody is surer of a detail than that the deed happened.
- The half by which a story may grow is rounded up, so an impact of 1 can become 2.
- A liar never forgets or believes their lie, but blurs and embellishes it like any other story.
  Stopping a lie doesn't take it back from those who heard it.
- A save that's written now can't be loaded by a version from before saves had a checksum.
- Percents are rounded to the nearest, and an attitude's score toward zero.
