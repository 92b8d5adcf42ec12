# Notes

## Open questions
SPEC.md is a short brief. These are the choices that its owner is likeliest to want changed.

- **Do the doer and the victim know of a deed?** Only if the game lists them as witnesses, since a
  victim may be asleep.
- **Can honest gossip blame the wrong person?** It can lose a name, but never adds one. A wrong name
  comes only from a witness who the game says was mistaken, or from a declared liar.
- **Is a liar who repeats a true story a second source?** Yes. A declared liar claims to have seen
  it, and hearers can't tell. So two liars who agree confirm each other.
- **Does a grudge outlast the memory of its cause?** No. An attitude comes only from what the
  villager believes now.

## Rules that must always hold
1. **Chain.** Nobody knows of a deed without an unbroken chain of tellers, who really met, back to a
   witness or a declared liar.
2. **One voice.** Hearing one source's story by several routes never counts as independent
   confirmation.
3. **Record.** Retelling never alters the record of what really happened.
4. **Earned reputation.** A villager's attitude to someone comes only from stories about them that
   this villager saw or heard.
5. **No framing.** Retelling never puts a new name in a story, or turns a good deed into a bad one.
6. **Refusals are harmless.** A call that's refused changes nothing.
7. **Replay.** The same seed and the same calls give the same village, even across a saved game.

## Smaller rules
- The player is a person like any other, and the game numbers people and places itself. Nobody is
  removed: someone who dies or leaves just stops being in meetings.
- A person who's listed twice in one meeting, or as a witness of one deed, gets the call refused.
  One person may be at several meetings in a tick, and may then tell the same story at each.
- Nobody is accused to their face, or told what they did themselves. Nobody confesses to harm,
  unless the game declares that as their lie.
- A story never goes back to someone in its chain, even if they've forgotten it.
- A teller doesn't tell someone the same story in a later tick, unless the teller has since got it
  by a better route, forgotten it and heard it again, or had the lie declared again.
- Someone who's torn over the doer passes on only versions that name nobody.
- A weaker route is dropped whole, even if it had a detail that the better one lacks, and it doesn't
  come back if trust changes later.
- A hearer weighs their trust in the last teller and in the source, but not in those between.
- A story that isn't trusted is still remembered, and comes to be believed if trust rises.
- Once a villager accepts a doer, they ignore the details of versions that name someone else. The
  impact that they believe is the mean of the rest, by weight.
- A witness who's fully certain can't be talked round, until their memory begins to fade.
- A liar never forgets or believes their lie, but blurs and embellishes it like any other story.
  Stopping a lie doesn't take it back from those who heard it.
- Percents are rounded to the nearest, and an attitude's score toward zero.
