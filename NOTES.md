# Notes

## Open questions
There are none.

## Rules that must always hold
1. **Chain.** Nobody knows of a deed without an unbroken chain of tellers, who really met, back to a
   witness or a declared liar. Every chain that's shown is one that the story really travelled, with
   what was really said at each step.
2. **One voice.** Hearing one source's story by several routes never counts as independent
   confirmation. Neither the deed nor any detail is surer from that source than its best route alone
   makes it.
3. **Record.** Retelling never alters the record of what really happened.
4. **Earned reputation.** A villager's attitude to someone comes only from stories about them that
   this villager saw or heard.
5. **No framing.** Retelling never puts a new name in a story, or turns a good deed into a bad one.
   A wrong name comes only from a witness who the game says was mistaken, or from a declared liar.
6. **Refusals are harmless.** A call that's refused changes nothing.
7. **Replay.** The same seed and the same calls give the same village, even across a saved game.
   Another version of the library may play them differently.
8. **Nothing taken back.** Hearing a story again with a detail left out never makes a villager less
   sure of that detail, however many sources they have. The one exception is a telling that changes
   whom they blame. They ignore versions that name someone else, so they may then lose a place or a
   target that came with another name, or that a version they no longer ignore contradicts.
9. **Old saves.** A village that an earlier version saved still loads.
10. **Word of mouth.** A denial sways nobody without an unbroken chain of real meetings back to
    whoever gave it, and by itself gives nobody a belief in a deed.
11. **One denial.** One source's denial counts once, however many routes bring it, and never alters
    the record of what happened.
12. **No backfire.** Hearing an alibi never makes anyone surer that its subject did it, or changes
    how sure they are that it happened. Hearing a confession never makes anyone surer that it
    happened.
13. **Straight answers.** Someone who's asked speaks of no other deed in that turn, and gives no
    name or place that they don't believe, unless it's their declared lie. Lies aside, if they blame
    somebody, they name them or say nothing.
14. **Lies erase nothing.** Hearing a lie never makes anyone lose an account that began with a
    witness.
15. **Liars aren't fooled.** For someone who has ever been declared to lie about a deed, no story of
    it that began as anyone's lie has any weight, even in an old save.
16. **One chance.** A deed that's believed is no likelier to be told for having more accounts, only
    for having a more interesting one. Every account that can be told still gets told in time.

## Smaller rules
README.md has the main rules, and says what a source, a chain, a route and an account are.

### People and calls
- The player is a person like any other, and the game numbers people and places itself. Nobody is
  removed: someone who dies or leaves just stops being in meetings.
- The doer and the victim know of a deed only if the game lists them as witnesses.
- Nobody may be listed twice in one meeting, or as a witness of one deed. One person may be at
  several meetings in a tick, and may tell the same story at each. A question holds only for its own
  meeting.
- Percents are rounded to the nearest, and an attitude's score toward zero. The half by which a
  story may grow is rounded up, so an impact of 1 can become 2.
- A save can't be loaded by a version of the library that's older than its format.

### What's told, and to whom
- Nobody is accused to their face, or told what they did themselves. Nobody owns up to harm, unless
  the game declares that as their lie. For an answer, these and a false alibi go by what's said, so
  someone who blames nobody may answer from an account that names the doer.
- Everyone at the meeting may hear an answer, since the game doesn't say who asked. Passing over one
  of them doesn't stop the rest from hearing it.
- A story or a denial never goes back to someone in its chain, even if they've forgotten it.
- A teller tells someone each route of a story or a denial in one tick only, and an answer that left
  some of it out counts. They tell it again only if they're asked, or have since got it by a better
  route, forgotten it and heard it again, or had the lie declared or the denial given again.
- An account's interest is its weight times 10 more than the size of its impact. Each deed, lie and
  denial draws a number up to its interest, and the highest is told. If a deed wins, its accounts
  that can be told there draw in the same way.
- Unasked, a villager passes on only versions that name whom they blame, or nobody. They may think a
  source's most convincing route wrong in its other details and still pass it on, but they have to
  believe every name and place in any other route.
- A route with no weight at all is never passed on, even as an answer.
- A denial's weight has to beat its teller's doubt as a whole percent.

### What's kept
- A story's route is dropped only if another from its source is at least as convincing and has all
  its names and places. So a weaker route with a different name or place is kept, and stands if it
  becomes the more convincing. Of a denial, only the best route is kept. A dropped route never comes
  back, even if trust changes or a confession fades.
- Of two routes of a story or a denial that have the same weight, the one that's stronger in memory
  is the more convincing, and after that, the one that was heard first.
- Someone who's told a denial in the very tick that their last story of the deed fades keeps it only
  if they hear another story of the deed in that tick. The tick reports it either way.

### What's believed
- Once a villager accepts a doer, they ignore the details of versions that name someone else. The
  impact that they believe is the mean of the rest, by weight. If a source's best route for a detail
  or for the impact is ignored, no weaker route takes its place.
- Only the strongest rival counts against a name or a place.
- Nobody is surer of a detail than that the deed happened.
- A name that's cleared may still be the `suspect`, at 0%.
- A holder takes a confession's share off a lie even if its teller had taken a share off too.
- A grudge doesn't outlast the memory of its cause.

### Liars and vouchers
- A declared liar is a source, even of a true story. So two liars who agree confirm each other.
- A liar never forgets their lie, but blurs and embellishes it like any other story, unless they're
  asked. Stopping a lie doesn't take it back from those who heard it, and a liar who has stopped may
  still confess.
- A liar's own lie isn't a story that they remember, so it doesn't let them vouch or hear a denial.
  The lies that they hear do, since they remember those as accounts at 0%.
- Someone with both a lie and a denial of one deed may tell both. So a liar may pass on an alibi for
  the person whom they accuse, and one who lies again after confessing may still tell the
  confession, and tells the lie at full weight. But a false alibi silences its voucher's own lie if
  that names the same doer.
- A false alibi doesn't make its voucher a declared liar, and can't be confessed to. Liars and other
  false vouchers count it as anyone would. Its voucher may still tell a story that has its subject
  as the target.
- A confession is about its liar. It has a witness's origin, and so has an alibi for an invented
  deed.
