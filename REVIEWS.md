# Reviews

## 2027-01-09, at ae39c84
One small bug was found. There was no panic, lost data or refused save.

The cases below use the tickets' cast. Unless it says otherwise, everyone has trust 80, doubt 30, no
vagueness or embellishment, and a memory of 1,000,000. Wren and Cleo have chatter 0, and the rest
100. Wren steals from Edda at the mill, with impact −40.

### Bugs
1. **Of two sources with one weight, the less convincing is listed first, and gives the answer.**
   - **Input.** Ann sees the theft with clarity 96 and a hidden face. Hob sees it with clarity 100,
     and knows Wren. Cleo's trust in both is 100. Ann tells Cleo, and then Hob does, so each account
     is held to exactly 95%. Bram asks Cleo.
   - **The right answer.** Hob's account is first, so Bram hears that it was Wren, and scores Wren
     −30. README.md has `accounts` list the most convincing first, and the ticket has the answer
     come from it. By NOTES.md, of two routes with the same weight the one that's stronger in memory
     is the more convincing, and only after that the one heard first. Hob's is both clearer and
     fresher.
   - **What it did.** It listed Ann's first, on all of 100 seeds. Bram hears that someone stole, and
     scores Wren 0. If Hob tells Cleo before Ann does, the answer is right.
   - It's the same when two weights differ but show as one percent, and "of two accounts that show
     one weight" in tests/question.tests expects that. So it may be meant, but neither README.md nor
     NOTES.md gives that order.

### For the owner to decide
Each of these follows the rules as they're written, but could hurt a game. The worst come first.

1. **An eyewitness who's asked may not name the thief.** This is the open question in NOTES.md, and
   it departs from the ticket. Hob sees Wren do it, with clarity 70, and Ann tells him that someone
   did. He's 70% sure of Wren, but answers Cleo that someone stole, each time that she asks. If Ann
   asks, he says nothing. A player in his place has no chatter, and so can't report the name at all.
2. **A story that names nobody can turn a hero into a villain, and an answer can make one.** Ann and
   Hob see Wren do Edda a good turn, of +30. Finn lies that it was Dov, and −100. Finn, Ann and Hob
   tell Bram in that order, and he believes that it was Wren, and +30. Ann tells Cleo, who scores
   Wren +24. Cleo asks Bram, who answers from the lie that he ignores: someone did it, and −100. She
   now scores Wren −21, though nobody has said a bad word of Wren. Should a version whose doer is
   rejected still give the answer, and should a nameless one decide whether a deed was good?
3. **A confession can wipe out a true story,** as README.md's limit says. It happens even if the
   truth is told after `confess`. Ann sees a hooded thief, tells Cleo her lie about Dov, confesses,
   and then tells Cleo all she has. On 214 of 1,000 seeds Cleo is left 16% sure of the theft, and
   Ann won't tell her again unasked. It can also clear the guilty. If Ann tells Cleo that it was
   Wren, then lies only by making it −90, and confesses, Cleo's score for Wren ends at 0.
4. **A cleared name can be blamed again with nothing more said,** as the denial fades. Both cases
   have a memory of 200.
   - Four liars tell Greta that it was Dov, and she truthfully vouches for him. Three ticks later
     she blames him again, and she goes on to tell Cleo that he did it.
   - Finn tells Cleo that it was Dov, and −100. She hears his confession through Bram, and scores
     Dov 0. After 100 quiet ticks she scores him −32.
5. **A nameless answer uses up the name.** Bram is torn between Ann's Wren and Hob's Dov, and so
   answers Cleo that someone stole. Once he stops trusting Hob he's 80% sure of Wren, but never
   tells her so unasked, since Ann's account counts as told.
6. **Trusting a confessed liar less can make the lie count for more.** Cleo has Finn's lie and his
   confession, and is 16% sure of Dov. With her trust in Finn cut to 50, she's 25% sure.

### What was tried
All of it went through the Rust crate, from callers that aren't committed.

- **Random games.** 10,000 had lies, denials and changes of trust, and half had extreme
  temperaments. About 460,000 questions were checked against README.md's rules, taking the order of
  `accounts` as given. Each link of each chain was matched to a reported telling, and every tick was
  played again from a save.
- **Earlier versions.** 5,000 saves from four of them all load with the same accounts. 1,000 games
  without denials, and 1,000 with them but without questions, play just as they did before.
- **Bad input.** Numbers out of range and unknown deeds are refused, and change nothing. So is a
  save with any one byte changed, cut short at either end, or doubled. Damaged saves from before the
  checksum that still load didn't close the village.
- **Size.** A meeting of 800 witnesses takes under half a second a tick. A chain of 3,000 tellers
  loads in 3 seconds, and README.md's timings hold. Also tried were one question 1,000 times in a
  tick, a 3 MB action with NULs, a small stack, four threads reading at once, and the sample game on
  2,001 seeds.
- **What's called proved.** In a scratch copy, five slips left all 257 claims proved, though the
  tests caught each: a denial that's heard twice becomes the hearer's at full strength, a deed is
  believed whatever the doubt, `denials` shows the wrong weight, a lie ends once it's told, and
  every believed impact is 100 or −100.

## 2027-01-09, a second review, at 7c00062
This one looked where the first didn't: whole villages over time, several liars, short memories, and
the sample game's words. It found one bug in the library and a small one in the sample game. There
was no panic, lost data or refused save.

The cases use the cast above. An *ordinary village* is 40 people with the default temperament, who
meet in random threes in every tick. Its figures are for 100 seeds.

### Bugs
1. **A liar comes to believe their own lie, once a second liar tells it.**
   - **Input.** Finn invents an assault by Wren, with impact −60. Hob is declared to tell the very
     same story, and tells Finn. Then Finn confesses, and Cleo asks him about it.
   - **The right answer.** Finn doesn't believe an assault that he made up, so he scores Wren 0 and
     says nothing to Cleo. NOTES.md says that a liar never believes their lie, and `declare_lie`
     that they don't come to believe it.
   - **What it did.** Finn is 80% sure of it, and scores Wren −48. After confessing, he answers with
     the story that he invented, by the chain Hob, Finn, Cleo, and she scores Wren −38. His
     confession, when he tells her that too, leaves her at −38.
   - It needs no staging. In an ordinary village with those two liars, Finn had turned against Wren
     by tick 48 on every seed, and on every seed he accused Wren again after confessing.
   - The rule may only mean that a liar's own telling doesn't sway them. If so, NOTES.md and
     `declare_lie` need to say that, since a game that bribes two people will meet this.
2. **The sample game says "hasn't heard yet" of someone who has heard, and forgotten.**
   - **Input.** Run it with seed 4.
   - **The right answer.** Hob isn't shown as yet to hear. The game has just printed both denials
     being told to him, and `Hob to Bram: "Finn lied about it."`
   - **What it did.** The table at dusk says `Hob   neutral    0  hasn't heard yet`. There are 68
     such rows in seeds 1 to 200. The library's answer is right, and only the words are wrong.

### For the owner to decide
Each of these follows the rules as they're written, but could hurt a game. The worst come first.

1. **One public event can silence all lesser news, until that news is forgotten.** Each witness's
   story is told separately to each hearer, even to those who saw it themselves. In an ordinary
   village, some people see a fire, and 24 ticks later Ann alone sees Wren's theft:

   | Who saw the fire | Its impact | Blame Wren 48 ticks later | Ever blame Wren |
   |-|-:|-:|-:|
   | There was none | | 40 | 40 |
   | 1 villager | −60 | 40 | 40 |
   | 10 | −60 | 6 | 24 |
   | All 40 | −60 | 2 | 2 |
   | All 40 | −100 | 1 | 1 |

   The counts are means, and include Ann. When all 40 saw the fire of −60, it was over 99.9% of all
   that was told in the next 200 ticks, and on 61 seeds the theft wasn't mentioned once. A good deed
   of +60 does the same. So a player who saves the village in front of everyone can then steal in
   plain sight. Should a deed stay as interesting to someone who's already sure of it?
2. **The player can lie, but can never take it back or clear a friend.** With the chatter of 0 that
   the docs advise, the player only speaks when asked, and a denial is never an answer. Wren sees
   the theft, is declared to lie that it was Dov, and is asked by Bram, who scores Dov −32. `confess`
   and `vouch` for Wren are both accepted. After 100 more questions and 100 more meetings, Bram has
   no denial, and still scores Dov −32. No call changes a person's chatter.
3. **A thief can be talked out of their own deed.** NOTES.md lets a witness be talked round, and the
   doer is no exception. Wren has a memory of 200, and is the theft's clear witness. After 24 ticks,
   three liars say that it was Dov. Wren is then 85% sure of Dov, and scores him −34.
4. **Hearing a story again can make someone forget it sooner.** Cleo has a memory of 200, and trusts
   Bram 50 and Hob 100. Hob trusts Ann 41. Ann tells both, and Bram tells Cleo, who is 40% sure. She
   blames Wren for 95 ticks, and remembers for 413. If Hob tells her too, his 41% replaces Bram's
   route, though it's fainter in memory. She then blames Wren for 53 ticks, and remembers for 213.
5. **Where trust is 100, a rumor outlives everyone's memory.** A story doesn't fade in the tick that
   it's told, so the longest chain is the most convincing. Among 1,000 otherwise ordinary villagers
   with a memory of 10, Ann's own sight lasts 26 ticks. Wren was still blamed at tick 240, and
   chains reached 268 people. With 200 villagers and a memory of 200, a chain ran through all of
   them, while at trust 99 none passed 7.

### What was tried
All of it went through the released Rust crate, from callers that aren't committed.

- **Denials in a tick,** which README.md says are only tested. 20,000 random games had memories from
  1 to 200, and told 1.6 million denials. Each tick was compared with a silent one from the same
  save. No denial backfired, outlived its deed or went to someone who knew nothing. Nobody lost a
  name to a nameless story, or was accused to their face.
- **Clearing a name.** In an ordinary village, a confession after six ticks of lying took those who
  blamed Wren from 28 to about 1, within 48 ticks.
- **Size and time.** 200,000 people, 200,000 lies by one liar, 300 vouchers at one meeting and a
  save of 4.7 GB all work. Ticks are quick again once a great deal is forgotten. A game of 200,000
  ticks, with refused calls and loads on other threads, kept its speed and stayed under 20 MB.
- **Odd input.** The largest and smallest ids and seeds work, as does the largest memory. A file of
  zeros is refused, and so is a save with any length of its start or end zeroed.
- **Builds.** `stet build` and `stet release` play 1,000 games alike, and README.md's example prints
  what it says.
