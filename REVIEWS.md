# Reviews

## 2027-01-09, at ae39c84
One small bug was found. There was no panic, lost data or refused save.

The cases below use the tickets' cast. Unless it says otherwise, everyone has trust 80, doubt 30, no
vagueness or embellishment, and a memory of 1,000,000. Wren and Cleo have chatter 0, and the rest
100. Wren steals from Edda at the mill, with impact −40.

### Bugs
1. **Of two sources with one weight, the less convincing is listed first, and gives the answer.**
   - **Input.** Ann sees the theft with clarity 96 and a hidden face. Hob sees it with clarity 100,
     and knows Wren. Cleo's trust in both is 100. Ann tells Cleo, and then Hob does, so each account
     is held to exactly 95%. Bram asks Cleo.
   - **The right answer.** Hob's account is first, so Bram hears that it was Wren, and scores Wren
     −30. README.md has `accounts` list the most convincing first, and the ticket has the answer
     come from it. By NOTES.md, of two routes with the same weight the one that's stronger in memory
     is the more convincing, and only after that the one heard first. Hob's is both clearer and
     fresher.
   - **What it did.** It listed Ann's first, on all of 100 seeds. Bram hears that someone stole, and
     scores Wren 0. If Hob tells Cleo before Ann does, the answer is right.
   - It's the same when two weights differ but show as one percent, and "of two accounts that show
     one weight" in tests/question.tests expects that. So it may be meant, but neither README.md nor
     NOTES.md gives that order.

### For the owner to decide
Each of these follows the rules as they're written, but could hurt a game. The worst come first.

1. **An eyewitness who's asked may not name the thief.** This is the open question in NOTES.md, and
   it departs from the ticket. Hob sees Wren do it, with clarity 70, and Ann tells him that someone
   did. He's 70% sure of Wren, but answers Cleo that someone stole, each time that she asks. If Ann
   asks, he says nothing. A player in his place has no chatter, and so can't report the name at all.
2. **A story that names nobody can turn a hero into a villain, and an answer can make one.** Ann and
   Hob see Wren do Edda a good turn, of +30. Finn lies that it was Dov, and −100. Finn, Ann and Hob
   tell Bram in that order, and he believes that it was Wren, and +30. Ann tells Cleo, who scores
   Wren +24. Cleo asks Bram, who answers from the lie that he ignores: someone did it, and −100. She
   now scores Wren −21, though nobody has said a bad word of Wren. Should a version whose doer is
   rejected still give the answer, and should a nameless one decide whether a deed was good?
3. **A confession can wipe out a true story,** as README.md's limit says. It happens even if the
   truth is told after `confess`. Ann sees a hooded thief, tells Cleo her lie about Dov, confesses,
   and then tells Cleo all she has. On 214 of 1,000 seeds Cleo is left 16% sure of the theft, and
   Ann won't tell her again unasked. It can also clear the guilty. If Ann tells Cleo that it was
   Wren, then lies only by making it −90, and confesses, Cleo's score for Wren ends at 0.
4. **A cleared name can be blamed again with nothing more said,** as the denial fades. Both cases
   have a memory of 200.
   - Four liars tell Greta that it was Dov, and she truthfully vouches for him. Three ticks later
     she blames him again, and she goes on to tell Cleo that he did it.
   - Finn tells Cleo that it was Dov, and −100. She hears his confession through Bram, and scores
     Dov 0. After 100 quiet ticks she scores him −32.
5. **A nameless answer uses up the name.** Bram is torn between Ann's Wren and Hob's Dov, and so
   answers Cleo that someone stole. Once he stops trusting Hob he's 80% sure of Wren, but never
   tells her so unasked, since Ann's account counts as told.
6. **Trusting a confessed liar less can make the lie count for more.** Cleo has Finn's lie and his
   confession, and is 16% sure of Dov. With her trust in Finn cut to 50, she's 25% sure.

### What was tried
All of it went through the Rust crate, from callers that aren't committed.

- **Random games.** 10,000 had lies, denials and changes of trust, and half had extreme
  temperaments. About 460,000 questions were checked against README.md's rules, taking the order of
  `accounts` as given. Each link of each chain was matched to a reported telling, and every tick was
  played again from a save.
- **Earlier versions.** 5,000 saves from four of them all load with the same accounts. 1,000 games
  without denials, and 1,000 with them but without questions, play just as they did before.
- **Bad input.** Numbers out of range and unknown deeds are refused, and change nothing. So is a
  save with any one byte changed, cut short at either end, or doubled. Damaged saves from before the
  checksum that still load didn't close the village.
- **Size.** A meeting of 800 witnesses takes under half a second a tick. A chain of 3,000 tellers
  loads in 3 seconds, and README.md's timings hold. Also tried were one question 1,000 times in a
  tick, a 3 MB action with NULs, a small stack, four threads reading at once, and the sample game on
  2,001 seeds.
- **What's called proved.** In a scratch copy, five slips left all 257 claims proved, though the
  tests caught each: a denial that's heard twice becomes the hearer's at full strength, a deed is
  believed whatever the doubt, `denials` shows the wrong weight, a lie ends once it's told, and
  every believed impact is 100 or −100.
