# Notes

## Open questions
SPEC.md is a short brief. These are the choices that its owner is likeliest to want changed.

- **Do the doer and the victim know of a deed?** Only if the game lists them as witnesses, since a
  victim may be asleep.
- **Can honest gossip blame the wrong person?** It can lose a name, but never adds one. A wrong name
  comes only from a witness who the game says was mistaken, or from a declared liar.
- **Does a grudge outlast the memory of its cause?** No. An attitude comes only from what the
  villager believes now.

## Rules that must always hold
1. **Chain.** Nobody knows of a deed without an unbroken chain of tellers, who really met, back to a
   witness or a declared liar.
2. **One voice.** Hearing one source's story by several routes never counts as independent
   confirmation.
3. **Record.** Retelling never alters the record of what really happened.
4. **Earned reputation.** A villager's attitude to someone comes only from stories about them that
   this villager saw or heard.
5. **No framing.** Retelling never puts a new name in a story, or turns a good deed into a bad one.
6. **Refusals are harmless.** A call that's refused changes nothing.
7. **Replay.** The same seed and the same calls give the same village, even across a saved game.
