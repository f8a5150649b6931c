# Notes

## Open questions about the spec
- **How much does a skip skip?** The spec doesn't say. Here it fills in the current page, as the
  button does in most games. `skip --all` answers for leaving the whole message.
- **Has the frame of the skip been played?** Here it hasn't: a skip at frame 12 takes the place of
  frame 12. So a skip at frame 0 owes all of the page's story events.
- **What about a word that's wider than the box?** Splitting it would make it jump lines, so the
  script is refused. The writer can mark a place to split it with `[wrap]`.
- **Is the player's name known when the script is compiled?** Usually not, so it's one cue with room
  for the longest name. `--name` spells one out, on the same lines and pages.

## Rules that must always hold
1. A word never jumps to the next line while it's being revealed.
2. Text never spills out of the box, whatever name the player chose.
3. Story events fire exactly once and in order, whether or not the player skips.
4. Skipping leaves the same portrait and color in effect as watching does.
5. Skipping drops pauses and sounds.
6. Every letter and tag that the writer wrote is played, once and in order.
