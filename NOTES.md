# Notes

## Open questions
- Should a word that's read with the chart open count toward the reported pace? The spec doesn't say. It does count, and the report says for how many words the chart was open.
- Should anything be kept from one session to the next? The spec speaks only of a session, so nothing is saved.

## Rules that must always hold
1. Every pose is the standard one, as I'd see it facing the signaler. It's never mirrored, in the figure or on the chart.
2. I see every letter of a word, and a doubled letter looks like two, however fast the signaler goes.
3. The pace I'm told I can sustain rests on several words that I read perfectly at that pace or faster. One lucky word can't earn it.
4. However long I take to type, it never counts against me.
5. A mistake never makes the signaler faster, and a clean reading never makes the signaler slower.
6. I'm only blamed for letters that I got wrong, and those are the ones that come up more often.
7. If I start with a few letters, I'm sent only those.
