# Notes

## Open questions
- Should the signaler ease off by itself when word after word is held up? It doesn't, since such a word changes no pace, whether it's read or missed. So a scout who reaches a pace that their connection can't bear stays there until they start a new session.

## Rules that must always hold
1. Every pose is the standard one, as I'd see it facing the signaler. It's never mirrored, in the figure or on the chart.
2. I see every letter of a word, and a doubled letter looks like two, however fast the signaler goes, and on an uneven connection too.
3. The pace I'm told I can sustain rests on several words that I read perfectly at that pace or faster. One lucky word can't earn it.
4. However long I take to type, it never counts against me.
5. A mistake never makes the signaler faster, and a clean reading never makes the signaler slower.
6. I'm only blamed for letters that I got wrong, and those are the ones that come up more often.
7. If I start with a few letters, I'm sent only those.
8. A word that the terminal alone held up is never held against me, and never earns me a pace.
9. If a window can send me a word, it can show me my mistake, in the standard poses and never mirrored.

## Other rules
- Until the first mistake, each clean word raises the pace one step. After a mistake, the next two steps take three clean words each, and then each clean word is a step again.
- A mistake lowers the pace one step. A word that's more than half wrong, straight after another mistake, lowers it two.
- A word that's read with the chart open counts toward the pace, and the report says how many were.
- The dip between doubled letters takes time of its own, which isn't counted in the pace.
- The word's length isn't shown, and Enter does nothing until the flags reach the last letter. A word can't be replayed or passed over, but an empty answer can be checked, and misses every letter.
- A held-up word that's read rightly doesn't count toward the pace or change it, but it's in the report and the letters' records. One that's missed is treated like a word that Esc dropped, though it keeps its number on the top row.
- That miss does count if the chart or a small window hid the signaler before the flags reached the last letter, even in the pause before the first. A stall or a look at the chart after that is ignored, so that it never matters when Enter is pressed.
- A word waits while the window is too small for the signaler, the chart covers the signaler, or the terminal is behind. That can hold it up.
- A terminal is behind while it takes no output, or confirms a draw later than the quickest of its last 100, by more than the unevenness that README.md says the pace can bear. A confirmation is given up for lost after 30 seconds. Quitting and Ctrl-Z wait up to a second for the last ones.
- Where two figures don't fit, a mistake's poses are diagrams like the chart's. If those need the room, the rows that spell out what was sent and typed are left out.
- Letters, blanks and Backspace still work while the chart covers the signaler. Enter doesn't.
- An answer that has a key for each letter, and at most one wrong letter, is marked key by key, however many blanks it has. Others are lined up in the likeliest way.
- A blank that stands for no letter isn't a mistake. A letter that wasn't sent is, but it isn't held against any letter.
- A missed letter needs work until it's been read rightly four times for each miss, and two for each time it was typed in another's place, up to twelve in all. Both letters of a mix-up are sent more often, if they're in the lesson.
- The same word is never sent twice running. Fresh words come first, and after that, one with a letter that needs work comes back sooner.
- Esc drops a word that hasn't been checked. If there's no word to report on, it goes back to the menu with no report.
- Each session starts afresh. The menu then offers the pace that was last sustained.
- Ctrl-C also prints the report, and exits with 130.
