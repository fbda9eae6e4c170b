# Notes

## Rules that must always hold
1. Every pose is the standard one, as I'd see it facing the signaler. It's never mirrored, in the figure, on the chart or in a mistake.
2. I see every letter of a word, and a doubled letter looks like two, however fast the signaler goes, and on an uneven connection too.
3. A pace that's shown as sustained or best rests on several words that I read perfectly at that pace or faster, within one session of that lesson. One lucky word can't earn it.
4. However long I take to type, it never counts against me.
5. A mistake never makes the signaler faster, and a clean reading never makes the signaler slower. That compares the paces at which words are first sent.
6. Whatever is remembered of me, I'm sent only my lesson's letters, and I'm only blamed for letters that I got wrong. Those are the ones that come up more often.
7. A word that the terminal alone held up is never held against me, and never earns me a pace. A stall that holds a word up when I type nothing does so whatever I type, however long it lasts.
8. A repeat is the same word, from its first letter, and is never faster than the sending before it.
9. However often I ask for a kept word, it and its letters count once in my report. Unless I'm warned, they're in my record exactly once, and in nobody else's, however the program ends. A crash while saving can lose only that word.
10. A save leaves alone a record that something else has changed since this copy last read or wrote it.
11. If a window can send me a word, it can show me my mistake.
12. Opening the chart never leaves a key listed that it has stopped from working.

## Other rules

### The pace
- Until the first mistake, each clean word raises the pace one step. After a mistake, the next two steps take three clean words each, and then each clean word is a step again.
- A mistake lowers the pace one step. A word that's more than half wrong, straight after another mistake, lowers it two.
- A word that's right after a repeat is among the clean words that a step takes, but a step that falls on it waits for the next word that's read at its first sending.
- The dip between doubled letters takes time of its own, which isn't counted in the pace.

### Words and letters
- The word's length isn't shown. A word can't be passed over, but an empty answer can be checked, and misses every letter.
- An answer that has a key for each letter, and at most one wrong letter, is marked key by key, however many blanks it has. An answer that isn't marked key by key is lined up in the likeliest way.
- A blank that stands for no letter isn't a mistake. A letter that wasn't sent is, but it isn't held against any letter.
- A missed letter needs work until it's been read rightly four times for each miss, and two for each time it was typed in another's place, up to twelve in all. Both letters of a mix-up are sent more often, if they're in the lesson.
- A letter that was worked off, however long ago, needs work again when it's typed in another's place. One that was never missed is never listed.
- The same word is never sent twice running. Fresh words come first, and after that, one with a letter that needs work comes back sooner.

### Waiting
- A word also waits while the window is too small for the signaler, or the chart covers the signaler, which can hold it up. That hides the word if it happens before the last letter of any sending, even in the pause before the first.
- A terminal is behind while it takes no output, or confirms a draw later than the quickest of its last 100, by more than the unevenness that the pace can bear. Once a confirmation has been given up for lost, words don't wait again until the terminal confirms a draw.
- The pause before the first letter waits for the terminal only until its own first draw is confirmed, and not for a key's.
- A held-up miss that counts for nothing keeps its number on the top row.
- A run of words that the terminal alone held up may be read or missed. Any other checked word ends it, as does a new session. Under 40 columns, the advice to start again slower takes the place of saying that the word doesn't count.

### The screens
- From a repeat until the next word, the top row says "again" and gives the repeat's pace.
- While the last row lists Tab, it calls Space "blank", and ? "hide" if the chart is open, so that it fits in 80 columns. It says "esc end" for "escape finish" where that's what makes room for the signaler, as at 70 by 11 and 24 by 13.
- Where two figures don't fit, a mistake's poses are diagrams like the chart's. If those need the room, the rows that spell out what was sent and typed are left out.
- The chart goes beside a screen if it leaves that 40 columns, in the rows above that screen's list of keys. Otherwise it covers the screen.
- Letters, blanks and Backspace work while the chart covers the signaler. Enter, Tab and a covered screen's other keys don't, and aren't listed.
- The report's line of words read ends with how many of those words were asked for again, if any were. That number isn't saved.
- Esc drops a word that hasn't been checked. If there's no word to report on, it goes back to the menu with no report. Ctrl-C ends the session in the same way, prints any report, and exits with 130.
- With no name, each session starts afresh, and the menu offers the pace that was last sustained.

### With a name
- The name is on the menu and the report, as it was typed for this run.
- Each session with a kept word is saved with its local starting date, lesson, words clean and checked, words with the chart open, and sustained pace.
- The work that each letter needs, and so how often it's sent, goes on as if all sessions were one. A letter outside the lesson keeps its need, and isn't in the report.
- The report's letters to work on, and their counts, are those that this session would give by itself. The lesson's other letters that need work are "Still to work on from before".
- The menu shows the best pace beside each lesson, and opens on the lesson of the last kept session. Until ← or → is pressed on that visit, it offers the pace last sustained in the highlighted lesson, or 25. Coming back from a session is a new visit, and coming back from P isn't.
- A scout is ready for more letters if, when a session ends, it sustained 30 or more with the chart open for none of its words, each letter of the lesson has been read rightly three times over all sessions, and none of them that needs work is more than four right readings from being worked off.
- The report then names the next letters, and the menu opens on that lesson until another session is kept, even if the program was killed before the report. Otherwise the report says all that's lacking. The whole alphabet gets neither message, and any lesson can always be chosen.
- P on the menu lists every letter that needs work, worst first, with its misses over all sessions and what it's most often read as. Below those are the sessions, newest first.
- A data folder or lock that can't be made is reported as an unreadable record.
- If there's no usual data folder and no `--data`, or TZ names a zone that the computer doesn't have, the program says so and exits with 2.
- The warning that saving failed is on every screen, and in the printed report. Saving is tried again at each checked word, at the end of a session and on quitting.
