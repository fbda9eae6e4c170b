# Semaphore Reading Practice

A figure as tall as your terminal signals words in flag semaphore, and you type what you read. It speeds up after clean readings, eases off after mistakes, and favors words with the letters you confuse. If you lose a word, you can ask for it again, more slowly. Each pose you miss is shown beside the one you took it for. At the end, you're told the pace you could sustain and the letters that need work. Give your name, and it remembers you from one practice to the next.

## Running it

    stet build
    tmp/main [NAME] [--data FOLDER]

It needs a UTF-8 terminal, and is at its best in color at 80 by 24 or larger.

A name is 1 to 20 of A to Z, digits and hyphens, beginning with a letter, and capitals make no difference. With no name, nothing is read or saved.

**Records** go in the folder given by `--data`, or else the first of these whose variable is set:
1. `$XDG_DATA_HOME/semaphore`
2. `%LOCALAPPDATA%\semaphore`
3. `$HOME/.local/share/semaphore`, which is the usual one on Linux and a Mac

Ann's record is `ann.record`. Beside it is an empty `ann.lock`, which stays there and never needs removing. A record that's a link can't be saved, and is refused if it leads out of its folder. The program exits with 1 if the record is damaged, unreadable or in use, and with 2 for a bad name or option.

If something else changes the record while you practice, such as a second copy after the lock was removed, or a backup that's put back, it's left alone. Practice goes on with a warning that saving failed, and starting the program again takes up the changed record. A record that's only been removed is written afresh. That's looked for at each checked word, at the end of a session and on quitting, once a word has been kept. There's no warning if another copy has only added sessions, and this one has nothing more to save. Two copies of this program take turns, but another program's change can still be lost if it comes in the instant between a save's last look at the record and its replacing it. A record that has just the bytes that this copy left there counts as unchanged. So does one with just the bytes of a failed save, if the disk couldn't be read then either.

| Where | Key | What it does |
|-|-|-|
| Menu | ↑ ↓ | Chooses the letters, from A to G up to the whole alphabet |
| | ← → | Chooses the starting pace, from 10 to 250 letters a minute |
| | Enter | Starts |
| | P | Shows your progress, if you gave a name |
| Progress | ↑ ↓ | Scrolls |
| | Esc | Goes back |
| Reading | A to Z | Types a letter, while the word is sent or at any time afterward |
| | Space | Leaves a blank for a pose that you don't know |
| | Backspace, Alt-Backspace | Erases |
| | Enter | Checks the word, and then sends the next |
| | Tab | Sends the word again, two steps slower, once the flags have reached its last letter |
| | ← → | Steps through a word's mistakes |
| | Esc | Ends the session, and shows the report |
| Anywhere | ? | Shows or hides the chart |
| Menu or report | Esc, q | Quits, and leaves the last report on the terminal |

The flags dip to the rest position between doubled letters.

**Your sustained pace** is the fastest at which you read three words in a row perfectly, each at that pace or faster. You also need three such words for each one that you missed at exactly that pace. Misses at other paces don't count against it, so it's your best stretch of the session, which may not be your latest.

**A word that you ask for again** is marked as usual. If it's right, it counts toward your sustained pace at the pace of its last repeat, and the next word comes at the pace at which it was first sent. If it's wrong, it's a miss at that first pace.

**A word is held up** if, in any of its sendings, its flags take over a tenth longer to reach the last letter than the pace says, as on a stalled connection. A word waits up to 30 seconds for a stalled terminal, and one that then goes on while the stall lasts is held up too. It can't earn you a pace. If you miss it, you're shown your mistakes and it counts for nothing, unless the chart or a small window hid the signaler before the last letter. From the third in a row that the terminal alone held up, you're told to start again slower.

A stall that's too short or too late to hold a word up can still freeze a swing in another letter's pose, and that miss counts. Too short is a delay of up to a tenth: a third of a second for CAFE at 60 letters a minute, and nearly two seconds at 10. Too late is once the flags reach the last letter, or so shortly before that the stall isn't noticed in time.

**An uneven connection** doesn't pause a word, so long as the time that the terminal takes to confirm each draw varies by no more than this. A busy computer uses up a little of it.

| Letters a minute | 60 or slower | 75 | 85 | 100 | 120 | 150 or faster |
|-|-|-|-|-|-|-|
| Unevenness, in ms | 125 | 100 | 88 | 75 | 62 | 50 |

Beyond that the word waits for each late draw, which may hold it up.

**A narrow connection** holds words up. At 80 by 24, words at 60 letters a minute count over 1 Mbit/s. They're held up at 500 kbit/s, and at 256 kbit/s words at 25 are too, so going slower may not help.

**After a lost confirmation,** each key that's drawn restarts the wait of 30 seconds. Once a terminal stops confirming draws, its words are held up for as long as that lasts.

**SIGTERM** on a distant connection can leave the terminal's replies at the shell.

**Esc can't always be told from other input.** Alt-Backspace begins with the same byte, and so does the reply by which the terminal confirms a draw.
- Esc and a Backspace that comes less than 50 ms later are one Backspace. If the two are further apart, or Alt is pressed with another key, it's Esc and then that key.
- While a reply is awaited, a lone Esc waits up to a second for the rest of it. So Esc is that much slower on a stalled connection, and a reply that pauses for longer after its first byte is still taken for Esc.
- Once two bytes of an awaited reply have come, the rest is never a key, however late. So Alt-[ can be ignored meanwhile, an arrow key that pauses there can type its last letter, and if a reply's last byte never comes, an N that's typed next takes its place.
- A reply is awaited from its draw until it comes, or until a draw over 30 seconds later gives it up for lost. A terminal that has never replied is only awaited for a second after the first draw. A reply that pauses when none is awaited can still be taken for keys.

## What's proved
The proofs cover a session, from the choices on the menu to the pose to draw, the marks and the pace, and what's remembered of it. They stop short of the screen, the keyboard, the clock and the disk, and cover only calls that return.

A word is *kept* if it goes into your report and your letters' records. A letter's *trouble* is how many right readings it still needs.

**What you're sent**
- No two letters have the same flag positions, and none has the rest position.
- The word that's sent is the one that's checked. Each letter gets the time that the pace says, rounded down to a 20 ms frame.
- You can ask for a word again whenever you could check it, and at no other time. The repeat is the same word from the start, two steps slower than the sending before it or else at the slowest pace, so it's never faster. Asking leaves your answer and every count alone.
- The poses are the word's letters in order, with a rest at each end and between doubled letters. Each differs from the one before it, and stands still for at least 120 ms of frames. A word moves on one frame at a time, however late the frame is.
- You're sent only the letters of the lesson that you chose, whatever is remembered of you. Which letters a lesson has is only tested.

**Your pace**
- A word can be checked once the flags have reached its last letter and no sooner. It's clean just if the letters typed, leaving out blanks, were exactly the word.
- A word counts toward your pace at most once, at the pace at which it was sent. After a repeat, that's its last pace if it's clean, and its first if not.
- A word that's noted as going on unseen before its last letter is held up.
- A clean word counts unless it was held up, in any sending. Then it's kept, but leaves the pace alone.
- A missed word counts unless it was held up with the signaler in view. Then you get its marks, but it isn't kept and leaves the pace alone. Hiding the signaler after a sending's last letter makes no difference.
- The sustained pace is exactly the one described above, for the words that counted. Take any one word away, and two others were still read perfectly at that pace or faster.
- Checking a wrong answer never raises the pace, and checking a right one never lowers it. That's the pace at which words are first sent. Typing, waiting, the chart, asking again, a right answer after a repeat and going on to the next word don't change it.
- Typing or erasing a key later leaves the session just the same. Once Enter works, pressing it later gives the same marks, pace and letters to work on, and pressing Tab later gives the same repeat.
- However often a kept word was sent, its letters count once, and checking it counts it as one word. That the numbers of words checked, clean and asked for again then carry on unchanged to the next word is only tested.

**What you're blamed for**
- The marks account for every letter that was sent or typed, in order, and a mark is a mistake only where the two differ.
- A right answer has no mistakes. One without blanks has at most four for every three wrong, missing or added keys, so one or two slips are never made into more. No such limit is proved for a wrong answer that has blanks.
- An answer with a key for each letter is marked key by key if no other lining-up has fewer wrong, missing and added keys, with every blank counted as wrong or added. Then no letter that was typed in its place is blamed.
- A letter counts as missed only when the marks blame it, so only when it was in a word that you misread. Only a letter that you missed, or typed in another's place, gains trouble.
- The letters to work on are exactly those that were missed and still have trouble left.

**What's remembered**
- A session starts from your letters' records, and each kept word adds the same marks to those as to the session's own. So they too count a letter as missed only when it was in a word that you misread.
- The letters left from before are exactly those of the lesson that need work over all sessions, and not by this one alone.
- When a session is added to your history, it makes one entry, with its own lesson, counts and sustained pace, and leaves the earlier entries alone. One with no kept word changes nothing. Ending a session doesn't add it again. That every session does get added, with all its kept words, is only tested.
- A lesson's best pace is the fastest that any one session of that lesson sustained. Its last pace was also sustained in one such session, but that it's the latest is only tested.
- You're judged ready for more letters just if the conditions in NOTES.md hold of the kept counts, and the lesson that's suggested is then the next, if there is one. Counting the right readings and the words with the chart open is only tested.
- A history's bytes read back as the same history. Saving a changed history either hands all of it to the disk without error, or notes the failure.
- A save asks to replace only a missing record, or one whose bytes this copy has noted as its own. Noting the right bytes is only tested.

## What's only tested
- That the poses are the standard ones, and not mirrored. The tests read the figure, the chart, the mistakes and the report off the screen, and compare them with a separate description of the alphabet.
- That a window that can send a word can show a mistake's two poses. Every size up to 90 by 20 is tried.
- That the screen shows each pose. Every doubled letter in the word list is read off it at top speed in five windows, and one is read at every pace.
- That the screen gives a session one tick for each frame, with the right time, whatever is typed meanwhile.
- That a word waits while the window is too small, or the terminal is behind, as on a stalled or slow connection. That relies on the terminal's confirming each draw. Letters may still flash by after a stall if it doesn't, if something such as tmux or mosh answers for it, if the stall lasts over 30 seconds, or if the round trip and the allowance for unevenness add up to longer than a pose is held.
- That a stall that holds a word up does so whatever is typed, and that no word is held against you if it went by in a stall of over 30 seconds. That also relies on the terminal's confirming its draws.
- That unevenness within the table pauses no word, and that each letter and dip is still seen with up to 300 ms of it, at every pace.
- That a session is told when the chart or a small window hides the signaler, and only then.
- That the report, the menu and the progress screen show the paces, letters and sessions that were worked out, and that a session has its local starting date.
- That each kept word is saved before its verdict is shown, and that you're warned while saving fails. The program is run on a simulated machine with kills, signals, power cuts and a failing disk.
- That a save leaves alone a record that something else has changed, and otherwise catches up. Two copies save in any order or at once, the record is removed, restored or damaged, and each call to the disk fails in turn.
- That scouts' records are kept apart, that a second copy is refused, and that a damaged or unreadable record is left alone. Every cut and every one-bit change of one record is tried.
- That starting and checking a word are quick with 5,000 sessions kept. They took under 10 ms when measured, and a script allows 2 seconds. Checking a word waits for the disk, so a slow one delays the verdict.
- That Tab asks for a repeat only where Enter works, that the top row, the flags and the report show it, and that a record from before there were repeats still opens.
- That you're told when the connection can't keep up, in any window that can send a word.
- Which letters each lesson has, and that the menu and the chart show those.
- That an answer with a key for each letter, any blanks and one wrong letter is marked key by key. Every such answer to every word is tried.
- That confusing two letters gets no third one blamed. Every pair is tried in every word.
- Which of several possible letters is blamed, how quickly trouble is worked off, and that each troublesome letter comes up more often.
- How quickly the pace settles on a scout's limit, and that a repeat only puts off a step up.
- That Alt-Backspace erases, and that a reply isn't taken for keys, within the limits above.
- That quitting and Ctrl-Z leave none of the terminal's replies to be typed at the shell. They can if a reply takes over a second, or if the terminal's very first is still on its way.
- That each key that's listed with the chart open works. Every window from 44 by 4 to 80 by 30 is tried, in each lesson, on the menu, the signaler, verdicts and the report.
- The keys and the layout, and that no key of an answer is lost behind the chart. A script also plays a session through the built program, and stalls its terminal.

## What's checked as it runs
Indexes, arithmetic and ranges that the compiler couldn't prove are checked each time, as is the deck's having a word to draw. Nothing proves that those checks never fail. If one does during a key or a frame, that event is undone and the last row says so.

NOTES.md has the smaller rules. In src/, practice.stet runs a session, history.stet is what's remembered, record_file.stet keeps that on the disk, input.stet tells keys from the terminal's replies, and the files named `view` draw the screens.
