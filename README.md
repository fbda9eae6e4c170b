# Semaphore Reading Practice

This program teaches scouts to read flag semaphore. A figure as tall as your terminal signals a word, and you type what you read. The figure speeds up when you're right, eases off when you're wrong, and favors words with the letters you confuse. At the end, you're told the pace you could sustain and the letters that need work.

## Your first session

You need a UTF-8 terminal. The program is at its best in color, at 80 by 24 or larger. Build it and start it from this folder:

    stet build
    tmp/main

1. The menu offers the letters A to G, at 25 letters a minute. Press **?** to open the chart of their poses, and **Enter** to start.
2. Watch the flags, and type each letter as you read it or afterward. The flags dip to rest between doubled letters. Taking your time never counts against you.
3. Once the flags have reached the last letter, press **Enter** to check your answer, or **Tab** to see the word again more slowly. Each pose that you missed is shown beside the one you took it for.
4. Press **Enter** for the next word.
5. When you've had enough, press **Esc** for your report, and **q** to quit.

If you read three words rightly, each at its first sending, this is left on your terminal:

    Sustained pace: 25 letters a minute
    3 of 3 words read cleanly, using 7 letters. The chart was open for 3.
    No letters stood out as needing work.

## The keys

| Where | Key | What it does |
|-|-|-|
| Menu | ↑ ↓ | Chooses the letters, from A to G up to the whole alphabet |
| | ← → | Chooses the starting pace, from 10 to 250 letters a minute |
| | Enter | Starts |
| | P | Shows your progress, if you gave a name |
| Progress | ↑ ↓ | Scrolls |
| | Esc | Goes back |
| Reading | A to Z | Types a letter |
| | Space | Leaves a blank for a pose that you don't know |
| | Backspace, Alt-Backspace | Erases |
| | Enter | Checks the word, and then sends the next |
| | Tab | Sends the word again, whenever Enter would check it |
| | ← → | Steps through a word's mistakes |
| | Esc | Ends the session, and shows the report |
| Menu or report | Esc, q | Quits, and leaves the last report on the terminal |
| Anywhere | ? | Shows or hides the chart |

## How your pace is judged

Your **sustained pace** is the fastest at which you read three words in a row perfectly, each at that pace or faster. You also need three such words for each one that you missed at exactly that pace. Misses at other paces don't count against it, so it's your best stretch of the session, which may not be your latest. Words that you read with the chart open count too.

You can ask for a **repeat** as often as you like, and what you've typed stays. Each repeat starts from rest and is two steps slower than the sending before it, down to 10. A right answer then counts at the pace of the last repeat, and the next word comes at this word's first pace. A wrong answer is a miss at that first pace.

A word is **held up** if, in any of its sendings, the flags take over a tenth longer to reach the last letter than the pace says, as on a stalled connection. If you read it rightly, it's in your report and your letters' records, but it can't earn you a pace or change one. If you miss it, you're shown your mistakes and it counts for nothing, unless the chart or a small window hid the signaler before the last letter. From the third word in a row that the terminal alone held up, you're told to start again slower.

## Being remembered

Give your name, and the program keeps a record of your sessions and your letters. With no name, nothing is read or saved.

    tmp/main Ann
    tmp/main Ann --data club

A name has 1 to 20 letters from A to Z, digits and hyphens, and begins with a letter. Capitals make no difference. Records go in the folder that `--data` names, or else in the first of these whose variable is set:
1. `$XDG_DATA_HOME/semaphore`
2. `%LOCALAPPDATA%\semaphore`
3. `$HOME/.local/share/semaphore`, which is the usual one on Linux and a Mac

Ann's record is `ann.record`, and each word is saved there as it's checked. Beside it is an empty `ann.lock`, which stays there and never needs removing. If saving fails, practice goes on, and you're warned until a later save catches up.

The program exits with 1 if the record is damaged, unreadable or in use by another copy. It says which, and leaves the record alone. It exits with 2 for a bad name or option.

## What's proved

The proofs cover a session, from the choices on the menu to the pose to draw, the marks, the pace and what's remembered. They stop short of the screen, the keyboard, the clock and the disk, and cover only calls that return. A word is *kept* if it goes into your report and your letters' records.

**What you're sent**
- No two letters have the same flag positions, and none has the rest position.
- You're sent only your lesson's letters, whatever is remembered of you. The word that's sent is the one that's checked.
- The poses are the word's letters in order, with a rest at each end and between doubled letters. Each letter gets the time that the pace says, rounded down to a 20 ms frame. Each pose stands still for at least 120 ms of frames, and a late frame never makes the word skip one.
- A word can be checked or repeated once the flags have reached its last letter, and no sooner. A repeat is the same word from the start, two steps slower or at the slowest pace. Asking for it leaves your answer and every count alone.

**Your pace**
- A word is clean just if the letters typed, leaving out blanks, are exactly the word.
- A word that was repeated, or is noted as held up, counts as described above. No word counts twice. Hiding the signaler after a sending's last letter makes no difference.
- The sustained pace is exactly the one described above, for the words that counted. If any one word is taken away, two others were still read perfectly at that pace or faster.
- A wrong answer never raises the pace at which words are first sent, and a right one never lowers it. Nothing but checking a word changes that pace.
- Typing or erasing later leaves the session just the same. Once Enter works, pressing it later gives the same marks, pace and letters to work on, and pressing Tab later gives the same repeat.

**What you're blamed for**
- The marks account for every letter that was sent or typed, in order, and a mark is a mistake only where the two differ.
- An answer has mistakes just if it's wrong. One without blanks has at most four for every three wrong, missing or added keys. No such limit is proved for an answer that has blanks.
- An answer with a key for each letter is marked key by key if no other lining-up has fewer wrong, missing and added keys, with every blank counted as wrong or added.
- A letter counts as missed only if it was in a word that you misread. It comes to need more work only if you missed it, or typed it in another's place.
- The letters to work on are exactly those that were missed and haven't been worked off.

**What's remembered**
- A session starts from your letters' records, and each kept word adds its marks to those and to the session's own, once.
- The letters left from before are exactly those of the lesson that need work over all sessions, but not by this one alone.
- Adding a session to your history makes one entry, with its own lesson, counts and sustained pace, and leaves the earlier ones alone. A session with no kept word changes nothing, and ending one doesn't add it again.
- A lesson's best pace is the fastest that any one session of it sustained. Its last pace was sustained in one such session too.
- You're judged ready for more letters just if the kept counts meet the conditions in NOTES.md. The next lesson is then suggested, if there is one.
- A history's bytes read back as the same history. Saving a changed history either hands all of it to the disk without error, or notes the failure.
- A save asks to replace only a missing record, or one whose bytes this copy has noted as its own.

## What's only tested

- **The poses.** Tests read the figure, the chart, the mistakes and the report off the screen, and compare them with a separate description of the standard alphabet. Every doubled letter in the word list is read at top speed in five windows, and one is read at every pace.
- **The screens.** Tests check the keys, the layout, and that each screen shows what was worked out. They check that each listed key works with the chart open, from 44 by 4 to 80 by 30. They check that a window that can send a word can show a mistake, up to 90 by 20.
- **Timing.** Tests check that a session gets one tick for each frame, and is told when the signaler is hidden or unseen. They send words over slow, stalled and uneven connections, with keys and split replies mixed in, within the limits below.
- **Blame.** Tests check which of several possible letters is blamed, how soon a letter is worked off, and that one that needs work comes up more often. Every word is tried with any blanks and one wrong letter, and with every pair of letters confused.
- **Lessons and counts.** Tests check which letters each lesson has, how quickly the pace settles, and that a repeat only puts off a step up. They also check that the counts of words and readings are carried from word to word, and that the last pace is the latest.
- **Saving.** Tests check that every session is added with its local date, that each kept word is saved before its verdict is shown, and that the right bytes are noted as this copy's own. They use kills, signals, power cuts, a failing disk, second copies, and records that are old, removed, restored or damaged.
- **The built program.** One script plays a session and stalls its terminal. Another allows 2 seconds to start or check a word with 5,000 sessions kept, which took under 10 ms when measured.

Indexes, arithmetic and ranges that the compiler couldn't prove are checked as the program runs, as is the deck's having a word to draw. Nothing proves that those checks never fail. If one does during a key or a frame, that event is undone and the last row says so.

## Limits

### Slow connections

The program asks the terminal to confirm each draw, and a word waits while the terminal is behind.

- At 80 by 24, words at 60 letters a minute count over 1 Mbit/s. They're held up at 500 kbit/s, and at 256 kbit/s words at 25 are too, so going slower may not help.
- A word waits up to 30 seconds for a stalled terminal or a lost confirmation. If it then goes on while the stall lasts, it's held up. After a lost confirmation, each key that's drawn restarts the wait of 30 seconds.
- Once a terminal stops confirming draws, its words are held up for as long as that lasts.
- Letters may flash by after a stall if the terminal never confirms draws, or if something such as tmux or mosh answers for it, and a miss may then count. They may also flash by if the stall lasts over 30 seconds, or if the round trip and the unevenness in the table add up to longer than a pose is held.
- A stall that's too short or too late to hold a word up can still freeze a swing in another letter's pose, and that miss counts. Too short is a delay of up to a tenth, which is a third of a second for CAFE at 60, and nearly two seconds at 10. Too late is once the flags reach the last letter, or so shortly before that the stall isn't noticed in time.
- Quitting and Ctrl-Z wait up to a second for the terminal's replies. A slower reply, or the terminal's very first, can be left to be typed at the shell. SIGTERM on a distant connection can leave replies there too.

An uneven connection doesn't pause a word, so long as the time to confirm each draw varies by no more than this. A busy computer uses up a little of it. Beyond that, the word waits for each late draw, which may hold it up. In tests, each letter and dip is still seen with up to 300 ms of unevenness.

| Letters a minute | 60 or slower | 75 | 85 | 100 | 120 | 150 or faster |
|-|-|-|-|-|-|-|
| Unevenness, in ms | 125 | 100 | 88 | 75 | 62 | 50 |

### Esc

Esc can't always be told from other input, since Alt-Backspace and the terminal's replies begin with the same byte.

- Esc and a Backspace that comes less than 50 ms later are one Backspace. If the two are further apart, or Alt is pressed with another key, they're Esc and then that key.
- While a reply is awaited, a lone Esc waits up to a second for the rest of it. So Esc is that much slower on a stalled connection, and a reply that pauses for longer after its first byte is still taken for Esc.
- Once two bytes of an awaited reply have come, the rest is never a key, however late. So Alt-[ can be ignored meanwhile, and an arrow key that pauses there can type its last letter. If a reply's last byte never comes, an N that's typed next takes its place.
- A reply is awaited from its draw until it comes, or until a draw over 30 seconds later gives it up for lost. A terminal that has never replied is only awaited for a second after the first draw. A reply that pauses when none is awaited can still be taken for keys.

### Records

- A record that's a link can't be saved, and is refused if it leads out of its folder.
- Checking a word waits for the disk, so a slow disk delays the verdict.
- Something else may change the record while you practice, such as a backup that's put back, or a second copy after the lock was removed. The record is then left alone, and you're warned that saving failed. Starting the program again takes up the changed record. A record that's only been removed is written afresh.
- Once a word has been kept, such changes are looked for at each checked word, at the end of a session and on quitting. There's no warning if another copy has only added sessions, and this one has nothing more to save.
- A record counts as unchanged if it has just the bytes that this copy left there. So does one with just the bytes of a failed save, if the disk couldn't be read then either.
- Two copies of this program take turns. But another program's change can be lost if it comes in the instant between a save's last look at the record and its replacing it.

NOTES.md has the smaller rules, and AGENTS.md shows a programmer around.
