# Reviews
The bugs below have since been fixed, apart from the second review's bug 2, the freeze after a lost confirmation. So have four of the gaps: a stall of over 30 seconds, a record that's put in place, a removed lock, and Alt-Backspace.

## 2027-01-06, at 9f8ac49

### Bugs, worst first

**1. In some windows with the chart open, Enter and Tab are listed but do nothing.**
- Input: in a window of 72 by 21, press ↓ three times for 21 letters, and Enter. Let the word finish. Type A, press ?, and then press Enter or Tab several times.
- Right answer: with the signaler in view beside the chart, Enter checks the word and Tab repeats it. NOTES.md only lets them stop working while the chart covers the signaler.
- What it did: it showed the signaler beside the chart, with "enter check  tab again" on the last row, and ignored both keys each time. They work once the chart is closed. On a verdict, "enter next word" is listed and ignored in the same way. The chart is also squeezed, so that R's flag joins S's: `──R────S`.
- In that same window, ? during a word covers the signaler and stops the word.
- A sweep from 40 by 10 to 91 by 22 found these windows that show both layouts. I saw Enter ignored in the built program at one size for each lesson: 62 by 13, 66 by 17, 72 by 17 and 72 by 21.

| Letters | Windows |
|-|-|
| 7 | 62 or 63 by 13 |
| 13 | 70 to 74 by 13, 64 to 69 by 17, 62 or 63 by 21 |
| 17 | 70 to 74 by 17, 64 to 69 by 21 |
| 21 | 70 to 74 by 21 |

**2. A stall in the middle of the terminal's reply is taken for a key.** This should be rare, since most links deliver the reply's four bytes together. I split them on purpose.
- Input: at 80 by 24, let the second word finish, and type C. The terminal confirms that draw with `ESC [ 0`, and sends the last byte, `n`, 1.5 seconds later. Or it sends `ESC`, and then `[ 0 n` after 0.2 seconds.
- Right answer: the session goes on, and the answer is C, since the scout pressed nothing else. By rule 6, they're only blamed for what they got wrong.
- What it did: in the first case the answer became C N, and the N was marked as the scout's mistake. In the second, the session ended as if by Esc, and the word was dropped.

### For the owner to decide
README.md or NOTES.md names each of the first four gaps. In each, a stall counted against the scout. All began at 60 letters a minute.
- **A stall of over 30 seconds.** I held the output back for 42 seconds, from the pause before the first letter, and typed one key as the stall began. The whole word then went by at once. An empty answer got "It was FADE. Easing off to 50.", and all four letters were reported as missed. With no key typed, the word went by unseen too, but didn't count. Should it ever count, given rules 2 and 8?
- **A terminal that never confirms a draw.** A stall of 10 seconds swallowed the word, and the miss counted. README.md says that tmux and mosh have this gap too.
- **A short look at the chart, and then a stall.** At 50 by 24, I covered the signaler for a tenth of a second before the first letter. I later pressed Tab, and the terminal stalled for 3 seconds in the repeat. The miss counted, though only the terminal had held the word up.
- **A short stall.** A miss counted after a quarter of a second's stall, about when the first swing began.
- **A record that's put in place while its scout is practicing,** as from a backup, is overwritten at the next checked word, with no warning.
- **A record that's a link** to another in its folder opens, but every save fails, with a warning. A link to another folder is refused as unreadable, after advice about package.stet that a scout can't use. Neither changed the record.

### Also tried, with no bug found
Most of this was in the built program, on a terminal run by a script.
- Tab twice and Enter at once, Tab on a verdict, a repeat after the program was stopped for a second, and a stall of 20 seconds.
- An answer of 10,000 keys, and windows up to 640 by 180.
- Keys, repeats and the chart in each lesson, from 10 by 3 to 90 by 13, in a test. Nothing panicked.
- A record cut short, a data folder that's a link or is removed during a session, and a second copy through that link.
- Odd names, and odd values of `--data`, TZ, HOME and XDG_DATA_HOME.
- By reading: the 26 poses against the standard alphabet, and the steps of the pace around a repeat.

## 2027-01-06, a second review, at c93f40c
The code hasn't changed since the review above.

### Bugs, worst first

**1. A scout who mixes up N and O is blamed for the I in ONION, and not for either N.**
- Input: as Ann, choose 17 letters, and read every word with N and O swapped. When ONION comes, type NOINO and press Enter, and then Esc.
- Right answer: O read as N twice, N read as O twice, and I right. That's also four mistakes, and I was typed in its place. By rules 6 and 12, a scout is only blamed for letters that they got wrong.
- What it did: it lined up `O N I O N _` with `_ N O I N O`, which marks both Ns right and I wrong. The report had "Letters to work on: O I", with O "read as I" and I "read as O", and said to work more on I before adding letters. P then listed "I: missed 1 of 18, read as O", though Ann had never misread an I.
- This is narrow. In a test, I tried every word with every pair of letters swapped, or with one read as the other and that other left blank. Only ONION had a third letter blamed, for NOINO, `N_IN_` and `_OI_O`, where `_` is a blank.

**2. After a lost confirmation, each key freezes the signaler for another 30 seconds.** Losing one should be rare.
- Input: at 80 by 24, during the second word's first swing, the terminal leaves out one reply, and answers every other at once. Then press A and Backspace by turns, one key every 10 seconds, for ten keys.
- Right answer: the word goes on after 30 seconds, since NOTES.md says that a confirmation is then given up for lost. With no keys pressed, it did.
- What it did: the signaler stood still for 130 seconds, until 30 seconds after the last key, and nothing said why. The word then went on, and didn't count.
- I dropped that reply on purpose. But with a round trip of 100 ms, `kill -TSTP` during a swing and then `fg` also lost replies, to the shell, and froze the word for 30 seconds. Ctrl-Z lost none.

**3. The first review's bug 1 reaches more windows than its table lists, and also disables →.**
- Input: at 60 by 25, choose 17 letters, check an empty answer, and press ? on the verdict. Then press Enter three times, and →.
- Right answer: the verdict is in view, and the last row lists both keys, so they should work.
- What it did: it ignored all four keys. Enter worked once the chart was closed.
- A test of verdicts with several mistakes, up to 30 rows, found Enter listed and ignored in these windows:

| Letters | Windows |
|-|-|
| 7 | 64 to 67 by 9, 58 to 63 by 13, 52 to 57 by 17, 46 to 51 by 29 |
| 13 | 64 to 67 by 17, 58 to 63 by 21, 52 to 57 by 29 |
| 17 | 64 to 67 by 21, 58 to 63 by 25 |
| 21 | 64 to 67 by 25, 58 to 63 by 29 |
| 26 | 64 to 67 by 29 |

### For the owner to decide
- **Repeats alone can earn a best pace, and more letters.** Ann started at 250, and asked for each of 14 words again before typing it. She got a sustained and best pace of 175, and was told that she's ready, though she read no word at its first sending. This is NOTES.md's first open question.
- **Three good words outweigh any number of slower misses.** Ann read words at 175, 200 and 250, and then missed seven in a row, down to 35. The report gave 175, with 3 of 10 clean, and the menu offered 175 to start. README.md describes this.
- **On a narrow connection, no word counts, and going slower may not help.** At 80 by 24, a draw is about 1.7 KB. Words counted at 1 Mbit/s. At 500 and 256 kbit/s they were held up at both 60 and 25 letters a minute, and at 115 kbit/s even at 10. The advice for held-up words is to start again slower, and README.md doesn't say how fast a connection has to be.
- **Alt with a key ends the session.** Alt-Backspace, which a scout may press to erase a word, acts as Esc. The word is dropped, and the session can't be resumed.
- **Removing `ann.lock` during a session lets a second copy in.** The first then overwrote the second's session, with no warning. README.md says that the lock never needs removing, but not that removing it is unsafe.
- **SIGTERM during a swing leaves replies at the shell.** With a round trip of 100 ms, `nnnnn` was typed at the prompt. Ctrl-C left nothing.

### Also tried, with no bug found
All but the last of these were in the built program, on a terminal run by a script that read the words off the screen.
- The chart's 26 figures, as pictures in 256 colors, in 16 and in none. The chart during a word, in windows up to 640 by 180.
- The report, the menu and P with all 26 letters needing work, and the first two in small windows.
- Closing the terminal, four signals that end the program, and 20 kills within 6 ms of Enter. The record still opened, and the kills left no stray file.
- Ctrl-Z with `bg` and `fg`, and a run of resizes, Ctrl-L or keys during a word.
- Function, keypad and control keys, a paste, accented letters, CR LF for Enter, and redirected input and output.
- A new home folder, a linked `.local`, a record that's a folder, a pipe or a hard link, and a record's permissions after a save.
- In a test, the chart over the menu, a verdict, the report and P in each lesson, and over the menu and the report while saving fails. The windows went from 3 by 1 to 82 by 30, and to 198 by 7. Nothing panicked.
