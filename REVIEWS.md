# Reviews

## 2027-01-06, at 9f8ac49

### Bugs, worst first

**1. In some windows with the chart open, Enter and Tab are listed but do nothing.**
- Input: in a window of 72 by 21, press ↓ three times for 21 letters, and Enter. Let the word finish. Type A, press ?, and then press Enter or Tab several times.
- Right answer: with the signaler in view beside the chart, Enter checks the word and Tab repeats it. NOTES.md only lets them stop working while the chart covers the signaler.
- What it did: it showed the signaler beside the chart, with "enter check  tab again" on the last row, and ignored both keys each time. They work once the chart is closed. On a verdict, "enter next word" is listed and ignored in the same way. The chart is also squeezed, so that R's flag joins S's: `──R────S`.
- In that same window, ? during a word covers the signaler and stops the word.
- A sweep from 40 by 10 to 91 by 22 found these windows that show both layouts. I saw Enter ignored in the built program at one size for each lesson: 62 by 13, 66 by 17, 72 by 17 and 72 by 21.

| Letters | Windows |
|-|-|
| 7 | 62 or 63 by 13 |
| 13 | 70 to 74 by 13, 64 to 69 by 17, 62 or 63 by 21 |
| 17 | 70 to 74 by 17, 64 to 69 by 21 |
| 21 | 70 to 74 by 21 |

**2. A stall in the middle of the terminal's reply is taken for a key.** This should be rare, since most links deliver the reply's four bytes together. I split them on purpose.
- Input: at 80 by 24, let the second word finish, and type C. The terminal confirms that draw with `ESC [ 0`, and sends the last byte, `n`, 1.5 seconds later. Or it sends `ESC`, and then `[ 0 n` after 0.2 seconds.
- Right answer: the session goes on, and the answer is C, since the scout pressed nothing else. By rule 6, they're only blamed for what they got wrong.
- What it did: in the first case the answer became C N, and the N was marked as the scout's mistake. In the second, the session ended as if by Esc, and the word was dropped.

### For the owner to decide
README.md or NOTES.md names each of the first four gaps. In each, a stall counted against the scout. All began at 60 letters a minute.
- **A stall of over 30 seconds.** I held the output back for 42 seconds, from the pause before the first letter, and typed one key as the stall began. The whole word then went by at once. An empty answer got "It was FADE. Easing off to 50.", and all four letters were reported as missed. With no key typed, the word went by unseen too, but didn't count. Should it ever count, given rules 2 and 8?
- **A terminal that never confirms a draw.** A stall of 10 seconds swallowed the word, and the miss counted. README.md says that tmux and mosh have this gap too.
- **A short look at the chart, and then a stall.** At 50 by 24, I covered the signaler for a tenth of a second before the first letter. I later pressed Tab, and the terminal stalled for 3 seconds in the repeat. The miss counted, though only the terminal had held the word up.
- **A short stall.** A miss counted after a quarter of a second's stall, about when the first swing began.
- **A record that's put in place while its scout is practicing,** as from a backup, is overwritten at the next checked word, with no warning.
- **A record that's a link** to another in its folder opens, but every save fails, with a warning. A link to another folder is refused as unreadable, after advice about package.stet that a scout can't use. Neither changed the record.

### Also tried, with no bug found
Most of this was in the built program, on a terminal run by a script.
- Tab twice and Enter at once, Tab on a verdict, a repeat after the program was stopped for a second, and a stall of 20 seconds.
- An answer of 10,000 keys, and windows up to 640 by 180.
- Keys, repeats and the chart in each lesson, from 10 by 3 to 90 by 13, in a test. Nothing panicked.
- A record cut short, a data folder that's a link or is removed during a session, and a second copy through that link.
- Odd names, and odd values of `--data`, TZ, HOME and XDG_DATA_HOME.
- By reading: the 26 poses against the standard alphabet, and the steps of the pace around a repeat.
