# Semaphore Reading Practice

A figure as tall as your terminal signals words in flag semaphore, and you type what you read. It speeds up after clean readings, eases off after mistakes, and favors words with the letters you confuse. Each pose you miss is shown beside the one you took it for. At the end, you're told the pace you could sustain and the letters that need work.

## Running it

    stet build
    tmp/main

It needs a UTF-8 terminal, and is at its best in color at 80 by 24 or larger. It saves nothing.

| Where | Key | What it does |
|-|-|-|
| Menu | ↑ ↓ | Chooses the letters, from A to G up to the whole alphabet |
| | ← → | Chooses the starting pace, from 10 to 250 letters a minute |
| | Enter | Starts |
| Reading | A to Z | Types a letter, while the word is sent or at any time afterward |
| | Space | Leaves a blank for a pose that you don't know |
| | Backspace | Erases |
| | Enter | Checks the word, and then sends the next |
| | ← → | Steps through a word's mistakes |
| | Esc | Ends the session, and shows the report |
| Anywhere | ? | Shows or hides the chart |
| Menu or report | Esc, q | Quits, and leaves the last report on the terminal |

The flags dip to the rest position between doubled letters.

**Your sustained pace** is the fastest at which you read three words in a row perfectly, each at that pace or faster. You also need three such words for each one that you missed at that pace.

## What's proved
- No two letters have the same flag positions, and none has the rest position.
- The poses that are planned for a word are its letters in order, with rests. Each differs from the one before it, so doubled letters are separate, and each is held for at least 120 ms of frames. No letter is planned more time than its pace allows. Playing the plan moves one frame at a time, however late the frame is.
- The sustained pace is exactly the one described above, for the words that were recorded. Take any one word away, and two others were still read perfectly at that pace or faster.
- A word is recorded as clean only if the letters typed were exactly the word. Time passing moves the flags and nothing else in a session, and changes nothing once they're down.
- Checking a wrong answer never raises the pace, and checking a right one never lowers it.
- A lesson's list of words uses only that lesson's letters.

## What's only tested
- That the poses are the standard ones, and not mirrored. The tests read the figure and the chart off the screen, and compare them with a separate description of the alphabet.
- That the screen shows each planned pose, and that the report shows the pace that was worked out.
- Which letters each lesson has, and that words are drawn from its list.
- Which letters are blamed for a wrong answer, and that those come up more often.
- Noticing a word that the terminal held up, and how quickly the pace settles on a scout's limit.
- The keys and the layout. A script also plays a session through the built program.

NOTES.md has the smaller rules. In src/, practice.stet runs a session, and the files named `view` draw the screens.
