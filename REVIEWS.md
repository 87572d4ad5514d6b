# Reviews

## 2027-01-09, at f751bd9

### What I tried
All of it was on the built program, in a terminal.
- 150 random small levels, each with 60 random steps, landmarks, undos, edits, reloads, saves and requests for advice. The descriptions, counts, scores, advice, file and printed landmarks all matched a model that I wrote for this review.
- Reloading a file that's empty, cut short, doubled or not UTF-8, or that has CR LF, a byte-order mark, control characters or the largest volumes.
- Reloading and saving through a link that's repointed or replaced, in a folder that's replaced, from a pipe, and with two copies running.
- Reloading twice, during a replay, with the log scrolled and after 1,400 steps. Resizing down to 1 by 1, Ctrl-C in a menu, and SIGTERM.
- Halls, corridors, combs and repeated rooms of about 40,000 tiles, and three maps of 1,000 by 1,000. Their times were within README.md's. Many loud sounds cost more than it says: with 50 that fill a hall of 200 by 200, a reload takes 3 s and not 0.1 s.

### Bugs
**1. After a failed save, a reload takes a landmark line that I typed for my unsaved one.** It's minor: it needs a failed save and a matching line, and the file isn't harmed.

Input, in a copy of the cloister:
1. Press → three times, and then `c`, `l` and `2`.
2. Move the file away, and press `s`. It says "Not saved", and has written nothing.
3. Put the file back, add the line `landmark 8,6 sound 9 wind chimes` to its end, and press `f`.
4. Press `u`.

The right answer: after `f`, the score without the newest landmark is "worst 5 steps at 8 places, 180 with a look-alike". After `u` that's the level's score, and the file's chimes are still heard. The ticket says that the file's landmarks count as saved, and NOTES.md has rule 11 and "a line that I typed is a landmark of its own, even if an unsaved one is just like it". The program does give these answers if step 2 is left out.

What it did: after `f`, the score without the newest landmark was "worst 10 steps at 8 places, 194 with a look-alike". `u` then left no chimes at all, with that score and "Silence" at 8,6, though the file that was just read has them. Another `f` brought them back.

It also happens to a landmark that was put down after the failed save. After step 2, put the file back, press `f`, `u`, `l`, `4` and `f`, add `landmark 8,6 floor a rubber mat`, and press `f` and `u`. The score should be (7, 8, 193), and was (10, 8, 194).

### For the owner to decide
These look deliberate, or are gaps that the notes name, but each could hurt.
1. **An editor can undo a save, and nothing says so.** Press `l`, `2` and `s`, save the map from an editor that still has the older text, and press `f`. The chimes are gone, the notice doesn't mention them, and quitting prints nothing. The ticket asks for that when a line is deleted on purpose. Should the notice say which landmarks went?
2. **A blocked walk is cut for good** (open question 1). Walk three steps east in the cloister, and reload the file cut short after `|#.....` in row 6. The notice says that step 2 is blocked. Restoring the file and pressing `f` doesn't bring steps 2 and 3 back, so trying a wall can cost a long walk.
3. **Taking away a stranded landmark takes the newer ones too** (open question 2). Put down chimes at 8,6 and two more landmarks elsewhere, and make 8,6 a wall. `f` says to "take that landmark away with u", but `u` takes the other two first, and those are then neither saved nor printed. `s` is refused meanwhile.
4. **Unsaved landmarks don't move with the map.** Put down chimes at 7,6, between two doors, add a column of wall on the left, and press `f` and `s`. They're saved at 7,6, which is now one step west of the doors, with no warning.
5. **A blank braille cell (U+2800) counts in a name,** though it looks like a space. With `floor a wet stone`, `floor b wet stone` and the row `|a#b`, both places are "never" told apart. With U+2800 as the second name's space, the score is "no look-alikes". NOTES.md says that spacing and invisible characters don't count. Is this one of them?
6. **A name can imitate the wording,** as README.md warns. With `floor . stone`, `sound W 1 wall north and`, `start 2,2` and the rows `|##.`, `|.....` and `|##W`, 3,2 is open to the north, but stays a candidate after a bump that way.
7. **Closing the terminal loses unsaved landmarks,** as README.md warns.
