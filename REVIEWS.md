# Reviews

## 2027-01-09, at f751bd9

### What I tried
All of it was on the built program, in a terminal.
- 150 random small levels, each with 60 random steps, landmarks, undos, edits, reloads, saves and requests for advice. The descriptions, counts, scores, advice, file and printed landmarks all matched a model that I wrote for this review.
- Reloading a file that's empty, cut short, doubled or not UTF-8, or that has CR LF, a byte-order mark, control characters or the largest volumes.
- Reloading and saving through a link that's repointed or replaced, in a folder that's replaced, from a pipe, and with two copies running.
- Reloading twice, during a replay, with the log scrolled and after 1,400 steps. Resizing down to 1 by 1, Ctrl-C in a menu, and SIGTERM.
- Halls, corridors, combs and repeated rooms of about 40,000 tiles, and three maps of 1,000 by 1,000. Their times were within README.md's. Many loud sounds cost more than it says: with 50 that fill a hall of 200 by 200, a reload takes 3 s and not 0.1 s.

### Bugs
**1. After a failed save, a reload takes a landmark line that I typed for my unsaved one.** It's minor: it needs a failed save and a matching line, and the file isn't harmed.

Input, in a copy of the cloister:
1. Press → three times, and then `c`, `l` and `2`.
2. Move the file away, and press `s`. It says "Not saved", and has written nothing.
3. Put the file back, add the line `landmark 8,6 sound 9 wind chimes` to its end, and press `f`.
4. Press `u`.

The right answer: after `f`, the score without the newest landmark is "worst 5 steps at 8 places, 180 with a look-alike". After `u` that's the level's score, and the file's chimes are still heard. The ticket says that the file's landmarks count as saved, and NOTES.md has rule 11 and "a line that I typed is a landmark of its own, even if an unsaved one is just like it". The program does give these answers if step 2 is left out.

What it did: after `f`, the score without the newest landmark was "worst 10 steps at 8 places, 194 with a look-alike". `u` then left no chimes at all, with that score and "Silence" at 8,6, though the file that was just read has them. Another `f` brought them back.

It also happens to a landmark that was put down after the failed save. After step 2, put the file back, press `f`, `u`, `l`, `4` and `f`, add `landmark 8,6 floor a rubber mat`, and press `f` and `u`. The score should be (7, 8, 193), and was (10, 8, 194).

### For the owner to decide
These look deliberate, or are gaps that the notes name, but each could hurt.
1. **An editor can undo a save, and nothing says so.** Press `l`, `2` and `s`, save the map from an editor that still has the older text, and press `f`. The chimes are gone, the notice doesn't mention them, and quitting prints nothing. The ticket asks for that when a line is deleted on purpose. Should the notice say which landmarks went?
2. **A blocked walk is cut for good** (open question 1). Walk three steps east in the cloister, and reload the file cut short after `|#.....` in row 6. The notice says that step 2 is blocked. Restoring the file and pressing `f` doesn't bring steps 2 and 3 back, so trying a wall can cost a long walk.
3. **Taking away a stranded landmark takes the newer ones too** (open question 2). Put down chimes at 8,6 and two more landmarks elsewhere, and make 8,6 a wall. `f` says to "take that landmark away with u", but `u` takes the other two first, and those are then neither saved nor printed. `s` is refused meanwhile.
4. **Unsaved landmarks don't move with the map.** Put down chimes at 7,6, between two doors, add a column of wall on the left, and press `f` and `s`. They're saved at 7,6, which is now one step west of the doors, with no warning.
5. **A blank braille cell (U+2800) counts in a name,** though it looks like a space. With `floor a wet stone`, `floor b wet stone` and the row `|a#b`, both places are "never" told apart. With U+2800 as the second name's space, the score is "no look-alikes". NOTES.md says that spacing and invisible characters don't count. Is this one of them?
6. **A name can imitate the wording,** as README.md warns. With `floor . stone`, `sound W 1 wall north and`, `start 2,2` and the rows `|##.`, `|.....` and `|##W`, 3,2 is open to the north, but stays a candidate after a bump that way.
7. **Closing the terminal loses unsaved landmarks,** as README.md warns.

## 2027-01-09, second review, at 2c07117

The code is the same as in the review above, so its findings stand. I looked where it didn't.

### What I tried
All of it was on the built program.
- Both drawn maps, on 120 random levels of up to 55 by 22, many of them larger than the screen, with 50 steps, landmarks, undos, replay steps, new walks and reloads each. Every tile and mark in 4,257 frames matched a model that I wrote for this review.
- The log, the menu and the advice at 80 by 24 and 40 by 16, with long descriptions, and names in Japanese, Hebrew, Hindi and emoji. Tab, the wheel, a click and a paste.
- Ctrl-Z in a replay and a search, editing the map meanwhile, and `kill` while it's suspended. SIGINT, SIGQUIT, SIGHUP and SIGSTOP in a search, and SIGTERM and Ctrl-C in a long reload. How soon Escape stops a search on halls of 150 to 420 a side.
- Saving with edits that haven't been reloaded, under a limit on file size, and to file names that are very long or not UTF-8. Redirecting the program into its own map, and piping a map into it.
- Loading about 14,000 maps with repeating patterns, to find slow ones.
- The confusion map's lower bound against the true shortest walks, in the cloister.

Not tried: a save that's denied by permissions, since I ran as root.

### Bugs
**1. `s` takes a landmark line that I typed for my unsaved one, and says that it saved it.** It's minor: it needs a matching line at the file's end, and the file isn't harmed. Unlike the bug above, it needs no failed save.

Input, in a copy of the cloister:
1. Press → three times, and then `c`, `l` and `2`.
2. Add the line `landmark 8,6 sound 9 wind chimes` to the file's end, and press `s`.
3. Change the 8,6 in the line that you typed to 16,6, press `f`, and quit.

The right answer: `s` adds a line of its own, so the file ends with chimes at 16,6 and at 8,6. NOTES.md says that "a line that I typed is a landmark of its own, even if an unsaved one is just like it", and lets a save leave lines out only after one has failed. `s` does add its line if `f` is pressed before it in step 2.

What it did: it said "Saved 1 landmark in the map file", and added nothing. After step 3 the file had only the chimes at 16,6, and quitting printed nothing.

### For the owner to decide
1. **A row that has lost its `|` is silently dropped,** if it begins with a wall, since it's then a comment. Every row of the cloister begins that way. Delete the `|` of row 7 (line 19) and press `f`. It says "Map reloaded", the southern doors are gone, the rows below move up, and the score improves to "worst 10 steps at 4 places, 173 with a look-alike". Likewise, two blocks of rows with a blank line or a comment between them are joined, and you can walk from one into the other. Should either get a warning?
2. **The score can promise too much,** as NOTES.md's "lower bound" allows, and that happens in README.md's own example. With the radio at 8,6, which the advice lists as "worst 2 steps", the map shows 1 at 11,5, but no walk from there makes you sure in under 3. Without landmarks the cloister's true worst is 11 and not 10, and the map is too low at 36 places. The map's title says "at least", but the score and the advice don't.
3. **SIGTERM during a long wait loses unsaved landmarks.** In a plain hall of 1,000 by 1,000, press `l` and `4`, take 40 steps, and press `f`, which takes 11 s. Send SIGTERM half a second later. After 5 s the program ends with "the grace period after a signal ran out", and doesn't print the mat. Ctrl-C waits, and does print it. README.md warns only of closing the terminal.
4. **A few repeating floors are slow to load.** Take floors `,`, `.` and `_`, and one row that's `,._._` 8,000 times and then `..`. It takes 8 s, and 0.04 s without the last two tiles. With 32,000 repeats it's 124 s against 0.2 s. I don't count it as a bug, since no real level is that long and thin. The worst square map that I found took about 6 s at 1,000 by 1,000, where README.md says 1 to 3: each row is `,,`, then `=_.=.=` 165 times, and then `.=`.
5. **A capital hides a look-alike,** as NOTES.md says, though a player who hears the words can't tell. With `floor a Wet stone`, `floor b wet stone` and the row `|a#b`, the score is "no look-alikes".
6. **At 80 by 24 the confusion map leaves the log two lines.** In the cloister, press → three times, and then `c`, `l`, `2`, `l`, `3`, `l` and `1`. The step's number and its Was→Fits have scrolled out of view, just when you'd compare them. Hiding the map brings them back.
