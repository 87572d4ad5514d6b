# Notes

## Open questions
- **Does the player know which way she's facing?** The spec speaks only of positions, so she does: she moves and hears by the compass. A game in which she can be turned around has more look-alikes than this program finds.
- **Can a closed door be walked through?** The spec only says that it muffles. Here she pushes through it and it swings shut behind her, so a walk never changes the level.
- **Is "where confusion lasts longest" about one walk or the whole level?** The program shows both.
- **Does a landmark that I put down give away where I am?** It marks my spot, so what it does to the counts on that walk depends on where I stand. Here that isn't a breach of rule 6, since seeing it is the reason to add one.
- **Should unsaved landmarks outlive a closed terminal?** They're printed when I quit, but if the terminal is closed or the program is killed, they're lost without a word. Keeping them would mean saving unasked, or writing a second file beside the map.
- **Should a name that imitates the wording be refused?** Names go into descriptions as they are. With a fixture called "wall north and" to its south, a place that's open to the north is told as "wall north and south". A bump can then tell two candidates apart without ruling one out, which breaks rule 6, and the confusion map can't be relied on. Refusing such names would also refuse honest ones, such as "the north and south gate".

## Rules that must always hold
1. Where I really am is always among the candidates.
2. The candidates are all the places that fit every description of my walk, and no others.
3. Two places count as alike only when their descriptions match word for word.
4. A sound reaches me only along an open route, and each closed door on the way takes off exactly its stated amount.
5. A replay takes the very same steps, so any difference comes from my landmark.
6. While the map is hidden, nothing on the screen gives away where I am.
7. My map file is never damaged, and when I quit I'm given any landmark that I haven't saved.

## Other rules
- A bump isn't a step, and rules no candidate out, since the description already said which ways are blocked.
- A description gives the floor, what's directly north, east, south and west, and every sound that can be heard, in order of name.
- Sound travels in those four directions too. It's heard from the way that its loudest route arrives, and routes that tie are all named, as in "here and west".
- Sources that share a name are one sound, and the louder masks the quieter. So a second landmark of one kind can make things worse.
- Someone standing in a closed door hears both sides unmuffled, and a landmark that hangs there is muffled on both sides. The floor of any doorway is "a threshold".
- Capitals count in a name, but spacing and the way that an accent is encoded don't. Invisible characters, such as a soft hyphen or a zero-width joiner, are dropped from it.
- A comment takes a whole line. A `#` after a name is part of that name.
- A walk's longest confusion is its longest run of descriptions that the same moves would give somewhere else. It can come after the candidates are down to one, and the earliest wins a tie.
- The chart of confusion, step by step, shows the last steps that fit, and gives way to Was and Now once the level has a landmark.
- The confusion map gives a lower bound: ruling out several look-alikes on one walk can take longer.
- `w` says how long a place's confusion lasts only while a map is showing.
- With the map hidden, Was shows `?` while the candidates would have sounded different without the newest landmark, unless it was put down on this walk.
- In a replay, an arrow only skips to the end. Choosing a landmark pauses the replay.
- Of several floor landmarks at one place, the last is the one that's felt.
- A save is refused if the file's tiles have changed since it was loaded, or it's no longer a valid map, or the landmarks wouldn't load again as they are.
- If the disk fails just as a save ends, the landmarks may be in the file and still count as unsaved. Saving again then adds only those that the file doesn't end with. Taking one away leaves its line there, and quitting prints it.
- A save replaces the file. It follows a symbolic link, but another hard link keeps the old text. While another copy of the program is saving the same file, the screen waits for it.
- Walks aren't saved.
