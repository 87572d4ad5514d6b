# Notes

## Open questions
None.

## Rules that must always hold
1. Where I really am is always among the candidates.
2. The candidates are all the places that fit every description of my walk, and no others.
3. Two places count as alike only when their descriptions match word for word.
4. A sound reaches me only along an open route, and each closed door on the way takes off exactly its stated amount.
5. A replay takes the very same steps, so any difference comes from my landmark.
6. While the map is hidden, nothing on the screen gives away where I am.
7. My map file is never damaged, and when I quit I'm given any landmark that I haven't saved.
8. The advice is true: adding a listed landmark gives exactly the score and the map that were shown for it.
9. After a full search, no place that's left out of the list is better than one in it, or helps at all if the list has fewer than five.
10. Asking for advice changes neither my level, my walk nor my file until I press Enter.
11. After a reload, every description, number and piece of advice is that of the file as it was just read, with my unsaved landmarks added.
12. Reloading never writes to my file, and a reload that fails changes nothing but the notice.
13. No landmark leaves my level unless I'm told, and a notice that suggests a key says truly what it would do.
14. No line between my first row and my last is silently skipped.
15. A line that I typed is a landmark of its own, except within README.md's limit on a save that may have reached the file, and saving again after a failure repeats no landmark.
16. A save that's refused, or fails before it has touched the file, makes no difference to any later `f`, `u` or `s`.

## Other rules
- The player knows north, so she moves and hears by the compass.
- She pushes through a closed door, which shuts behind her, so a walk never changes the level.
- A landmark that's put down on this walk, by `l` or from the advice, may affect the walk's counts. That isn't a breach of rule 6.
- A bump isn't a step, and rules no candidate out, since the description already said which ways are blocked.
- A description gives the floor, what's directly north, east, south and west, and every sound that can be heard, in order of name.
- Sound travels in those four directions too. It's heard from the way that its loudest route arrives, and routes that tie are all named, as in "here and west".
- Sources that share a name are one sound, and the louder masks the quieter. So a second landmark of one kind can make things worse.
- Someone standing in a closed door hears both sides unmuffled, and a landmark that hangs there is muffled on both sides. The floor of any doorway is "a threshold".
- Capitals count in a name, but spacing and the way that an accent is encoded don't. Invisible characters, such as a soft hyphen or a zero-width joiner, are dropped from it.
- A comment takes a whole line. A `#` after a name is part of that name.
- A walk's longest confusion is its longest run of descriptions that the same moves would give somewhere else. It can come after the candidates are down to one, and the earliest wins a tie.
- The chart of confusion, step by step, shows the last steps that fit, and gives way to Was and Now once the level has a landmark.
- The confusion map gives a lower bound: ruling out several look-alikes on one walk can take longer.
- `w` says how long a place's confusion lasts only while a map is showing.
- With the map hidden, Was shows `?` while the candidates would have sounded different without the newest landmark, unless it was put down on this walk.
- In a replay, an arrow only skips to the end. Choosing a landmark pauses the replay.
- Of several floor landmarks at one place, the last is the one that's felt.
- A save is refused if the file's tiles have changed since it was last loaded, or it's no longer a valid map, or the landmarks wouldn't load again as they are.
- A failed save may have reached the file if it had begun to write, and the file then can't be read or isn't as it was. Its landmarks still count as unsaved, so quitting prints them. Taking one away leaves its line there, for the next reload to find. Its lines are looked for anywhere in the file, beyond those that the file had before it. Of several that are just alike, the last is taken for the save's.
- A save replaces the file. It follows a symbolic link, but another hard link keeps the old text. While another copy of the program is saving the same file, the screen waits for it.
- Walks aren't saved.
- A reload keeps the walk and the unsaved landmarks by column and row, so they don't move with a room if I insert a row above it.
- A reload pauses a replay at the step that's shown, or ends it if the walk no longer goes beyond that step. `w` then begins again at the worst place.
- After a reload, a saved landmark still counts as put down on this walk only if its line is as it was, and no landmark that I typed comes after it.
- The notice of a reload gives the earlier score even while the map is hidden, since that's a fact about the level. It gives a landmark's place only while a map is showing.
- Landmarks that are gone are named newest first. The newest saved one is the one that was saved last, or that came last in the file when it was loaded. If one of two just alike goes, it's the newer.
- A notice that's too long for one line takes more.
- A level with no look-alikes scores better than any other. While the map previews advice, the scores above it are still those of the level as it is.
- Advice tries the landmark at every place where I can stand, the worst first, including doorways and places that have a landmark. Unsaved landmarks count, and the walk doesn't.
- Advice lists only places that make the score better. Ties go to the lower row, and then the lower column.
- If a full search finds nothing, or no places sound alike, a notice says so and there's no list to close. A search that's stopped always gives a list, and Enter does nothing if that's empty.
- In a menu, `f` does nothing. During a search or a list, only Escape and `q` work, and in a list Up, Down and Enter. The advice takes the place of the walk's log and summary, and the confusion map stays showing afterward.
- During a search, Alt and a key counts as Escape, since a terminal sends Escape and then that key in just the same way. If the key is `q` it also quits.
