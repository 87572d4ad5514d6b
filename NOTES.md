# Notes

## Open questions
None.

## Rules that must always hold
1. The candidates are all the places that fit every description of my walk, and no others, so where I really am is always among them.
2. Two places count as alike only when their descriptions match word for word.
3. A sound reaches me only along an open route, and each closed door on the way takes off exactly its stated amount.
4. A replay takes the very same steps, so any difference comes from my landmark.
5. While the map is hidden, nothing on the screen gives away where I am. A landmark that's put down on this walk may still affect the walk's counts.
6. The advice is true and complete. Adding a listed landmark gives exactly the score and the map that were shown for it. After a full search, no place that's left out is better than one in the list, or helps at all if the list has fewer than five.
7. Asking for advice changes neither my level nor my walk until I press Enter.
8. After a reload, every description, number and piece of advice is that of the file as it was just read, with my unsaved landmarks added.
9. No line between my first row and my last is silently skipped.
10. Only a save writes to my map file, and it never damages it.
11. No landmark is lost or repeated. None leaves my level unless I'm told, quitting prints any that I haven't saved, and saving again after a failure repeats none. A line that I typed is a landmark of its own, except within README.md's limit on a save in doubt.
12. A reload that fails changes nothing but the notice. Nor does a save that's refused, or that fails before it has touched the file.
13. A notice that suggests a key says truly what it would do.

## Other rules

### Descriptions
- The player knows north, so she moves and hears by the compass. A description gives the floor, what's directly north, east, south and west, and every sound that can be heard, in order of name.
- Sound travels in those four directions too. It's heard from the way that its loudest route arrives, and routes that tie are all named, as in "here and west".
- Sources that share a name are one sound, and the louder masks the quieter. So a second landmark of one kind can make things worse.
- The player pushes through a closed door, which shuts behind her, so a walk never changes the level. Standing in it, she hears both sides unmuffled, and a landmark that hangs there is muffled on both sides.
- The floor of any doorway is "a threshold". Of several floor landmarks at one place, the last is the one that's felt.

### Names in a map file
- Capitals count in a name, but spacing and the way that an accent is encoded don't. Invisible characters, such as a soft hyphen or a zero-width joiner, are dropped from it.
- A comment takes a whole line. A `#` after a name is part of that name.

### Walks and replays
- A bump isn't a step, and rules no candidate out, since the description already said which ways are blocked.
- A walk's longest confusion can come after the candidates are down to one.
- The chart of confusion, step by step, shows the last steps that fit, and gives way to Was and Now once the level has a landmark.
- In a replay, an arrow only skips to the end. Choosing a landmark, taking one away or reloading pauses the replay.
- A notice that's too long for one line takes more.

### While the map is hidden
- `w` doesn't say how long a place's confusion lasts, and the notice of a reload gives no landmark's place. It does give the earlier score, since that's a fact about the level.
- Was shows `?` while the candidates would have sounded different without the newest landmark, unless it was put down on this walk, by `l` or from the advice. After a reload, a saved landmark still counts as put down on this walk only if its line is as it was, and no landmark that I typed comes after it.

### Advice
- Advice tries doorways and places that have a landmark too. Unsaved landmarks count, and the walk doesn't.
- A level with no look-alikes scores better than any other. While the map previews advice, the scores above it are still those of the level as it is.
- If a full search finds nothing, or no places sound alike, a notice says so and there's no list to close. A search that's stopped always gives a list, and Enter does nothing if that's empty.
- The advice takes the place of the walk's log and summary, and the confusion map stays showing afterward.
- Apart from Ctrl-C, only a menu's numbers and Escape work in it. During a search or a list, only Escape and `q` do, and in a list Up, Down and Enter.
- During a search, Alt and a key counts as Escape, since a terminal sends Escape and then that key in just the same way. If the key is `q` it also quits.

### Saving and reloading
- A save is refused if the file's tiles have changed since it was last loaded, or it's no longer a valid map.
- A save replaces the file. It follows a symbolic link, but another hard link keeps the old text. While another copy of the program is saving the same file, the screen waits for it.
- A save that fails is in doubt if it had begun to write, and the file then can't be read or isn't as it was. Its lines are looked for anywhere in the file, beyond those that the file had before it, and of several that are just alike, the last is taken for the save's. Taking one of its landmarks away leaves that line there, for the next reload to find.
- After a reload, `w` begins again at the worst place.
- Landmarks that are gone are named newest first. The newest saved one is the one that was saved last, or that came last in the file when it was loaded. If one of two just alike goes, it's the newer.
