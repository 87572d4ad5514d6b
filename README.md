# Places That Sound Alike

Walk a game level using only descriptions of sound and touch, and find the places that a blind player couldn't tell apart.

    stet build
    tmp/main levels/cloister.txt

Press → three times. Three places still fit all that you've been told, and `m` shows them. Press `l` and `2` to hang wind chimes where you stand, and `r` to replay the walk: now you're sure after 2 steps.

| Key | What it does |
|-|-|
| Arrows | Take a step. Up is north. **Fits** counts the places where you might be. |
| `m` | Show or hide the map, with the candidates, the walk's most confusing stretch, and a twin that sounds the same |
| `c` | Show or hide the whole level's confusion. A 7 means that some look-alike sounds the same on every walk of under 7 steps. |
| `l`, `u` | Add a landmark at the step that's shown, or take away the newest unsaved one |
| `r`, `[`, `]` | Replay the walk, or go back or forward a step. **Was** is the same walk without the newest landmark. |
| `n`, `w`, `d` | Start a new walk here, at the next of the worst places, or anywhere |
| Page Up, Page Down | Scroll the descriptions |
| `s`, `q` | Add your landmarks to the map file, or quit and print any that are unsaved |

## A map file

    # Lines can come in any order. In a row, # or a space is a wall.
    floor . flagstones
    floor , gravel
    sound F 9 fountain
    door + closed 4
    door / open
    start 2,2

    |###########
    |#...+,,F,/.
    |###########

    landmark 3,2 floor a rubber mat
    landmark 11,2 sound 5 wind chimes

A place is COLUMN,ROW, counted from 1. Without a `start`, you begin at the first place where you can stand. A `sound` is a thing like a fountain or a railing, which blocks your way but not other sounds. Its number is its volume, which drops by 1 with each step of the route, and by a closed door's number on the way through. It's loud from 8, clear from 4 and faint from 1.

## What's proved
- Your true position is always among the candidates.
- The candidates are exactly the places that fit your moves and every description so far, word for word.
- Given a sound's sources, its volume at each place is that of the loudest open route, less 1 for each step and each closed door's amount. It never spreads into a wall.
- A walk that's retraced stands in the very same places. That no landmark blocks it is checked at every step.
- The text that a save writes begins with all that the file held.

## What's only tested
- Against a slow model, on generated levels: which places are neighbors, finding the sources, which places get the same description, the longest confusion on a walk, and the level's confusion map.
- By examples and random keys: reading a map, the wording, landmarks, the replay's controls, and the screen, including that a hidden map gives nothing away.
- By simulation: saving during a crash, on a failing disk, or at the same time as someone else.

A map has no size limit. Loading one or adding a landmark takes about 0.1 s at 200 by 200, and 3 or 4 s at 1,000 by 1,000, which needs over 400 MB.
