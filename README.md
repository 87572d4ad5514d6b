# Places That Sound Alike

This is a terminal program for someone who designs game levels for blind players. You walk a level with its map hidden, and at each step you're told only what a player would feel and hear. The program shows where she couldn't tell one place from another, and lets you add a **landmark**, such as wind chimes or a rubber mat, to see whether that helps.

## A first walk
Build the program, and start it on the sample level, a cloister:

    stet build
    tmp/main levels/cloister.txt

1. You're told "On flagstones. Touch: wall north and south. Silence." Ten places have that description, so you're unsure among 10 places.
2. Press → three times. Three places still fit all that you've been told.
3. Press `m` to see the map. You're at the `@`, and each `?` is one of the other two.
4. Press `l` and then `2` to hang wind chimes where you stand. The summary now says "sure after 2 steps".
5. Press `r` to replay the walk, and `q` to quit. The chimes are printed as a line for the map file, which doesn't change unless you press `s`.

## What the words mean
- A **look-alike** of a place is another place whose description is the same, word for word.
- The **candidates** are the places where you might be, given your moves and every description so far. The column **Fits** counts them, and you're **sure** when only one is left.
- A walk's **longest confusion** is its longest run of descriptions that the same moves would also give somewhere else. That other stretch of the level is its **twin**. The **chart of confusion** shows how long such a run has lasted at each step. During a replay the map draws those as of the step that's shown, but the summary below the log is always of the whole walk.
- The **confusion map** gives each place a number. A 7 means that some look-alike sounds the same on every walk of under 7 steps. A `!` means that one can never be told apart, and a `#` stands for 10 or more.
- **Was** is the same walk without the newest landmark. It's shown beside the real one, or as `?` if it would give away where you are.

## Keys
| Key | What it does |
|-|-|
| Arrows | Take a step. Up is north. |
| `m` | Show or hide the map, with the candidates, the longest confusion and its twin. |
| `c` | Show or hide the confusion map and the level's score. |
| `l`, `u` | Add a landmark at the step that's shown, or take away the newest unsaved one. |
| `a` | Ask where a landmark would help most. |
| `r`, `[`, `]` | Replay the walk, or go back or forward a step. |
| `n`, `w`, `d` | Start a new walk here, at the next of the worst places, or anywhere. |
| Page Up, Page Down | Scroll the descriptions. |
| `f` | Reload the map file, and keep your walk and your unsaved landmarks. |
| `s` | Add your unsaved landmarks to the end of the map file. |
| `q` | Quit, and print any landmarks that are unsaved. Ctrl-C does that too, even in a menu. |

## Asking for advice
A level's **score** is the worst number on its confusion map, how many places have that number, and how many have a look-alike. Scores are compared in that order. Lower is better, and "never" is worse than any number. The cloister's is "worst 10 steps at 8 places, 194 with a look-alike".

Start the program on the cloister again, and press `a` and then `3` for the radio. It's tried at every place where you can stand, and up to five that make the score better are listed, the best first:

    ◆ 14,6      worst 2 steps at 16 places, 162 with a look-alike
      10,6      worst 2 steps at 18 places, 173 with a look-alike
      12,6      worst 2 steps at 20 places, 163 with a look-alike
      8,6       worst 2 steps at 20 places, 169 with a look-alike
      16,6      worst 3 steps at 8 places, 161 with a look-alike

↑ and ↓ choose one, and the map shows the confusion as it would be with the radio at the ◆. Enter adds it there, as an unsaved landmark, and you stay where you are. Escape adds nothing.

On a large level the search counts the places that it has tried, and begins with the worst. Escape stops it and lists the best so far.

## Reloading the map
Keep the map open in an editor, and press `f` when you've saved a change. For example, start on the cloister, press `c`, change `door + closed 4` to `door + open` in the file, and press `f`. The score becomes "worst 7 steps at 8 places, 171 with a look-alike", and the notice gives the one that it had before.

Your walk begins where it began and makes the same moves, and all that's shown is worked out afresh. If a move is blocked now, the walk ends before it, and if there's nowhere to stand where it began, a new one begins at the file's start. The notice says so.

The file's landmarks count as saved. Your unsaved ones come after them, and `s` saves those as usual. If the file no longer has some saved ones, as when an editor has written older text over them, the notice names the three newest and says how many more there are. One whose place, name or volume you've edited counts as gone, but reordering lines loses none. Quitting doesn't print them.

If the file can't be read, has a mistake, or has nowhere to stand at one of your unsaved landmarks, the notice says why and nothing else changes. Of several such landmarks it names the oldest. Since `u` takes the newest, the notice says how many newer ones it would take away first. Quitting prints them all.

## A map file
A map file says what each symbol means, draws the level in rows that begin with `|`, and may list landmarks.

    # The rows stand together, and other lines come in any order. In a row, # or a space is a wall.
    floor . flagstones
    floor , gravel
    sound F 9 fountain
    door + closed 4
    door / open
    start 2,2

    |###########
    |#...+,,F,/.
    |###########

    landmark 3,2 floor a rubber mat
    landmark 11,2 sound 5 wind chimes

Any other line between two rows is a mistake, even a comment or a blank one. A `|` alone is a row of wall.

A place is COLUMN,ROW, counted from 1. Without a `start`, you begin at the first place where you can stand. A `sound` is a thing like a fountain or a railing, which blocks your way but not other sounds. Its number is its volume, which drops by 1 with each step of the route, and by a closed door's number on the way through. It's loud from 8, clear from 4 and faint from 1.

## What's proved
The proofs start from the level once it's loaded, and stop short of the screen. They don't rule out a crash.

- **Candidates.** Your true position is always among the candidates. They're exactly the places that fit your moves and every description so far, word for word. Each step's count agrees with that, and so does the step at which you're sure.
- **Sounds.** Every `sound` on the map and every sound landmark is a source, and nothing else is. A sound's volume is that of its loudest open route, less 1 for each step and less each closed door's amount. A description names just the sounds that reach you, as loud, clear or faint by that volume, with the way of every route that's so loud. It also names the floor that's on top.
- **The longest confusion.** Its twin is a real walk elsewhere that gets the same words. No such stretch is longer, and the earliest wins a tie.
- **The confusion map.** A number is the fewest steps in which each look-alike can be told apart by a walk of its own, and `!` means that one never can be. The worst places are listed in order. No walk makes you sure sooner than the map says, provided that look-alikes are blocked in the same ways.
- **The score.** Its three figures are those of the confusion map. The score without the newest landmark is that of the same level less that landmark.
- **Advice.** Adding a listed landmark gives exactly the score and the confusion map that the list holds for it, and that score is better than the level's was. You stay where you are, and your walk keeps its steps. The list is best first, and a tie goes to the lower row and then the lower column. After a full search, no place that's left out is better than one in the list, or helps at all if the list has fewer than five. After a stopped search, that holds of the places that were tried. Asking, searching, moving the selection and closing the list change neither the level nor the walk, and the advice's screen uses no file.
- **Replays and Was.** After any key, the replay and Was make the same moves through the same places as your walk. At each step of a replay, the candidates and the longest confusion that are worked out for the map are those of the walk up to there. Was is in the same level less the newest landmark, and no description or confusion map is out of date. A landmark never changes where you can stand.
- **Reloading.** The level becomes the one in the file that was just read, followed by your unsaved landmarks, which stay unsaved. All of the above then holds of it. A valid map is refused only if it has nowhere to stand at an unsaved landmark, and the reload then reports the oldest such landmark and how many are newer. Otherwise it reports exactly the landmarks that have left the level. A reload writes to no file, and if it fails, only the notice changes. While a save is in doubt, which Limits explains, the file's landmarks are counted without that save's lines, and those are no more than it wrote.
- **Your walk after a reload.** If you can still stand where the walk began, it keeps its steps up to the first that's blocked. A replay is paused at the step that was shown, or you're at the walk's end if that comes first. The map stays shown or hidden.
- **The hidden map.** In one level, two walks that make the same moves and get the same words have the same counts, the same chart of confusion and the same steps as their longest confusion.
- **Saving.** The text that a save makes keeps every byte that the file has just then, and only a save writes to a file. A landmark stays unsaved until a save of it reports success or you take it away. A save that doesn't work changes only the notice, unless it's judged to be in doubt.

## What's checked on every save
The new text has to load as the same level as the file did, with the new landmarks added and nothing else, or the save is refused. The only line that isn't added again is one that a save in doubt has left. It's proved that no save skips this check, but it's only tested that a good save passes it.

## What's only tested
- **Reading a map.** Examples and generated files check that mistakes are reported, that no line between two rows is skipped, and that invisible characters don't count in a name.
- **Descriptions.** The program is compared with a slow, plain model on generated levels of up to 9 by 6. That checks how the map is read, which places are neighbors, and each whole description, including its Touch and Door sentences. Generated levels also check that look-alikes are blocked in the same ways.
- **The screen.** Examples and random keys check what each key does, how the maps are drawn, and that a key which the screen suggests does what it says. The model checks the log in each frame of a replay.
- **The hidden map.** Generated levels check that nothing else on the screen gives away where you are. Its text has to be the same from each look-alike, including Was and the notices of `w` and `d`.
- **Advice.** Tests check that the screen shows the list's scores and the selected entry's map, that only Enter adds a landmark, and that the list and the place are both in view. A script checks how soon the built program answers.
- **Reloading.** Tests check that only `f` reloads, and that it doesn't in a menu, a search or a list. They check that the notice says what the reload reported, that `w` begins again, that Was is withheld when it should be, and that `s` works afterward. The model checks the words, counts and scores after generated edits.
- **Keeping landmarks.** Generated keys, edits and failing saves check that the file and the level have each landmark once, however alike they are. They also check that you're told of each one that leaves the level, and that each is saved or printed once.
- **Saving.** Simulations check that the text reaches the disk, and what happens in a crash, on a failing disk, or when someone else saves at the same time. They check that saving again after a failure repeats no landmark, even with a reload in between.
- **A save in doubt.** Tests check the judgment that a save is in doubt, the record of what the file had before it, and the order of the landmarks while that lasts.

The model also checks some of what's proved: the volumes, the candidates, the longest confusion and the confusion map. On levels of up to 15 places, it checks the score and the advice after each try.

To run the proofs and the tests, use `stet prove --thorough` and `stet test --thorough --scripts`.

## Limits
The confusion map, the score and the advice are lower bounds, since ruling out several look-alikes on one walk can take longer than ruling out any one of them. The cloister's true worst is 11 steps, not 10.

Nothing is saved unasked, and walks are never saved. Unsaved landmarks are printed when you quit, but closing the terminal loses them. SIGTERM during a wait of over 5 s, such as a long reload, also ends the program without printing them.

Unsaved landmarks and the walk stay at their column and row in a reload. If you insert a row or a column, they don't move with the rooms around them.

If the disk fails just as a save ends, that save is **in doubt**: it may have reached the file, though its landmarks stay unsaved, and quitting prints them. Only then can a line there be taken for an unsaved landmark, even if you typed it, and only for one that was in that save. `s` then doesn't add it again, and `f` counts it once, as unsaved. That lasts until a save works or you take the landmark away.

A first or last row that has lost its `|` can't be told from a comment if it begins with `#`, and is skipped without a word.

Names go into descriptions as they are, and one that imitates the wording isn't refused. A `sound` called "wall north and" can make places sound alike that are blocked in different ways. A bump then tells them apart without ruling one out, and the confusion map and the advice can't be relied on.

A map has no size limit. Loading one or adding a landmark takes about 0.1 s at 200 by 200, and 1 to 3 s at 1,000 by 1,000, which needs about 400 MB to load and over 800 MB with landmarks. A step takes up to 2 ms and 0.15 s at those sizes, and adding or taking away a landmark takes each step of the walk again. So does reloading, which with ten steps and a few landmarks takes about 0.1 s at 200 by 200, and 5 s and 1 GB at 1,000 by 1,000.

Some maps cost more than that. With 50 loud sounds at 200 by 200, a reload takes about 3 s, and some floors with a repeating pattern take about 7 s to load at 1,000 by 1,000.

Advice takes about as long for each place as adding a landmark does. A full search takes 0.4 s in the cloister and about a quarter of an hour at 200 by 200. At 1,000 by 1,000 it tries a place a second and needs about 1 GB, so stop it with Escape.
