# Notes

## Open questions
- **Does the player know which way she's facing?** The spec speaks only of positions, so she does: she moves and hears by the compass. A game in which she can be turned around has more look-alikes than this program finds.
- **Can a closed door be walked through?** The spec only says that it muffles. Here she pushes through it and it swings shut behind her, so a walk never changes the level.
- **Is "where confusion lasts longest" about one walk or the whole level?** The program shows both.

## Rules that must always hold
1. Where I really am is always among the candidates.
2. The candidates are all the places that fit every description of my walk, and no others.
3. Two places count as alike only when their descriptions match word for word.
4. A sound reaches me only along an open route, and each closed door on the way takes off exactly its stated amount.
5. A replay takes the very same steps, so any difference comes from my landmark.
6. While the map is hidden, nothing on the screen gives away where I am.
7. My map file is never damaged, and a landmark is never lost without my being told.
