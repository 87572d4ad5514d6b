import ./describe
import ./map_file
import ./model { World }

fn survey_of(file: Str) -> Survey { of(describe.all_places(map_file.parse(file))) }

test "confusion lasts longest in the middle of a corridor" {
  found = survey_of("floor . moss\n|........")
  expect found.confusion.values() == [0, 1, 2, 3, 3, 2, 1, 0].map(steps => Confusion.steps(steps))
  expect found.worst.map(cell => cell.column) == [4, 5, 3, 6, 2, 7]
}

test "two sealed rooms that are the same can never be told apart" {
  found = survey_of("floor . moss\n|....#..#..")
  expect found.confusion[Cell { column: 6, row: 1 }] == :endless
  expect found.worst.first_items(4).map(cell => cell.column) == [6, 7, 9, 10]
}

test "a level of one place has no confusion" {
  expect survey_of("floor . moss\n|.").worst.is_empty()
}

fn expect_agreement(world: World) {
  facts = world.facts()
  places = facts.keys()
  found = survey_of(world.file())
  for place in places {
    needed = places
      .filter(other => other != place)
      .map(other => model.steps_to_tell_apart(facts, place, other))
    expected: Confusion = if needed.any(steps => steps is none) {
      :endless
    } else {
      :steps(needed.filter_map(steps => steps).max() else 0)
    }

    expect found.confusion[Cell { column: place.0, row: place.1 }] == expected
  }
}

test "the survey matches comparing every pair of places" (seed: Int) {
  expect_agreement(World.drawn(seed))
}

test "the survey matches every pair of places in mazes, which have more look-alikes" (seed: Int) {
  var world = World { ..World.drawn(seed), landmarks: [] }
  for place in world.places() {
    world.pieces[place] = if world.can_stand(place) { :floor("stone") } else { :wall }
  }

  expect_agreement(world)
}

test "the survey matches every pair of places in two copies of a level, joined or not" (
  seed: Int,
  is_joined: Bool,
) {
  single = World.drawn(seed, max_columns: 5, max_rows: 4)
  var world = single.doubled()
  if is_joined { world.pieces[(single.columns + 1, 1)] = :floor("stone") }
  expect_agreement(world)
}
