import random
import ./fixtures { cloister, figures }
import ./map_file
import ./model { Figures, Mark, Place, World }
import ./level { Sound }

const clock: Feature = :sound(Sound { name: "ticking clock", volume: 4 })
const radio: Feature = :sound(Sound { name: "radio", volume: 16 })
const mat: Feature = :floor("a rubber mat")

fn started(file: Str, feature: Feature) -> Search {
  level = map_file.parse(file)
  Search.new(Frozen.of(level), survey_of(level), feature)
}

fn Search.listed(self) -> List<(Place, Figures)> {
  @best.map(listed => ((listed.cell.column, listed.cell.row), figures(listed.survey.score)))
}

fn advice_for(file: Str, feature: Feature) -> List<(Place, Figures)> {
  var search = started(file, feature)
  while not search.is_complete() { search.try_next_place() }
  search.listed()
}

test "the five best places are listed, best first" {
  expect advice_for(cloister, radio) == [
    ((14, 6), (2, 16, 162)),
    ((10, 6), (2, 18, 173)),
    ((12, 6), (2, 20, 163)),
    ((8, 6), (2, 20, 169)),
    ((16, 6), (3, 8, 161)),
  ]
}

test "the level's landmarks count, and ties go by row and then by column" {
  expect advice_for("{cloister}landmark 14,6 sound 16 radio", radio) == [
    ((11, 6), (2, 8, 161)),
    ((10, 3), (2, 10, 144)),
    ((11, 3), (2, 10, 144)),
    ((12, 3), (2, 10, 144)),
    ((10, 9), (2, 10, 144)),
  ]
}

test "doorways are tried" {
  places: List<Place> = [(7, 5), (11, 5), (6, 6), (7, 6), (8, 6)]
  expect advice_for(cloister, mat) == places.map(place => (place, (7, 8, 193)))
}

test "only places that help are listed" {
  cells = "floor . stone\n|.#.#."
  expect advice_for(cells, mat) == [1, 3, 5].map(column => ((column, 1), (model.never_sure, 2, 2)))

  with_mat = "{cells}\nlandmark 1,1 floor a rubber mat"
  expect advice_for(with_mat, mat).is_empty()
  expect advice_for(with_mat, clock) == [3, 5].map(column => ((column, 1), (0, 0, 0)))
  expect advice_for("floor . stone\n|.......\nlandmark 4,1 floor a rubber mat", clock)
    == [2, 3, 5, 6].map(column => ((column, 1), (1, 2, 2)))
}

test "a place that has a landmark is tried" {
  rugs = "floor . stone\n|.#.\nlandmark 1,1 floor rug\nlandmark 3,1 floor rug"
  expect advice_for(rugs, each(mat, clock)).map(listed => listed.0) == [(1, 1), (3, 1)]
}

test "a search begins with the worst places, and ends with those that have no look-alike" {
  expect started("floor . moss\n|......", mat).places.map(cell => cell.column) == [3, 4, 2, 5, 1, 6]
}

test "after every try, the list is the model's for the places so far" (seed: Int) {
  var rng = random.new(seed), world = World.drawn(seed, max_columns: 5, max_rows: 3)
  if rng.below(4) == 0 {
    world = World.drawn(seed, max_columns: 3, max_rows: 2).doubled()
  }

  // These names may be in the level already, so that a landmark can make things worse.
  (name, volume) = (model.sounds[rng.below(model.sounds.size)], 1 + rng.below(16))
  (feature, mark): (Feature, Mark) = if rng.below(2) == 0 {
    (:sound(Sound { name, volume }), :sound(name, volume))
  } else {
    (:floor("gravel"), :floor("gravel"))
  }

  var search = started(world.file(), feature), tried = Map<Place, Figures>()
  as_it_is = world.score()
  expect figures(search.to_beat) == as_it_is
  for cell in copy search.places.value {
    place = (cell.column, cell.row)
    tried[place] = World { ..world, landmarks: world.landmarks + [(place, mark)] }.score()
    search.try_next_place()
    expect search.listed() == model.advice(as_it_is, tried)
  }

  expect search.is_complete() and tried.keys().sorted() == world.facts().keys().sorted()
}
