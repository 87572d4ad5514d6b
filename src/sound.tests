import ./map_file
import ./model { World }

// Draws the fountain's volume at each place, in hexadecimal, with a dash where it can't be heard.
fn volumes_in(rows: [Str]) -> List<Text> {
  level = map_file.parse("{model.legend}|{rows.join("\n|")}")
  volumes = spread(level, level.sources()["fountain"])
  List.filled_by(
    rows.size,
    row => List
      .filled_by(rows[row].size, column => {
        if volumes.get(Cell { column: column + 1, row: row + 1 }) is some(v) {
          v.hex(1)
        } else {
          "-"
        }
      })
      .join(""),
  )
}

test "a sound fades by one with each step" {
  expect volumes_in(["F..........."]) == ["a987654321--"]
}

test "a sound goes around a wall, and never through one or between corners" {
  expect volumes_in(["F#.", ".#.", "..."]) == ["a-4", "9-5", "876"]
  expect volumes_in(["F#", "#."]) == ["a-", "--"]
  expect volumes_in(["F ."]) == ["a--"]
}

test "each closed door takes off its amount, and an open one takes off nothing" {
  expect volumes_in(["F./.."]) == ["a9876"]
  expect volumes_in(["F.=.."]) == ["a9832"]
  expect volumes_in(["F+.=.."]) == ["a9761-"]
}

test "a longer route wins if it's louder than the one through the door" {
  expect volumes_in(["F=.", "..."]) == ["a96", "987"]
}

test "the louder of two sources with one name is the one that's heard" {
  expect volumes_in(["Ff........f."]) == ["a98765433454"]
}

test "the largest numbers don't overflow" {
  most = Int.max_value()
  level = map_file.parse("floor . moss\nsound F {most} bell\ndoor + closed {most}\n|F.+.")
  expect spread(level, level.sources()["bell"]).values() == [most, most - 1, most - 2]
}

test "the volumes match a search of every route" (seed: Int) {
  world = World.drawn(seed, max_columns: 6, max_rows: 4)
  level = map_file.parse(world.file())
  for name in model.sounds {
    volumes = spread(level, level.sources().get(name) else Map())
    for (column, row) in world.places() {
      expect (volumes.get(Cell { column, row }) else 0)
        == world.volume_by_routes(name, (column, row))
    }
  }
}
