// The drawer's files: which one a scarf goes to, and which can be read.
import codec
import tasks
import ./drawer
import ./testing/drawers { saved_drawer, scores_on_disk, worth }

with drawer

// Returns each kind of scarf that isn't `worth(2)` with more rows.
fn each_other_scarf() -> Keepsake {
  var other = worth(3)
  match each("shorter", "changed", "pattern", "pace", "later") {
    "shorter" => other = worth(1)
    "changed" => other.loops[1].points = 4
    "pattern" => other.pair.pattern = :lace
    "pace" => other.pair.pace = :wild
    else => other.started += 1s
  }

  other
}

type Obstacle = other_scarf | damaged | denied | folder
type Obstacles = List<Obstacle> where it.size <= 4

test "scarves read back as they were saved, with the best first" {
  drawer = saved_drawer()
  expect Drawer.load("drawer") == drawer and scores_on_disk() == [9, 2]
}

test "a scarf is replaced only by a longer version of itself" {
  var drawer = saved_drawer()
  other = each_other_scarf()
  drawer.put("a", other)
  expect drawer.entries.map(entry => entry.score).sorted() == [2, 9, other.score()].sorted()
}

test "a damaged file is reported and left alone" {
  _ = saved_drawer()
  io.save("drawer/a.scarf", "moths")
  var drawer = Drawer.load("drawer")
  drawer.put("c", worth(1))
  drawer.save("drawer")
  expect drawer.unreadable == ["a.scarf"] and scores_on_disk() == [9, 1]
  expect io.read_text("drawer/a.scarf") == "moths"
}

test "a scarf whose file name is taken is saved beside it, and grows there" {
  _ = saved_drawer()
  if each(false, true) { io.save("drawer/a.scarf", "moths") }
  before = io.read("drawer/a.scarf")

  // This run began before that file was there.
  var drawer = Drawer.new(), other = each_other_scarf()
  for _ in 0..2 {
    other.loops.push(Loop { origin: :increase, row: 1 })
    drawer.put("a", other)
    drawer.save("drawer")
  }

  expect io.read("drawer/a.scarf") == before
  expect io.list_names("drawer") == ["a-2.scarf", "a.scarf", "b.scarf"]
  expect Drawer.load("drawer").entries.any(entry => entry.scarf.value == other)
}

test "runs that save under one name at the same time each keep their scarf" {
  io.make_folders("drawer")
  _ = simulate(only: [], () => tasks.map([1, 2, 3], points => {
    var drawer = Drawer.new()
    for rows in 1..=2 {
      drawer.put("a", Keepsake { ..worth(rows * points), started: Moment.from_seconds(points) })
      drawer.save("drawer")
    }
  }))

  expect scores_on_disk() == [6, 4, 2]
}

test "a file that can't be opened doesn't hide the others" {
  _ = saved_drawer()
  Fs.denied.push("drawer/a.scarf")
  expect Drawer.load("drawer").unreadable == ["a.scarf"] and scores_on_disk() == [9]
}

test "a file that can no longer be opened doesn't stop the next game from being saved" {
  var drawer = saved_drawer()
  Fs.denied.push("drawer/b.scarf")
  drawer.put("b", worth(10))
  drawer.put("c", worth(5))
  drawer.save("drawer") catch _ {}
  expect scores_on_disk() == [10, 5, 2]
}

test "every scarf is saved, whatever has its file names" (obstacles: Obstacles) {
  io.make_folders("drawer")
  for at, obstacle in obstacles {
    file = if at == 0 { "a.scarf" } else { "a-{at + 1}.scarf" }
    match obstacle {
      :other_scarf | :denied => io.save("drawer/{file}", bytes.encode(worth(9)))
      :damaged => io.save("drawer/{file}", "moths")
      :folder => io.make_folders("drawer/{file}")
    }

    if obstacle is :denied { Fs.denied.push("drawer/{file}") }
  }

  var drawer = Drawer.new()
  for rows in 1..=2 {
    drawer.put("a", worth(2 * rows))
    drawer.put("b", worth(rows))
    drawer.save("drawer")
  }

  Fs.denied.clear()
  others = obstacles.count(obstacle => obstacle is :other_scarf | :denied)
  expect scores_on_disk() == List.filled(others, 9) + [4, 2]
  expect io.list_names("drawer").size == obstacles.size + 2
}

test "a file from before the book reads as Freehand at Brisk, and is left as it is" {
  written_then = "82660ac7dba3043043c74a755953dbc06957c0b3010000c1d9ec00"
    + "c0b3010104c1d9ec01c0200702031e00401e18240a06"
  contents = codec.from_hex(written_then) else panic("it's hex")
  io.make_folders("drawer")
  io.save("drawer/a.scarf", contents)
  var drawer = Drawer.load("drawer"), scarf = copy drawer.entries[0].scarf.value
  expect scarf.pair == Pair { pattern: :freehand, pace: :brisk }
  expect scarf.started == Moment.from_seconds(1_700_000_000)
  expect scarf.loops.size == 3 and scarf.score() == 4

  scarf.pair.pace = :wild
  drawer.put("a", scarf)
  drawer.save("drawer")
  expect io.read("drawer/a.scarf") == contents and scores_on_disk() == [4, 4]
}

test "a file from when a pattern was called a design has the same pair, and the same bytes" {
  written_then =
    "83660af526c7dba1043043c74a755953dbc01a37c0b3010103" + "82b922fe3ec0e568c0cc0c1e00401e18240a06"
  contents = codec.from_hex(written_then) else panic("it's hex")
  io.make_folders("drawer")
  io.save("drawer/a.scarf", contents)
  scarf = copy Drawer.load("drawer").entries[0].scarf.value
  expect scarf.pair == Pair { pattern: :lace, pace: :wild } and scarf.score() == 3
  expect bytes.encode(scarf) == contents
}
