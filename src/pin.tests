// The safety pin: which loop it goes to, when F works, and what it gives back.
import ./book { Pair }
import ./game { Tally, last_open_tick, ticks_per_beat }
import ./loops { Stitch }
import ./scarf { floor_rows }
import ./testing/drawers { words_of }
import ./testing/games { gentle_eyelet, play_beats, started, wait_beats }
import ./testing/keys { escape }
import ./testing/players { Player, Wait, at_beat, has_small_letter, playing }
import ./testing/swatches { follow, fully_mended }

type Knitter { scarf: Scarf, dropped: List<LoopId> = [] }

fn Knitter.new(width: Size, chart: Str) -> Knitter {
  var knitter = Knitter { scarf: Scarf.cast_on(width) }
  knitter.work(chart)
  knitter
}

// Follows a chart that also has an x for each drop, and notes those as a game would.
fn Knitter.work(edit self, chart: Str) {
  for drops, stitches in chart.split('x').list() {
    if drops > 0 {
      @scarf.drop_loop()
      @dropped.push(@scarf.next)
    }

    follow(edit @scarf, stitches)
  }
}

// Returns where the pin's gap is on the needles, counted from the next loop.
fn Knitter.place(self) -> Int? { (try target(@scarf, @dropped)) - @scarf.next }

type Step = knit(Stitch) | knit_row | drop | run | mend(u8) | pin

// A slow model, which follows each drop up to the needles, from the latest back.
fn Knitter.latest_to_save(self) -> LoopId? {
  mended = fully_mended(@scarf)
  for dropped in reverse @dropped {
    var top = dropped
    while @scarf.holder(top) is some(above) { top = above }
    if not @scarf.loops[top].is_knitted() and mended.loops[top].is_knitted() { return top }
  }

  none
}

fn Player.expect_ending(edit self, points: Int, holes: Int) {
  @reach_beat()
  @expect_on_screen(["The scarf is finished, with {points} points. It ranks 1 of 1."])
  listed = words_of(@press("o").lines()[1]).words().list()
  expect listed[3] == "{points}" and listed[5] == "{holes}"
  _ = @press(escape)
}

test "the pin has nowhere to go while every loop is on the needle" {
  var knitter = Knitter(3, "vvv v")
  expect knitter.place() is none
  knitter.work("x")
  knitter.scarf.mend(knitter.scarf.next)
  expect knitter.place() is none
}

test "the pin goes to the latest drop, wherever its gap has got to on the needles" {
  expect Knitter(4, "xvx").place() == 0
  expect Knitter(4, "xvxv").place() == 2
  expect Knitter(4, "vvxv xv").place() == 2
  expect Knitter(4, "vvxv xvv").place() == 0
}

test "the pin dates a slipped loop from when it's dropped, and not from when it was slipped" {
  // Loop 4 is slipped. The loop before it is dropped, a row later, and then it is.
  knitter = Knitter(5, "vvvv A vxx")
  expect knitter.scarf.loops[knitter.scarf.next].origin == :carried(4) and knitter.place() == 0
}

test "the pin can go to a loop that the hook has only partly mended" {
  var knitter = Knitter(3, "xxv v")
  knitter.scarf.mend(1)
  expect knitter.place() == 1
}

test "the pin passes over a loop that's past saving" {
  // The first ladder ends at an increase, and the second runs to the door.
  var knitter = Knitter(3, "vvv".repeat(floor_rows) + "ovvv xx")
  for _ in 0..floor_rows { knitter.scarf.run_ladders() }
  knitter.work("vv")
  expect knitter.place() == 1

  // The next row takes the second ladder's foot past the doorstep.
  knitter.work("vv")
  expect knitter.scarf.is_past_saving(knitter.scarf.next + 1) and knitter.place() == 0
  knitter.scarf.mend_ladder(knitter.scarf.next)
  expect knitter.place() is none
}

test "the pin goes to the latest drop that the hook could bring back" (steps: List<Step>) {
  var knitter = Knitter(7, "vvvvvvv voAvvvv".repeat(floor_rows / 2))
  for step in steps {
    count = knitter.scarf.stitch_count()
    match step {
      :knit(stitch) => if count >= max(stitch.takes, 1) { knitter.scarf.knit(stitch, 1) }
      :knit_row => knitter.work("v".repeat(count))
      :drop => if count >= 1 { knitter.work("x") }
      :run => for _ in 0..5 { knitter.scarf.run_ladders() }
      :mend(first) => for id in reverse 0..max(knitter.scarf.loops.size - first % 16, 0) {
        if knitter.scarf.can_mend(id) { knitter.scarf.mend(id) }
      }
      :pin => if knitter.latest_to_save() is some(top) { knitter.scarf.mend_ladder(top) }
    }

    expect target(knitter.scarf, knitter.dropped) == knitter.latest_to_save()
  }
}

test "the pin works at any moment of a beat, which is still to be knitted" {
  var game = started()
  play_beats(edit game, 3)
  wait_beats(edit game, 1)
  pin_tick = each(0..ticks_per_beat)
  knits = each(true, false)
  for tick in 0..ticks_per_beat {
    if tick == pin_tick { game.use_pin() }
    if tick == last_open_tick and knits { game.press(:plain) }
    game.tick()
  }

  expect not game.has_pin and game.streak == 3 + Int(knits)
  expect game.tally == Tally { drops: 2 - Int(knits), rescues: 1 }
}

test "the pin is kept if there's nothing to mend or I hold the hook, and is spent only once" {
  var game = started()
  game.use_pin()
  wait_beats(edit game, 2)
  play_beats(edit game, 1)
  game.take_hook()
  game.use_pin()
  expect game.has_pin and game.tally == Tally { drops: 2 }

  game.take_needles()
  for _ in 0..2 {
    game.use_pin()
    expect not game.has_pin and game.tally == Tally { drops: 2, rescues: 1 }
  }
}

test "the pin mends while the scarf runs away, until the ladder has a hole outside" {
  var game = started()
  wait_beats(edit game, 7)

  // The last ladder runs a row at each beat, and meets the doorstep in the seventh.
  (beats, rescues) = each((0, 1), (6, 1), (7, 0), (floor_rows, 0))
  wait_beats(edit game, beats)
  game.use_pin()
  expect game.tally.rescues == rescues and game.has_pin == (rescues == 0)
  expect game.phase is :running_away | :over
}

test "the pin keeps the scarf from running away, in the beat that drops its last loop" {
  var game = started()
  wait_beats(edit game, 6)
  game.press(:plain)
  expect game.scarf.stitch_count() == 0
  game.use_pin()
  wait_beats(edit game, 1)
  play_beats(edit game, 1)
  expect game.phase is :knitting and game.last_outcome == :knitted
}

test "F puts a dropped loop back, and the ladder's warning goes" {
  var player = playing(gentle_eyelet)
  expect not has_small_letter(player.knit_to(2, missed: [1]))
  player.expect_on_screen(["Ladder!", "J K L knit   Space hook   F pin   Esc pause"])
  screen = player.press("f")
  expect screen.contains("Stitches 7 = 7 +0 inc -0 dec -1 dropped +1 rescued")
  expect screen.contains("Pin used") and not screen.contains("F pin")
  expect not screen.contains("Ladder!")
  expect not has_small_letter(player.knit_to(200))
  player.expect_ending(points: 778, holes: 0)
}

test "F gives a ladder's points back, and leaves the flow and the track as they were" {
  var player = playing(gentle_eyelet)
  _ = player.knit_to(61, missed: [57])
  player.expect_on_screen(["+202 on the floor"])
  _ = player.press("f")
  player.expect_on_screen(["+222 on the floor", "Flow x4"])
  _ = player.knit_to(66)
  player.reach_beat()
  expect player.letter_between_bars() == "j"
  _ = player.press("j")
  _ = player.knit_to(200)
  player.expect_ending(points: 778, holes: 0)
  player.expect_on_screen(["Stitches 8 = 7 +14 inc -13 dec -1 dropped +1 rescued"])
}

test "a miss at beat 57 of Eyelet leaves 15 holes, if the pin isn't used" {
  var player = playing(gentle_eyelet)
  _ = player.knit_to(200, missed: [57])
  player.expect_ending(points: 750, holes: 15)
}

test "a capital F mends a ladder that has branched twice" {
  var player = playing(Pair { pattern: :lace, pace: :gentle })
  _ = player.knit_to(48, missed: [45])
  player.expect_on_screen(["+142 on the floor", "Stitches 5 ="])
  _ = player.press("F")
  player.expect_on_screen(["+170 on the floor", "Stitches 6 ="])
  _ = player.knit_to(200)
  player.expect_ending(points: 778, holes: 0)
}

test "F brings back only the later of two dropped loops, and a second F does nothing" {
  var player = playing(gentle_eyelet)
  _ = player.knit_to(61, missed: [57, 59])
  player.expect_on_screen(["+194 on the floor"])
  _ = player.press("f")
  player.expect_on_screen(["+198 on the floor", "Up to 28 points"])
  _ = player.knit_to(62)
  before = player.screen()
  expect player.press("f") == before
  _ = player.knit_to(200)
  player.expect_ending(points: 746, holes: 15)
  player.expect_on_screen(["Stitches 7 = 7 +14 inc -13 dec -2 dropped +1 rescued"])
}

test "after F in a beat's window, the right key knits and no key drops a loop" {
  var player = playing(gentle_eyelet)
  _ = player.knit_to(1, missed: [1])
  player.reach_beat()
  (keys, streak, sum) = each(
    ("fj", 1, "Stitches 7 = 7 +0 inc -0 dec -1 dropped +1 rescued"),
    ("f", 0, "Stitches 6 = 7 +0 inc -0 dec -2 dropped +1 rescued"),
  )

  expect player.press(keys).contains("Stitches 7 = 7 +0 inc -0 dec -1 dropped +1 rescued")
  player.wait(500ms)
  expect player.screen().contains(sum) and player.game().streak == streak
}

test "F does nothing before a miss, in a pause, in its count or with the hook in my hand" {
  var player = playing(gentle_eyelet)
  expect player.press("f").contains("F pin")
  player.reach_beat()
  expect player.press("f").contains("F pin") and player.game().awaits_key()
  while player.game().awaits_key() { player.wait() }
  _ = player.knit_to(2)
  for (keys, text) in [("q", "Paused"), ("\r", "Get ready"), (" ", "move the hook")] {
    while player.stage() is :resuming(_) { player.wait() }
    before = player.press(keys)
    expect before.contains(text) and player.press("f") == before and player.game().has_pin
  }

  expect player.press(" ").contains("F pin")
  _ = player.press("f")
  player.expect_on_screen(["Stitches 7 = 7 +0 inc -0 dec -1 dropped +1 rescued", "Pin used"])
}

test "each game has one pin, whether or not the last game's was spent" {
  var player = playing(gentle_eyelet)
  _ = player.knit_to(1, missed: [1])
  _ = player.press(each("f", ""))
  while player.stage() is :playing { player.run_frames(1s) }
  expect player.screen().contains("The scarf got away") and player.press("\r").contains("F pin")
  _ = player.knit_to(2, missed: [1, 2])
  _ = player.press("ff")
  player.expect_on_screen(["-2 dropped +1 rescued", "Pin used"])
}

test "the pin neither excuses a beat that went by in a wait, nor makes its key late" {
  var player = at_beat(0)
  player.run_to(1, 590)
  knits = each(true, false)
  if knits { player.plan(1, :right(595)) }
  player.stutter(Wait { ms: 70, has_f: true })
  player.run_to(2, 0)
  game = player.game()
  expect game.tally.rescues == 1 and not game.has_grace()
  expect game.streak == Int(knits) and game.tally.drops == 2 - Int(knits)
}

test "F that's typed in a hold-up spends the pin, unless the hold-up paused the game" {
  var player = at_beat(0)
  player.run_to(1, 300)
  (ms, rescues) = each((400, 1), (401, 0))
  player.now += Duration.from_ms(ms)
  player.act(:pin)
  if player.stage() is :paused(_) { player.resume() }
  expect player.game().tally.rescues == rescues and player.game().has_pin == (rescues == 0)
}
