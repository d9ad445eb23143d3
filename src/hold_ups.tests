// Waits of over 0.15 s, which give grace or pause the game.
import ./book { Pair }
import ./game { due_tick, ticks_per_beat }
import ./loops { Stitch }
import ./testing/games { brisk_freehand, gentle_eyelet }
import ./testing/keys { escape }
import ./testing/players { Player, Wait, When, at_beat, at_first_beat, at_moment, in_opening_count }
import ./testing/timetable { Progress, beat_at }

// A hold-up that doesn't pause the game. Anything shorter is just a late frame.
data HoldUp { ms: Size, is_saving: Bool } where 150 < ms <= if is_saving { 60_000 } else { 400 }

table Typed | keys: Str {
  q         | "q"
  capital_q | "Q"
  escape    | escape
  enter     | "\r"
  stitch    | "j"
  space     | " "
}

fn Player.beat_now(self) -> Int {
  var beat = @game().stream.beat
  while @time_of(beat + 1, 0) <= @now { beat += 1 }
  beat
}

data Delay { after_ms: Size, ms: Size, is_saving: Bool } where after_ms <= 1000 and ms <= 450

test "a hold-up of a third of a second doesn't pause the game" {
  var player = in_opening_count()
  player.run_frames(90ms)
  player.frame_after(243ms)
  expect player.stage() is :playing
}

test "at any moment, a hold-up pauses the game just if it's over 0.4 s" (when: When) {
  before = at_moment(when)
  for time in [100ms, 400ms, 401ms, 24h] {
    var player = copy before
    player.frame_after(time)
    expect player.stage() == if time > 400ms { :paused(:hold_up) } else { :playing }
  }
}

test "the right key drops nothing if it's read a quarter of a second late" {
  var player = at_moment(When { beat: 370, ms_later: 120 })
  expect player.game().awaits_key() and player.game().tick_in_beat == due_tick
  player.now += 250ms
  player.act(:knit(player.game().stream.upcoming[0]))
  expect player.game().tally.drops == 0
}

test "no hold-up costs a loop, whatever is typed in it" (
  when: When,
  hold_up: HoldUp,
  typed: List<Stitch>,
) {
  var player = at_moment(when)
  time = Duration.from_ms(hold_up.ms)
  if hold_up.is_saving { player.save_for(time) } else { player.now += time }
  for stitch in typed { player.act(:knit(stitch)) }
  player.frame_after(0s)

  // The player takes a beat to find their place, and can then knit, and miss, as before.
  beat = player.game().tick_length() * ticks_per_beat
  player.run_frames(beat)
  streak = player.game().streak
  player.knit_for(beat * 2)
  expect player.game().tally.drops == 0 and player.game().streak > streak
  player.run_frames(beat * 2)
  expect player.game().tally.drops > 0
}

test "a lone hold-up doesn't pause the game, and the next two beats drop nothing" {
  var player = at_first_beat()
  player.session.send_keys("j")
  player.draw_after(230ms)
  while player.game().stream.beat < 3 {
    expect player.stage() is :playing
    player.wait()
  }

  expect player.game().streak == 1 and player.game().tally.drops == 0
}

test "a hold-up in the grace of another pauses the game, which says why" {
  var player = at_first_beat()
  player.draw_after(300ms)
  player.wait(500ms)
  player.draw_after(300ms)
  screen = player.screen()
  expect screen.contains("Paused") and screen.contains("held up") and screen.contains("Stitches 7")
}

test "Q or Esc only pauses, even if the game paused itself before it read the key" {
  var player = at_first_beat()
  player.draw_after(1s)
  expect player.press(each("q", escape)).contains("Paused") and not player.session.has_quit()
}

test "keys that are typed in a hold-up quit, pause and resume as they would have" (
  typed: List<Typed>,
  is_long: Bool,
  then_saves_slowly: Bool,
) {
  var prompt = Player.new(), held_up = Player.new()
  _ = prompt.press("\r")
  _ = held_up.press("\r")
  held_up.draw_after(if is_long { 1s } else { 200ms })
  if then_saves_slowly {
    held_up.app.pass_save(1s)
    held_up.draw_after(1s)
  }

  var is_still_paused = is_long
  for key in typed {
    _ = prompt.press(key.keys)
    _ = held_up.press(key.keys)
    if key is not :stitch | :space { is_still_paused = false }
    if is_still_paused or prompt.stage() is :paused(_) {
      expect held_up.stage() is :paused(_)
    } else if is_long and prompt.stage() is :playing {
      expect held_up.app.play.resume_count() == 3
    } else {
      expect held_up.stage() == prompt.stage()
    }

    expect held_up.session.has_quit() == prompt.session.has_quit()
    if prompt.session.has_quit() { break }
  }
}

test "once the player has seen that the game paused itself, Q quits and Esc resumes" {
  var player = at_first_beat()
  player.draw_after(1s)
  player.wait(200ms)
  key = each("q", escape)
  _ = player.press(key)
  expect if key == "q" { player.session.has_quit() } else { player.app.play.resume_count() == 3 }
}

test "the right key is kept if a hold-up pauses the game before it's read, but not if it's later" {
  var player = at_first_beat()
  player.draw_after(1s)
  (delay, knitted) = each((0s, 1), (200ms, 0))
  player.wait(delay)
  expect player.press("jk").contains("Paused") and player.game().streak == 0
  player.carry_on()
  player.wait(400ms)
  expect player.game().streak == knitted and player.game().tally.drops == 1 - knitted
}

test "only a slow save or a lone hold-up excuses a beat" (
  pair: Pair,
  progress: Progress,
  delays: List<Delay>,
) {
  first = beat_at(progress, pair.pace)
  var player = at_beat(first, pair), excused = Set<Int>(), after_hold_up = Set<Int>()
  for delay in delays {
    player.run_frames(Duration.from_ms(delay.after_ms))
    if player.game().scarf.stitch_count() < 3 or player.beat_now() > pair.pace.beats - 5 { return }

    beat = player.beat_now()
    first_open = beat + Int(player.time_of(beat, 600) <= player.now)
    time = Duration.from_ms(delay.ms)
    player.now += time
    if delay.is_saving {
      player.app.pass_save(time)
      if delay.ms > 400 { player.timetable.began += time }
    }

    player.frame_after(0s)
    is_hold_up = delay.ms > 150 and not delay.is_saving
    pauses = is_hold_up and (delay.ms > 400 or after_hold_up.has(beat))
    expect (player.stage() is :paused(_)) == pauses
    if pauses { return }
    if delay.ms > 150 {
      for spared in first_open..=beat + 2 { excused.add(spared) }
    }

    if is_hold_up { after_hold_up.extend([beat, beat + 1, beat + 2]) }

    var drops = 0, next_frame = copy player.app
    for past in first..=player.beat_now() {
      if player.time_of(past, 600) <= player.now and not excused.has(past) { drops += 1 }
    }

    next_frame.catch_up(player.now)
    expect next_frame.play.game.tally.drops == drops
  }
}

test "the first key after a grace isn't spent on the beat before it" {
  first = each(380..388)
  var player = at_beat(first)
  player.now += 200ms
  player.run_to(first + 2, 590)
  player.plan(first + 3, :right(150))
  for _ in 0..3 { player.stutter(Wait { ms: 150 }) }
  expect player.game().stream.beat == first + 4 and player.game().tally.drops == 0
}

test "grace that comes straight after a short wait counts from the end of that wait" {
  var player = at_beat(380)
  player.run_to(380, 590)
  player.stutter(Wait { ms: 150 })
  player.now += 200ms
  if each("hold-up", "save") == "save" { player.app.pass_save(200ms) }
  for (beat, drops) in [(383, 1), (384, 1), (385, 2)] {
    player.run_to(beat, 0)
    expect player.game().tally.drops == drops
  }
}

test "hold-ups in a row don't pause the game in the opening count, a rescue or the run to the door" {
  var player = at_beat(0)
  match each("opening count", "rescue", "run") {
    "opening count" => player.cast_on(brisk_freehand, seed: 2)
    "rescue" => {
      player.run_to(1, 0)
      player.act(:switch_tool)
    }
    else => player.run_to(7, 0)
  }

  for _ in 0..8 { player.frame_after(250ms) }

  // The beat has kept time: two seconds are two and a half beats.
  expect player.stage() is :playing and player.game().tick_in_beat == 4
}

test "a hold-up doesn't pause the game in a rescue's grace, or in that of an earlier game" {
  var player = at_beat(0)
  if each("rescue", "earlier game") == "rescue" {
    player.run_to(1, 0)
    for _ in 0..2 { player.act(:switch_tool) }
  } else {
    player.frame_after(200ms)
    player.cast_on(brisk_freehand, seed: 2)
    player.run_to(0, 0)
  }

  player.frame_after(200ms)
  expect player.stage() is :playing
}

test "a hold-up anywhere in the opening count gives its grace to beats 1 to 3" {
  var player = in_opening_count(gentle_eyelet)
  player.run_frames(each(0..4) * 1s + 500ms)
  player.now += 250ms
  for (beat, drops) in [(3, 0), (4, 1)] {
    player.run_to(beat, 0)
    expect player.game().tally.drops == drops
  }
}

test "after a hold-up in the opening count, another pauses the game in beat 3, but not in beat 4" {
  var player = in_opening_count(gentle_eyelet)
  player.run_frames(500ms)
  expect player.screen().contains("┃   4   ┃")
  player.frame_after(250ms)

  beat = each(3, 4)
  player.run_to(beat - 1, 110)
  player.frame_after(250ms)
  expect player.screen().contains("Paused: play was held up") == (beat == 3)
  if beat == 3 { return }
  for (beats_over, drops) in [(6, 0), (7, 1)] {
    player.run_to(beats_over, 0)
    expect player.stage() is :playing and player.game().tally.drops == drops
  }
}
