// These tests type by a timetable of their own, whatever the game has made of the time.
import ./book { Pace, Pair, Pattern }
import ./testing/games { brisk_freehand, gentle_eyelet, wild_eyelet }
import ./testing/players { Plan, Player, Wait, at_beat, in_opening_count }
import ./testing/timetable { InWindow, Progress, beat_at }

type Waits = List<Wait> where it.size > 0

test "short waits excuse no miss and cost no hit" (
  pair: Pair,
  progress: Progress,
  plans: [Plan; 4],
  waits: Waits,
) {
  first = beat_at(progress, pair.pace)
  var player = at_beat(first, pair)
  end = first + plans.size + 2
  for beat in first..end { player.plan(beat, plans.get(beat - first) else :right(350)) }
  looks_late = plans.any(plan => plan is :late(_)) or player.unread.any(key => {
    key.is_wrong
      and key.beat > first
      and plans[key.beat - first - 1] is not :right(_)
      and key.stitch() == player.stitch_of(key.beat - 1)
  })

  var turn = 0
  while player.now < player.time_of(end, 0) or not player.unread.is_empty() {
    player.stutter(waits[turn % waits.size])
    turn += 1
  }

  player.stutter(Wait { ms: 1 })
  game = player.game()
  misses = plans.count(plan => plan is not :right(_))
  expect player.stage() is :playing and game.stream.beat == end
  expect game.streak + game.tally.drops == end + Int(game.is_settled)
  expect game.tally.drops <= misses

  // A miss can only be lucky if its key waited from one window into the next, or if it was late,
  // or was a wrong key that can't be told from a late one.
  longest = waits.map(wait => Duration.from_ms(wait.ms)).max() else panic("there's a wait")
  key_delay = if waits.any(wait => wait.keeps_keys) { longest * 2 } else { longest }
  if key_delay <= player.timetable.tick_length(end) * 3 and not looks_late {
    expect game.tally.drops == misses
  }
}

test "every stitch is knitted at the end of its window, though every frame is slow" {
  var player = at_beat(0)
  for beat in 0..400 {
    player.plan_key(beat, player.time_of(beat, 600) - 10ms)
    while not player.unread.is_empty() { player.stutter(Wait { ms: 70 }) }
  }

  expect player.game().streak == 400 and player.game().tally.drops == 0
}

test "the right key is late if its wait began after its window closed" {
  var player = at_beat(0)
  player.run_to(0, 590)
  player.stutter(Wait { ms: 70 })
  player.plan(0, :late(700))
  player.stutter(Wait { ms: 70 })
  expect player.game().last_outcome == :missed(:late) and player.game().streak == 0
}

// Plays perfectly until a beat that's so fast that one short wait can reach the next one's window.
fn at_fast_beat(is_next_alike: Bool) -> (Player, Int) {
  var player = at_beat(380), beat = 380
  while (player.stitch_of(beat) == player.stitch_of(beat + 1)) != is_next_alike {
    beat += 1
    player = at_beat(beat)
  }

  (player, beat)
}

test "a late key doesn't cost the next beat's loop too" {
  var (player, beat) = at_fast_beat(is_next_alike: false)
  player.run_to(beat, 750)
  player.plan(beat, :late(760))
  player.stutter(Wait { ms: each(30, 150) })
  expect player.game().tally.drops == 1 and player.game().awaits_key()
}

test "a key that's right for two beats of its wait counts for the earlier" {
  var (player, beat) = at_fast_beat(is_next_alike: true)
  player.run_to(beat, 590)
  player.plan(beat + 1, :right(150))
  player.stutter(Wait { ms: 150 })
  player.stutter(Wait { ms: 16 })
  expect player.game().streak == beat + 1 and player.game().tally.drops == 0
  expect player.game().stream.beat == beat + 1 and player.game().awaits_key()
}

test "the first key after a grace isn't spent on the beat before it" {
  first = each(380..388)
  var player = at_beat(first)
  player.now += 200ms
  player.run_to(first + 2, 590)
  player.plan(first + 3, :right(150))
  for _ in 0..3 { player.stutter(Wait { ms: 150 }) }
  expect player.game().stream.beat == first + 4 and player.game().tally.drops == 0
}

test "a key that does nothing doesn't make the right one late" {
  var player = at_beat(0)
  player.run_to(0, 590)
  player.frame_after(70ms)
  player.act(each(:switch_tool, :steer(:up), :pin))
  player.act(:knit(:plain))
  expect player.game().streak == 1 and player.game().tally.drops == 0
}

test "grace that comes straight after a short wait counts from the end of that wait" {
  var player = at_beat(380)
  player.run_to(380, 590)
  player.stutter(Wait { ms: 150 })
  player.now += 200ms
  if each("hold-up", "save") == "save" { player.app.pass_save(200ms) }
  for (beat, drops) in [(383, 1), (384, 1), (385, 2)] {
    player.run_to(beat, 0)
    expect player.game().tally.drops == drops
  }
}

test "a save gives grace only if it takes over 0.15 s" {
  var player = at_beat(0)
  (time, drops) = each((150ms, 3), (151ms, 0))
  player.save_for(time)
  player.run_to(3, 0)
  expect player.game().tally.drops == drops
}

fn Player.beat_now(self) -> Int {
  var beat = @game().stream.beat
  while @time_of(beat + 1, 0) <= @now { beat += 1 }
  beat
}

data Delay { after_ms: Size, ms: Size, is_saving: Bool } where after_ms <= 1000 and ms <= 450

test "only a slow save or a lone hold-up excuses a beat" (
  pair: Pair,
  progress: Progress,
  delays: List<Delay>,
) {
  first = beat_at(progress, pair.pace)
  var player = at_beat(first, pair), excused = Set<Int>(), after_hold_up = Set<Int>()
  for delay in delays {
    player.run_frames(Duration.from_ms(delay.after_ms))
    if player.game().scarf.stitch_count() < 3 or player.beat_now() > pair.pace.beats - 5 { return }

    beat = player.beat_now()
    first_open = beat + Int(player.time_of(beat, 600) <= player.now)
    time = Duration.from_ms(delay.ms)
    player.now += time
    if delay.is_saving {
      player.app.pass_save(time)
      if delay.ms > 400 { player.timetable.began += time }
    }

    player.frame_after(0s)
    is_hold_up = delay.ms > 150 and not delay.is_saving
    pauses = is_hold_up and (delay.ms > 400 or after_hold_up.has(beat))
    expect (player.stage() is :paused) == pauses
    if pauses { return }
    if delay.ms > 150 {
      for spared in first_open..=beat + 2 { excused.add(spared) }
    }

    if is_hold_up { after_hold_up.extend([beat, beat + 1, beat + 2]) }

    var drops = 0, next_frame = copy player.app
    for past in first..=player.beat_now() {
      if player.time_of(past, 600) <= player.now and not excused.has(past) { drops += 1 }
    }

    next_frame.catch_up(player.now)
    expect next_frame.game.tally.drops == drops
  }
}

test "hold-ups in a row don't pause the game in the opening count, a rescue or the run to the door" {
  var player = at_beat(0)
  match each("opening count", "rescue", "run") {
    "opening count" => player.cast_on(brisk_freehand, seed: 2)
    "rescue" => {
      player.run_to(1, 0)
      player.act(:switch_tool)
    }
    else => player.run_to(7, 0)
  }

  for _ in 0..8 { player.frame_after(250ms) }

  // The beat has kept time: two seconds are two and a half beats.
  expect player.stage() is :playing and player.game().tick_in_beat == 4
}

test "a hold-up doesn't pause the game in a rescue's grace, or in that of an earlier game" {
  var player = at_beat(0)
  if each("rescue", "earlier game") == "rescue" {
    player.run_to(1, 0)
    for _ in 0..2 { player.act(:switch_tool) }
  } else {
    player.frame_after(200ms)
    player.cast_on(brisk_freehand, seed: 2)
    player.run_to(0, 0)
  }

  player.frame_after(200ms)
  expect player.stage() is :playing
}

test "a game that's paused while it's behind the clock goes on without a jump" {
  var player = at_beat(380)
  player.run_to(380, 590)
  player.stutter(Wait { ms: 150 })
  player.app.pause()
  player.resume()
  player.run_frames(player.timetable.tick_length(380) * 26)
  expect player.game().tick_in_beat == 7 and player.game().tally.drops == 1
}

// Knits the beat just as it falls due, and saves the row that it sends over the doorstep.
fn after_save_at_beat_43(time: Duration) -> Player {
  var player = at_beat(42, gentle_eyelet)
  player.run_to(42, 350)
  expect player.drawer().is_saved()
  player.act(:knit(:plain))
  expect not player.drawer().is_saved()
  player.save_for(time)
  player
}

test "J knits one beat after a save of a quarter of a second" {
  var player = after_save_at_beat_43(250ms)
  player.run_to(43, 310)
  player.act(:knit(:plain))
  expect player.game().last_outcome == :knitted and player.game().streak == 44
}

test "the beat after a save drops a loop if it's unplayed, unless the save took over 0.15 s" {
  (time, drops) = each((100ms, 1), (250ms, 0))
  var player = after_save_at_beat_43(time)
  player.run_to(44, 300)
  expect player.game().stream.beat == 44 and player.game().tally.drops == drops
}

test "after a save of 0.6 s, a J that's 0.3 s early does nothing, and the next one knits" {
  is_slow = each(true, false)
  var player = after_save_at_beat_43(if is_slow { 600ms } else { 0s })
  if is_slow { player.timetable.began += 600ms }
  player.run_frames(player.time_of(43, 350) - 300ms - player.now)
  player.act(:knit(:plain))
  expect player.game().awaits_key() == is_slow

  player.run_to(43, 350)
  player.act(:knit(:plain))
  expect player.game().last_outcome == if is_slow { :knitted } else { :missed(:early) }
  expect player.game().tally.drops == Int(not is_slow)
}

test "a whole game in steady time has its full score, though every save is slow" {
  (pace, save_time, points) = each(
    (Pace.gentle, 250ms, 782),
    (Pace.wild, 100ms, 2382),
    (Pace.wild, 140ms, 2382),
    (Pace.wild, 300ms, 2382),
  )

  var player = at_beat(0, Pair { pattern: :eyelet, pace }), beat = 0, due = player.time_of(0, 350)
  while player.stage() is :playing {
    was_outside = player.game().scarf.doorstep
    player.stutter(Wait { ms: 16 })
    while beat < pace.beats and due <= player.now {
      player.act(:knit(Pattern.eyelet.charted(beat) else panic("it has a chart")))
      beat += 1
      due = player.time_of(beat, 350)
    }

    if player.game().scarf.doorstep > was_outside { player.save_for(save_time) }
  }

  expect player.stage() is :finished and player.game().tally.drops == 0
  expect player.game().scarf.score() == points
}

// A retry can come at any moment, and on a narrow scarf one save can follow another.
data ShortSave { after_ms: Size, ms: Size } where after_ms <= 400 and ms <= 400
type ShortSaves = List<ShortSave> where it.size > 0

test "no saves of up to 0.4 s move the beat, and every key in steady time knits" (
  pair: Pair,
  progress: Progress,
  in_window: InWindow,
  saves: ShortSaves,
) {
  first = beat_at(progress, pair.pace)
  var player = at_beat(first, pair), turn = 0
  for beat in first..first + 8 { player.plan(beat, :right(in_window)) }
  while player.now < player.time_of(first + 6, 0) {
    save = saves[turn % saves.size]
    for _ in 0..save.after_ms / 16 { player.stutter(Wait { ms: 16 }) }
    if player.now < player.time_of(first + 6, 0) { player.save_for(Duration.from_ms(save.ms)) }
    player.stutter(Wait { ms: 1 + save.after_ms % 16 })
    expect player.stage() is :playing
    turn += 1
  }

  while not player.unread.is_empty() { player.stutter(Wait { ms: 16 }) }
  player.run_to(first + 8, 350)
  game = player.game()
  expect game.stream.beat == first + 8 and game.tick_in_beat == 3
  expect game.tally.drops == 0

  // The next test has the one exception.
  may_span_end_of_grace = saves.any(save => save.ms > 150) and saves.any(save => {
    save.ms <= 150
      and Duration.from_ms(save.ms + 16)
        >= player.timetable.tick_length(first + 8) * (900 - in_window) / 100
  })

  if not may_span_end_of_grace { expect game.streak == first + 8 }
}

// The key might be the later beat's, from a player who rested, and that mustn't cost a loop.
test "a key in a save that spans a grace's last window and the next one counts for the later" {
  var player = at_beat(574, wild_eyelet)
  player.save_for(200ms)
  player.run_to(576, 570)
  player.plan(576, :right(590))
  player.save_for(150ms)
  player.stutter(Wait { ms: 1 })
  game = player.game()
  expect game.stream.beat == 577 and game.last_outcome == :knitted and game.tally.drops == 0
}

data EarlyKey { beats_later: Size, hundredths: Size, is_right: Bool }
  where 1 <= beats_later <= 4 and hundredths < 100

test "an early key is forgiven just if it's right, in the grace of a save of over 0.4 s" (
  pair: Pair,
  progress: Progress,
  save_ms: u16,
  early: EarlyKey,
) {
  first = beat_at(progress, pair.pace)
  var player = at_beat(first, pair)
  time = each(400ms, 401ms + Duration.from_ms(save_ms))
  player.save_for(time)
  if time > 400ms { player.timetable.began += time }

  // Any key is safe for 0.15 s after a save, so this one comes later.
  beat = first + early.beats_later
  if player.time_of(beat, early.hundredths) < player.now + 150ms { return }
  player.run_to(beat, early.hundredths)
  for _ in 0..2 { player.frame_after(0s) }
  drops = player.game().tally.drops
  player.plan_key(beat, player.now, is_wrong: not early.is_right)
  player.read_keys(player.now)

  is_forgiven = early.is_right and time > 400ms and early.beats_later <= 2
  expect player.game().awaits_key() == is_forgiven
  expect player.game().tally.drops == drops + Int(not is_forgiven)
}

test "a hold-up anywhere in the opening count gives its grace to beats 1 to 3" {
  var player = in_opening_count(gentle_eyelet)
  player.run_frames(each(0..4) * 1s + 500ms)
  player.now += 250ms
  for (beat, drops) in [(3, 0), (4, 1)] {
    player.run_to(beat, 0)
    expect player.game().tally.drops == drops
  }
}
