// These tests type by a timetable of their own, whatever the game has made of the time.
import ./book { Pair }
import ./testing/games { brisk_freehand, gentle_eyelet }
import ./testing/players { Plan, Player, Wait, at_beat, in_opening_count }
import ./testing/timetable { Progress, beat_at }

type Waits = List<Wait> where it.size > 0

test "short waits excuse no miss and cost no hit" (
  pair: Pair,
  progress: Progress,
  plans: [Plan; 4],
  waits: Waits,
) {
  first = beat_at(progress, pair.pace)
  var player = at_beat(first, pair)
  end = first + plans.size + 2
  for beat in first..end { player.plan(beat, plans.get(beat - first) else :right(350)) }
  looks_late = plans.any(plan => plan is :late(_)) or player.unread.any(key => {
    key.is_wrong
      and key.beat > first
      and plans[key.beat - first - 1] is not :right(_)
      and key.stitch() == player.stitch_of(key.beat - 1)
  })

  var turn = 0
  while player.now < player.time_of(end, 0) or not player.unread.is_empty() {
    player.stutter(waits[turn % waits.size])
    turn += 1
  }

  player.stutter(Wait { ms: 1 })
  game = player.game()
  misses = plans.count(plan => plan is not :right(_))
  expect player.stage() is :playing and game.stream.beat == end
  expect game.streak + game.tally.drops == end + Int(game.is_settled)
  expect game.tally.drops <= misses

  // A miss can only be lucky if its key waited from one window into the next, or if it was late,
  // or was a wrong key that can't be told from a late one.
  longest = waits.map(wait => Duration.from_ms(wait.ms)).max() else panic("there's a wait")
  key_delay = if waits.any(wait => wait.keeps_keys) { longest * 2 } else { longest }
  if key_delay <= player.timetable.tick_length(end) * 3 and not looks_late {
    expect game.tally.drops == misses
  }
}

test "every stitch is knitted at the end of its window, though every frame is slow" {
  var player = at_beat(0)
  for beat in 0..400 {
    player.plan_key(beat, player.time_of(beat, 600) - 10ms)
    while not player.unread.is_empty() { player.stutter(Wait { ms: 70 }) }
  }

  expect player.game().streak == 400 and player.game().tally.drops == 0
}

test "the right key is late if its wait began after its window closed" {
  var player = at_beat(0)
  player.run_to(0, 590)
  player.stutter(Wait { ms: 70 })
  player.plan(0, :late(700))
  player.stutter(Wait { ms: 70 })
  expect player.game().last_outcome == :missed(:late) and player.game().streak == 0
}

// Plays perfectly until a beat that's so fast that one short wait can reach the next one's window.
fn at_fast_beat(is_next_alike: Bool) -> (Player, Int) {
  var player = at_beat(380), beat = 380
  while (player.stitch_of(beat) == player.stitch_of(beat + 1)) != is_next_alike {
    beat += 1
    player = at_beat(beat)
  }

  (player, beat)
}

test "a late key doesn't cost the next beat's loop too" {
  var (player, beat) = at_fast_beat(is_next_alike: false)
  player.run_to(beat, 750)
  player.plan(beat, :late(760))
  player.stutter(Wait { ms: each(30, 150) })
  expect player.game().tally.drops == 1 and player.game().awaits_key()
}

test "a key that's right for two beats of its wait counts for the earlier" {
  var (player, beat) = at_fast_beat(is_next_alike: true)
  player.run_to(beat, 590)
  player.plan(beat + 1, :right(150))
  player.stutter(Wait { ms: 150 })
  player.stutter(Wait { ms: 16 })
  expect player.game().streak == beat + 1 and player.game().tally.drops == 0
  expect player.game().stream.beat == beat + 1 and player.game().awaits_key()
}

test "the first key after a grace isn't spent on the beat before it" {
  first = each(380..388)
  var player = at_beat(first)
  player.now += 200ms
  player.run_to(first + 2, 590)
  player.plan(first + 3, :right(150))
  for _ in 0..3 { player.stutter(Wait { ms: 150 }) }
  expect player.game().stream.beat == first + 4 and player.game().tally.drops == 0
}

test "a key that does nothing doesn't make the right one late" {
  var player = at_beat(0)
  player.run_to(0, 590)
  player.frame_after(70ms)
  player.act(each(:switch_tool, :steer(:up), :pin))
  player.act(:knit(:plain))
  expect player.game().streak == 1 and player.game().tally.drops == 0
}

test "grace that comes straight after a short wait counts from the end of that wait" {
  var player = at_beat(380)
  player.run_to(380, 590)
  player.stutter(Wait { ms: 150 })
  player.now += 200ms
  if each("hold-up", "save") == "save" { player.app.pass_save(200ms) }
  for (beat, drops) in [(383, 1), (384, 1), (385, 2)] {
    player.run_to(beat, 0)
    expect player.game().tally.drops == drops
  }
}

fn Player.beat_now(self) -> Int {
  var beat = @game().stream.beat
  while @time_of(beat + 1, 0) <= @now { beat += 1 }
  beat
}

data Delay { after_ms: Size, ms: Size, is_saving: Bool } where after_ms <= 1000 and ms <= 450

test "only a slow save or a lone hold-up excuses a beat" (
  pair: Pair,
  progress: Progress,
  delays: List<Delay>,
) {
  first = beat_at(progress, pair.pace)
  var player = at_beat(first, pair), excused = Set<Int>(), after_hold_up = Set<Int>()
  for delay in delays {
    player.run_frames(Duration.from_ms(delay.after_ms))
    if player.game().scarf.stitch_count() < 3 or player.beat_now() > pair.pace.beats - 5 { return }

    beat = player.beat_now()
    first_open = beat + Int(player.time_of(beat, 600) <= player.now)
    time = Duration.from_ms(delay.ms)
    player.now += time
    if delay.is_saving {
      player.app.pass_save(time)
      if delay.ms > 400 { player.timetable.began += time }
    }

    player.frame_after(0s)
    is_hold_up = delay.ms > 150 and not delay.is_saving
    pauses = is_hold_up and (delay.ms > 400 or after_hold_up.has(beat))
    expect (player.stage() is :paused) == pauses
    if pauses { return }
    if delay.ms > 150 {
      for spared in first_open..=beat + 2 { excused.add(spared) }
    }

    if is_hold_up { after_hold_up.extend([beat, beat + 1, beat + 2]) }

    var drops = 0, next_frame = copy player.app
    for past in first..=player.beat_now() {
      if player.time_of(past, 600) <= player.now and not excused.has(past) { drops += 1 }
    }

    next_frame.catch_up(player.now)
    expect next_frame.game.tally.drops == drops
  }
}

test "hold-ups in a row don't pause the game in the opening count, a rescue or the run to the door" {
  var player = at_beat(0)
  match each("opening count", "rescue", "run") {
    "opening count" => player.cast_on(brisk_freehand, seed: 2)
    "rescue" => {
      player.run_to(1, 0)
      player.act(:switch_tool)
    }
    else => player.run_to(7, 0)
  }

  for _ in 0..8 { player.frame_after(250ms) }

  // The beat has kept time: two seconds are two and a half beats.
  expect player.stage() is :playing and player.game().tick_in_beat == 4
}

test "a hold-up doesn't pause the game in a rescue's grace, or in that of an earlier game" {
  var player = at_beat(0)
  if each("rescue", "earlier game") == "rescue" {
    player.run_to(1, 0)
    for _ in 0..2 { player.act(:switch_tool) }
  } else {
    player.frame_after(200ms)
    player.cast_on(brisk_freehand, seed: 2)
    player.run_to(0, 0)
  }

  player.frame_after(200ms)
  expect player.stage() is :playing
}

test "a hold-up anywhere in the opening count gives its grace to beats 1 to 3" {
  var player = in_opening_count(gentle_eyelet)
  player.run_frames(each(0..4) * 1s + 500ms)
  player.now += 250ms
  for (beat, drops) in [(3, 0), (4, 1)] {
    player.run_to(beat, 0)
    expect player.game().tally.drops == drops
  }
}
