// Waits of up to 0.15 s, which neither excuse a miss nor cost a stitch.
import ./book { Pair }
import ./game { due_tick }
import ./testing/games { brisk_freehand }
import ./testing/players { Plan, Player, Wait, at_beat, at_first_beat, in_opening_count, playing }
import ./testing/timetable { Progress, beat_at }

type Waits = List<Wait> where it.size > 0

// Plays perfectly until a beat that's so fast that one short wait can reach the next one's window.
fn at_fast_beat(is_next_alike: Bool) -> (Player, Int) {
  var player = at_beat(380), beat = 380
  while (player.stitch_of(beat) == player.stitch_of(beat + 1)) != is_next_alike {
    beat += 1
    player = at_beat(beat)
  }

  (player, beat)
}

test "short waits excuse no miss and cost no hit" (
  pair: Pair,
  progress: Progress,
  plans: [Plan; 4],
  waits: Waits,
) {
  first = beat_at(progress, pair.pace)
  var player = at_beat(first, pair)
  end = first + plans.size + 2
  for beat in first..end { player.plan(beat, plans.get(beat - first) else :right(350)) }
  looks_late = plans.any(plan => plan is :late(_)) or player.unread.any(key => {
    key.is_wrong
      and key.beat > first
      and plans[key.beat - first - 1] is not :right(_)
      and key.stitch() == player.stitch_of(key.beat - 1)
  })

  var turn = 0
  while player.now < player.time_of(end, 0) or not player.unread.is_empty() {
    player.stutter(waits[turn % waits.size])
    turn += 1
  }

  player.stutter(Wait { ms: 1 })
  game = player.game()
  misses = plans.count(plan => plan is not :right(_))
  expect player.stage() is :playing and game.stream.beat == end
  expect game.streak + game.tally.drops == end + Int(game.is_settled)
  expect game.tally.drops <= misses

  // A miss can only be lucky if its key waited from one window into the next, or if it was late,
  // or was a wrong key that can't be told from a late one.
  longest = waits.map(wait => Duration.from_ms(wait.ms)).max() else panic("there's a wait")
  key_delay = if waits.any(wait => wait.keeps_keys) { longest * 2 } else { longest }
  if key_delay <= player.timetable.tick_length(end) * 3 and not looks_late {
    expect game.tally.drops == misses
  }
}

test "every stitch is knitted at the end of its window, though every frame is slow" {
  var player = at_beat(0)
  for beat in 0..400 {
    player.plan_key(beat, player.time_of(beat, 600) - 10ms)
    while not player.unread.is_empty() { player.stutter(Wait { ms: 70 }) }
  }

  expect player.game().streak == 400 and player.game().tally.drops == 0
}

test "the right key is late if its wait began after its window closed" {
  var player = at_beat(0)
  player.run_to(0, 590)
  player.stutter(Wait { ms: 70 })
  player.plan(0, :late(700))
  player.stutter(Wait { ms: 70 })
  expect player.game().last_outcome == :missed(:late) and player.game().streak == 0
}

test "a late key doesn't cost the next beat's loop too" {
  var (player, beat) = at_fast_beat(is_next_alike: false)
  player.run_to(beat, 750)
  player.plan(beat, :late(760))
  player.stutter(Wait { ms: each(30, 150) })
  expect player.game().tally.drops == 1 and player.game().awaits_key()
}

test "a key that's right for two beats of its wait counts for the earlier" {
  var (player, beat) = at_fast_beat(is_next_alike: true)
  player.run_to(beat, 590)
  player.plan(beat + 1, :right(150))
  player.stutter(Wait { ms: 150 })
  player.stutter(Wait { ms: 16 })
  expect player.game().streak == beat + 1 and player.game().tally.drops == 0
  expect player.game().stream.beat == beat + 1 and player.game().awaits_key()
}

test "a key that does nothing doesn't make the right one late" {
  var player = at_beat(0)
  player.run_to(0, 590)
  player.frame_after(70ms)
  player.act(each(:switch_tool, :steer(:up), :pin))
  player.act(:knit(:plain))
  expect player.game().streak == 1 and player.game().tally.drops == 0
}

test "the beat keeps time at any frame rate, until the game falls 0.4 s behind" {
  var player = in_opening_count()
  frame_ms = each(1, 16, 125)
  for _ in 0..4000 / frame_ms { player.frame_after(Duration.from_ms(frame_ms)) }

  // At 76 a minute, four seconds are just over five beats, of which four are the opening count.
  expect player.stage() is :playing
    and player.game().stream.beat == 1
    and player.game().tick_in_beat == 0

  // As of the last frame this key would be early.
  player.now += 100ms
  player.act(:knit(:plain))
  expect player.game().last_outcome == :knitted
  player.frame_after(401ms)
  expect player.stage() is :paused(_)
}

test "a game that's left alone gets away after seven beats, though the machine stutters" {
  var player = playing(brisk_freehand)
  between_stutters = each(930ms, 0s)
  end = player.now + 25s
  while player.now < end {
    player.draw_after(70ms)
    player.wait(between_stutters)
  }

  player.expect_seven_misses()
}

test "a wrong key and then the right one drop a loop, though every frame is slow" {
  var player = playing(brisk_freehand)
  while not (player.game().awaits_key() and player.game().tick_in_beat == due_tick) {
    player.draw_after(70ms)
  }

  player.session.send_keys("kj")
  player.draw_after(70ms)
  expect player.screen().contains("Stitches 6 = 7 +0 inc -0 dec -1 dropped")
  expect player.game().streak == 0
}

test "on a smooth machine, a window isn't kept open for much more than a frame" {
  var player = at_first_beat()
  player.draw_after(each(0..16) * 1ms)
  while player.game().awaits_key() {
    was_behind = player.app.play.frame_if_behind() is not none
    timeout = player.session.next_timeout() else panic("a frame is due")
    expect timeout <= if was_behind { 4ms } else { 16ms }
    player.draw_after(timeout)
    expect player.game().awaits_key() != was_behind
  }
}
