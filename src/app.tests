import ./game { due_tick }
import ./testing/players { When, at_moment, in_opening_count }

test "the beat keeps time at any frame rate, until the game falls 0.4 s behind" {
  var player = in_opening_count()
  frame_ms = each(1, 16, 125)
  for _ in 0..4000 / frame_ms { player.frame_after(Duration.from_ms(frame_ms)) }

  // At 76 a minute, four seconds are just over five beats, of which four are the opening count.
  expect player.stage() is :playing
    and player.game().stream.beat == 1
    and player.game().tick_in_beat == 0

  // As of the last frame this key would be early.
  player.now += 100ms
  player.act(:knit(:plain))
  expect player.game().last_outcome == :knitted
  player.frame_after(401ms)
  expect player.stage() is :paused
}

test "a hold-up of a third of a second doesn't pause the game" {
  var player = in_opening_count()
  player.run_frames(90ms)
  player.frame_after(243ms)
  expect player.stage() is :playing
}

test "at any moment, a hold-up pauses the game just if it's over 0.4 s" (when: When) {
  before = at_moment(when)
  for time in [100ms, 400ms, 401ms, 24h] {
    var player = copy before
    player.frame_after(time)
    expect player.stage() == if time > 400ms { :paused } else { :playing }
  }
}

test "the right key drops nothing if it's read a quarter of a second late" {
  var player = at_moment(When { beat: 370, ms_later: 120 })
  expect player.game().awaits_key() and player.game().tick_in_beat == due_tick
  player.now += 250ms
  player.act(:knit(player.game().stream.upcoming[0]))
  expect player.game().tally.drops == 0
}

// A hold-up that doesn't pause the game. Anything shorter is just a late frame.
data HoldUp { ms: Size, is_saving: Bool } where 150 < ms <= if is_saving { 60_000 } else { 400 }

test "no hold-up costs a loop, whatever is typed in it" (
  when: When,
  hold_up: HoldUp,
  typed: List<Stitch>,
) {
  var player = at_moment(when)
  time = Duration.from_ms(hold_up.ms)
  if hold_up.is_saving { player.save_for(time) } else { player.now += time }
  for stitch in typed { player.act(:knit(stitch)) }
  player.frame_after(0s)

  // The player takes a beat to find their place, and can then knit, and miss, as before.
  beat = player.game().tick_length() * ticks_per_beat
  player.run_frames(beat)
  streak = player.game().streak
  player.knit_for(beat * 2)
  expect player.game().tally.drops == 0 and player.game().streak > streak
  player.run_frames(beat * 2)
  expect player.game().tally.drops > 0
}
