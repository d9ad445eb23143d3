// What the time that a save takes does to the beat.
import server/scenarios { becomes_true, set_disk_fault, wait }
import ./book { Pace, Pair, Pattern }
import ./testing/games { gentle_eyelet, wild_eyelet }
import ./testing/keys { keys_to_choose }
import ./testing/players { Player, Wait, at_beat, in_opening_count }
import ./testing/terminals {
  knit_in_steady_time, on_machine, press, saved_sizes, scarf_folder, start_game, start_program,
}
import ./testing/timetable { InWindow, Progress, beat_at }

// Knits the beat just as it falls due, and saves the row that it sends over the doorstep.
fn after_save_at_beat_43(time: Duration) -> Player {
  var player = at_beat(42, gentle_eyelet)
  player.run_to(42, 350)
  expect player.drawer().is_saved()
  player.act(:knit(:plain))
  expect not player.drawer().is_saved()
  player.save_for(time)
  player
}

// A retry can come at any moment, and on a narrow scarf one save can follow another.
data ShortSave { after_ms: Size, ms: Size } where after_ms <= 400 and ms <= 400
type ShortSaves = List<ShortSave> where it.size > 0

data EarlyKey { beats_later: Size, hundredths: Size, is_right: Bool }
  where 1 <= beats_later <= 4 and hundredths < 100

test "a save gives grace only if it takes over 0.15 s" {
  var player = at_beat(0)
  (time, drops) = each((150ms, 3), (151ms, 0))
  player.save_for(time)
  player.run_to(3, 0)
  expect player.game().tally.drops == drops
}

test "J knits one beat after a save of a quarter of a second" {
  var player = after_save_at_beat_43(250ms)
  player.run_to(43, 310)
  player.act(:knit(:plain))
  expect player.game().last_outcome == :knitted and player.game().streak == 44
}

test "the beat after a save drops a loop if it's unplayed, unless the save took over 0.15 s" {
  (time, drops) = each((100ms, 1), (250ms, 0))
  var player = after_save_at_beat_43(time)
  player.run_to(44, 300)
  expect player.game().stream.beat == 44 and player.game().tally.drops == drops
}

test "after a save of 0.6 s, a J that's 0.3 s early does nothing, and the next one knits" {
  is_slow = each(true, false)
  var player = after_save_at_beat_43(if is_slow { 600ms } else { 0s })
  if is_slow { player.timetable.began += 600ms }
  player.run_frames(player.time_of(43, 350) - 300ms - player.now)
  player.act(:knit(:plain))
  expect player.game().awaits_key() == is_slow

  player.run_to(43, 350)
  player.act(:knit(:plain))
  expect player.game().last_outcome == if is_slow { :knitted } else { :missed(:early) }
  expect player.game().tally.drops == Int(not is_slow)
}

test "a whole game in steady time has its full score, though every save is slow" {
  (pace, save_time, points) = each(
    (Pace.gentle, 250ms, 782),
    (Pace.wild, 100ms, 2382),
    (Pace.wild, 140ms, 2382),
    (Pace.wild, 300ms, 2382),
  )

  var player = at_beat(0, Pair { pattern: :eyelet, pace }), beat = 0, due = player.time_of(0, 350)
  while player.stage() is :playing {
    was_outside = player.game().scarf.doorstep
    player.stutter(Wait { ms: 16 })
    while beat < pace.beats and due <= player.now {
      player.act(:knit(Pattern.eyelet.charted(beat) else panic("it has a chart")))
      beat += 1
      due = player.time_of(beat, 350)
    }

    if player.game().scarf.doorstep > was_outside { player.save_for(save_time) }
  }

  expect player.stage() is :between_games and player.game().tally.drops == 0
  expect player.game().scarf.score() == points
}

test "no saves of up to 0.4 s move the beat, and every key in steady time knits" (
  pair: Pair,
  progress: Progress,
  in_window: InWindow,
  saves: ShortSaves,
) {
  first = beat_at(progress, pair.pace)
  var player = at_beat(first, pair), turn = 0
  for beat in first..first + 8 { player.plan(beat, :right(in_window)) }
  while player.now < player.time_of(first + 6, 0) {
    save = saves[turn % saves.size]
    for _ in 0..save.after_ms / 16 { player.stutter(Wait { ms: 16 }) }
    if player.now < player.time_of(first + 6, 0) { player.save_for(Duration.from_ms(save.ms)) }
    player.stutter(Wait { ms: 1 + save.after_ms % 16 })
    expect player.stage() is :playing
    turn += 1
  }

  while not player.unread.is_empty() { player.stutter(Wait { ms: 16 }) }
  player.run_to(first + 8, 350)
  game = player.game()
  expect game.stream.beat == first + 8 and game.tick_in_beat == 3
  expect game.tally.drops == 0

  // Rule 15 in NOTES.md has this one exception.
  may_span_end_of_grace = saves.any(save => save.ms > 150) and saves.any(save => {
    save.ms <= 150
      and Duration.from_ms(save.ms + 16)
        >= player.timetable.tick_length(first + 8) * (900 - in_window) / 100
  })

  if not may_span_end_of_grace { expect game.streak == first + 8 }
}

// The key might be the later beat's, from a player who rested, and that mustn't cost a loop.
test "a key in a save that spans a grace's last window and the next one counts for the later" {
  var player = at_beat(574, wild_eyelet)
  player.save_for(200ms)
  player.run_to(576, 570)
  player.plan(576, :right(590))
  player.save_for(150ms)
  player.stutter(Wait { ms: 1 })
  game = player.game()
  expect game.stream.beat == 577 and game.last_outcome == :knitted and game.tally.drops == 0
}

test "an early key is forgiven just if it's right, in the grace of a save of over 0.4 s" (
  pair: Pair,
  progress: Progress,
  save_ms: u16,
  early: EarlyKey,
) {
  first = beat_at(progress, pair.pace)
  var player = at_beat(first, pair)
  time = each(400ms, 401ms + Duration.from_ms(save_ms))
  player.save_for(time)
  if time > 400ms { player.timetable.began += time }

  // Any key is safe for 0.15 s after a save, so this one comes later.
  beat = first + early.beats_later
  if player.time_of(beat, early.hundredths) < player.now + 150ms { return }
  player.run_to(beat, early.hundredths)
  for _ in 0..2 { player.frame_after(0s) }
  drops = player.game().tally.drops
  player.plan_key(beat, player.now, is_wrong: not early.is_right)
  player.read_keys(player.now)

  is_forgiven = early.is_right and time > 400ms and early.beats_later <= 2
  expect player.game().awaits_key() == is_forgiven
  expect player.game().tally.drops == drops + Int(not is_forgiven)
}

test "the time that a save of over 0.4 s takes is left out of the game" {
  var player = in_opening_count()
  player.save_for(3s)
  player.frame_after(0s)
  expect player.stage() is :playing and player.game().tick_in_beat == 0
}

test "the beat waits for a slow disk, and then goes on by itself" with scenarios {
  on_machine(() => {
    _player = start_game()
    set_disk_fault(:stalled(scarf_folder))
    wait(20s)
    set_disk_fault(:ok)

    // The fake disk takes a moment to wake. The game then goes on from the first row out.
    expect becomes_true(2s, () => not saved_sizes().is_empty())
    wait(300ms)
    expect saved_sizes() == [7]
    wait(10s)
    expect saved_sizes() == [8 * 7 + 6]
  })
}

test "on a slow disk, the program keeps the time of a player who doesn't look" with scenarios {
  on_machine(() => {
    player = start_program()
    expect press(player, keys_to_choose(wild_eyelet)).contains("Eyelet at Wild")

    // A save has two syncs. The first is at beat 43, and the second at beat 50.
    set_disk_fault(:slow(150ms))
    knit_in_steady_time(player, "jjjjjjjjjkljjj".repeat(4))
    screen = press(player, "")
    expect screen.contains("Stitches 7 = 7 +4 inc -4 dec -0 dropped")
    expect screen.contains("(+206 on the floor)") and not saved_sizes().is_empty()
  })
}
