// These tests type by a timetable of their own, whatever the game has made of the time.
import ./app { Action, App }
import ./book { Pace, Pair, Pattern }
import ./drawer { Drawer }
import ./game { Tally }
import ./loops { Stitch }
import ./testing/games { brisk_freehand, gentle_eyelet, run_frames, wild_eyelet }

// Times within a beat are in hundredths of a tick.
type InWindow = Int where 100 <= it < 600
type AfterWindow = Int where 600 <= it < 800

table tempo(pace: Pace, beat: Int) -> Int {
  :gentle | _ => 60 + 60 * beat / 200
  :brisk  | _ => 76 + 134 * beat / 400
  :wild   | _ => 140 + 70 * beat / 600
}

// Keys are usually read just after the frame that ends their wait, but the next wait can begin
// first. If F is typed in a wait, it's read before them.
data Wait { ms: Size, keeps_keys: Bool = false, has_f: Bool = false } where 1 <= ms <= 150

data Typed { at: MonotonicTime, beat: Int, right: Stitch, is_wrong: Bool }

fn Typed.stitch(self) -> Stitch { Stitch.all[(Int(@right) + Int(@is_wrong)) % Stitch.all.size] }

type Machine { app: App, now: MonotonicTime, began: MonotonicTime, unread: List<Typed> = [] }

fn Machine.tick_length(self, beat: Int) -> Duration { 1m / (8 * tempo(@app.pair().pace, beat)) }

fn Machine.time_of(self, beat: Int, hundredths: Int) -> MonotonicTime {
  var time = @began + @tick_length(0) * 32
  for earlier in 0..beat { time += @tick_length(earlier) * 8 }
  time + @tick_length(beat) * hundredths / 100
}

fn Machine.run_smoothly_to(edit self, beat: Int, hundredths: Int) {
  run_frames(edit @app, edit @now, @time_of(beat, hundredths) - @now)
}

fn Machine.stitch_of(self, beat: Int) -> Stitch {
  @app.game.stream.upcoming[beat - @app.game.stream.beat]
}

// Plays perfectly until this beat begins.
fn at_beat(beat: Int, pair: Pair = brisk_freehand) -> Machine {
  now = Clock.monotonic()
  var machine = Machine { app: App.new(Drawer.new()), now, began: now }
  machine.app.start(1, pair, Moment.epoch(), now)
  for earlier in 0..beat {
    machine.run_smoothly_to(earlier, 350)
    machine.app.act(:knit(machine.stitch_of(earlier)), machine.now)
  }

  machine.run_smoothly_to(beat, 0)
  machine
}

type Play = right(InWindow) | wrong_then_right(InWindow) | late(AfterWindow) | rest

fn Machine.plan_key(edit self, beat: Int, at: MonotonicTime, is_wrong: Bool = false) {
  @unread.push(Typed { at, beat, right: @stitch_of(beat), is_wrong })
}

fn Machine.plan(edit self, beat: Int, play: Play) {
  match play {
    :right(time) => @plan_key(beat, @time_of(beat, time))
    :late(time) => @plan_key(beat, @time_of(beat, time))
    :wrong_then_right(time) => for is_wrong in [true, false] {
      @plan_key(beat, @time_of(beat, time), is_wrong)
    }
    :rest => {}
  }
}

// Drops can turn a decrease that's on its way into a plain stitch, until its beat begins.
fn Machine.reread_track(edit self) {
  for edit key in @unread {
    if key.at > @now or key.beat < @app.game.stream.beat { continue }
    var game = copy @app.game
    while game.stream.beat < key.beat { game.tick() }
    key.right = game.stream.upcoming[0]
  }
}

fn Machine.read_keys(edit self, typed_by: MonotonicTime) {
  @reread_track()
  while @unread.first() is some(next) and next.at <= typed_by {
    key = @unread.remove(0)
    @app.act(:knit(key.stitch()), @now)
    @reread_track()
  }
}

fn Machine.stutter(edit self, wait: Wait) {
  last_frame = @now
  @now += Duration.from_ms(wait.ms)
  @read_keys(last_frame)
  @app.catch_up(@now)
  if wait.has_f { @app.act(:pin, @now) }
  if not wait.keeps_keys { @read_keys(@now) }
}

// How far into a game to start. At Brisk it's a beat, and at any pace it leaves ten or more to go.
type Progress = Int where 0 <= it <= 390

fn beat_at(progress: Progress, pace: Pace) -> Int { progress * (pace.beats - 10) / 390 }

type Waits = List<Wait> where it.size > 0

test "short waits excuse no miss and cost no hit" (
  pair: Pair,
  progress: Progress,
  plays: [Play; 4],
  waits: Waits,
) {
  first = beat_at(progress, pair.pace)
  var machine = at_beat(first, pair)
  end = first + plays.size + 2
  for beat in first..end { machine.plan(beat, plays.get(beat - first) else :right(350)) }
  looks_late = plays.any(play => play is :late(_)) or machine.unread.any(key => {
    key.is_wrong
      and key.beat > first
      and plays[key.beat - first - 1] is not :right(_)
      and key.stitch() == machine.stitch_of(key.beat - 1)
  })

  var turn = 0
  while machine.now < machine.time_of(end, 0) or not machine.unread.is_empty() {
    machine.stutter(waits[turn % waits.size])
    turn += 1
  }

  machine.stutter(Wait { ms: 1 })
  game = machine.app.game
  misses = plays.count(play => play is not :right(_))
  expect machine.app.screen is :playing and game.stream.beat == end
  expect game.streak + game.tally.drops == end + Int(game.is_settled)
  expect game.tally.drops <= misses

  // A miss can only be lucky if its key waited from one window into the next, or if it was late,
  // or was a wrong key that can't be told from a late one.
  longest = waits.map(wait => Duration.from_ms(wait.ms)).max() else panic("there's a wait")
  key_delay = if waits.any(wait => wait.keeps_keys) { longest * 2 } else { longest }
  if key_delay <= machine.tick_length(end) * 3 and not looks_late {
    expect game.tally.drops == misses
  }
}

test "every stitch is knitted at the end of its window, though every frame is slow" {
  var machine = at_beat(0)
  for beat in 0..400 {
    machine.plan_key(beat, machine.time_of(beat, 600) - 10ms)
    while not machine.unread.is_empty() { machine.stutter(Wait { ms: 70 }) }
  }

  expect machine.app.game.streak == 400 and machine.app.game.tally.drops == 0
}

test "the right key is late if its wait began after its window closed" {
  var machine = at_beat(0)
  machine.run_smoothly_to(0, 590)
  machine.stutter(Wait { ms: 70 })
  machine.plan(0, :late(700))
  machine.stutter(Wait { ms: 70 })
  expect machine.app.game.last_outcome == :missed(:late) and machine.app.game.streak == 0
}

// Plays perfectly until a beat that's so fast that one short wait can reach the next one's window.
fn at_fast_beat(is_next_alike: Bool) -> (Machine, Int) {
  var machine = at_beat(380), beat = 380
  while (machine.stitch_of(beat) == machine.stitch_of(beat + 1)) != is_next_alike {
    beat += 1
    machine = at_beat(beat)
  }

  (machine, beat)
}

test "a late key doesn't cost the next beat's loop too" {
  var (machine, beat) = at_fast_beat(is_next_alike: false)
  machine.run_smoothly_to(beat, 750)
  machine.plan(beat, :late(760))
  machine.stutter(Wait { ms: each(30, 150) })
  expect machine.app.game.tally.drops == 1 and machine.app.game.awaits_key()
}

test "a key that's right for two beats of its wait counts for the earlier" {
  var (machine, beat) = at_fast_beat(is_next_alike: true)
  machine.run_smoothly_to(beat, 590)
  machine.plan(beat + 1, :right(150))
  machine.stutter(Wait { ms: 150 })
  machine.stutter(Wait { ms: 16 })
  expect machine.app.game.streak == beat + 1 and machine.app.game.tally.drops == 0
  expect machine.app.game.stream.beat == beat + 1 and machine.app.game.awaits_key()
}

test "the first key after a grace isn't spent on the beat before it" {
  first = each(380..388)
  var machine = at_beat(first)
  machine.now += 200ms
  machine.run_smoothly_to(first + 2, 590)
  machine.plan(first + 3, :right(150))
  for _ in 0..3 { machine.stutter(Wait { ms: 150 }) }
  expect machine.app.game.stream.beat == first + 4 and machine.app.game.tally.drops == 0
}

test "a key that does nothing doesn't make the right one late" {
  var machine = at_beat(0)
  machine.run_smoothly_to(0, 590)
  now = machine.now + 70ms
  machine.app.catch_up(now)
  machine.app.act(each(:switch_tool, :steer(:up), :pin), now)
  machine.app.act(:knit(:plain), now)
  expect machine.app.game.streak == 1 and machine.app.game.tally.drops == 0
}

test "the hook doesn't excuse a beat that went by in a wait" {
  var machine = at_beat(0)
  machine.run_smoothly_to(1, 590)
  machine.stutter(Wait { ms: 70 })
  machine.app.act(:switch_tool, machine.now)
  expect machine.app.game.hook is not none and machine.app.game.tally.drops == 2
}

test "the pin neither excuses a beat that went by in a wait, nor makes its key late" {
  var machine = at_beat(0)
  machine.run_smoothly_to(1, 590)
  knits = each(true, false)
  if knits { machine.plan(1, :right(595)) }
  machine.stutter(Wait { ms: 70, has_f: true })
  machine.run_smoothly_to(2, 0)
  game = machine.app.game
  expect game.tally.rescues == 1 and not game.has_grace()
  expect game.streak == Int(knits) and game.tally.drops == 2 - Int(knits)
}

test "F that's typed in a hold-up spends the pin, unless the hold-up paused the game" {
  var machine = at_beat(0)
  machine.run_smoothly_to(1, 300)
  (ms, rescues) = each((400, 1), (401, 0))
  machine.now += Duration.from_ms(ms)
  machine.app.act(:pin, machine.now)
  if machine.app.screen is :paused { machine.app.resume(machine.now) }
  expect machine.app.game.tally.rescues == rescues and machine.app.game.has_pin == (rescues == 0)
}

test "grace that comes straight after a short wait counts from the end of that wait" {
  var machine = at_beat(380)
  machine.run_smoothly_to(380, 590)
  machine.stutter(Wait { ms: 150 })
  machine.now += 200ms
  if each("hold-up", "save") == "save" { machine.app.pass_save(200ms) }
  for (beat, drops) in [(383, 1), (384, 1), (385, 2)] {
    machine.run_smoothly_to(beat, 0)
    expect machine.app.game.tally.drops == drops
  }
}

test "a save gives grace only if it takes over 0.15 s" {
  var machine = at_beat(0)
  (time, drops) = each((150ms, 3), (151ms, 0))
  machine.save(time)
  machine.run_smoothly_to(3, 0)
  expect machine.app.game.tally.drops == drops
}

fn Machine.beat_now(self) -> Int {
  var beat = @app.game.stream.beat
  while @time_of(beat + 1, 0) <= @now { beat += 1 }
  beat
}

data Delay { after_ms: Size, ms: Size, is_saving: Bool } where after_ms <= 1000 and ms <= 450

test "only a slow save or a lone hold-up excuses a beat" (
  pair: Pair,
  progress: Progress,
  delays: List<Delay>,
) {
  first = beat_at(progress, pair.pace)
  var machine = at_beat(first, pair), excused = Set<Int>(), after_hold_up = Set<Int>()
  for delay in delays {
    run_frames(edit machine.app, edit machine.now, Duration.from_ms(delay.after_ms))
    if machine.app.game.scarf.stitch_count() < 3 or machine.beat_now() > pair.pace.beats - 5 {
      return
    }

    beat = machine.beat_now()
    first_open = beat + Int(machine.time_of(beat, 600) <= machine.now)
    time = Duration.from_ms(delay.ms)
    machine.now += time
    if delay.is_saving {
      machine.app.pass_save(time)
      if delay.ms > 400 { machine.began += time }
    }

    machine.app.catch_up(machine.now)
    is_hold_up = delay.ms > 150 and not delay.is_saving
    pauses = is_hold_up and (delay.ms > 400 or after_hold_up.has(beat))
    expect (machine.app.screen is :paused) == pauses
    if pauses { return }
    if delay.ms > 150 {
      for spared in first_open..=beat + 2 { excused.add(spared) }
    }

    if is_hold_up { after_hold_up.extend([beat, beat + 1, beat + 2]) }

    var drops = 0, next_frame = copy machine.app
    for past in first..=machine.beat_now() {
      if machine.time_of(past, 600) <= machine.now and not excused.has(past) { drops += 1 }
    }

    next_frame.catch_up(machine.now)
    expect next_frame.game.tally.drops == drops
  }
}

test "hold-ups in a row don't pause the game in the opening count, a rescue or the run to the door" {
  var machine = at_beat(0)
  match each("opening count", "rescue", "run") {
    "opening count" => machine.app.start(2, brisk_freehand, Moment.epoch(), machine.now)
    "rescue" => {
      machine.run_smoothly_to(1, 0)
      machine.app.act(:switch_tool, machine.now)
    }
    else => machine.run_smoothly_to(7, 0)
  }

  for _ in 0..8 {
    machine.now += 250ms
    machine.app.catch_up(machine.now)
  }

  // The beat has kept time: two seconds are two and a half beats.
  expect machine.app.screen is :playing and machine.app.game.tick_in_beat == 4
}

test "a hold-up doesn't pause the game in a rescue's grace, or in that of an earlier game" {
  var machine = at_beat(0)
  if each("rescue", "earlier game") == "rescue" {
    machine.run_smoothly_to(1, 0)
    for _ in 0..2 { machine.app.act(:switch_tool, machine.now) }
  } else {
    machine.now += 200ms
    machine.app.catch_up(machine.now)
    machine.app.start(2, brisk_freehand, Moment.epoch(), machine.now)
    machine.began = machine.now
    machine.run_smoothly_to(0, 0)
  }

  machine.app.catch_up(machine.now + 200ms)
  expect machine.app.screen is :playing
}

test "a game that's paused while it's behind the clock goes on without a jump" {
  var machine = at_beat(380)
  machine.run_smoothly_to(380, 590)
  machine.stutter(Wait { ms: 150 })
  machine.app.pause()
  machine.app.resume(machine.now)
  run_frames(edit machine.app, edit machine.now, machine.tick_length(380) * 26)
  expect machine.app.game.tick_in_beat == 7 and machine.app.game.tally.drops == 1
}

// No frame is drawn and no key is read while a save lasts.
fn Machine.save(edit self, time: Duration) {
  @now += time
  @app.pass_save(time)
}

// Knits the beat just as it falls due, and saves the row that it sends over the doorstep.
fn after_save_at_beat_43(time: Duration) -> Machine {
  var machine = at_beat(42, gentle_eyelet)
  machine.run_smoothly_to(42, 350)
  expect machine.app.drawer.is_saved()
  machine.app.act(:knit(:plain), machine.now)
  expect not machine.app.drawer.is_saved()
  machine.save(time)
  machine
}

test "J knits one beat after a save of a quarter of a second" {
  var machine = after_save_at_beat_43(250ms)
  machine.run_smoothly_to(43, 310)
  machine.app.act(:knit(:plain), machine.now)
  expect machine.app.game.last_outcome == :knitted and machine.app.game.streak == 44
}

test "the beat after a save drops a loop if it's unplayed, unless the save took over 0.15 s" {
  (time, drops) = each((100ms, 1), (250ms, 0))
  var machine = after_save_at_beat_43(time)
  machine.run_smoothly_to(44, 300)
  expect machine.app.game.stream.beat == 44 and machine.app.game.tally.drops == drops
}

test "after a save of 0.6 s, a J that's 0.3 s early does nothing, and the next one knits" {
  is_slow = each(true, false)
  var machine = after_save_at_beat_43(if is_slow { 600ms } else { 0s })
  if is_slow { machine.began += 600ms }
  run_frames(edit machine.app, edit machine.now, machine.time_of(43, 350) - 300ms - machine.now)
  machine.app.act(:knit(:plain), machine.now)
  expect machine.app.game.awaits_key() == is_slow

  machine.run_smoothly_to(43, 350)
  machine.app.act(:knit(:plain), machine.now)
  expect machine.app.game.last_outcome == if is_slow { :knitted } else { :missed(:early) }
  expect machine.app.game.tally.drops == Int(not is_slow)
}

test "a whole game in steady time has its full score, though every save is slow" {
  (pace, save_time, points) = each(
    (Pace.gentle, 250ms, 782),
    (Pace.wild, 100ms, 2382),
    (Pace.wild, 140ms, 2382),
    (Pace.wild, 300ms, 2382),
  )

  var machine = at_beat(0, Pair { pattern: :eyelet, pace }), beat = 0, due = machine.time_of(0, 350)
  while machine.app.screen is :playing {
    was_outside = machine.app.game.scarf.doorstep
    machine.stutter(Wait { ms: 16 })
    while beat < pace.beats and due <= machine.now {
      machine.app.act(:knit(Pattern.eyelet.charted(beat) else panic("it has a chart")), machine.now)
      beat += 1
      due = machine.time_of(beat, 350)
    }

    if machine.app.game.scarf.doorstep > was_outside { machine.save(save_time) }
  }

  expect machine.app.screen is :finished and machine.app.game.tally.drops == 0
  expect machine.app.game.scarf.score() == points
}

// A retry can come at any moment, and on a narrow scarf one save can follow another.
data ShortSave { after_ms: Size, ms: Size } where after_ms <= 400 and ms <= 400
type ShortSaves = List<ShortSave> where it.size > 0

test "no saves of up to 0.4 s move the beat, and every key in steady time knits" (
  pair: Pair,
  progress: Progress,
  in_window: InWindow,
  saves: ShortSaves,
) {
  first = beat_at(progress, pair.pace)
  var machine = at_beat(first, pair), turn = 0
  for beat in first..first + 8 { machine.plan(beat, :right(in_window)) }
  while machine.now < machine.time_of(first + 6, 0) {
    save = saves[turn % saves.size]
    for _ in 0..save.after_ms / 16 { machine.stutter(Wait { ms: 16 }) }
    if machine.now < machine.time_of(first + 6, 0) { machine.save(Duration.from_ms(save.ms)) }
    machine.stutter(Wait { ms: 1 + save.after_ms % 16 })
    expect machine.app.screen is :playing
    turn += 1
  }

  while not machine.unread.is_empty() { machine.stutter(Wait { ms: 16 }) }
  machine.run_smoothly_to(first + 8, 350)
  game = machine.app.game
  expect game.stream.beat == first + 8 and game.tick_in_beat == 3
  expect game.tally.drops == 0

  // The next test has the one exception.
  may_span_end_of_grace = saves.any(save => save.ms > 150) and saves.any(save => {
    save.ms <= 150
      and Duration.from_ms(save.ms + 16) >= machine.tick_length(first + 8) * (900 - in_window) / 100
  })

  if not may_span_end_of_grace { expect game.streak == first + 8 }
}

// The key might be the later beat's, from a player who rested, and that mustn't cost a loop.
test "a key in a save that spans a grace's last window and the next one counts for the later" {
  var machine = at_beat(574, wild_eyelet)
  machine.save(200ms)
  machine.run_smoothly_to(576, 570)
  machine.plan(576, :right(590))
  machine.save(150ms)
  machine.stutter(Wait { ms: 1 })
  game = machine.app.game
  expect game.stream.beat == 577 and game.last_outcome == :knitted and game.tally.drops == 0
}

data EarlyKey { beats_later: Size, hundredths: Size, is_right: Bool }
  where 1 <= beats_later <= 4 and hundredths < 100

test "an early key is forgiven just if it's right, in the grace of a save of over 0.4 s" (
  pair: Pair,
  progress: Progress,
  save_ms: u16,
  early: EarlyKey,
) {
  first = beat_at(progress, pair.pace)
  var machine = at_beat(first, pair)
  time = each(400ms, 401ms + Duration.from_ms(save_ms))
  machine.save(time)
  if time > 400ms { machine.began += time }

  // Any key is safe for 0.15 s after a save, so this one comes later.
  beat = first + early.beats_later
  if machine.time_of(beat, early.hundredths) < machine.now + 150ms { return }
  machine.run_smoothly_to(beat, early.hundredths)
  for _ in 0..2 { machine.app.catch_up(machine.now) }
  drops = machine.app.game.tally.drops
  machine.plan_key(beat, machine.now, is_wrong: not early.is_right)
  machine.read_keys(machine.now)

  is_forgiven = early.is_right and time > 400ms and early.beats_later <= 2
  expect machine.app.game.awaits_key() == is_forgiven
  expect machine.app.game.tally.drops == drops + Int(not is_forgiven)
}

// Misses beats 3 to 7, and types J for beat 10's K. That leaves one loop for beat 11's decrease.
fn before_turned_decrease() -> Machine {
  var machine = at_beat(2, wild_eyelet)
  for beat in 7..=9 {
    machine.run_smoothly_to(beat, 350)
    machine.app.act(:knit(:plain), machine.now)
  }

  expect machine.app.game.scarf.stitch_count() == 1 and machine.stitch_of(10) is :decrease
  machine
}

test "either key for a decrease that has just turned plain is right, wherever a key can wait" {
  var machine = before_turned_decrease()
  key = Action.knit(each(Stitch.plain, :decrease))
  machine.run_smoothly_to(10, 590)
  match each("wait", "count", "hold-up") {
    "wait" => {
      machine.stutter(Wait { ms: 70 })
      machine.app.act(key, machine.now)
    }
    "count" => {
      machine.app.pause()
      machine.app.resume(machine.now)
      machine.app.act(key, machine.now)
    }
    else => {
      machine.app.act(key, machine.now + 1s)
      machine.app.resume(machine.now + 2s)
    }
  }

  game = machine.app.game
  expect game.last_outcome == :knitted and game.tally == Tally { drops: 6 }
}

test "either of those keys does nothing if a long save made it early, or if it comes too late" {
  var machine = before_turned_decrease()
  machine.save(500ms)
  machine.began += 500ms
  key = Action.knit(each(Stitch.plain, :decrease))
  machine.run_smoothly_to(10, 90)
  machine.app.act(key, machine.now)
  expect machine.app.game.awaits_key()

  machine.run_smoothly_to(10, 790)
  machine.stutter(Wait { ms: 30 })
  machine.app.act(key, machine.now)
  expect machine.app.game.stream.beat == 11 and machine.app.game.awaits_key()
}

test "a hold-up anywhere in the opening count gives its grace to beats 1 to 3" {
  var machine = at_beat(0)
  machine.app.start(1, gentle_eyelet, Moment.epoch(), machine.now)
  machine.began = machine.now
  run_frames(edit machine.app, edit machine.now, each(0..4) * 1s + 500ms)
  machine.now += 250ms
  for (beat, drops) in [(3, 0), (4, 1)] {
    machine.run_smoothly_to(beat, 0)
    expect machine.app.game.tally.drops == drops
  }
}
