// That rows are saved as they pass the doorstep, whatever happens to the game or the disk.
import file_details
import io
import sim
import server/scenarios { set_disk_fault, wait }
import ./book { Pair }
import ./drawer { Drawer, Keepsake }
import ./game { due_tick }
import ./timing { Action }
import ./testing/drawers { add_scarf, saved_drawer, scores_on_disk, words_of, worth }
import ./testing/games { brisk_freehand }
import ./testing/keys { keys_to_cast_on }
import ./testing/players { Player, in_opening_count }
import ./testing/terminals {
  on_machine, saved_sizes, scarf_folder, screen_of, start_game, start_program,
}

// One turn of a player whose game is audited.
type Turn = hit | miss | chase | pause | stall | key(Action)

// A model of what the drawer should hold, which is checked after every tick and key.
type Audit {
  player: Player,
  started: Moment = Moment.epoch(),
  earlier_scarves: List<Keepsake> = [],
}

fn Audit.new(pair: Pair = brisk_freehand) -> Audit {
  io.make_folders("drawer")
  Audit { player: in_opening_count(pair) }
}

fn Audit.scarves(self) -> List<Keepsake> {
  latest = Keepsake {
    started: @started,
    loops: @player.game().scarf.outside(),
    pair: @player.app.pair(),
  }

  (@earlier_scarves + [latest]).filter(scarf => not scarf.loops.is_empty())
}

fn Audit.expect_scarves_in(self, drawer: Drawer) {
  found = drawer.entries.map(entry => copy entry.scarf.value)
  expect found.sorted_by(scarf => scarf.started) == @scarves()
}

fn Audit.place(self) -> Int? { @player.app.keeper.place(@player.app.pair()) }

fn Audit.save(edit self) {
  @player.app.save("drawer")
  @expect_scarves_in(Drawer.load("drawer"))
}

// Every game has the same seed, and so the same name.
fn Audit.cast_on(edit self, pair: Pair = brisk_freehand) {
  @earlier_scarves = @scarves()
  @started += 1s
  @player.cast_on(pair, started: @started)
}

fn Audit.wait(edit self, time: Duration) {
  @player.run_frames(time)
  @expect_scarves_in(@player.drawer())
}

fn Audit.press(edit self, action: Action) {
  @player.act(action)
  @expect_scarves_in(@player.drawer())
}

fn Audit.reach_next_beat(edit self) {
  while @player.stage() is :playing {
    @wait(@player.game().tick_length())
    if @player.game().tick_in_beat == due_tick { return }
  }
}

fn Audit.make(edit self, turn: Turn) {
  if @player.stage() is :between_games { return }
  match turn {
    :hit => {
      @reach_next_beat()
      @press(:knit(@player.game().stream.upcoming.first() else :plain))
    }
    :miss => @reach_next_beat()
    :chase => {
      @press(:switch_tool)
      for _ in 0..5 { @press(:steer(:to_door)) }
      @reach_next_beat()
      for _ in 0..5 { @press(:steer(:to_needles)) }
      @press(:switch_tool)
    }
    :pause | :stall => {
      before = copy @player.game()
      if turn is :pause { @player.app.pause() }
      @player.now += 1m
      @wait(16ms)
      for action in [Action.knit(:plain), :switch_tool, :steer(:to_door), :pin] { @press(action) }
      expect @player.stage() is :paused(_) and @player.game().scarf == before.scarf
      expect @player.game().hook == before.hook
        and @player.game().tick_in_beat == before.tick_in_beat
      @player.resume()
      while @player.stage() is :resuming(_) { @wait(@player.game().tick_length()) }
    }
    :key(action) => @press(action)
  }
}

type Chore = knit | cast_on | save | remove_files | remove_folder | remove_parent | put_file_there

test "at every moment of a game, the drawer holds just what has passed the doorstep" {
  var player = in_opening_count()
  while player.stage() is :playing {
    player.run_frames(player.game().tick_length())
    is_due = player.game().awaits_key() and player.game().tick_in_beat == due_tick
    if is_due and player.game().stream.beat % 50 != 49 {
      player.act(:knit(player.game().stream.upcoming[0]))
    }

    expect player.drawer().entries.flat_map(entry => entry.scarf.loops)
      == player.game().scarf.outside()
  }

  expect player.stage() is :between_games and player.game().tally.drops == 8
  expect player.drawer().entries[0].score == player.game().scarf.score()
    and player.game().scarf.score() > 0
}

test "the drawer and the disk follow the doorstep through a game with rescues and pauses"
    with drawer {
  var audit = Audit.new()
  rescue: List<Turn> = [:miss, :hit, :pause, :chase]
  half_a_rescue: List<Turn> = [:miss, :hit, :key(:switch_tool), :stall, :key(:switch_tool)]
  while audit.player.stage() is :playing {
    for turns in [rescue, rescue, half_a_rescue] {
      for _ in 0..12 { audit.make(:hit) }
      for turn in turns { audit.make(turn) }
      audit.save()
    }
  }

  game = audit.player.game()
  expect game.stream.is_finished() and 10 <= game.tally.rescues < game.tally.drops
  expect Drawer.load("drawer").entries.map(entry => entry.score) == [game.scarf.score()]
}

test "any play keeps each game's rows, even if two games get one name" (turns: List<Turn>)
    with drawer {
  var audit = Audit.new()
  for _ in 0..2 {
    while audit.player.game().scarf.doorstep == 0 { audit.make(:hit) }
    for turn in turns { audit.make(turn) }
    audit.save()

    // The games are alike, and of two with the same score, the older comes first.
    expect audit.place() == audit.earlier_scarves.size + 1
    audit.cast_on()
  }
}

test "each scarf keeps its pair, and is ranked only against those that share it" (pairs: [Pair; 3])
    with drawer {
  var audit = Audit.new(pairs[0])
  for at, pair in pairs {
    if at > 0 { audit.cast_on(pair) }
    while audit.player.game().scarf.doorstep == 0 { audit.make(:miss) }
    audit.save()

    // None of them scores, so the newest comes last.
    expect audit.place() == pairs[..at + 1].count(other => other == pair)
  }

  saved = Drawer.load("drawer").entries.sorted_by(entry => entry.scarf.started)
  expect saved.map(entry => entry.scarf.pair) == pairs
}

test "a save that fails is made good by the next" with drawer {
  var drawer = saved_drawer()
  drawer.put("a", worth(3))
  Fs.free_bytes = 0
  expect drawer.save("drawer") fails io.Error { reason: :full, .. }
  expect not drawer.is_saved() and scores_on_disk() == [9, 2]

  Fs.free_bytes = 1_000_000
  drawer.save("drawer")
  expect drawer.is_saved() and scores_on_disk() == [9, 3]
}

test "no crash or power cut loses a row that was saved" with drawer {
  before = saved_drawer()
  confirmed = simulate(() => sim.with_crashes(() => {
    var drawer = copy before
    drawer.put("a", worth(3))
    drawer.save("drawer") catch _ { return 2 }
    3
  }))

  Disk.restart(Sim.below(9))
  expect scores_on_disk() is [9, score] and confirmed <= score <= 3
  expect Drawer.load("drawer").unreadable.is_empty()
}

test "a save gives up if the whole folder can't be opened" with drawer {
  var drawer = saved_drawer()
  drawer.put("a", worth(3))
  file_details.chmod("drawer", each(0o000, 0o600))
  expect drawer.save("drawer") fails io.Error { reason: :denied, .. }
}

test "whatever I remove, a save writes just the scarves that have grown" (chores: List<Chore>)
    with drawer {
  folder: Path = "home/drawer"
  io.make_private_folders(folder)

  // Each game is known by its number, and these give its size.
  var drawer = Drawer.new(), game = 0, size = 0
  var unsaved = Map<Int, Int>(), on_disk = Map<Int, Int>(), is_blocked = false
  for chore in chores + [:knit, :save] {
    match chore {
      :knit => {
        size += 1
        drawer.put("{game}", Keepsake { ..worth(size), started: Moment.from_seconds(game) })
        unsaved[game] = size
      }
      :cast_on => (game, size) = (game + 1, 0)
      :save if is_blocked and unsaved.size > 0 => {
        expect drawer.save(folder) fails io.Error { .. }
        expect io.read_text(folder) == "socks" and not drawer.is_saved()
      }
      :save => {
        drawer.save(folder)
        if unsaved.size == 0 { continue }
        for number, grown in replace(edit unsaved, Map()) { on_disk[number] = grown }
        found = Drawer.load(folder).entries
        expect Map.of(found, entry => (entry.scarf.started.seconds(), entry.score)) == on_disk
        expect found.size == on_disk.size
        expect file_details.metadata(folder, follow: true)?.mode == 0o700
      }
      :remove_files | :remove_folder | :remove_parent | :put_file_there => {
        if chore is :remove_parent { io.remove_tree("home") } else { io.remove_tree(folder) }
        if chore is :remove_files { io.make_private_folders(folder) }
        is_blocked = chore is :put_file_there
        if is_blocked {
          io.make_folders("home")
          io.save(folder, "socks")
        }

        on_disk.clear()
      }
    }
  }
}

test "if the folder is removed, the next run has just the scarf that I was knitting" with drawer {
  io.make_folders("drawer")
  var drawer = Drawer.new()
  for points in [5, 9] { add_scarf(edit drawer, :eyelet, :wild, points) }
  drawer.save("drawer")

  var player = Player.new(Drawer.load("drawer"))
  is_removed_first = each(false, true)
  if is_removed_first { io.remove_tree("drawer") }
  _ = player.press("\r")
  _ = player.knit_to(60)
  player.app.save("drawer")
  if not is_removed_first { io.remove_tree("drawer") }
  _ = player.knit_to_end()
  player.app.save("drawer")

  player = Player.new(Drawer.load("drawer"))
  expect player.drawer().entries.map(entry => entry.score) == [2382]
  expect words_of(player.press("o").lines()[1]).starts_with("Eyelet Wild 1 2382")
}

test "two games at once each save their rows as they pass, even if one is killed" with scenarios {
  on_machine(() => {
    first = start_program()
    second = start_program()
    for player in [first, second] { player.type_text(keys_to_cast_on(brisk_freehand)) }
    wait(17s)
    first.signal(:kill)
    wait(10s)
    second.type_text("q")
    expect second.wait_for_exit(1s) == 0

    // Five rows had passed by the kill, and the other game ran to its end.
    expect saved_sizes() == [5 * 7, 8 * 7 + 6]
  })
}

test "rows that a full disk refused are saved by a retry, or however play ends" with scenarios {
  ending = each("retry", "quit", "Ctrl-C", "SIGTERM", "SIGHUP")
  on_machine(() => {
    player = start_game()
    set_disk_fault(:full)
    wait(16s)
    player.type_text("q")
    wait(100ms)
    set_disk_fault(:ok)
    wait(100ms)
    expect saved_sizes().is_empty()

    match ending {
      "retry" => wait(2s)
      "quit" => player.type_text("q")
      "Ctrl-C" => player.type_text("\x03")
      "SIGTERM" => player.signal(:term)
      else => player.signal(:hup)
    }

    wait(50ms)
    expect saved_sizes() == [5 * 7]
  })
}

test "a folder that's removed in a game is made again, with no warning" with scenarios {
  on_machine(() => {
    player = start_game()
    wait(16s)
    expect saved_sizes() == [5 * 7]
    io.remove_tree(scarf_folder)
    wait(10s)
    player.type_text("q")
    expect player.wait_for_exit(1s) == 0 and not player.terminal_output().contains("Not saved")
    expect saved_sizes() == [8 * 7 + 6]
  })
}

test "a file in the folder's place is left alone, and the save waits for it to go" with scenarios {
  on_machine(() => {
    player = start_game()
    io.remove_tree(scarf_folder)
    io.save(scarf_folder, "socks")
    wait(14s)
    expect screen_of(player).contains("Not saved")
    wait(10s)
    expect screen_of(player).contains("The scarf got away")
      and io.read_text(scarf_folder) == "socks"

    io.remove(scarf_folder)
    wait(2s)
    expect not screen_of(player).contains("Not saved") and saved_sizes() == [8 * 7 + 6]
  })
}

test "scarves go under XDG_DATA_HOME, or else LOCALAPPDATA, or else HOME" with scenarios {
  settings = ["XDG_DATA_HOME=/xdg", "LOCALAPPDATA=/local", "HOME=/me"]
  folders: List<Path> = [
    "/xdg/runaway-scarf", "/local/runaway-scarf", "/me/.local/share/runaway-scarf",
  ]
  first_set = each(0..3)
  on_machine(settings[first_set..], () => {
    _player = start_game()
    wait(16s)
    for at, folder in folders { expect io.exists(folder) == (at == first_set) }
    expect Drawer.load(folders[first_set]).entries.size == 1
  })
}
