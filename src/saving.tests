// These tests run several copies of the program on one simulated machine.
import io
import server/scenarios { HostProcess, becomes_true, set_disk_fault, wait }
import ./drawer { Drawer }
import ./testing/games { brisk_freehand, wild_eyelet }
import ./testing/keys { keys_to_cast_on, keys_to_choose }
import ./testing/terminals {
  knit_in_steady_time, on_machine, press, scarf_folder, screen_of, start_program,
}

fn saved_sizes() -> List<Int> {
  Drawer.load(scarf_folder).entries.map(entry => entry.scarf.loops.size).sorted()
}

test "two games at once each save their rows as they pass, even if one is killed" with scenarios {
  on_machine(() => {
    first = start_program()
    second = start_program()
    for player in [first, second] { player.type_text(keys_to_cast_on(brisk_freehand)) }
    wait(17s)
    first.signal(:kill)
    wait(10s)
    second.type_text("q")
    expect second.wait_for_exit(1s) == 0

    // Five rows had passed by the kill, and the other game ran to its end.
    expect saved_sizes() == [5 * 7, 8 * 7 + 6]
  })
}

fn start_game() -> HostProcess {
  player = start_program()
  player.type_text(keys_to_cast_on(brisk_freehand))
  wait(1s)
  player
}

test "rows that a full disk refused are saved by a retry, or however play ends" with scenarios {
  ending = each("retry", "quit", "Ctrl-C", "SIGTERM", "SIGHUP")
  on_machine(() => {
    player = start_game()
    set_disk_fault(:full)
    wait(16s)
    player.type_text("q")
    wait(100ms)
    set_disk_fault(:ok)
    wait(100ms)
    expect saved_sizes().is_empty()

    match ending {
      "retry" => wait(2s)
      "quit" => player.type_text("q")
      "Ctrl-C" => player.type_text("\x03")
      "SIGTERM" => player.signal(:term)
      else => player.signal(:hup)
    }

    wait(50ms)
    expect saved_sizes() == [5 * 7]
  })
}

test "the beat waits for a slow disk, and then goes on by itself" with scenarios {
  on_machine(() => {
    _player = start_game()
    set_disk_fault(:stalled(scarf_folder))
    wait(20s)
    set_disk_fault(:ok)

    // The fake disk takes a moment to wake. The game then goes on from the first row out.
    expect becomes_true(2s, () => not saved_sizes().is_empty())
    wait(300ms)
    expect saved_sizes() == [7]
    wait(10s)
    expect saved_sizes() == [8 * 7 + 6]
  })
}

test "on a slow disk, the program keeps the time of a player who doesn't look" with scenarios {
  on_machine(() => {
    player = start_program()
    expect press(player, keys_to_choose(wild_eyelet)).contains("Eyelet at Wild")

    // A save has two syncs. The first is at beat 43, and the second at beat 50.
    set_disk_fault(:slow(150ms))
    knit_in_steady_time(player, "jjjjjjjjjkljjj".repeat(4))
    screen = press(player, "")
    expect screen.contains("Stitches 7 = 7 +4 inc -4 dec -0 dropped")
    expect screen.contains("(+206 on the floor)") and not saved_sizes().is_empty()
  })
}

test "a folder that's removed in a game is made again, with no warning" with scenarios {
  on_machine(() => {
    player = start_game()
    wait(16s)
    expect saved_sizes() == [5 * 7]
    io.remove_tree(scarf_folder)
    wait(10s)
    player.type_text("q")
    expect player.wait_for_exit(1s) == 0 and not player.terminal_output().contains("Not saved")
    expect saved_sizes() == [8 * 7 + 6]
  })
}

test "a file in the folder's place is left alone, and the save waits for it to go" with scenarios {
  on_machine(() => {
    player = start_game()
    io.remove_tree(scarf_folder)
    io.save(scarf_folder, "socks")
    wait(14s)
    expect screen_of(player).contains("Not saved")
    wait(10s)
    expect screen_of(player).contains("The scarf got away")
      and io.read_text(scarf_folder) == "socks"

    io.remove(scarf_folder)
    wait(2s)
    expect not screen_of(player).contains("Not saved") and saved_sizes() == [8 * 7 + 6]
  })
}
