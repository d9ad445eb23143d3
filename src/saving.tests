// These tests run several copies of the program on one simulated machine.
import server/scenarios { start_command, wait }
import ./drawer { Drawer }
import ./main as program

test "two games at once each save their rows as they pass, even if one is killed" with scenarios {
  scenarios.run(program.main, autostart: false, settings: ["XDG_DATA_HOME=/data"], () => {
    first = start_command("", has_terminal: true)
    second = start_command("", has_terminal: true)
    for player in [first, second] { player.type_text("\r") }
    wait(17s)
    first.signal(:kill)
    wait(10s)
    second.type_text("q")
    expect second.wait_for_exit(1s) == 0

    // Five rows had passed by the kill, and the other game ran to its end.
    sizes = Drawer.load("/data/runaway-scarf").entries.map(entry => entry.scarf.loops.size)
    expect sizes.sorted() == [5 * 7, 8 * 7 + 6]
  })
}
