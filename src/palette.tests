import extra/tui { Color, Frame, Style }
import server/scenarios { HostProcess, start_command, wait }
import ./main as program
import ./terminals { frame_after, knit_in_steady_time, press }

// Returns which of the 16 colors this is.
fn number_of(color: Color, usual: Size) -> Size {
  match color {
    :usual => usual
    :numbered(number) if number < 16 => number
    else => [Color.black, :red, :green, :yellow, :blue, :magenta, :cyan, :white].find(color)
      else panic("it isn't one of the 16")
  }
}

fn is_readable(style: Style) -> Bool {
  number_of(style.color, usual: 7) != number_of(style.background, usual: 0)
}

// These make up the floor, the grass and the step.
const scenery = " _|\",░"

fn unreadable_in(frame: Frame) -> List<Text> {
  frame.runs()
    .flat_map(row => row.filter(run => not is_readable(run.style)))
    .filter(run => run.text.char_list().any(mark => not scenery.contains("{mark}")))
    .map(run => copy run.text)
}

fn expect_readable(player: HostProcess, keys: Str, shown: [Str]) {
  screen = press(player, keys)
  for text in shown { expect screen.contains(text) }
  expect unreadable_in(frame_after(player.terminal_output())) == []
}

test "with 16 colors, every word and stitch of every screen can be read" with scenarios {
  settings = ["XDG_DATA_HOME=/data", "TERM=xterm"]
  scenarios.run(program.main, autostart: false, settings: settings, () => {
    player = start_command("", has_terminal: true)
    expect_readable(player, "", ["R U N A W A Y"])
    expect_readable(player, "p", ["[Eyelet]"])
    for name in ["Zigzag", "Leaf", "Lace", "Freehand"] {
      expect_readable(player, "\x1b[B", ["[{name}]"])
    }

    expect_readable(player, "\x1b[A".repeat(4) + "\x1b[C\x1b[C", ["Eyelet at Wild"])
    knit_in_steady_time(player, "jjjjjjjjjkljjjjjjjjjjkjkl")
    expect_readable(player, "", ["doorstep", "Flow x4", "~~~", " @ ", "(o)", "──<"])
    expect_readable(player, " ", ["══J"])
    expect_readable(player, "q", ["Paused"])
    expect_readable(player, "\r", ["Get ready"])
    wait(1.5s)
    player.type_text(" ")
    wait(11s)
    expect_readable(player, "", ["The scarf got away"])
    expect_readable(player, "o", ["Holes", "│││", ">>>"])
  })
}

test "the title and the doorstep can be read on each terminal of 16 colors" with scenarios {
  term = each("TERM=linux", "TERM=screen")
  scenarios.run(program.main, autostart: false, settings: ["XDG_DATA_HOME=/data", term], () => {
    player = start_command("", has_terminal: true)
    expect_readable(player, "", ["R U N A W A Y"])
    expect_readable(player, "\r", ["doorstep"])
  })
}
