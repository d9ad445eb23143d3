// Terminals with fewer colors.
import extra/term_ui as ui
import extra/tui { Color, Frame }
import server/scenarios { HostProcess, wait }
import ./board
import ./book { Pair }
import ./loops { Loop, Origin, Points, State }
import ./yarn
import ./testing/games { Move, make_move, started, wild_eyelet }
import ./testing/keys { down_arrow, escape, keys_to_choose }
import ./testing/terminals {
  data_home, frame_after, knit_in_steady_time, on_machine, press, start_program,
}

with Palette = Fixed { supported: :ansi16 }

// Returns which of the 16 colors this is.
fn number_of(color: Color, usual: Size) -> Size {
  match color {
    :usual => usual
    :numbered(number) if number < 16 => number
    else => [Color.black, :red, :green, :yellow, :blue, :magenta, :cyan, :white].find(color)
      else panic("it isn't one of the 16")
  }
}

// How much light each of the 16 gives, in thousandths.
const xterm = [0, 130, 437, 566, 62, 174, 481, 783, 212, 213, 715, 928, 171, 285, 787, 1000]
const linux = [0, 85, 287, 150, 29, 114, 317, 402, 91, 284, 741, 934, 156, 350, 807, 1000]

fn has_contrast(a: Int, b: Int) -> Bool { max(a, b) + 50 >= 2 * (min(a, b) + 50) }

// Bold may brighten the ink, and Linux's console has no bright backgrounds.
fn is_readable(style: Style) -> Bool {
  ink = number_of(style.color, usual: 7)
  ground = number_of(style.background, usual: 0)
  [ink, if style.bold { ink | 8 } else { ink }].all(shown => {
    has_contrast(xterm[shown], xterm[ground]) and has_contrast(linux[shown], linux[ground % 8])
  })
}

// These make up the floor, the grass and the step.
const scenery = " _|\",░"

fn unreadable_in(frame: Frame) -> List<Text> {
  frame.runs()
    .flat_map(row => row.filter(run => not is_readable(run.style)))
    .filter(run => run.text.char_list().any(mark => not scenery.contains("{mark}")))
    .map(run => copy run.text)
}

fn in_16_colors(frame: Frame) -> Frame {
  frame_after(frame.runs().map(row => tui.format_runs(row, :ansi16)).join("\r\n"))
}

fn expect_readable(player: HostProcess, keys: Str, shown: [Str]) {
  screen = press(player, keys)
  for text in shown { expect screen.contains(text) }
  expect unreadable_in(frame_after(player.terminal_output())) == []
}

// Returns the title, the book's first page and the room of a paused game that has a ladder.
fn three_screens(player: HostProcess) -> List<Text> {
  screens = [press(player, ""), press(player, "p")]
  player.type_text("\r")
  wait(5.7s)
  paused = press(player, "q")
  expect paused.contains("Paused") and paused.contains(" @ ")
  screens + [paused.lines()[6..21].join("\n")]
}

// Looks at every style that was sent, even for a screen that has since been drawn over.
fn has_color(output: Str) -> Bool {
  output.split_text("\x1b[").list()[1..].any(code => {
    end = code.skip(0, ascii_set("0123456789;:"))
    code[end..].starts_with("m") and code[..end].split(';').any(part => {
      part.cut(':').0.to_int() is some(30..=38 | 40..=48 | 90..=107)
    })
  })
}

test "with 16 colors, a loop of any kind can be read, in any stripe" {
  origin = each(Origin.cast_on, :plain(0), :increase, :decrease(0, 1), :carried(0))
  points: Points = each(0..=loops.max_points)
  var frame = Frame.new((80, 24))
  for row in 0..24 {
    for lane, state in State.all {
      drawn = Loop { origin, row, points, state }
      yarn.draw_loop(edit frame, row * yarn.loop_columns, lane, drawn, :usual)
    }
  }

  expect unreadable_in(in_16_colors(frame)) == []
}

test "with 16 colors, any game can be read" (pair: Pair, moves: List<Move>) {
  var game = started(pair: pair), session = ui.Session.new((80, 24))
  for move in moves { make_move(edit game, move) }
  frame = session.render((edit provider) => with ui.View = edit provider { board.show(game) })
  expect unreadable_in(in_16_colors(frame)) == []
}

test "with 16 colors, every word and stitch of every screen can be read" with scenarios {
  on_machine([data_home, "TERM=xterm"], () => {
    player = start_program()
    expect_readable(player, "", ["R U N A W A Y"])
    expect_readable(player, "p", ["[Eyelet]"])
    for name in ["Zigzag", "Leaf", "Lace", "Freehand"] {
      expect_readable(player, down_arrow, ["[{name}]"])
    }

    expect_readable(player, escape + keys_to_choose(wild_eyelet), ["Eyelet at Wild"])
    knit_in_steady_time(player, "jjjjjjjjjkljjjjjjjjjjkjkl")
    expect_readable(player, "", ["doorstep", "Flow x4", "~~~", " @ ", "(o)", "──<"])
    expect_readable(player, " ", ["══J"])
    expect_readable(player, "q", ["Paused"])
    expect_readable(player, "\r", ["Get ready"])
    wait(1.5s)
    player.type_text(" ")
    wait(11s)
    expect_readable(player, "", ["The scarf got away"])
    expect_readable(player, "o", ["Holes", "│││", ">>>"])
  })
}

test "the title and the doorstep can be read on each terminal of 16 colors" with scenarios {
  term = each("TERM=linux", "TERM=screen")
  on_machine([data_home, term], () => {
    player = start_program()
    expect_readable(player, "", ["R U N A W A Y"])
    expect_readable(player, "\r", ["doorstep"])
  })
}

test "with true color, a stitch is a darker shade of its stripe" with scenarios {
  on_machine([data_home, "TERM=xterm", "COLORTERM=truecolor"], () => {
    player = start_program()
    _ = press(player, "")
    teal = Style { color: :rgb(35, 95, 90), background: :rgb(70, 190, 180) }
    expect frame_after(player.terminal_output()).runs()[2].any(run => run.style == teal)
  })
}

test "with NO_COLOR, no color is sent, and the screens have the same characters" with scenarios {
  var runs = List<List<Text>>()
  for is_in_color in [true, false] {
    on_machine([data_home, if is_in_color { "COLORTERM=truecolor" } else { "NO_COLOR=1" }], () => {
      player = start_program()
      runs.push(three_screens(player))
      expect has_color(player.terminal_output()) == is_in_color
    })
  }

  expect runs[0] == runs[1]
}
