// Draws the title screen, which teaches the game.
import extra/tui { Frame, Style }
import ./book { Pair }
import ./loops { Loop, Origin, max_points }
import ./yarn { loop_columns }

const margin = 4

const lessons: [(Origin, Str); 3] = [
  (:plain(0), "J  plain      holds one loop, so a ladder runs through it"),
  (:increase, "K  increase   holds none, so a ladder ends there"),
  (:decrease(0, 1), "L  decrease   holds two, so a ladder branches"),
]

const instructions = """
  Press each key on its beat. A miss drops a loop, and a ladder runs.

  Space takes the hook. Chase the ladder with →, work it back up with ←,
  and press Space again. But the beat goes on without you, and you lose
  your flow, which makes each stitch worth up to four points.
  Once a game, F mends your latest ladder for free, with a safety pin.

  Only what passes the doorstep is scored, and there it's final.
  Drop every loop, and the scarf runs away.
  """

pub fn draw(edit frame: Frame, pair: Pair) {
  draw_banner(edit frame)
  next_scarf = "Next scarf: {pair.title()}"
  frame.put((frame.columns - next_scarf.size) / 2, 7, next_scarf, Style {
    color: :yellow,
    bold: true,
  })

  for line, (origin, text) in lessons {
    yarn.draw_loop(edit frame, margin, 9 + line, Loop { origin, row: 0, points: 1 }, :usual)
    frame.put(margin + loop_columns + 2, 9 + line, text, Style {})
  }

  for line, text in instructions.lines() { frame.put(margin, 13 + line, text, Style {}) }
}

fn draw_banner(edit frame: Frame) {
  for row in 0..=frame.columns / loop_columns {
    for y in 1..=5 {
      origin: Origin = if row % 4 == 0 and y is 1 | 5 { :increase } else { :plain(0) }
      stitch = Loop { origin, row, points: max_points }
      yarn.draw_loop(edit frame, row * loop_columns, y, stitch, :usual)
    }
  }

  name = "   T H E   R U N A W A Y   S C A R F   "
  frame.put((frame.columns - name.size) / 2, 3, name, Style { bold: true })
}
