// Draws the room: a ball of yarn, the needles, and the scarf on its way out of the front door.
import extra/tui { Color, Frame, Style }
import ./game { Game }
import ./ladders
import ./loops { LoopId }
import ./palette
import ./stream { max_width }
import ./scarf { Scarf, floor_rows }
import ./yarn { loop_columns }

pub const height = max_width + 4

const middle = height / 2
const needles_x = 13
pub const door_x = needles_x + floor_rows * loop_columns

const floor: Color = :rgb(48, 36, 30)

// With 16 colors this is black, so that what's green can be seen on it.
const grass: Color = :rgb(24, 44, 32)

const balls = [
  ["       ", "   @   ", "       "],
  ["  .-.  ", " (///) ", "  '-'  "],
  [" .---. ", `(//\\/)`, " '---' "],
]

pub fn draw(edit frame: Frame, game: Game) {
  draw_ground(edit frame)
  draw_doorway(edit frame)
  draw_ball(edit frame, game.stream.beats_left(), game.stream.pair.pace.beats)
  if game.scarf.rows_slid == 0 { draw_needles(edit frame, game.scarf) }
  draw_scarf(edit frame, game.scarf)
  if game.hook is some(id) {
    (x, y) = position(game.scarf, id)
    frame.put(x, y, "══J", Style {
      color: :rgb(0, 0, 0),
      background: :rgb(120, 255, 120),
      bold: true,
    })
  }
}

fn draw_ground(edit frame: Frame) {
  for y in 0..height {
    for x in 0..door_x {
      mark = if (x + 7 * y) % 19 == 0 { "|" } else { "_" }
      frame.put(x, y, mark, Style { color: :rgb(68, 52, 42), background: floor, dim: true })
    }

    for x in door_x..frame.columns {
      mark = match (x * x + 13 * y * y + 7 * x * y) % 23 {
        0 => "\""
        4 => ","
        else => " "
      }

      frame.put(x, y, mark, Style { color: :rgb(70, 130, 75), background: grass })
    }
  }
}

fn draw_doorway(edit frame: Frame) {
  for y in 0..height {
    if (y - middle).abs() > max_width / 2 {
      frame.put(door_x, y, "███", Style { color: :rgb(170, 105, 70) })
    } else {
      frame.put(door_x, y, "░░░", Style {
        color: :rgb(150, 150, 150),
        background: :rgb(80, 80, 80),
      })
    }
  }

  frame.put(door_x + 4, 0, "doorstep ", Style { color: :rgb(150, 190, 150), background: grass })
}

fn draw_ball(edit frame: Frame, beats_left: Int, total_beats: Int) {
  if beats_left == 0 { return }
  for line, text in balls[(beats_left - 1) * balls.size / total_beats] {
    frame.put(1, middle - 1 + line, text, Style { color: :rgb(235, 195, 90), background: floor })
  }
}

// One needle holds the row that's being knitted, and the other what's left of the row beneath.
fn draw_needles(edit frame: Frame, scarf: Scarf) {
  steel = Style { color: :rgb(215, 220, 230), background: floor }
  (next_x, next_y) = position(scarf, scarf.next)
  (_, newest_y) = position(scarf, scarf.loops.size - 1)
  for y in 1..newest_y { frame.put(needles_x + 1, y, "┃", steel) }
  for y in next_y..height - 1 { frame.put(next_x + 1, y, "┃", steel) }
  frame.put(needles_x + 1, 0, "●", steel)
  frame.put(next_x + 1, height - 1, "●", steel)
  draw_thread(edit frame, next_x, next_y)
}

// The yarn runs from the ball to the next loop to be knitted.
fn draw_thread(edit frame: Frame, to_x: Int, to_y: Int) {
  wool = Style { color: :rgb(235, 195, 90), background: floor }
  bend_x = 9
  for y in min(to_y, middle)..max(to_y, middle) { frame.put(bend_x, y, "│", wool) }
  (leaving, arriving) = if to_y < middle {
    ("─╯", "╭")
  } else if to_y > middle {
    ("─╮", "╰")
  } else {
    ("──", "─")
  }

  frame.put(bend_x - 1, middle, leaving, wool)
  frame.put(bend_x, to_y, arriving + "─".repeat(to_x - bend_x - 1), wool)
}

fn draw_scarf(edit frame: Frame, scarf: Scarf) {
  for id, each in scarf.loops {
    (x, y) = position(scarf, id)
    yarn.draw_loop(edit frame, x, y, each, if id < scarf.doorstep { grass } else { floor })
  }

  for id in ladders.at_stake(scarf) {
    (x, y) = position(scarf, id)
    match scarf.loops[id].state {
      :undone =>
        frame.put(x, y, yarn.rungs, Style { color: yarn.danger, background: floor, bold: true })
      :loose => frame.put(x, y, " @ ", Style {
        color: :rgb(255, 255, 255),
        background: yarn.danger,
        bold: true,
      })
      :knitted => frame.put(
        x,
        y,
        "~~~",
        palette.pick(
          Style { color: yarn.danger, background: :rgb(125, 50, 50) },
          in_16_colors: Style { color: yarn.bright_white, background: :red },
        ),
      )
    }
  }
}

fn position(scarf: Scarf, id: LoopId) -> (Int, Int) {
  row = scarf.loops[id].row
  first = scarf.loops.partition_point(each => each.row < row)
  end = scarf.loops.partition_point(each => each.row <= row)
  top = yarn.row_top(middle, scarf.loops, first, end)
  (needles_x + scarf.distance(id) * loop_columns, top + id - first)
}
