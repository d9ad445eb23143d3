// Draws the stream as keys that slide toward a target, in a lane for each kind of stitch.
import extra/tui { Color, Frame, Style }
import ./game { Game, Outcome, due_tick, first_open_tick, last_open_tick, ticks_per_beat }
import ./loops { Stitch }

pub const height = 3

// Where a key is when it's due. It moves one column at each tick.
const due_x = 15

table lane_color(stitch: Stitch) -> Color {
  :plain    => :cyan
  :increase => :yellow
  :decrease => :magenta
}

table mark(outcome: Outcome) -> (Str, Color) {
  :knitted            => ("  *  ", :green)
  :missed(:early)     => ("early", :red)
  :missed(:wrong_key) => ("wrong", :red)
  :missed(:late)      => ("late!", :red)
  :unplayed           => ("  -  ", :usual)
}

pub fn draw(edit frame: Frame, game: Game, resume_count: Int? = none) {
  for stitch in Stitch.all { draw_lane(edit frame, game, stitch) }
  match game.phase {
    :opening_count(left) => {
      frame.put(due_x, height / 2, "{left}", Style { bold: true })
      draw_keys(edit frame, game, beats_to_wait: left)
    }
    :knitting => draw_keys(edit frame, game, beats_to_wait: 0)
    :running_away | :over => {}
  }

  if resume_count is some(number) {
    // It mustn't hide this beat's key.
    y = if game.stream.upcoming.first() == :increase { 0 } else { height / 2 }
    frame.put(due_x, y, "{number}", Style { bold: true })
  }
}

fn draw_lane(edit frame: Frame, game: Game, stitch: Stitch) {
  y = Int(stitch)
  frame.put(1, y, stitch.name, Style { color: lane_color(stitch) })
  frame.put(due_x, y, "┄".repeat(frame.columns), Style { dim: true })

  // The target flashes on the beat.
  is_lit = game.tick_in_beat == due_tick
  frame.put(due_x - 4, y, "┃       ┃", Style { bold: is_lit, dim: not is_lit })
}

fn draw_keys(edit frame: Frame, game: Game, beats_to_wait: Size) {
  is_away = game.hook is not none
  for ahead, stitch in game.stream.upcoming {
    if ahead == 0 and game.is_settled and game.last_outcome is some(outcome) {
      (text, color) = mark(outcome)
      frame.put(due_x - 2, Int(stitch), text, Style { color, reverse: outcome is not :unplayed })
    } else {
      x = due_x + (beats_to_wait + ahead) * ticks_per_beat + due_tick - game.tick_in_beat
      style = Style {
        color: lane_color(stitch),
        reverse: not is_away,
        bold: not is_away,
        dim: is_away,
      }

      key = " {stitch.key} "
      frame.put(
        x - 1,
        Int(stitch),
        if game.stream.is_altered(ahead) { key } else { key.upper_ascii() },
        style,
      )
    }
  }
}
