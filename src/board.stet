// Lays out a game: the score, the track, the room, and what the player should know right now.
import extra/term_ui as ui
import extra/tui { Style }
import ./game { Game, starting_stitches, stitches_per_level }
import ./ladders
import ./loops { LoopId, max_points }
import ./room
import ./scarf { Scarf }
import ./track

// `resume_count` is the number to show while the player gets ready after a pause.
pub fn show(game: Game, resume_count: Int? = none) {
  beats_left = game.stream.beats_left().with_noun("beat", "beats")
  indoors = loops.score(game.scarf.loops[game.scarf.doorstep..])
  status_line(
    "Score {game.scarf.score()}   (+{indoors} on the floor)",
    "{game.stream.pair.title()}   {game.tempo()} bpm   {beats_left} left",
  )
  ui.separator()
  ui.canvas(
    height: :fixed(track.height),
    (edit frame) => track.draw(edit frame, game, resume_count),
  )
  ui.separator()
  ui.canvas(height: :fixed(room.height), (edit frame) => room.draw(edit frame, game))
  status_line(stitch_sum(game), flow_meter(game))
}

fn status_line(left: Str, right: Str) {
  ui.row(height: :fixed(1), padding: (1, 0), () => {
    ui.label(left, style: Style { bold: true })
    ui.spacer()
    ui.label(right)
  })
}

fn stitch_sum(game: Game) -> Text {
  tally = game.tally
  "Stitches {game.scarf.stitch_count()} = {starting_stitches} +{tally.increases} inc "
    + "-{tally.decreases} dec -{tally.drops} dropped +{tally.rescues} rescued"
}

fn flow_meter(game: Game) -> Text {
  full = (max_points - 1) * stitches_per_level
  filled = min(game.streak, full)
  "Flow x{game.flow()} {"■".repeat(filled)}{"·".repeat(full - filled)}"
}

pub fn advice(game: Game) -> Text {
  at_stake = ladders.at_stake(game.scarf)
  if game.hook is some(id) { return hook_advice(game.scarf, id, at_stake) }
  if not at_stake.is_empty() {
    flow = if game.phase is :knitting { game.flow() } else { 1 }
    return ladder_advice(ladders.points(game.scarf, at_stake), flow)
  }

  match game.phase {
    :opening_count(_) => "Press each key when it's between the bars."
    :running_away => "Off the needles, and there it goes!"
    :knitting | :over => ""
  }
}

fn ladder_advice(points: Int, flow: Int) -> Text {
  stake = if points == 0 { "No points" } else { "Up to {points.with_noun("point", "points")}" }
  cost = if flow > 1 { ", and ends your x{flow} flow" } else { "" }
  "Ladder! {stake} at stake. Space takes the hook{cost}."
}

fn hook_advice(scarf: Scarf, hook: LoopId, at_stake: [LoopId]) -> Text {
  if at_stake.is_empty() {
    "Nothing more to mend. Space takes you back to the needles."
  } else if not ladders.at_stake_under(scarf, hook).is_empty() {
    "→ Chase the ladder to its foot."
  } else if scarf.holder(hook) is some(above) and at_stake.has(above) {
    "← Work it back up to the needles."
  } else {
    "There's a ladder elsewhere. Press Space twice to go to it, or once to knit."
  }
}
