// When each beat falls, for a player who keeps steady time. This is a model: it's worked out from
// the requirements, and takes nothing from the game's own clock or tempos.
import ../book { Pace }

// Beats are numbered from 0 here, and times within one are in hundredths of a tick.
pub type InWindow = Int where 100 <= it < 600
pub type AfterWindow = Int where 600 <= it < 800

table tempo(pace: Pace, beat: Int) -> Int {
  :gentle | _ => 60 + 60 * beat / 200
  :brisk  | _ => 76 + 134 * beat / 400
  :wild   | _ => 140 + 70 * beat / 600
}

// `began` is when the opening count began. Move it later by any time that the beat waits.
pub data Timetable { pace: Pace, began: MonotonicTime }

pub fn Timetable.tick_length(self, beat: Int) -> Duration { 1m / (8 * tempo(@pace, beat)) }

pub fn Timetable.time_of(self, beat: Int, hundredths: Int) -> MonotonicTime {
  var time = @began + @tick_length(0) * 32
  for earlier in 0..beat { time += @tick_length(earlier) * 8 }
  time + @tick_length(beat) * hundredths / 100
}

// How far into a game to start. At Brisk it's a beat, and at any pace it leaves ten or more to go.
pub type Progress = Int where 0 <= it <= 390

pub fn beat_at(progress: Progress, pace: Pace) -> Int { progress * (pace.beats - 10) / 390 }
