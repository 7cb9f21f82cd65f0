// The clock for watching a journey again, from the log's first entry to its last.

// A minute of the journey takes a second.
pub const speed_up = 60

pub type Replay {
  pub readonly start: Moment,
  pub readonly end: Moment,
  pub readonly moment: Moment,
  pub readonly is_paused: Bool = false,
} where start <= moment <= end

pub fn Replay.new(start: Moment, end: Moment) -> Replay {
  require start <= end

  Replay { start, end, moment: start }
}

pub fn Replay.skip(edit self, time: Duration) { @moment = max(@start, min(@moment + time, @end)) }

pub fn Replay.play_for(edit self, real_time: Duration) {
  if not @is_paused { @skip(real_time * speed_up) }
}

pub fn Replay.toggle_pause(edit self) { @is_paused = not @is_paused }
