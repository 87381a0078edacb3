// The clock of the rehearsal.
import ../desk

const minutes_a_second = 1.4

// This counts the minutes since the first patroller set off.
var position = 0.0
pub var is_playing = false

// The sweep starts at minute 0, after any early lap.
pub live first_minute = F64(desk.times?.begins() else 0)
pub live last_minute = F64(desk.times?.all_in(:sweep, :base) else 0)
live length = @last_minute - @first_minute

// An undo can shorten the sweep while it's being watched.
pub live minute = @first_minute + min(@position, @length)

task play {
  run while @is_playing

  var last_frame = await Window.next_frame()
  while @position < @length {
    now = await Window.next_frame()

    // A hidden tab gets no frames, and shouldn't jump ahead when it's shown again.
    @position += min(now - last_frame, 250.0) / 1000.0 * minutes_a_second
    last_frame = now
  }

  @is_playing = false
}

pub fn play_or_pause() {
  if @position >= @length { @position = 0.0 }
  @is_playing = not @is_playing
}

pub fn stop_at(chosen: F64) {
  @is_playing = false
  @position = chosen - @first_minute
}

pub fn rewind() { stop_at(@first_minute) }
