// Which frame is showing, and whether the advertisement is playing.
import ./desk
import ./rules/faults
import ./rules/progress { progress_of }

// A hidden tab gets no frames, and shouldn't skip ahead when it's shown again.
const longest_step_ms = 100.0

// This is in seconds, so that it keeps its place when the frame rate changes.
var time = opening_time()

pub var is_playing = false
pub var is_slow = false

pub live speed = if @is_slow { 0.5 } else { 1.0 }
pub live last_frame = desk.ad.frames() - 1
pub live frame: Size = (@time * F64(desk.ad.rate)).floor().to_int_clamped(0, @last_frame)

pub live progress =
  List.filled_by(desk.review.ad.boxes.size, at => progress_of(desk.review, at, @frame))

// The page opens in the middle of the first overload, where there's most to see.
fn opening_time() -> F64 {
  overloads = faults.overloads_in_order(desk.review)
  stretch = desk.review.stretch_of(overloads.first() else return 0.0)
  time_of((stretch.start + stretch.end) / 2)
}

// This is just inside the frame, so that rounding can't put it in the one before.
fn time_of(number: Int) -> F64 { (F64(number) + 0.01) / F64(desk.ad.rate) }

// Pauses on a frame, or on the nearest one that there is.
pub fn go_to(wanted: Int) {
  @is_playing = false
  @time = time_of(wanted.clamp(0, @last_frame))
}

pub fn step(frames: Int) { go_to(@frame + frames) }

pub fn play_or_pause() {
  if @is_playing { return go_to(@frame) }
  if @frame == @last_frame { @time = 0.0 }
  @is_playing = true
}

pub fn toggle_slow() { @is_slow = not @is_slow }

task play {
  run while @is_playing

  var before = await Window.next_frame()
  while @frame < @last_frame {
    now = await Window.next_frame()
    @time += min(now - before, longest_step_ms) / 1000.0 * @speed
    before = now
  }

  go_to(@last_frame)
}
