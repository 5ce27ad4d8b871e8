// The advertisement's own video, shown behind the boxes so that they can be laid over its text. It
// plays no part in the review, and isn't saved.
import browser
import widgets/toasts
import ./desk
import ./playhead
import ./rules/ad { Seconds }

// A playing video is only put back in step if it drifts by more seconds than this.
const allowed_drift = 0.2

pub var file: File? = none

pub fn show(chosen: File) { @file = chosen }

pub fn remove() { @file = none }

pub fn give_up() {
  remove()
  toasts.show("This browser can't play that file.", kind: :error)
}

// The timeline takes the video's length, unless that's too long or would cut off a box.
pub fn match_length(duration: F64?) {
  // Encoders pad the end by a few hundredths of a second.
  wanted = ((duration else return) - 0.1).ceil().to_int_clamped(1, 1_000_000)
  if Seconds.of(wanted) is some(seconds) {
    desk.change(work => _ = work.submission.ad.take_video_length(seconds))
  }

  if desk.ad.seconds != wanted {
    toasts.show("The video lasts {wanted} s, but the timeline stays at {desk.ad.seconds} s.")
  }
}

// Keeps the video at the playhead, for as long as it's on the page.
pub fn follow_playhead(video: HTMLVideoElement) {
  loop {
    seen = (playhead.frame, playhead.is_playing, desk.ad.rate)
    await keep_in_step(video)
    await until (playhead.frame, playhead.is_playing, desk.ad.rate) != seen
  }
}

fn keep_in_step(video: HTMLVideoElement) {
  // The middle of a frame is safe from rounding in the video's own times.
  time = (F64(playhead.frame) + 0.5) / F64(desk.ad.rate)

  // Playing a video that has ended would start it again.
  if not playhead.is_playing or time >= video.duration {
    video.pause()
    video.current_time = time
    return
  }

  video.playback_rate = playhead.speed
  if (video.current_time - time).abs() > allowed_drift { video.current_time = time }

  // If the browser won't play it, it's still put back in step a few times a second.
  if video.paused {
    await video.play() catch _ {}
  }
}
