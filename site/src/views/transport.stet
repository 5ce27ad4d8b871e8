// The controls under the picture, and a line that says what the reader is doing.
import icons { Icon }
import ../desk
import ../playhead
import ../rules/phrases
import ../rules/progress { showing_read }

fn reader_status() -> Text {
  at = showing_read(desk.review, playhead.frame) else return "Nothing being read"
  (name, progress) = (phrases.name_of(desk.review.ad, at), playhead.progress[at])
  word = progress.current_word() else return "Finding {name}"
  "Reading {name}, word {word + 1} of {progress.words}"
}

pub view Transport() {
  <div class="transport">
    <button class="primary play" on.click={playhead.play_or_pause()}>
      if playhead.is_playing {
        <Icon name={icons.pause}/>"Pause"
      } else {
        <Icon name={icons.play}/>"Play"
      }
    </button>
    <div class="steps">
      <button class="ghost icon" aria-label="Back to the start" on.click={playhead.go_to(0)}>
        <Icon name={icons.skip_back}/>
      </button>
      <button class="ghost icon" aria-label="Previous frame" on.click={playhead.step(-1)}>
        <Icon name={icons.chevron_left}/>
      </button>
      <button class="ghost icon" aria-label="Next frame" on.click={playhead.step(1)}>
        <Icon name={icons.chevron_right}/>
      </button>
      <button
        class="ghost icon"
        aria-label="Half speed"
        aria-pressed={playhead.is_slow}
        on.click={playhead.toggle_slow()}
      >
        "½×"
      </button>
    </div>
    <p class="clock">
      <b>{phrases.seconds(desk.ad, playhead.frame)}</b>
      <span class="muted">"frame {playhead.frame}"</span>
    </p>
    <p class="reader-status"><Icon name={icons.eye}/>{reader_status()}</p>
  </div>
}
