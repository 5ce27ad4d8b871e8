// The office's rules, and the advertisement's length and frame rate.
import widgets/toasts
import ../desk
import ../entries
import ../playhead
import ../rules/cutting
import ../rules/faults
import ../rules/office { FrameRate, Measure }
import ../rules/phrases
import ./number_fields { NumberField }

const usual_rates: List<FrameRate> = [24, 25, 30, 50, 60]

pub view OfficeForm() {
  <fieldset class="fields">
    <legend>"Your office's reading speed"</legend>
    <NumberField
      label="Words a minute"
      shown="{desk.office.words_a_minute}"
      on.enter={
        if entries.speed(value) is some(speed) {
          desk.change(work => work.office.words_a_minute = speed)
        }
      }
    />
    <NumberField
      label="Time to find (ms)"
      shown="{desk.office.notice_ms}"
      on.enter={
        if entries.notice_time(value) is some(time) {
          desk.change(work => work.office.notice_ms = time)
        }
      }
    />
    <p class="hint">
      "The reader has to find each text once, and then read it. So ten words need "
      "{phrases.frame_count(desk.office.frames_to_read(10, desk.ad.rate))}."
    </p>
  </fieldset>
  <fieldset class="fields">
    <legend>"Its smallest legible letters"</legend>
    <NumberField
      label="Claims, prices (px)"
      shown="{desk.office.least_headline_size}"
      on.enter={
        if entries.size(value) is some(size) {
          desk.change(work => work.office.least_headline_size = size)
        }
      }
    />
    <NumberField
      label="Small print (px)"
      shown="{desk.office.least_small_print_size}"
      on.enter={
        if entries.size(value) is some(size) {
          desk.change(work => work.office.least_small_print_size = size)
        }
      }
    />
    <label class="whole-row">
      "Least sizes measure"
      <select
        value={desk.office.measure}
        on.change={desk.change(work => work.office.measure = value)}
      >
        for measure in Measure.all { <option value={measure.name}>{measure.label}</option> }
      </select>
    </label>
    <p class="hint">
      "Sizes are for a picture that's 1080 pixels high."
      measure = desk.office.measure
      if measure != :font_size {
        " The {measure.noun} is taken as {measure.percent}% of the font size."
      }
    </p>
  </fieldset>
  <FormatFields/>
}

view FormatFields() {
  // A file may have come with another rate.
  live rates = Set.of(usual_rates + [desk.ad.rate]).keys().sorted()

  <fieldset class="fields">
    <legend>"This advertisement"</legend>
    <NumberField label="Length (seconds)" shown="{desk.ad.seconds}" on.enter={set_seconds(value)}/>
    <label>
      "Frames a second"
      <select value={desk.ad.rate} on.change={set_rate(value)}>
        for rate in @rates { <option value={rate}>"{rate}"</option> }
      </select>
    </label>
  </fieldset>
}

fn set_seconds(typed: Str) {
  seconds = entries.length(typed) else return
  (before, frame) = (copy desk.submission.ad, playhead.frame)
  var after = copy before
  cutting.cut(edit after, seconds) catch lost {
    return entries.refuse(cutting.refusal(before, seconds, lost))
  }

  desk.change(work => work.submission.ad = copy after)

  // A playhead that's past the end is drawn on the last frame, but would go back if the end did.
  if playhead.frame != frame { playhead.go_to(frame) }
  if cutting.notice(before, seconds) is some(notice) { toasts.show(notice) }
}

fn set_rate(rate: FrameRate) {
  before = copy desk.review
  desk.change(work => work.submission.ad.set_rate(rate))
  if not faults.have_same_faults(before, desk.review) {
    toasts.show(
      "Rounding to {rate} frames a second has changed the findings. Undo puts every frame back.",
      kind: :warning,
    )
  }
}
