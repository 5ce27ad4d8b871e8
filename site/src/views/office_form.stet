// The office's rules, and the advertisement's length and frame rate.
import ../desk
import ../office_rules
import ../rules/office { FrameRate, Measure }
import ../rules/phrases
import ../timing
import ./number_fields { NumberField }

const usual_rates: List<FrameRate> = [24, 25, 30, 50, 60]

pub view OfficeForm() {
  <fieldset class="fields">
    <legend>"Your office's reading speed"</legend>
    <NumberField
      label="Words a minute"
      shown="{desk.office.words_a_minute}"
      on.enter={office_rules.set_speed(value)}
    />
    <NumberField
      label="Time to find (ms)"
      shown="{desk.office.notice_ms}"
      on.enter={office_rules.set_notice_time(value)}
    />
    <p class="hint">
      "The reader has to find each text once, and then read it. So ten words need "
      "{phrases.frame_count(desk.office.frames_to_read(10, desk.ad.rate))}."
    </p>
  </fieldset>
  <fieldset class="fields">
    <legend>"Its smallest legible letters"</legend>
    <NumberField
      label="Claims, prices (px)"
      shown="{desk.office.least_headline_size}"
      on.enter={office_rules.set_least_headline_size(value)}
    />
    <NumberField
      label="Small print (px)"
      shown="{desk.office.least_small_print_size}"
      on.enter={office_rules.set_least_small_print_size(value)}
    />
    <label class="whole-row">
      "Least sizes measure"
      <select value={desk.office.measure} on.change={office_rules.set_measure(value)}>
        for measure in Measure.all { <option value={measure.name}>{measure.label}</option> }
      </select>
    </label>
    <p class="hint">
      "Sizes are for a picture that's 1080 pixels high."
      measure = desk.office.measure
      if measure != :font_size {
        " The {measure.noun} is taken as {measure.percent}% of the font size."
      }
    </p>
  </fieldset>
  <FormatFields/>
}

view FormatFields() {
  // A file may have come with another rate.
  live rates = Set.of(usual_rates + [desk.ad.rate]).keys().sorted()

  <fieldset class="fields">
    <legend>"This advertisement"</legend>
    <NumberField
      label="Length (seconds)"
      shown="{desk.ad.seconds}"
      on.enter={timing.set_length(value)}
    />
    <label>
      "Frames a second"
      <select value={desk.ad.rate} on.change={timing.set_rate(value)}>
        for rate in @rates { <option value={rate}>"{rate}"</option> }
      </select>
    </label>
  </fieldset>
}
