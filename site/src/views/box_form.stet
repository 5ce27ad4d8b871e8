// The selected box's words, showings, times, size, links and place.
import browser
import icons { Icon }
import page
import text_search
import widgets/combobox
import ../desk
import ../editor
import ../rules/geometry { Area }
import ../rules/pace
import ../rules/phrases
import ../rules/rewording { Stay }
import ../rules/showings
import ../rules/timed_box { TimedBox }
import ./number_fields { IntField, NumberField }

pub view BoxForm(at: Size, box: TimedBox) {
  <header class="kind-{box.kind.name}">
    <h2 class="kind-name">{phrases.name_of_showing(desk.ad, at)}</h2>
    <button class="ghost small danger" on.click={editor.delete()}>
      <Icon name={icons.trash_2}/>"Delete"
    </button>
  </header>
  <div class="fields">
    if box.kind != :picture { <ShowingControls at={at} box={box}/> }
    <WordingField box={box}/>
    <p class="hint needs">{needs(at, box)}</p>
    if box.kind == :small_print {
      <LinkField box={box}/>
      <label class="whole-row choice">
        <input
          type="checkbox"
          checked={box.takes_turns}
          on.change={editor.set_takes_turns(checked)}
        />
        "Takes turns with other cards"
      </label>
    }
    <IntField label="First frame" shown={box.span.start} on.enter={editor.set_first_frame(value)}/>
    <IntField label="Last frame" shown={box.span.end - 1} on.enter={editor.set_last_frame(value)}/>
    if box.kind != :picture { <SizeFields box={box}/> }
    <PlaceFields area={box.area} has_own_height={box.kind == :picture}/>
  </div>
}

view WordingField(box: TimedBox) {
  var stay = Stay()

  <label class="whole-row">
    if box.kind == :picture { "Name" } else { "Wording" }
    <textarea
      id="wording"
      rows="1"
      value={box.text}
      on.input={@stay = editor.reword(@stay, value)}
      on.blur={
        desk.end_step()

        // A look at another window leaves the cursor here.
        if document.active_element?.id != "wording" { @stay = Stay() }
      }
    ></textarea>
  </label>
}

fn needs(at: Size, box: TimedBox) -> Text {
  if box.kind == :picture {
    return "Nobody reads a picture, but it covers any text behind it."
  }

  (words, schedule) = (box.word_count().with_noun("word", "words"), desk.review.schedule)
  text = showings.marked_of(desk.ad, at)
  scope = if showings.has_several_runs(desk.ad, text) {
    " Only {phrases.frame_ranges([showings.run_of(desk.ad, text)])} counted."
  } else {
    ""
  }

  "{words}: needs {phrases.frame_count(schedule.demands[text].needed)}, "
    + "legible for {desk.review.legible_frames(text)}, read for {schedule.given[text]}."
    + scope
}

view ShowingControls(at: Size, box: TimedBox) {
  <div class="whole-row showings">
    <button class="small" data-tip="Add a showing at the playhead" on.click={editor.show_again()}>
      "Show again"
    </button>
    if desk.ad.showing_count(box.text_id()) > 1 {
      <button class="small" on.click={editor.make_separate()}>"Make separate"</button>
      <label class="choice">
        <input type="radio" checked={desk.ad.is_marked(at)} on.change={editor.read_it_here()}/>
        "Read it here"
      </label>
    }
  </div>
}

// A search is typing that hasn't taken effect, and the field is empty without it. So `data-entered`
// is blank, and Ctrl+Z clears a search before it undoes a change.
view LinkField(box: TimedBox) {
  var typed = ""
  live headlines = showings.marked_showings(desk.ad)
    .filter(at => desk.ad.boxes[at].kind.is_headline())
    .map(at => combobox.Option {
      value: "{desk.ad.boxes[at].text_id()}",
      label: phrases.cited(desk.ad, at),
    })

  <div class="whole-row links">
    <label for="qualifies">"Is a condition of"</label>
    <combobox.MultiSelect
      id="qualifies"
      data-entered=""
      placeholder="Link a claim or price"
      no_options="No claim or price matches."
      chosen={@headlines.filter(option => box.qualifies.any(id => "{id}" == option.value))}
      options={@headlines.filter(option => text_search.contains(option.label, @typed))}
      on.search={@typed = value}
      on.change={editor.link_to(value.filter_map(option => Size.of(try option.value.to_int())))}
    />
  </div>
}

view SizeFields(box: TimedBox) {
  <NumberField label="Font size (px)" shown="{box.size}" on.enter={editor.set_size(value)}/>
  <NumberField
    label="Font size at the end"
    id="end-size"
    placeholder="Same"
    shown={pace.last_size(box).map(size => "{size}") else ""}
    on.enter={
      if is_end_size_blank(value) { editor.clear_end_size() } else { editor.set_end_size(value) }
    }
  />
}

// The browser gives no text for an entry that isn't a number, but only a blank means "Same".
fn is_end_size_blank(typed: Str) -> Bool {
  typed.is_empty() and not page.exists("#end-size:invalid")
}

view PlaceFields(area: Area, has_own_height: Bool) {
  <div class="whole-row place">
    <IntField label="Left" shown={area.x} on.enter={editor.set_place(:left, value)}/>
    <IntField label="Top" shown={area.y} on.enter={editor.set_place(:top, value)}/>
    <IntField label="Width" shown={area.width} on.enter={editor.set_place(:width, value)}/>
    <IntField
      label="Height"
      disabled={not has_own_height}
      shown={area.height}
      on.enter={editor.set_place(:height, value)}
    />
  </div>
}
