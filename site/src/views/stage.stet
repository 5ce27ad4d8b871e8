// The picture at the playhead, with the reader's progress marked on its words.
import icons { Icon }
import ../desk
import ../editor
import ../gestures
import ../playhead
import ../rules/geometry { picture_height, picture_width }
import ../rules/phrases
import ../rules/progress { Progress }
import ../rules/sight { Sight }
import ../rules/timed_box { TimedBox }
import ../rules/typeset
import ./footage_view { Footage }

pub view Stage() {
  <div
    id="stage"
    class="stage"
    role="group"
    aria-label="Picture"
    on.pointerdown={if event.target_is_self { editor.deselect() }}
  >
    <Footage/>
    for at, box in desk.review.ad.boxes key box.id {
      if box.span.has(playhead.frame) {
        <StageBox
          box={box}
          name={phrases.name_of_showing(desk.review.ad, at)}
          frame={playhead.frame}
          sight={desk.review.sights[at][playhead.frame]}
          progress={playhead.progress[at]}
        />
      }
    }
  </div>
}

fn percent(pixels: Int, whole: Int) -> F64 { F64(pixels) * 100.0 / F64(whole) }

// The keyboard reaches each box by its name on the timeline, and moves it with the inspector.
view StageBox(box: TimedBox, name: Str, frame: Size, sight: Sight, progress: Progress) {
  <div
    class="box kind-{box.kind.name} sight-{sight.name}"
    class.being-read={progress.is_being_read}
    class.selected={editor.selected_id == box.id}
    data-name={name}
    role="presentation"
    on.click={editor.select(box.id)}
    on.pointerdown={gestures.press(box.id, :area(:body), event)}
    style.left="{percent(box.area.x, picture_width)}%"
    style.top="{percent(box.area.y, picture_height)}%"
    style.width="{percent(box.area.width, picture_width)}%"
    style.height="{percent(box.area.height, picture_height)}%"
  >
    if box.kind == :picture {
      <Picture name={box.text}/>
    } else {
      <Words box={box} size={box.size_at(frame)} progress={progress}/>
    }

    if progress.is_being_read { <span class="tag eye"><Icon name={icons.eye}/></span> }
    if sight == :covered { <span class="tag fault">"Covered"</span> }
    if sight == :too_small { <span class="tag fault">"Too small"</span> }
    if sight == :covered_and_too_small { <span class="tag fault">"Covered and too small"</span> }
    if editor.selected_id == box.id {
      <span class="corner" on.pointerdown={gestures.press(box.id, :area(:corner), event)}></span>
    }
  </div>
}

view Words(box: TimedBox, size: Int, progress: Progress) {
  live lines = typeset.lines_of(box)

  <div
    class="words"
    style.font-size="{percent(size, picture_width)}cqw"
    style.line-height="{typeset.line_height}%"
  >
    for row, line in @lines key row {
      <div>
        for place, word in line key word.number {
          if place > 0 { " " }
          <span class="word-{progress.state_of(word.number).name}">{word.text}</span>
        }
      </div>
    }
  </div>
}

// A name that begins with an emoji has that as its artwork.
view Picture(name: Str) {
  (first, rest) = name.cut(' ')
  is_emoji = not first.is_empty() and first.bytes[0] >= 0xE2 and first.char_count() <= 2

  <div class="picture">
    <span class="art" aria-hidden="true">
      if is_emoji { {first} } else { <Icon name={icons.image}/> }
    </span>
    <span class="caption">
      if is_emoji { {rest else ""} } else { {name} }
    </span>
  </div>
}
