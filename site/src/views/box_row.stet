// One box's row of the timeline.
import icons { Icon }
import ../desk
import ../editor
import ../gestures
import ../playhead
import ../rules/geometry { Span, segments_of, spans_of }
import ../rules/phrases
import ../rules/progress { Progress }
import ../rules/showings
import ../rules/timed_box { TimedBox }
import ./strip { Strip }

pub view BoxRow(at: Size, box: TimedBox) {
  live name = phrases.name_of_showing(desk.ad, at)

  <div
    class="lane box-row kind-{box.kind.name}"
    class.selected={editor.selected == some(at)}
    data-name={@name}
  >
    <div class="lane-name">
      <button
        class="plain kind-name"
        aria-pressed={editor.selected == some(at)}
        on.click={editor.reveal_box(box)}
      >
        {@name}
      </button>
      if box.kind != :picture { <WordMeter progress={playhead.progress[at]}/> }
    </div>
    <div class="track">
      <Strip
        class="bar"
        role="presentation"
        span={box.span}
        on.click={editor.reveal_box(box)}
        on.pointerdown={gestures.press(box.id, :bar(:whole), event)}
      >
        <span class="wording">
          if desk.ad.showing_count(box.text_id()) > 1 and desk.ad.is_marked(at) {
            <span class="read-here" role="img" aria-label="Read here">
              <Icon name={icons.eye}/>
            </span>
          }
          {box.text}
        </span>
        <span
          class="edge first"
          on.pointerdown={gestures.press(box.id, :bar(:start), event)}
        ></span>
        <span class="edge last" on.pointerdown={gestures.press(box.id, :bar(:end), event)}></span>
      </Strip>
      <Marks at={at}/>
    </div>
  </div>
}

view WordMeter(progress: Progress) {
  share = 100.0 / F64(max(1, progress.words))

  <span class="tally">
    "{progress.read}/{progress.words}"<span class="sr-only">" words read"</span>
  </span>
  <span class="meter">
    <i class="read" style.width="{F64(progress.read) * share}%"></i>
    <i class="lost" style.width="{F64(progress.words - progress.reached) * share}%"></i>
  </span>
}

// When the box is read, when it can't be, and when a headline of its is left without it. Each gap
// in a condition is drawn once, on the row of its nearest showing.
view Marks(at: Size) {
  live places = showings.showings_of(desk.ad, at)

  for segment in segments_of(desk.review.sights[at]) key segment.span.start {
    if segment.value.is_covered() or segment.value.is_too_small() {
      <Strip class="mark hatched" span={segment.span}/>
    }
  }

  for segment in desk.glances key segment.span.start {
    if segment.value == some(at) { <Strip class="mark attention" span={segment.span}/> }
  }

  for miss in desk.review.misses.filter(it => @places.has(it.condition)) key miss.headline {
    for span in spans_of(miss.apart) key span.start {
      if showings.nearest_to(desk.ad, @places, span) == at { <Strip class="mark gap" span={span}/> }
    }
  }
}
