// The timeline: a ruler, the reader's own lane, a lane for each overload, and a row for each box.
import icons { Icon }
import extra/sortable
import ../desk
import ../editor
import ../playhead
import ../rules/faults
import ../rules/geometry { segments_of, spans_of }
import ../rules/phrases
import ../rules/timed_box { Kind }
import ../typing
import ./box_row { BoxRow }
import ./strip { Strip, percent_along }

pub view Timeline() {
  <section class="timeline panel" aria-label="Timeline">
    <header><AddButtons/><Legend/></header>
    <div class="lanes">
      <Ruler/>
      <ReaderLane/>
      <div class="overloads"><OverloadLanes/></div>
      <BoxRows/>
      <div class="overlay">
        <OverloadBands/>
        <div class="playhead" style.left="{percent_along(playhead.frame)}%"></div>
      </div>
    </div>
  </section>
}

view AddButtons() {
  <div class="add">
    for kind in Kind.all {
      <button class="small kind-{kind.name}" on.click={editor.add(kind)}>
        <Icon name={icons.plus}/>"Add {kind.label.lower_ascii()}"
      </button>
    }
  </div>
}

view Legend() {
  <ul class="legend" aria-label="Key">
    <li><i class="swatch attention"></i>"Being read"</li>
    <li><i class="swatch hatched"></i>"Covered or too small"</li>
    <li><i class="swatch gap"></i>"Condition missing"</li>
    <li><i class="swatch crowded"></i>"Overloaded"</li>
  </ul>
}

table seconds_between_ticks(seconds: Int) -> Int {
  0..=20  => 1
  21..=40 => 2
  41..=90 => 5
  else    => 10
}

view Ruler() {
  <div class="lane ruler">
    <span class="lane-name muted">"Lower rows are in front"</span>
    <div id="ruler" class="track">
      for second in 0..desk.ad.seconds by seconds_between_ticks(desk.ad.seconds) {
        <span class="tick" style.left="{percent_along(second * desk.ad.rate)}%">"{second} s"</span>
      }
      <input
        type="range"
        aria-label="Playhead"
        aria-valuetext="Frame {playhead.frame}"
        min="0"
        max={playhead.last_frame}
        value={playhead.frame}
        on.input={
          playhead.go_to(value)

          // A mouse that presses here enters what's typed in a field, but a finger doesn't.
          typing.leave()
        }
      />
    </div>
  </div>
}

view ReaderLane() {
  live segments = segments_of(desk.review.schedule.attention)

  <div class="lane reader">
    <b class="lane-name"><Icon name={icons.eye}/>"One reader"</b>
    <div class="track">
      for segment in @segments key segment.span.start {
        at = segment.value else continue
        name = phrases.name_of(desk.ad, at)
        <Strip
          class="glance"
          span={segment.span}
          data-tip="{name}, {phrases.frame_ranges([segment.span])}"
        >
          {name}
        </Strip>
      }
      <div class="to-come" style.left="{percent_along(playhead.frame + 1)}%"></div>
    </div>
  </div>
}

view BoxRows() {
  live board = sortable.board(
    [desk.ad.boxes],
    box => box.id,
    box => phrases.name_of_showing(desk.ad, desk.ad.position_of(box.id) else 0),
    on.move: desk.change(work => work.submission.ad.restack(value.id, value.to.index)),
  )

  // As with the playhead, a finger lifts a row and leaves the cursor where it is. Neither drag goes
  // through gestures.stet, which enters what's typed for the others.
  task enter_typing {
    run while @board.holding is not none

    typing.leave()
  }

  <sortable.Column
    class="rows"
    board={@board}
    index={0}
    label="Boxes, from back to front"
    by_handle_only
  >
    view row(box) {
      if desk.ad.position_of(box.id) is some(at) { <BoxRow at={at} box={box}/> }
    }
  </sortable.Column>
  if desk.ad.boxes.is_empty() {
    <p class="nothing muted">"Move the playhead to where a line appears, and add a box for it."</p>
  }
}

// Overloads can share a stretch, or have too short a one to write in, so each has a lane and its
// figures go at the side.
view OverloadLanes() {
  for overload in faults.overloads_in_order(desk.review) key overload.texts[0] {
    <div class="lane overload-lane">
      <b class="lane-name band-title">
        <span class="long">
          "{overload.needed} frames needed, {overload.available.size} available"
        </span>
        <span class="short">"Needs {overload.needed}, has {overload.available.size}"</span>
      </b>
      <div class="track"><Strip class="stretch" span={desk.review.stretch_of(overload)}/></div>
    </div>
  }
}

view OverloadBands() {
  for number, overload in desk.review.overloads key number {
    for span in spans_of(overload.available) key span.start { <Strip class="band" span={span}/> }
  }
}
