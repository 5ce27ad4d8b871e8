// Dragging a box along the timeline or about the picture. The review follows the pointer, but
// nothing is saved until the drop, so a whole drag is one step to undo.
import page
import extra/sortable/dragging { Point }
import ./desk
import ./editor
import ./rules/geometry { picture_width }
import ./rules/grips { AreaGrip, BarGrip, Magnets }
import ./rules/pace
import ./rules/timed_box { TimedBox }
import ./typing

const snap_pixels = 5.0

pub type Grip = bar(BarGrip) | area(AreaGrip)

data Press { id: Size, grip: Grip, from: Point }

// `box` is as it was when the drag began.
data Hold { press: Press, box: TimedBox }

var hold: Hold? = none

live drag = dragging.drag<Press>(
  on.lift: lift(value),
  on.follow: follow(),
  on.drop: desk.keep_trial(),
  on.cancel: desk.drop_trial(),
)

pub live is_dragging = @drag.is_lifted

pub fn press(id: Size, grip: Grip, event: PointerEvent) {
  event.stop_propagation()
  @drag.begin(
    Press { id, grip, from: Point { x: event.client_x, y: event.client_y } },
    event.handle,
  )
}

pub fn cancel() {
  @drag.stop()
  desk.drop_trial()
}

// What's been typed is entered first, since it may change this box, and selecting the box may take
// its field away.
action lift(pressed: Press) {
  restart if running

  @hold = none
  if typing.leave() { await next_draw() }
  if not @drag.is_lifted { return }

  box = desk.ad.box(pressed.id) else return @drag.stop()
  @hold = Hold { press: pressed, box }
  editor.select(pressed.id)
  desk.try_out(desk.ad)
  follow()
}

fn follow() {
  held = @hold else return

  // Another change, such as an Undo or one from another tab, has ended the trial.
  if not desk.has_trial { return @drag.stop() }

  from = held.press.from
  box = dragged(held, @drag.pointer.x - from.x, @drag.pointer.y - from.y) else return
  var ad = copy desk.ad
  ad.update(box)
  desk.try_out(ad)
}

fn dragged(held: Hold, across: F64, down: F64) -> TimedBox? {
  box = held.box
  match held.press.grip {
    :bar(grip) => {
      scale = F64(desk.ad.frames()) / (try page.rect("#ruler")).width
      edges =
        desk.ad.boxes.filter(it => it.id != box.id).flat_map(it => [it.span.start, it.span.end])
      magnets = Magnets { frames: edges, reach: rounded(snap_pixels * scale) }
      span = grips.dragged_span(box.span, grip, rounded(across * scale), desk.ad.frames(), magnets)
      pace.in_frames(box, span)
    }
    :area(grip) => {
      scale = F64(picture_width) / (try page.rect("#stage")).width
      grips.dragged_box(box, grip, rounded(across * scale), rounded(down * scale))
    }
  }
}

fn rounded(distance: F64) -> Int { distance.round().to_int() else 0 }
