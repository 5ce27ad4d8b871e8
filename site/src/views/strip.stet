import ../desk
import ../rules/geometry { Span }

// How far along the timeline a frame begins.
pub fn percent_along(frame: Int) -> F64 { F64(frame) * 100.0 / F64(desk.ad.frames()) }

// An element that lies over a span of the timeline.
pub view Strip(span: Span, children: view(), ...div) {
  <div
    style.position="absolute"
    style.left="{percent_along(span.start)}%"
    style.width="{percent_along(span.length())}%"
    data-frames="{span.start}–{span.end - 1}"
    ...
  >
    children()
  </div>
}
