// Where and when a box is: an area of the picture, and a span of frames.
import json { Json }

pub const picture_width = 1920
pub const picture_height = 1080

// In pixels, from the picture's top left corner.
pub data Area is Json { x: Size, y: Size, width: Size, height: Size }
  where 1 <= width <= picture_width - x and 1 <= height <= picture_height - y

// The frames from `start` up to `end`, which isn't one of them.
pub data Span is Json { start: Size, end: Size } where start < end

// The area that's nearest to these numbers and lies inside the picture.
pub fn Area.nearest(x: Int, y: Int, width: Int, height: Int) -> Area {
  (across, down) = (width.clamp(1, picture_width), height.clamp(1, picture_height))
  Area {
    x: x.clamp(0, picture_width - across),
    y: y.clamp(0, picture_height - down),
    width: across,
    height: down,
  }
}

pub spec fn Area.has_pixel(self, x: Int, y: Int) -> Bool {
  @x <= x < @x + @width and @y <= y < @y + @height
}

pub fn Area.overlaps(self, other: Area) -> Bool {
  claim every x: Int {
    every y: Int {
      if @has_pixel(x, y) and other.has_pixel(x, y) { result }
    }
  }

  claim if result {
    @has_pixel(max(@x, other.x), max(@y, other.y))
      and other.has_pixel(max(@x, other.x), max(@y, other.y))
  }

  @x < other.x + other.width
    and other.x < @x + @width
    and @y < other.y + other.height
    and other.y < @y + @height
}

pub fn Span.has(self, frame: Int) -> Bool { @start <= frame < @end }

pub fn Span.length(self) -> Size { @end - @start }

pub fn Span.overlaps(self, other: Span) -> Bool { @start < other.end and other.start < @end }

pub fn Span.frames(self) -> List<Size> { List<Size>.filled_by(@length(), it => @start + it) }

// The shortest span that has both of these.
pub fn Span.joined(self, other: Span) -> Span {
  Span { start: min(@start, other.start), end: max(@end, other.end) }
}

pub spec fn is_ascending(frames: [Size]) -> Bool {
  every later in 0..frames.size {
    every earlier in 0..later { frames[earlier] < frames[later] }
  }
}

// Joins frames, which have to be in order, into unbroken spans.
pub fn spans_of(frames: [Size]) -> List<Span> {
  claim every frame: Size {
    frames.has(frame) == any span in result { span.has(frame) }
  }

  claim if is_ascending(frames) {
    every at in 1..result.size { result[at - 1].end < result[at].start }
  }

  var spans = List<Span>()
  for frame in frames {
    if edit spans.last() is some(span) and span.end == frame {
      span.end += 1
    } else {
      spans.push(Span { start: frame, end: frame + 1 })
    }
  }

  spans
}

// Frames in a row that all have one value.
pub data Segment<T> { value: T, span: Span }

// Splits a list that has a value for each frame wherever the value changes.
pub fn segments_of<T: Equal + Copy>(values: [T]) -> List<Segment<T>> {
  var segments = List<Segment<T>>()
  for frame, value in values {
    if edit segments.last() is some(segment) and segment.value == value {
      segment.span.end += 1
    } else {
      segments.push(Segment { value, span: Span { start: frame, end: frame + 1 } })
    }
  }

  segments
}

expect segments_of([7, 7, 8]).map(segment => (segment.value, segment.span.start, segment.span.end))
  == [(7, 0, 2), (8, 2, 3)]

expect spans_of([2, 3, 4, 6]) == [Span { start: 2, end: 5 }, Span { start: 6, end: 7 }]
expect Area.nearest(1900, -5, 100, 0) == Area { x: 1820, y: 0, width: 100, height: 1 }
