test "segments have each frame's value, and end only where it changes" (values: List<Bool?>) {
  segments = segments_of(values)
  expect segments.flat_map(segment => List.filled(segment.span.length(), segment.value)) == values
  for at, segment in segments {
    expect segment.span.start == if at == 0 { 0 } else { segments[at - 1].span.end }
    expect at == 0 or segment.value != segments[at - 1].value
  }
}
