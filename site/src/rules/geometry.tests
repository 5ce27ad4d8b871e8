test "runs have each frame's value, and end only where it changes" (values: List<Bool?>) {
  runs = runs_of(values)
  expect runs.flat_map(run => List.filled(run.span.length(), run.value)) == values
  for at, run in runs {
    expect run.span.start == if at == 0 { 0 } else { runs[at - 1].span.end }
    expect at == 0 or run.value != runs[at - 1].value
  }
}
