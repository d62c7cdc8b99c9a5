fn stream_sheet(reference: Str, output: Str) -> Text {
  var learner = Learner.new(), page = Page.new(false)
  for _ in 0..2 { learner.add_reference(patterns.lines(reference)) }
  write_stream(edit page, :stdout, learner, output, none)
  page.text
}

test "half a message isn't taken for a shorter one" {
  expect stream_sheet("power on\npower on confirmed\n", "power on\npower on")
    .contains("No departures")
  expect stream_sheet("step 4.\nstep 4.1.\n", "step 4.\nstep 4.").contains("No departures")
}
