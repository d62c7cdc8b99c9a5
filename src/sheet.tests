fn stream_sheet(reference: Str, output: Str) -> Text {
  var learner = Learner.new(), page = Page.new(false)
  for _ in 0..2 { learner.add_reference(patterns.lines(reference)) }
  write_stream(edit page, :stdout, learner, output, none)
  page.text
}

test "half a message isn't taken for a shorter one" {
  expect stream_sheet("power on\npower on confirmed\n", "power on\npower on")
    .contains("No departures")
  expect stream_sheet("step 4.\nstep 4.1.\n", "step 4.\nstep 4.").contains("No departures")
}

test "a line that was still being redrawn isn't unexpected" {
  expect stream_sheet("40% loading\rloaded\n", "40% loading").contains("No departures")
  expect stream_sheet("40% loading\rloaded\n", "40% loading\n").contains("UNEXPECTED")
  expect stream_sheet("40% loading\rloaded\n", "40% loading\rfatal error").contains("UNEXPECTED")
}

table Message | text: Str {
  short       | "power on"
  long        | "power on confirmed"
  longer_word | "power online"
  step        | "step 4"
  sentence    | "step 4."
  substep     | "step 4.1."
  tenth       | "step 4.10 done"
  timed       | "12:00:01 valve opened"
  redrawn     | "4% is loading\r90% is loading\rpower on\rloaded"
}

test "a reference that's cut at any byte has no departures" (messages: List<Message>) {
  whole = messages.first_items(8).map(message => "{message.text}\n").join("")
  for end in 0..=whole.size {
    expect stream_sheet(whole, whole[..end]).contains("No departures")
  }
}
