// Writes what one stream's references have in common.
import ./page { Page }
import ./patterns { Traces }
import ./trace { Event, Pattern }
import ./watches { Watch }
import ./witnesses { Witnesses }

const max_patterns = 30

pub fn write(edit page: Page, traces: Traces) {
  references = traces.references
  is_full = page.is_full
  expected = references.expected()
  if not expected.is_empty() {
    firsts = references.traces[0].sightings().filter(sighting => {
      sighting.event.index == 0 and references.counts(sighting.event.pattern).fewest > 0
    })

    followers = Witnesses.new(references, firsts)
    end = references.traces[0].lines.size
    page.heading(2, "In every reference: how often, and the next message that always starts later")
    page.list(2, expected, max_patterns, pattern => {
      follower = followers.first(Event { pattern, index: 0 }, 0, end)
      order = follower.map(next => "  before {traces.name(next.event.pattern, is_full)}") else ""
      "{row(traces, pattern, is_full)}{order}"
    })
  }

  var occasional = Set<Pattern>()
  for reference in references.traces {
    occasional.extend(
      reference.patterns().filter(pattern => references.counts(pattern).fewest == 0)
    )
  }

  if not occasional.is_empty() {
    page.heading(2, "Only in some references")
    page.list(2, occasional.keys(), max_patterns, pattern => row(traces, pattern, is_full))
  }

  if expected.is_empty() and occasional.is_empty() {
    page.line(2, "No reference has any messages.")
  }
}

fn row(traces: Traces, pattern: Pattern, is_full: Bool) -> Text {
  "{traces.references.counts(pattern).text().pad_start(10)}  {traces.name(pattern, is_full)}"
}

pub fn write_ranges(edit page: Page, watches: [Watch]) {
  if watches.all(watch => watch.range is none) { return }
  page.heading(2, "Readings: how many in all, and their range")
  for watch in watches {
    range = watch.range else continue
    count = range.count.with_commas().pad_start(10)
    page.line(2, "{count}  \"{page.quote(watch.text)}\" is {range.text()}")
  }
}
