import random
import ./made_up { traces_of }

// Outputs are written here with | between their lines.
pub fn patterns_of(outputs: [Str], run: Str, rules_file: Str = "") -> Text {
  traces = traces_of(outputs, run, rules_file) else return "no references"
  traces.run.lines.map(line => line.map(id => traces.catalog.text(id)) else "").join("|")
}

// Returns the patterns of each reference, and then those of the run.
pub fn all_patterns(outputs: [Text], run: Str) -> List<Text> {
  traces = traces_of(outputs.map(output => output[..]), run) else panic("there's a reference")
  (traces.references.traces + [traces.run]).map(one => {
    one.lines.map(line => line.map(id => traces.catalog.text(id)) else "").join("|")
  })
}

pub const animals: List<Text> = ["otter", "lynx", "vole", "newt", "wren", "heron"]

test "an output's lines" {
  expect lines("").is_empty()
  expect lines("\n").size == 1
  expect lines("a\n\nb\n") == lines("a\n\nb")
  expect patterns_of(["a"], "a||b|") == "a||b"
  expect patterns_of([], "a") == "no references"
}

// Returns a line with a reading in a column of four, as printf would write it.
fn in_column(form: Str, reading: Int, is_left: Bool) -> Text {
  form.replace("VALUE", if is_left { "{reading}".pad_end(4) } else { "{reading}".pad_start(4) })
}

test "a line's pattern doesn't depend on how much of its column a reading fills" (seed: u32) {
  var rng = random.new(seed)
  for ahead in ["", "temp:", "T+", "[", "RW", "bus/", "at ", "7 mV;"] {
    for behind in ["", "]", "V", "%", " C", "/9"] {
      form = "{ahead}VALUE{behind} {["is fine", "on rig NAME"][rng.below(2)]}"
      is_left = rng.below(2) == 0
      logs = animals.map(own => {
        in_column(form, Int(10).pow(rng.below(4)), is_left).replace("NAME", own)
      })

      expect Set.of(all_patterns(logs[1..], logs[0])).size == 1
    }
  }
}

test "a masked part is one slot, and the rest of the line has its usual shape" {
  masks = "mask \"rx: \"\nmask \"T+\" \" min\"\nignore \"ee\""
  expect patterns_of([""], "T+3 min rx: 0a ff|rx: |rx:|T+x min at  5 T+y min|T+x|rx: ee", masks)
    == "T+# min rx: #|rx: #|rx:|T+# min at # T+y min|T+#|"
}

test "a masked number never stays, but one beside it can" {
  output = "T+0 min step 1|T+1 min step 2|T+2 min step 3"
  expect patterns_of([output, output], "T+1 min step 2") == "T+1 min step #"
  expect patterns_of([output, output], "T+1 min step 2", `mask "T+" " min"`) == "T+# min step 2"
}

test "what's masked makes no difference to its neighbors, and nor does the zone after it" {
  part = each("10:00:01", "2", "soon", "")
  mask = `mask "at " " "`
  expect patterns_of([""], "at {part} {each("CET", "CEST")} go", mask) == "at # # go"
  expect patterns_of([""], "at {part} {each("AM PST", "PM PDT")} go", mask) == "at # # # go"
  expect patterns_of([""], "Jan {part}", `mask " "`) == "Jan #"
}
