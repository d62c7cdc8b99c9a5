// Whole sheets, and which runs and streams they're made from.
import exec { Script, ScriptStep }
import server/scenarios { CommandResult, read_file, run_command, write_file }
import ./main { record_references, run_rig, with_tool }

with scenarios

test "how the streams took turns makes no difference" (first: Bool, split: Bool) {
  with_tool(() => {
    record_references()
    var steps: List<ScriptStep> = [
      :stdout("power on at 1 mV\npur"),
      :sleep(1s),
      :stdout("ge\nignite\nburn\npower off\n"),
      :sleep(1s),
    ]
    steps.insert(if first { 0 } else if split { 2 } else { 4 }, :stderr("ERROR: harmless\n"))
    expect run_rig(steps, code: 1).stderr.count("No departures") == 2
  })
}

test "progress on one stream doesn't show that the other skipped anything" {
  with_tool(() => {
    record_references()
    sheet = run_rig([:stdout("power on at 1 mV\npurge\nignite\nburn\npower off\n")], code: 1).stderr
    expect not sheet.contains("SKIPPED")
    expect sheet.ends_with("went past these)\n     \"ERROR: harmless\"\n")
  })
}

test "what a command prints once it's told to stop isn't compared" {
  with_tool(() => {
    record_references()
    steps: List<ScriptStep> = [
      :stdout("power on at 1 mV\n"),
      :sleep(61s),
      :stdout("power off\n"),
      :stderr("terminated\n"),
    ]
    Exec.register_once("rig", Script { steps, ignores_signals: true })
    sheet = run_command("run -r runs --no-terminal --timeout 1m rig").stderr
    expect sheet.starts_with("terminated\n\nEVIDENCE SHEET FOR RUN 3: timed out\n")
    expect sheet.contains("The command line was different in runs 1-2.")
    expect sheet.contains("told to stop (not compared)\n           2 | power off\n")
    expect sheet.contains("told to stop (not compared)\n           1 | terminated\n")
    expect not sheet.contains("SKIPPED") and not sheet.contains("UNEXPECTED")
  })
}

test "a failure teaches nothing, and a later success does" {
  with_tool(() => {
    odd: List<ScriptStep> = [:stdout("odd\n")]
    expect run_rig(odd, code: 1).stderr.contains("References  none")
    record_references()
    expect run_rig(odd, code: 1).stderr.contains("UNEXPECTED")
    _ = run_rig(odd)
    sheet = run_command("report -r runs 1").stdout
    expect sheet.contains("References  runs 2-3, 5,") and not sheet.contains("UNEXPECTED")
    expect run_command("report -r runs 5").stdout.contains("UNEXPECTED")
  })
}

// Both streams have the same messages, but the odd one has a warning in place of the purge.
fn burn(odd: Stream?) -> List<ScriptStep> {
  texts = Stream.all.map(stream => "on\n{if odd == stream { "warning" } else { "purge" }}\noff\n")
  [:stdout(texts[0]), :stderr(texts[1])]
}

// Returns what a page says of one stream.
pub fn part_for(page: Str, stream: Stream) -> Str {
  (first, second) = page.cut_text("STANDARD ERROR")
  if stream is :stdout { first } else { second else "" }
}

test "one odd success among many excuses a failure, on its own stream alone" {
  (odd_run, odd_stream) = (each(2..=12), each(Stream.all))
  with_tool(() => {
    _ = run_rig([:stdout("on\nwarning\noff\n"), :stderr("on\nwarning\noff\n")], code: 1)
    for number in 2..=12 {
      _ = run_rig(burn(if number == odd_run { odd_stream } else { none }))
    }

    sheet = run_command("report -r runs").stdout
    learned = run_command("learned -r runs").stdout
    expect sheet.contains("References  runs 2-12,")
    for stream in Stream.all {
      is_excused = stream == odd_stream
      expect part_for(sheet, stream).contains("No departures") == is_excused
      expect part_for(sheet, stream).contains("SKIPPED") == not is_excused
      expect part_for(sheet, stream).contains("UNEXPECTED") == not is_excused
      expect part_for(learned, stream).contains("0 to 1  \"purge\"") == is_excused
    }
  })
}

test "a report is for the latest failure, and warns of fewer than three references" {
  with_tool(() => {
    _ = run_rig([], code: 1)
    record_references()
    expect run_rig([], code: 2).stderr.contains("That's so few")
    _ = run_rig([])
    sheet = run_command("report -r runs").stdout
    expect sheet.starts_with("EVIDENCE SHEET FOR RUN 4: exited with code 2\n")
    expect not sheet.contains("That's so few")
  })
}

test "a report needs a run" {
  with_tool(() => {
    record_references()
    expect run_command("report -r runs")
      == CommandResult { exit_code: 125, stderr: "differently: no run has failed\n" }
    expect run_command("report -r runs 9")
      == CommandResult { exit_code: 125, stderr: "differently: there's no run 9\n" }
  })
}

test "there's no sheet if a reference has been altered" {
  with_tool(() => {
    record_references()
    write_file("runs/1/stdout", each("purge\n", "purge\n".repeat(20)))
    expect run_rig([], code: 1) == CommandResult {
      exit_code: 125,
      stderr: "differently: run 3 (exited with code 1) has no sheet: run 1's stdout has changed since it was recorded\n",
    }
  })
}

test "a plain file that's named by a number changes no page, and is left alone" {
  with_tool(() => {
    record_references()
    skipping: List<ScriptStep> = [:stdout("power on at 1 mV\nignite\n")]
    _ = run_rig(skipping, code: 1)
    commands = ["report -r runs", "list -r runs", "learned -r runs"]
    pages = commands.map(command => run_command(command))

    stray = each(4, 20270108)
    write_file("runs/{stray}", "minutes of the board\n")
    expect commands.map(command => run_command(command)) == pages
    expect run_command("report -r runs {stray}")
      == CommandResult { exit_code: 125, stderr: "differently: there's no run {stray}\n" }

    result = run_rig(skipping, code: 1)
    expect result.exit_code == 1
    expect result.stderr.contains("FOR RUN {stray + 1}:") and result.stderr.contains("SKIPPED")
    expect read_file("runs/{stray}") == some("minutes of the board\n")
  })
}
