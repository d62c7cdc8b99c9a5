import sim
import server/scenarios { run_command }
import ./made_up { record_sessions }
import ./main { printed_by, run_rig, with_tool }

with scenarios

test "what's been learned can be listed" {
  sim.set_max_delay(0ms)
  with_tool(() => {
    _ = run_rig([:stdout("odd\n")], code: 1)
    expect run_command("learned -r runs").stderr == "differently: no run has succeeded\n"
    _ = run_rig([:stdout("on\nleft\nright\npoll\noff\n"), :sleep(1s)])
    _ = run_rig([:stdout("on\nright\nleft\npoll\nretry\npoll\noff\n"), :sleep(2s)])
    expect run_command("learned -r runs").stdout.trim_end() == """
      LEARNED FROM runs 2-3, which succeeded in 1s to 2s

      STANDARD OUTPUT

        In every reference: how often, and the next message that always starts later
                 1  "on"  before "left"
                 1  "left"  before "poll"
                 1  "right"  before "poll"
            1 to 2  "poll"  before "off"
                 1  "off"

        Only in some references
            0 to 1  "retry"

      STANDARD ERROR
        No reference has any messages.
      """
  })
}

test "what's been learned has the steps' numbers, as a sheet does" {
  with_tool(() => {
    _ = run_rig([:stdout("step 4.1\nstep 4.10\nstep 5\n")])
    _ = run_rig([:stdout("step 4.1\nstep 4.10\nstep 4.10\nstep 5\n")])
    expect run_command("learned -r runs").stdout.lines()[5..8] == [
      "           1  \"step 4.1\"  before \"step 4.10\"",
      "      1 to 2  \"step 4.10\"  before \"step 5\"",
      "           1  \"step 5\"",
    ]
  })
}

test "what's been learned has no elapsed clock, whether or not a step was retried" {
  retry = each("", "T+2 step 4\n")
  with_tool(() => {
    _ = run_rig([:stdout("T+0 step 1\nT+0 step 2\nT+1 step 3\nT+2 step 4\n")])
    _ = run_rig([:stdout("T+0 step 1\nT+1 step 2\nT+1 step 3\nT+2 step 4\n{retry}")])
    expect run_command("learned -r runs").stdout.lines()[5..8] == [
      "           1  \"T+# step 1\"  before \"T+# step 2\"",
      "           1  \"T+# step 2\"  before \"T+# step 3\"",
      "           1  \"T+# step 3\"  before \"T+# step 4\"",
    ]
  })
}

test "references from two zones have their messages in common" {
  with_tool(() => {
    for (minute, zone) in [(10, "GMT"), (11, "BST")] {
      _ = run_rig([1, 2, 3].map(n => :stdout("09:{minute}:0{n}.250 {zone} step {n} done\n")))
    }

    expect run_command("learned -r runs").stdout.lines()[5..8] == [
      "           1  \"# # step 1 done\"  before \"# # step 2 done\"",
      "           1  \"# # step 2 done\"  before \"# # step 3 done\"",
      "           1  \"# # step 3 done\"",
    ]
  })
}

test "what's been learned has neither dates nor the runs' own names" {
  with_tool(() => {
    record_sessions("poll\nWARN gauge stale\npoll\n")
    expect printed_by("learned") == """
      LEARNED FROM runs 1-3, which succeeded in 10ms

      STANDARD OUTPUT

        In every reference: how often, and the next message that always starts later
                 1  "# # # # # # power on"  before "loaded"
                 1  "loaded"  before "poll"
            1 to 2  "poll"  before "saved to /data/#/valve.csv"
                 1  "saved to /data/#/valve.csv"  before "session # closed"
                 1  "session # closed"

        Only in some references
            0 to 1  "WARN gauge stale"

      STANDARD ERROR
        No reference has any messages.
      """
  })
}
