// These tests run the real main on a simulated machine.
import server/scenarios { CommandResult, run_command, start_command }

const first_days: [u8] = embed "../seasons/first-days.txt"
const first_days_report: [u8] = embed "../test/first-days.out"

fn with_tool(scene: fn()) {
  scenarios.run(main, autostart: false, () => {
    scenarios.write_file("season", first_days)
    scene()
  })
}

test "the report has each path, the scores behind each handoff and the final scores"
    with scenarios {
  with_tool(() => {
    expect run_command("season --scores")
      == CommandResult { stdout: first_days_report.utf8_lossy() }
  })
}

test "an empty season has only totals" with scenarios {
  with_tool(() => {
    expect run_command("-", input: "") == CommandResult {
      stdout: "Delivered 0 of 0 messages. 0 handoffs to carriers, 0 evictions.\n",
    }
  })
}

test "a season that's wrong exits with 1, and one that can't be read with 2" with scenarios {
  with_tool(() => {
    expect run_command("-", input: "radio a\n1 06:00 send a b\n")
      == CommandResult { exit_code: 1, stderr: "meets: line 2: radio b hasn't been declared\n" }

    scenarios.write_file("binary", [u8(0xff)])
    expect run_command("binary")
      == CommandResult { exit_code: 1, stderr: "meets: the season isn't UTF-8 text\n" }
    expect run_command("x")
      == CommandResult { exit_code: 2, stderr: "meets: \"x\": no such file or folder\n" }
  })
}

test "a reader that goes away ends the tool with 141" with scenarios {
  with_tool(() => {
    process = start_command("season")
    process.close_output()
    expect process.wait_for_exit(1m) == 141
  })
}
