// What `bench` prints. main.tests has it meet a faulty compiler, which takes a main of its own.
import server/scenarios { CommandResult, run_command, write_file }
import ../main { bench_table, incident, refusal, with_files, with_tool }

test "bench reports the times, and that the answers agree" with scenarios {
  with_tool(() => {
    expect run_command("bench book facts") == CommandResult {
      stdout: "2 steps, 3 facts, 2 snapshots\n\n{bench_table}\n\nNo step's answers disagree.\n",
    }
  })
}

test "with no steps or no snapshots, check succeeds and bench refuses" with scenarios {
  with_tool(() => {
    write_file("empty", "")
    header = incident.lines()[0]
    expect run_command("check empty facts") == CommandResult { stdout: "09:00\n09:14\n" }
    expect run_command("check book -", input: header) == CommandResult {}
    expect run_command("bench empty facts") == refusal("there are no steps to time")
    expect run_command("bench book -", input: header) == refusal("there are no snapshots to time")
  })
}

test "bench refuses a file that ends after its header's line" with scenarios {
  with_files("go: up\n", "time,up\n", () => {
    expect run_command("bench book facts") == refusal("there are no snapshots to time")
  })
}
