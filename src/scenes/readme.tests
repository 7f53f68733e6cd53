// README.md's example has to run as it's shown.
import server/scenarios { run_command }
import ../main { with_files }

const readme: Str = embed "../../README.md"
const failover: Str = embed "../../examples/failover.runbook"
const incident: Str = embed "../../examples/incident.csv"

// Whether the README has this text as an indented block, with nothing more in it.
fn is_shown(text: Str) -> Bool {
  lines = text.lines().map(line => if line.is_empty() { "\n" } else { "    {line}\n" })
  (before, some(after)) = readme.cut_text("\n\n{lines.join("")}\n") else return false
  before.ends_with(":") and not after.starts_with(" ")
}

expect is_shown(failover) and is_shown(incident)

test "the README shows all that check and explain print" with scenarios {
  (command, options) = each(("check", ""), ("explain", " --at 09:20"))
  typed = "tmp/preconditions {command} examples/failover.runbook examples/incident.csv{options}"
  with_files(failover, incident, () => {
    outcome = run_command("{command} book facts{options}")
    expect is_shown("$ {typed}\n{outcome.stdout}") and outcome.stderr == ""
  })
}
