// Runs the real main on a simulated machine, for the tests in cases/.
import server/scenarios { CommandResult, run_command, write_file }
import ./helpers { results_layout, results_message }
import ./model { parse_report }

// Runs a scene on a machine that has the tool, and no files.
pub fn with_tool(scene: fn()) { scenarios.run(main, autostart: false, scene: scene) }

// The machine also has the layout "r.fbs", and "two", which is two of its messages.
pub fn with_results(scene: fn()) {
  with_tool(() => {
    write_file("r.fbs", results_layout)
    write_file("two", results_message() + results_message())
    scene()
  })
}

pub fn run_on(layout_text: Str, sample: [u8], options: Str = "") -> CommandResult {
  write_file("layout.fbs", layout_text)
  write_file("sample.bin", sample)
  run_command("{options} layout.fbs sample.bin")
}

pub fn printed(report: Str) -> CommandResult {
  CommandResult { exit_code: 0, stdout: "{report}\n" }
}

pub fn refusal(exit_code: u8, message: Str) -> CommandResult {
  CommandResult { exit_code, stderr: "wherebytes: {message}\n" }
}

// Returns the first figure in each line of savings.
pub fn freed(result: CommandResult) -> List<Int> {
  lines = parse_report(result.stdout)
  last_row = lines.find_where(line => line.path == ["(unreachable)"]) else panic("no report")
  lines[last_row + 1..].map(line => line.numbers[0])
}
