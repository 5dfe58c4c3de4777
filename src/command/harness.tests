// The tests in this folder run the real main on a simulated machine. These are the scenes and the
// helpers that they share.
import server/scenarios { CommandResult }
import ../main

const example_file: [u8] = embed "../../examples/kitchen.scene"

// The scene that README.md goes by: a master and two singles in the kitchen.
pub const example: Text = example_file.utf8_lossy()

// Just the example's floor plan, for tests that have shots of their own.
pub const kitchen: Text = example.lines().filter(line => line.starts_with("#")).join("\n")

// A small scene with one shot that can't be taken. It's in a file of this name on the machine.
pub const hallway = """
  .....*
  .A.B.#
  ......

  shot wide 4:1 A B
  conversation talk A B
  shot ann 1:1 A
  shot ben 1:1 B
  shot both 1:2 A B
  """

pub fn with_tool(commands: fn()) {
  scenarios.run(main.main, autostart: false, files: [("hallway", hallway)], commands)
}

pub fn printed(exit_code: u8, text: Str) -> CommandResult {
  CommandResult { exit_code, stdout: "{text}\n" }
}

const legend = """
  o usable   n neutral and usable   : neutral but not usable   x across the line
  # wall     = furniture            * equipment                North is up.
  """

pub fn whole_report(exit_code: u8, below_legend: Str) -> CommandResult {
  printed(exit_code, "{legend}\n\n{below_legend}")
}

pub fn refusal(message: Str) -> CommandResult {
  CommandResult { exit_code: 2, stderr: "camera-spots: {message}\n" }
}
