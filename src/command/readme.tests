// The samples in README.md are true.
import server/scenarios { run_command, write_file }
import ./harness { example, kitchen, with_tool }

const readme: [u8] = embed "../../README.md"

// The indented paragraphs of one of README.md's sections, without their indentation.
fn samples(heading: Str) -> List<Text> {
  readme.utf8_lossy()
    .split_text("\n## ")
    .filter(section => section.starts_with(heading))[0]
    .split_text("\n\n")
    .filter(paragraph => paragraph.starts_with("    "))
    .map(paragraph => paragraph.lines().map(line => line[4..]).join("\n"))
}

test "README.md's first run ends with the spots that it shows" with scenarios {
  shown = samples("A first run")
  expect shown[0] == "stet build -o tmp/camera-spots\ntmp/camera-spots examples/kitchen.scene"
  with_tool(() => {
    write_file("examples/kitchen.scene", example)
    ran = run_command("examples/kitchen.scene")
    expect ran.exit_code == 0
    expect ran.stdout.cut_text("\n\nSpot ").1.map(rest => "Spot {rest}")
      == "{shown[1..].join("\n\n")}\n"
  })
}

test "README.md shows the example as it is, and reports as they're printed" with scenarios {
  input = example
  expect samples("Writing a scene").join("\n\n") == input.trim_end()
  with_tool(() => {
    printed = [
      run_command("-", input).stdout,
      run_command("-", input: "{input}shot tight 36:50 B:front size 1-1.5").stdout,
      "$ tmp/camera-spots examples/kitchen.scene --at 3,7\n{run_command("- --at 3,7", input).stdout}",
      run_command("-", input: input.replace("breakfast A B", "breakfast A B left")).stdout,
      run_command("- --degrees", input).stdout,
      run_command("- --degrees --at 2,4", input: "{kitchen}\nshot ann 36:35 A").stdout
        + run_command("- --degrees --at 3,7", input: "{kitchen}\nshot ben 36:200 B").stdout
          .trim_prefix("From 3,7\n"),
    ]
    for sample in samples("Reading the report") {
      expect printed.any(text => text.contains("{sample}\n"))
    }
  })
}
