// The command on generated scenes, with all that it prints checked against the report's model.
import random
import server/scenarios { CommandResult, run_command }
import ../plan
import ../random_scenes { random_cramped_scene, random_directed_scene, random_scene }
import ../reader
import ../report
import ../report_model
import ./harness { hallway, with_tool }

fn check_against_model(given: random_scenes.Scene, edit rng: random.Rng) {
  with_tool(() => {
    whole = run_command("-", input: given.written())
    expect whole.stderr == ""
    expect whole.exit_code == report_model.check_report(given, whole.stdout)
    check_in_degrees(given, "-", whole)

    var free = given.squares('.')
    rng.shuffle(edit free)
    for camera in free.first_items(8) {
      command = "- --at {camera.column},{camera.row}"
      ran = run_command(command, input: given.written())
      expect ran.stderr == "" and ran.exit_code == whole.exit_code
      report_model.check_point(given, camera, ran.stdout, whole.stdout)
      check_in_degrees(given, command, ran)
    }
  })
}

fn check_in_degrees(given: random_scenes.Scene, command: Str, in_squares: CommandResult) {
  expect run_command("{command} --degrees", input: given.written())
    == CommandResult { ..in_squares, stdout: report_model.in_degrees(given, in_squares.stdout) }
}

test "a random scene's report, --at and exit code agree with the ray caster" (seed: u64)
    with scenarios {
  var rng = random.new(seed)
  given = random_scene(edit rng)
  check_against_model(given, edit rng)
}

test "they also agree when actors turn, and shots ask for views and sizes" (seed: u64)
    with scenarios {
  var rng = random.new(seed)
  given = random_directed_scene(edit rng)
  check_against_model(given, edit rng)
}

test "they also agree on cramped floors, where more is in the way" (seed: u64) with scenarios {
  var rng = random.new(seed)
  given = random_cramped_scene(edit rng)
  check_against_model(given, edit rng)
}

const close_ups =
  "A..\n..B\nface A 3,1\nface B west\nshot a 2 A:front size 1.5-4\nshot b 2 B:back A size 1-9"

test "a damaged scene is refused or planned, and never panics" (position: u16, new_byte: u8?) {
  var input = copy each(hallway, close_ups).bytes
  index = Int(position) % input.size
  if new_byte is some(byte) { input[index] = byte } else { input.truncate(index) }
  given = reader.parse(input.utf8_lossy()) catch _ { return }
  expect report.whole(given.room, plan.make(given), :squares).contains("Shot ")
}
