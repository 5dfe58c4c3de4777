// camera-spots SCENE [--at COLUMN,ROW] [--degrees]
//
// Exits with 1 if some shot has no position, with 2 if the scene or the command line is wrong, and
// with 101 or 141 if the report can't be written.
import cli
import io
import system
import ./floor { Point }
import ./plan
import ./reader { InvalidScene }
import ./report { AimUnit }
import ./scene { Scene }

// Maps where the camera can stand for each shot of a scene, and groups the shots that share a spot.
data Options {
  scene: cli.FileOrDash,  // the floor plan and the shots, or - for standard input
  at: Point?,             // give each shot's aim from this one point, or why it has none
  degrees: Bool,          // give aims in whole degrees, clockwise from north, where one works
}

Options is cli.Cli { scene as "SCENE", at as "--at COLUMN,ROW" }

fn read_scene(file: cli.FileOrDash) -> Scene {
  contents = io.reader_or_stdin(file.path()).read_all()
  text = contents.utf8()
    else fail InvalidScene { line_number: none, message: "the scene isn't UTF-8" }
  reader.parse(text)
}

fn refuse(message: Str) -> u8 {
  io.report(2, "camera-spots: {system.unquoted_line(message)}")
}

// These are the runtime's own codes for a closed pipe and for lost output.
fn report_lost_output(failure: io.Error) -> u8 {
  if failure.reason is :closed { 141 } else { io.report(101, "camera-spots: {failure}") }
}

fn main() -> u8 {
  // A plan's exit code is only given once its report has been written.
  claim if result <= 1 {
    after plan.make(_) returned _ { io.write_stdout returned _ }
  }

  options = cli.read<Options>("camera-spots") catch e { return cli.report(e) }
  given = read_scene(options.scene) catch e {
    return match e {
      InvalidScene(mistake) => refuse(mistake.with_line())
      io.Error(reason) => refuse("{reason}")
    }
  }

  if options.at is some(camera) and not given.room.free.has(camera) {
    return refuse("{camera} isn't a free point of the floor")
  }

  planned = plan.make(given)
  unit: AimUnit = if options.degrees { :degrees } else { :squares }
  text = match options.at {
    some(camera) => report.one_point(given.room, planned, camera, unit)
    none => report.whole(given.room, planned, unit)
  }

  io.write_stdout("{text}\n") catch e { return report_lost_output(e) }

  if planned.is_complete() { 0 } else { 1 }
}
