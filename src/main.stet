// The command line, and all of the program's input and output.
import cli
import io
import system
import ./listing
import ./scene { Scene }

// Converts scenes that were saved as raw memory, so that another build can load them.
data Options { command: Command }

type Command =
  | show(scene: cli.File)  // print a scene's catalog and values

Options is cli.Cli { command as "COMMAND" }

const exit_trouble = 2

// The command can't go on, for a reason that the user can act on.
type Stop { exit_code: u8, message: Text }

fn trouble(message: Str) -> Stop { Stop { exit_code: exit_trouble, message } }

fn decode_scene(file: cli.File, contents: [u8]) -> Scene {
  from contents

  scene.decode(contents) catch e { fail trouble("{file}: {e.reason}") }
}

fn show(file: cli.File) -> u8 {
  contents = io.read(file.path())
  saved = decode_scene(file, contents)
  io.with_stdout(add => listing.write(saved, add))
  0
}

fn run(command: Command) -> u8 {
  match command {
    :show(file) => show(file)
  }
}

fn main() -> u8 {
  options = cli.read<Options>("sceneconv") catch e { return cli.report(e) }
  run(options.command) catch failure {
    match failure {
      Stop(stop) => io.report(stop.exit_code, "sceneconv: {system.unquoted_line(stop.message)}")
      io.Error(e) => io.report(exit_trouble, "sceneconv: {system.unquoted_line(e.unquoted())}")
    }
  }
}
