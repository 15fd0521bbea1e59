// The command line, and all of the program's input and output.
import cli
import io
import system
import unix { Stderr }
import ./catalog { Catalog }
import ./conversion { NumberTooLarge }
import ./defaults { Defaults }
import ./listing
import ./pairing { Pairing }
import ./placement { OutOfAddresses }
import ./rules { BadRule }
import ./scene { Scene }

// Converts scenes that were saved as raw memory, so that another build can load them.
data Options { command: Command }

type Command =
  | convert(scene: cli.File, Destination)  // rewrite a scene for another build
  | show(scene: cli.File)                  // print a scene's catalog and values

data Destination {
  target: cli.File,  // the other build's catalog, or any scene that it saved
  out: cli.File,     // where to save the converted scene
  rules: cli.File?,  // a file of rules for renames, defaults, drops and purges
}

Options is cli.Cli { command as "COMMAND" }

Destination is cli.Cli {
  target as "--to CATALOG", out as "-o --out FILE", rules as "--rules FILE"
}

const exit_with_losses = 1
const exit_trouble = 2
const exit_too_large = 3

const byte_order_mark = "\u{feff}"

// Nothing is ever saved but the whole of a conversion that succeeded, and not until standard error
// has taken all of its report.
claim before save(_, contents) {
  any conversion.convert(_, _, _, _) returned converted {
    converted.file == contents
      and (converted.losses.is_empty()
        or any Stderr.write(report) returned :done { report == "{converted.losses.join("\n")}\n" })
  }
}

// A scene is never converted for a catalog that its file couldn't hold.
claim before conversion.convert(_, target, _, _) {
  target.spelling().size <= scene.max_catalog_size
}

claim never uses files except [files.read, save]

// The command can't go on, for a reason that the user can act on.
type Stop { exit_code: u8, message: Text }

fn trouble(message: Str) -> Stop { Stop { exit_code: exit_trouble, message } }

fn decode_scene(file: cli.File, contents: [u8]) -> Scene {
  from contents

  scene.decode(contents) catch e { fail trouble("{file}: {e.reason}") }
}

fn read_target(file: cli.File) -> Catalog {
  contents = io.read(file.path())
  if contents.starts_with(scene.signature) { return decode_scene(file, contents).catalog }
  text = contents.utf8() else fail trouble("{file}: it's neither a catalog nor a scene file")
  catalog.parse(text.trim_prefix(byte_order_mark)) catch e {
    fail trouble("{file}:{e.line}:{e.column}: {e.message}")
  }
}

fn read_rules(given: cli.File?, target: Catalog, saved: Scene) -> (Pairing, Defaults) {
  file = given else return (pairing.same_names, Defaults {})
  contents = io.read(file.path())
  {
    parsed = rules.parse(contents.strip_prefix(byte_order_mark) else contents, target)
    (Pairing(parsed, saved.catalog), parsed.defaults)
  } catch BadRule(e) {
    fail trouble("{file}:{e.line}: {e.message}")
  }
}

// `io.print_error` won't do here, since it ignores a write that fails.
fn report(losses: [Text]) {
  if losses.is_empty() { return }
  if Stderr.write("{losses.join("\n")}\n") is not :done {
    fail trouble("the losses couldn't be reported, so nothing was saved")
  }
}

fn save(out: Path, contents: [u8]) { io.save_or_print(out, add => add(contents)) }

fn convert(file: cli.File, destination: Destination) -> u8 {
  // A conversion that stops saves nothing, and has exit code 3.
  claim conversion.convert never failed or (save never called and fails Stop { exit_code: 3, .. })

  // A command that succeeds has saved the scene, and its code is 0 only if nothing was lost.
  claim if succeeds {
    save returned _ and any conversion.convert(_, _, _, _) returned done {
      result == (if done.losses.is_empty() { 0 } else { 1 })
    }
  }

  out = destination.out.path()
  if io.is_same_file(out, file.path())
      or io.is_same_file(out, destination.target.path())
      or (destination.rules is some(input) and io.is_same_file(out, input.path())) {
    fail trouble("{destination.out}: the output can't be one of the inputs")
  }

  target = read_target(destination.target)
  if target.spelling().size > scene.max_catalog_size {
    fail trouble("{destination.target}: the catalog is too long for a scene file")
  }

  contents = io.read(file.path())
  saved = decode_scene(file, contents)
  (names, values) = read_rules(destination.rules, target, saved)
  converted = conversion.convert(saved, target, names, values) catch failure {
    message = match failure {
      NumberTooLarge(e) =>
        "{e.place} is {e.value}, which doesn't fit in the target's {e.target.name}"
      OutOfAddresses(_) => "the scene doesn't fit in the target's address space"
    }

    fail Stop { exit_code: exit_too_large, message: "{file}: {message}" }
  }

  report(converted.losses)
  save(out, converted.file)
  if converted.losses.is_empty() { 0 } else { exit_with_losses }
}

fn show(file: cli.File) -> u8 {
  contents = io.read(file.path())
  saved = decode_scene(file, contents)
  io.with_stdout(add => listing.write(saved, add))
  0
}

fn run(command: Command) -> u8 {
  match command {
    :convert(file, destination) => convert(file, destination)
    :show(file) => show(file)
  }
}

fn main() -> u8 {
  options = cli.read<Options>("sceneconv", reject_repeats: true) catch e { return cli.report(e) }
  run(options.command) catch failure {
    match failure {
      Stop(stop) => io.report(stop.exit_code, "sceneconv: {system.unquoted_line(stop.message)}")
      io.Error(e) => io.report(exit_trouble, "sceneconv: {system.unquoted_line(e.unquoted())}")
    }
  }
}
