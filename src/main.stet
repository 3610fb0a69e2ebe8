// The command line. source.stet reads the files, and output.stet writes them.
import cli
import io
import system
import ./catalog { Inventory }
import ./decoder
import ./encoder
import ./obj_checker
import ./obj_writer
import ./output
import ./packed_reader
import ./packer
import ./report
import ./source
import ./survey

// Finds the repeated parts of a city model, and stores each of them once.
type Command =
  | pack(model: cli.File, Pack)       // find the copies in an OBJ file, and report the memory saved
  | expand(packed: cli.File, Expand)  // turn a packed city back into an OBJ file
  | list(packed: cli.File)            // print each shared shape, and its placements

data Pack {
  out: cli.File?,     // write the packed city to FILE
  by_material: Bool,  // also find roofs and windows that are joined to walls of another material
}

data Expand {
  out: cli.File?,  // write to FILE, and not to standard output
}

Command is cli.Cli
Pack is cli.Cli { out as "-o --out FILE", by_material as "--by-material" }
Expand is cli.Cli { out as "-o --out FILE" }

fn Command.input(self) -> cli.File {
  match self {
    :pack(file, _) | :expand(file, _) | :list(file) => file
  }
}

// The input could be read, but isn't what the command takes.
data BadInput { message: Text }

data OutputIsInput {}

// Standard error is the input, so even a message would change it.
data StderrIsInput {}

fn refuse_to_overwrite(input: cli.File, out: cli.File?) {
  if out is some(file) and io.is_same_file(input.path(), file.path()) { fail OutputIsInput {} }
}

// Whether printing to a standard stream would change the input, as it does after `>> INPUT`. A
// terminal or a socket can safely be both.
fn prints_into(input: cli.File, stream: Path) -> Bool {
  io.is_same_file(input.path(), stream) and io.stat(input.path())?.kind == :file
}

fn read_model(model: cli.File) -> Inventory {
  surveyed = survey.survey(
    source.open(model.path())
  ) catch obj_checker.BadLine { number, problem } {
    fail BadInput { message: "line {number}: {problem.message}" }
  }

  if surveyed.inventory.forms.is_empty() { fail BadInput { message: "the model has no faces" } }
  if surveyed.dropped_shading {
    io.print_error("partfinder: warning: texture coordinates and normals aren't kept")
  }

  if surveyed.inventory.materials.libraries.count(name => not name.is_empty()) > 1 {
    io.print_error(
      "partfinder: warning: the model has several material libraries, "
        + "and materials with the same name are taken as one"
    )
  }

  take surveyed.inventory
}

fn pack(model: cli.File, out: cli.File?, by_material: Bool) {
  // The report is about the city that's written, and the file gets every piece and a checksum.
  claim before output.write(_, count, ending, _) {
    ending == :checksum
      and last packer.pack returned found
      and any encoder.plan(planned, _) returned pieces {
        identical(planned, found.city) and count == pieces.size
      }
  }

  claim before report.summary(reported, _) {
    last packer.pack returned found and identical(reported, found)
  }

  // No path is saved to until it's known to be another file than the input.
  claim before output.write(target, _, _, _) {
    if target is some(path) { io.is_same_file(model.path(), path) returned false }
  }

  refuse_to_overwrite(model, out)
  is_piped = out is some(file) and io.is_same_file(file.path(), "/dev/stdout")
  findings = packer.pack(read_model(model), by_material)
  if out is some(file) {
    pieces = encoder.plan(findings.city)
    output.write(file.path(), pieces.size, :checksum, i => encoder.encode(findings.city, pieces[i]))
  }

  // The report mustn't end up inside the packed file.
  summary = report.summary(findings, by_material)
  if is_piped { io.print_error(summary) } else { io.write_stdout(summary) }
}

fn expand(file: cli.File, out: cli.File?) {
  claim before output.write(_, count, ending, _) {
    ending == :nothing and last obj_writer.plan returned text and count == text.pieces()
  }

  claim before output.write(target, _, _, _) {
    if target is some(path) { io.is_same_file(file.path(), path) returned false }
  }

  refuse_to_overwrite(file, out)
  city = packed_reader.open(source.open(file.path()))
  text = obj_writer.plan(city)
  output.write(out?.path(), text.piece_count(), :nothing, i => text.piece(city, i))
}

fn list(file: cli.File) {
  claim before output.write(target, _, _, _) { target is none }

  city = packed_reader.open(source.open(file.path()))
  shapes = report.list_shapes(city)
  output.write(none, shapes.piece_count(), :nothing, i => shapes.piece(city, i))
}

fn run(command: Command) {
  claim never uses files except [files.read, output.write]

  input = command.input()
  if prints_into(input, "/dev/stderr") { fail StderrIsInput {} }
  if prints_into(input, "/dev/stdout") { fail OutputIsInput {} }
  match command {
    :pack(model, options) => pack(model, options.out, options.by_material)
    :expand(file, options) => expand(file, options.out)
    :list(file) => list(file)
  }
}

fn main() -> u8 {
  command = cli.read<Command>("partfinder") catch e { return cli.report(e) }
  run(command) catch failure {
    return match failure {
      BadInput(e) => io.report(1, "partfinder: {system.unquoted_line(e.message)}")
      decoder.Damage(e) => io.report(1, "partfinder: {system.unquoted_line(e.message)}")
      OutputIsInput(_) => io.report(2, "partfinder: the output would overwrite the input")
      StderrIsInput(_) => 2
      io.Error(e) => io.report(2, "partfinder: {e}")
    }
  }

  0
}
