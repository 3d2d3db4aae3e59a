// Reads and looks up the files that the command line names as inputs.
import cli
import io
import system
import ./failure { bad_request, lost_output, unreadable }

pub fn contents(file: cli.File) -> List<u8> {
  io.read(file.path()) catch e { fail unreadable(e) }
}

pub fn stat(file: cli.File) -> system.Stat {
  found = io.stat(file.path()) catch e { fail unreadable(e) }
  found else fail unreadable(io.error(file.path(), :missing))
}

pub fn refuse_to_overwrite(input: cli.File, output: Path) {
  source = stat(input)
  target = io.stat(output) catch e { fail lost_output(e) }
  if target is some(existing) and existing.is_same_file(source) {
    fail bad_request("{input.text()}: the output would replace it")
  }
}
