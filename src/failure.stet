// Why a command stops, and the exit code that says so.
import cli
import io

pub table Cause | exit_code: u8 {
  bad_data      | 1
  bad_request   | 2
  lost_output   | 3
}

pub data Failure { cause: Cause, message: Text }

pub fn bad_data(file: cli.File, reason: Str) -> Failure {
  Failure { cause: :bad_data, message: "{file.text()}: {reason}" }
}

pub fn bad_request(message: Str) -> Failure { Failure { cause: :bad_request, message } }

pub fn unreadable(e: io.Error) -> Failure { bad_request("{e.unquoted()}") }

pub fn lost_output(e: io.Error) -> Failure {
  Failure { cause: :lost_output, message: "couldn't write the output: {e.unquoted()}" }
}
