// Output that can't be written has a failure of its own, so it isn't taken for a folder that can't
// be read.
import io
import unix { Stderr }

pub data Lost { cause: io.Error }

pub fn print(text: Str) {
  io.write_stdout(text) catch cause { fail Lost { cause } }
}

// Writes to standard error, byte for byte.
pub fn print_aside(text: Str) {
  if Stderr.write(text) is :failed(reason) {
    fail Lost { cause: io.Error { path: "standard error", reason } }
  }
}
