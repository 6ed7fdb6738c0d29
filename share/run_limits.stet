// How much of a run's output can be loaded at once.
import calls

pub const max_lines = 5_000
pub const max_bytes = 500_000

// The page asks this too, so that it doesn't read or send a huge file.
pub fn check_size(bytes: Int) {
  if bytes > max_bytes {
    fail calls.invalid("That's over {max_bytes.with_commas()} bytes. Load it in parts.")
  }
}
