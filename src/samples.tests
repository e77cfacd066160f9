// Helpers that the tests share.
import ./mistakes { Rejected }

pub fn lines_of(text: Str) -> List<List<u8>> { text.lines().map(line => copy line.bytes) }

// Returns the mistakes that `read` fails with, each as "LINE: MESSAGE".
pub fn mistakes_of(read: fn() fails Rejected) -> List<Text> {
  read() catch e {
    return e.mistakes.map(mistake => "{mistake.line}: {mistake.message}")
  }

  []
}
