// The secret that the phone has to send. Only its hash is kept, so it can't be printed or sent.
import io
import sha256
import unicode

const min_chars = 16

// The most that's read of the file, and well within what the server takes in a header.
const max_line_bytes = 16_384

pub type Secret { hash: [u8; 32] }

pub fn Secret.read(file: Path) -> Secret {
  var reader = io.reader(file)
  Secret.from_line(reader.read_line(max_line_bytes) else [])
}

pub table Unusable | reason: LogLine {
  too_short        | "the first line needs at least 16 characters"
  not_text         | "the first line has to be UTF-8, with no control characters"
}

pub Unusable is Shown {
  fn text(self) -> LogLine { @reason }
}

fn Secret.from_line(line: [u8]) -> Secret {
  text = unicode.trim(line.utf8() else fail Unusable.not_text)

  // The server takes no such token, so the owner would be locked out.
  if text.bytes.any(byte => byte < ' ' or byte == 0x7f) { fail Unusable.not_text }
  if text.char_count() < min_chars { fail Unusable.too_short }
  Secret { hash: sha256.sha256(text) }
}

pub fn Secret.has_hash(self, hash: [u8; 32]) -> Bool {
  claim result == (hash == @hash)

  sha256.constant_time_eq(@hash, hash)
}
