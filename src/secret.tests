fn is_read_as(line: Str, secret: Str) -> Bool {
  Secret.from_line(line).has_hash(sha256.sha256(secret))
}

test "a secret is trimmed, and nothing else passes for it" {
  expect is_read_as(" \tcorrect horse battery\u{a0}\r", "correct horse battery")
  expect not is_read_as("correct-horse-battery", each("", "Correct-horse-battery"))
}

test "a secret has at least 16 characters, whatever their bytes" {
  letter = each("x", "é")
  expect is_read_as(letter.repeat(16), letter.repeat(16))
  expect Secret.from_line(" {letter.repeat(15)} ") fails :too_short
}

test "a secret that no phone could send is refused" {
  expect Secret.from_line(concat([
    "correct-horse",
    [each(0, 0x7f, 0xff)],
    "battery",
  ])) fails :not_text
}
