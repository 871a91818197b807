// Shows other people's text so that it can't forge a line of a report.
import system

// `system.decode_file_name` puts the bytes of a name that aren't UTF-8 at these code points.
const first_escaped_byte = 0x10fe00

// Puts the text in quotes. What can't be printed is written as \xNN, so no two names look alike.
pub fn quoted(text: Str) -> Text {
  var out = "\""
  for char in text.chars {
    if char.is_unsafe_to_print() or char is '\n' | '\t' or Int(char) >= first_escaped_byte {
      for byte in system.raw_name_bytes("{char}") { out.add("\\x{Int(byte).hex(2)}") }
      continue
    }

    if char is '"' | '\\' { out.push('\\') }
    out.push_char(char)
  }

  out + "\""
}

expect quoted("Café 1") == `"Café 1"`
expect quoted("a\n\"b\"\\\u{1b}") == `"a\x0a\"b\"\\\x1b"`
expect quoted(system.decode_file_name([0x61, 0xff])) == `"a\xff"`
