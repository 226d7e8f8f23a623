// What the readers of statements and of invoice lists share.

// Something wrong in an input file.
pub data Mistake { line: Int, message: Text }

// Banks and spreadsheets write either UTF-8 or Latin-1, and don't say which.
pub fn decode(bytes: [u8]) -> Text {
  text = mend_characters(bytes).into_text() else return from_latin1(bytes)
  text.trim_prefix("\u{feff}")
}

// Windows adds the euro sign to Latin-1, as the byte 0x80.
fn from_latin1(bytes: [u8]) -> Text { Text.from_latin1(bytes).replace("\u{80}", "€") }

// A bank that counts bytes can chop a UTF-8 character in two. This moves its tail back up a line.
fn mend_characters(bytes: [u8]) -> List<u8> {
  var mended = List<u8>(), line_ending = List<u8>()
  for byte in bytes {
    if byte is '\r' | '\n' {
      line_ending.push(byte)
      continue
    }

    if byte is not 0x80..=0xbf {
      mended.extend(line_ending)
      line_ending.clear()
    }

    mended.push(byte)
  }

  mended + line_ending
}

test "reads UTF-8 and Latin-1" {
  expect decode("\u{feff}Gràcia\r\n\r\n5 €\n") == "Gràcia\r\n\r\n5 €\n"
  expect decode(['G', 'r', 0xe0, 'c', 'i', 'a', ' ', 0x80]) == "Gràcia €"
}

test "mends a character that's chopped across lines" {
  expect decode(['G', 'r', 0xc3, '\r', '\n', 0xa0, 'c', 'i', 'a']) == "Grà\r\ncia"
}

test "UTF-8 is still read as that, wherever a bank chops it or cuts it off" {
  text = "Gràcia, nº 5, 3 €"
  at = each(0..=text.size)
  (head, tail) = (text.bytes[..at], text.bytes[at..])
  joint = each("\n", "\r\n", "?21", "\r\n?33", "?\n21")
  expect decode(concat([head, joint, tail])).replace(joint, "") == text
  expect decode(concat([text, head, "\n", text])).count(text) >= 2
}
