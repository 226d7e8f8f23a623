// What the readers of statements and of invoice lists share.

// Something wrong in an input file.
pub data Mistake { line: Int, message: Text }

// Banks and spreadsheets write either UTF-8 or Latin-1, and don't say which. A bank may cut a
// character off, so it's taken for UTF-8 unless half or more of what isn't ASCII is broken.
pub fn decode(bytes: [u8]) -> Text {
  mended = mend_characters(bytes)
  text = mended.utf8_lossy()

  // Each character that isn't ASCII starts with one such byte.
  wide = text.bytes.count(byte => byte >= 0xc0)
  if mended.utf8() is none and 2 * text.count("\u{fffd}") >= wide { return from_latin1(bytes) }
  text.trim_prefix("\u{feff}")
}

// Windows adds the euro sign to Latin-1, as the byte 0x80.
fn from_latin1(bytes: [u8]) -> Text { Text.from_latin1(bytes).replace("\u{80}", "€") }

// A bank that counts bytes can chop a UTF-8 character in two, with a line ending or a marker such
// as ?21. This moves its tail back before that.
fn mend_characters(bytes: [u8]) -> List<u8> {
  var mended = List<u8>(), joint = List<u8>()
  for byte in bytes {
    if byte is '\r' | '\n' | '?' | '0'..='9' {
      joint.push(byte)
      continue
    }

    if byte is not 0x80..=0xbf {
      mended.extend(joint)
      joint.clear()
    }

    mended.push(byte)
  }

  mended + joint
}

test "reads UTF-8 and Latin-1" {
  expect decode("\u{feff}Gràcia\r\n\r\n5 €\n") == "Gràcia\r\n\r\n5 €\n"
  expect decode(['G', 'r', 0xe0, 'c', 'i', 'a', ' ', 0x80]) == "Gràcia €"
  expect decode(['1', '0', 0x80, ' ', '4', 0xba]) == "10€ 4º"
}

test "mends a character that's chopped across lines" {
  expect decode(['G', 'r', 0xc3, '\r', '\n', 0xa0, 'c', 'i', 'a']) == "Grà\r\ncia"
}

test "UTF-8 is still read as that, wherever a bank chops it or cuts it off" {
  text = "Gràcia, nº 5, 3 €"
  at = each(0..=text.size)
  (head, tail) = (text.bytes[..at], text.bytes[at..])
  joint = each("\n", "\r\n", "?21", "\r\n?33", "?\n21")
  expect decode(concat([head, joint, tail])).replace(joint, "") == text
  expect decode(concat([text, head, "\n", text])).count(text) >= 2
}
