// Takes the :86: field of an entry apart. Banks fill it with free text, with numbered subfields
// such as ?20, or with codes such as /REMI/, and a line may be chopped in the middle of any of
// those.
import ./money { is_digits }
import ./tokens { divider, seam }

// Both keep their seams and dividers. In free text, the payer's name is somewhere in the message.
pub data Details { message: Text = "", payer: Text = "" }

type Role = message | payer | other

// What starts a subfield. Its size doesn't count seams.
data Marker { size: Size, role: Role, continues_previous: Bool }

const longest_marker = 6

pub fn parse(field: Str) -> Details {
  start = upcoming(field, 0)
  code = start.first_bytes(3)
  if code.size == 3 and is_digits(code) and numbered_marker(start[3..]) is not none {
    return split(field, numbered_marker)
  }

  if numbered_marker(start) is not none { return split(field, numbered_marker) }
  if coded_marker(start) is not none { return split(field, coded_marker) }
  Details { message: field }
}

fn split(field: Str, marker_at: fn(Str) -> Marker?) -> Details {
  var details = Details {}, role = Role.other, marker_left = 0, offset = 0
  for char in field.chars {
    if marker_left > 0 {
      if char != '\n' { marker_left -= 1 }
    } else if char is '?' | '/' and marker_at(upcoming(field, offset)) is some(marker) {
      role = marker.role
      marker_left = marker.size - 1
      details.start_subfield(marker)
    } else {
      details.add(role, char)
    }

    offset += char.utf8_size()
  }

  details
}

fn Details.start_subfield(edit self, marker: Marker) {
  if marker.role is :other { return }
  edit text = if marker.role is :message { @message } else { @payer }
  if not text.is_empty() {
    text.add(if marker.continues_previous { seam } else { divider })
  }
}

fn Details.add(edit self, role: Role, char: Char) {
  match role {
    :message => @message.push_char(char)
    :payer => @payer.push_char(char)
    :other => {}
  }
}

// The text from `offset` on, without seams, and as far as a marker could reach.
fn upcoming(field: Str, offset: Size) -> Text {
  var text = ""
  for char in field[offset..].chars {
    if char != '\n' { text.push_char(char) }
    if text.size >= longest_marker { break }
  }

  text
}

// The message is chopped again into ?20 to ?29 and ?60 to ?63, and the name into ?32 and ?33.
fn numbered_marker(text: Str) -> Marker? {
  digits = (try text.strip_prefix("?")).first_bytes(2)
  if digits.size != 2 { return none }
  number = try digits.parse_digits(10)
  role: Role = match number {
    20..=29 | 60..=63 => :message
    31..=33 | 38 => :payer
    else => :other
  }

  Marker { size: 3, role, continues_previous: role is :message or number == 33 }
}

fn coded_marker(text: Str) -> Marker? {
  (code, some(_)) = (try text.strip_prefix("/")).cut('/') else return none
  role: Role = match code {
    "REMI" | "EREF" => :message
    "NAME" | "IBAN" | "ORDP" | "CNTP" | "ULTD" => :payer
    "TRTP" | "BIC" | "ADDR" | "BENM" | "ULTC" | "MARF" | "CSID" | "PREF" | "PURP" | "RTRN" => :other
    else => return none
  }

  Marker { size: code.size + 2, role, continues_previous: false }
}
