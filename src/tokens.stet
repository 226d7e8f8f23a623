// Splits text into runs of letters and runs of digits, so that case, accents and punctuation don't
// matter when names and numbers are compared.
import text_search
import unicode

// Stands between two pieces of a chopped message. The bank may have cut a word there, or it may
// have dropped a space, so both readings are kept open.
pub const seam = "\n"

// Stands between two separate fields, which no number or list runs across.
pub const divider = "\u{1e}"

pub data Token {
  text: Text,  // in lower case and without accents
  is_number: Bool,
  gap: Text,           // the spaces and punctuation before it, without seams
  follows_seam: Bool,  // whether there's one right before it, after any gap
}

pub fn tokenize(text: Str) -> List<Token> {
  var tokens = List<Token>(), gap = "", follows_seam = false
  for char in text_search.fold(text).chars {
    if char == '\n' {
      follows_seam = true
    } else if is_part_of_token(char) {
      is_number = char.is_digit()
      continues = gap.is_empty() and not follows_seam and tokens.last()?.is_number == is_number
      if not continues {
        tokens.push(Token { text: "", is_number, gap, follows_seam })
      }

      tokens[tokens.size - 1].text.push_char(char)
      gap = ""
      follows_seam = false
    } else {
      gap.push_char(if char.is_space() { ' ' } else { char })
      follows_seam = false
    }
  }

  tokens
}

// The euro and percent signs are tokens, since they show that a number isn't an invoice's. The
// ordinal marks of "nº" and "1ª" aren't, though Unicode calls them letters.
fn is_part_of_token(char: Char) -> Bool {
  char.is_digit() or char is '€' | '%' or (unicode.is_letter(char) and char is not 'º' | 'ª')
}

// The letters and digits alone, as in "f20260012" for F2026-0012.
pub fn squeeze(tokens: [Token]) -> Text { tokens.map(token => token.text).join("") }

// The words and numbers, with those that a seam cut put back together.
pub fn parts(tokens: [Token]) -> List<Text> {
  var joined = List<Text>()
  for at, token in tokens {
    if is_cut(tokens, at) {
      joined[joined.size - 1].add(token.text)
    } else {
      joined.push(token.text)
    }
  }

  joined
}

// Whether the token at `at` may be the rest of the word or number before it.
pub fn is_cut(tokens: [Token], at: Int) -> Bool {
  0 < at < tokens.size
    and tokens[at].gap.is_empty()
    and tokens[at].is_number == tokens[at - 1].is_number
}

// The same for every way of writing one number: F-012, f12 and F 12 are all "f 12".
pub fn number_key(number_parts: [Text]) -> Text {
  number_parts.map(part => without_leading_zeros(part)).join(" ")
}

pub fn without_leading_zeros(part: Str) -> Str { part[min(part.skip(0, "0"), part.size - 1)..] }

test "ignores case, accents and punctuation" {
  expect parts(tokenize("Gràcia, Fra. nº F2026/012")) == ["gracia", "fra", "n", "f", "2026", "012"]
  expect squeeze(tokenize("Col·lectiu Peña, S.L.")) == "collectiupenasl"
}

test "a seam alone doesn't end a word or a number" {
  expect parts(tokenize("fac\ntura 1\n2\n3 \n4\n-5")) == ["factura", "123", "4", "5"]
}

test "leading zeros don't tell numbers apart" {
  expect number_key(parts(tokenize(each("F-012/0", "f12-00", "F 12 0")))) == "f 12 0"
}
