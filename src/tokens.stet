// Splits text into runs of letters and runs of digits, so that case, accents and punctuation don't
// matter when names and numbers are compared, and puts back together what the bank chopped.
import text_search
import unicode

// Stands between two pieces of a chopped message. The bank may have cut a word there, or it may
// have dropped a space, so both readings are kept open.
pub const seam = "\n"

// Stands between two separate fields, which no number or list runs across.
pub const divider = "\u{1e}"

pub data Token {
  text: Text,  // in lower case and without accents
  is_number: Bool,
  gap: Text,           // the spaces and punctuation before it, without seams
  follows_seam: Bool,  // whether there's one right before it, after any gap
}

pub fn tokenize(text: Str) -> List<Token> {
  var tokens = List<Token>(), gap = "", follows_seam = false
  for char in text_search.fold(text).chars {
    if char == '\n' {
      follows_seam = true
    } else if is_part_of_token(char) {
      is_number = char.is_digit()
      continues = gap.is_empty() and not follows_seam and tokens.last()?.is_number == is_number
      if not continues {
        tokens.push(Token { text: "", is_number, gap, follows_seam })
      }

      tokens[tokens.size - 1].text.push_char(char)
      gap = ""
      follows_seam = false
    } else {
      gap.push_char(if char.is_space() { ' ' } else { char })
      follows_seam = false
    }
  }

  tokens
}

// The euro and percent signs are tokens, since they show that a number isn't an invoice's.
fn is_part_of_token(char: Char) -> Bool { is_letter_or_digit(char) or char is '€' | '%' }

// The ordinal marks of "nº" and "1ª" don't count, though Unicode calls them letters.
pub fn is_letter_or_digit(char: Char) -> Bool {
  char.is_digit() or (unicode.is_letter(char) and char is not 'º' | 'ª')
}

// The letters and digits alone, as in "f20260012" for F2026-0012.
pub fn squeeze(tokens: [Token]) -> Text { tokens.map(token => token.text).join("") }

// The words and numbers, with those that a seam cut put back together.
pub fn parts(tokens: [Token]) -> List<Text> {
  var joined = List<Text>()
  for at, token in tokens {
    if is_cut(tokens, at) {
      joined[joined.size - 1].add(token.text)
    } else {
      joined.push(token.text)
    }
  }

  joined
}

// Whether the token at `at` may be the rest of the word or number before it.
pub fn is_cut(tokens: [Token], at: Int) -> Bool {
  0 < at < tokens.size
    and tokens[at].gap.is_empty()
    and tokens[at].is_number == tokens[at - 1].is_number
}

// No word that a message is searched for is longer, and nor is a date or an amount.
pub const longest_phrase = 32

// If one of the words starts at `start`, returns where it ends. It may be chopped, and may end at a
// seam.
pub fn word_end(tokens: [Token], start: Size, words: [Str]) -> Size? {
  var word = "", end: Size? = none
  for at in start..tokens.size {
    if (at > start and not is_cut(tokens, at)) or word.size > longest_phrase { break }
    word.add(tokens[at].text)
    if words.has(word) { end = at + 1 }
  }

  end
}

// A whole word or number, and the position of the token after it.
pub data Word { text: Text, gap: Text, is_number: Bool, end: Size }

// The words and numbers from `start` on, as far as a date or an amount could reach.
pub fn words_from(tokens: [Token], start: Size) -> List<Word> {
  var words = List<Word>()
  for at in start..min(start + longest_phrase, tokens.size) {
    token = tokens[at]
    if at == start or not is_cut(tokens, at) {
      words.push(Word { text: "", gap: token.gap, is_number: token.is_number, end: at })
    }

    edit word = words[words.size - 1]
    word.text.add(token.text)
    word.end = at + 1
  }

  words
}

// Digits that were put back together, and the position of the token after them.
pub data Digits { text: Text, end: Size }

// Joins as many pieces of the number at `start` as fit in `most` digits. Returns none if there's no
// number, or its first piece is already longer.
pub fn digits_from(tokens: [Token], start: Size, most: Int) -> Digits? {
  first = try tokens.get(start)
  if not first.is_number or first.text.size > most { return none }

  var text = copy first.text, end = start + 1
  while is_cut(tokens, end) and text.size + tokens[end].text.size <= most {
    text.add(tokens[end].text)
    end += 1
  }

  Digits { text, end }
}

// The same for every way of writing one number: F-012, f12 and F 12 are all "f 12".
pub fn number_key(number_parts: [Text]) -> Text {
  number_parts.map(part => without_leading_zeros(part)).join(" ")
}

pub fn without_leading_zeros(part: Str) -> Str { part[min(part.skip(0, "0"), part.size - 1)..] }

test "ignores case, accents and punctuation" {
  expect parts(tokenize("Gràcia, Fra. nº F2026/012")) == ["gracia", "fra", "n", "f", "2026", "012"]
  expect squeeze(tokenize("Col·lectiu Peña, S.L.")) == "collectiupenasl"
}

test "a seam alone doesn't end a word or a number" {
  expect parts(tokenize("fac\ntura 1\n2\n3 \n4\n-5")) == ["factura", "123", "4", "5"]
}

test "leading zeros don't tell numbers apart" {
  expect number_key(parts(tokenize(each("F-012/0", "f12-00", "F 12 0")))) == "f 12 0"
}

test "chopped digits are joined as far as they fit" {
  tokens = tokenize("de 20\n2\n6\n45 7")
  expect digits_from(tokens, 1, each(4, 5)) == Digits { text: "2026", end: 4 }
  expect digits_from(tokens, 1, 9) == Digits { text: "202645", end: 5 }
  expect digits_from(tokens, each(0, 1, 6), 1) is none
}
