// Removes tax ids from a message, since a piece of a chopped one could look like any number.
import ./tokens { Token, digits_from }

const tax_id_words = ["cif", "nif"]
const tax_id_digits = 8

// Leaves just the CIF of "CIF F08123456".
pub fn remove(take tokens: List<Token>) -> List<Token> {
  var at: Size = 0
  while at < tokens.size {
    if tax_id_at(tokens, at) is some((word, end)) {
      if edit tokens.get(end) is some(next) { next.gap = " " + next.gap }
      tokens[at].text = word
      tokens.remove_range(at + 1, end)
    }

    at += 1
  }

  tokens
}

// If CIF or NIF, a letter and eight digits start at `start`, returns that word and where they end.
fn tax_id_at(tokens: [Token], start: Size) -> (Text, Size)? {
  word = try tax_id_words[..].first_where(word => word[0] == tokens[start].text[0])
  var letters = "", at = start
  while letters.size <= word.size and tokens.get(at)?.is_number == false {
    letters.add(tokens[at].text)
    at += 1
  }

  if letters.size != word.size + 1 or not letters.starts_with(word) { return none }
  first = try tokens.get(at)

  // In "CIFO 20260123", the letter ends a word.
  if tokens[at - 1].text.size > 1 and first.gap.has(' ') { return none }
  digits = try digits_from(tokens, at, tax_id_digits)
  if digits.text.size == tax_id_digits { (Text(word), digits.end) } else { none }
}
