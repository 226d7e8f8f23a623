// The words around an invoice number, in Catalan, Spanish and English, and the months' names.
import ./tokens { Token, longest_phrase, word_end }

const keywords = [
  "factura", "facturas", "factures", "fra", "fras", "fres", "fact", "facts", "fac", "facs", "ftra",
  "ftras", "fctra", "invoice", "invoices", "inv", "rectificativa", "nc",
]

// Spanish banks also put "abono" on any incoming payment, so these announce only what's listed.
const credit_words = ["abono", "abonos", "abonament", "abonaments", "credito", "credit", "note"]

// These may come between such a word and its number, as in "factura nº 12".
const number_signs = ["n", "no", "nos", "nr", "num", "nums", "numero", "numeros"]

// Joined to a number, as in REF.1043, these read as a space. Some are number signs too, but NR.1043
// states nothing, and "factura ref 12" announces nothing.
const labels = ["f", "n", "no", "num", "ref", "pago", "pagament"]

// In Catalan and Spanish, from January on.
pub const names_by_month: List<List<Str>> = [
  ["gener", "enero"],
  ["febrer", "febrero"],
  ["marc", "marzo"],
  ["abril"],
  ["maig", "mayo"],
  ["juny", "junio"],
  ["juliol", "julio"],
  ["agost", "agosto"],
  ["setembre", "septiembre", "setiembre"],
  ["octubre"],
  ["novembre", "noviembre"],
  ["desembre", "diciembre"],
]

pub const months: List<Str> = names_by_month.flat_map(names => names)

// If words such as "factura nº" start at `start`, returns where they end.
pub fn announcement_end(tokens: [Token], start: Size) -> Size? {
  end = try word_end(tokens, start, keywords)
  word_end(tokens, end, number_signs) else end
}

// The same for words such as "abono nº".
pub fn credit_announcement_end(tokens: [Token], start: Size) -> Size? {
  end = try word_end(tokens, start, credit_words)
  word_end(tokens, end, number_signs) else end
}

// Whether words such as "factura nº" come right before `at`.
pub fn follows_announcement(tokens: [Token], at: Size) -> Bool {
  for start in max(at - longest_phrase, 0)..at {
    if announcement_end(tokens, start) == at { return true }
  }

  false
}

// If a label starts at `start`, returns where it ends.
pub fn label_end(tokens: [Token], start: Size) -> Size? { word_end(tokens, start, labels) }

// Neither says anything about which series a number is in.
pub fn is_label_or_number_sign(word: Str) -> Bool { labels.has(word) or number_signs.has(word) }
