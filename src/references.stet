// Recovers the invoice numbers that a payer's message states.
import ./catalog { Catalog, Match }
import ./documents { CustomerId }
import ./ledger { DocumentId }
import ./tokens { Token, is_cut, tokenize }

// A number that doesn't lead to one open document. It has no candidates if it isn't listed.
pub data Unresolved { written: Text, candidates: List<DocumentId> }

pub data References {
  documents: List<DocumentId> = [],
  unresolved: List<Unresolved> = [],
  // whether any number had to be completed or told apart from its neighbor
  is_inferred: Bool = false,
}

pub fn References.is_empty(self) -> Bool { @documents.is_empty() and @unresolved.is_empty() }

// How many characters a payer may add to a number, such as leading zeros.
const extra_characters = 8

type Message { catalog: read Catalog, tokens: List<Token>, payer: CustomerId? }

// The tokens from `start` up to `end`, read as a document's number.
data Reading { start: Size, end: Size, found: Match }

pub fn find(catalog: Catalog, text: Str, payer: CustomerId?) -> References {
  message = Message { catalog, tokens: tokenize(text), payer }
  var references = References {}, at: Size = 0
  while at < message.tokens.size {
    if message.best_reading(at) is some(reading) {
      message.record(reading, edit references)
      at = reading.end
    } else {
      at += 1
    }
  }

  references
}

// Tries each stretch of tokens from `start` that could be one number.
fn Message.best_reading(self, start: Size) -> Reading? {
  var best: Reading? = none, size = 0
  for last in start..@tokens.size {
    size += @tokens[last].text.size
    if size > @catalog.longest_number + extra_characters { break }
    if last > start and not may_join_parts(@tokens[last].gap) { break }
    found = @catalog.look_up(@tokens[start..last + 1], @payer) else continue
    if best is some(shorter) and not @replaces(found, shorter) { continue }
    best = Reading { start, end: last + 1, found }
  }

  best
}

fn may_join_parts(gap: Str) -> Bool { gap.trim() is "" | "-" | "/" | "." | "_" }

// A longer reading wins, even an unlisted one: F-1|2 is a payment for F-12, whether or not that's
// still open. It loses only if it seems to have swallowed the next number.
fn Message.replaces(self, longer: Match, shorter: Reading) -> Bool {
  if is_cut(@tokens, shorter.end) and longer.is_too_wide and not shorter.found.is_too_wide {
    return false
  }

  not (longer.form is :respaced and shorter.found.form is :exact)
}

fn Message.record(self, reading: Reading, edit references: References) {
  if reading.found.form is not :exact | :repadded or is_cut(@tokens, reading.end) {
    references.is_inferred = true
  }

  if reading.found.candidates is [id] {
    references.documents.push_unique(id)
  } else {
    unresolved = Unresolved { written: @written(reading), candidates: reading.found.candidates }
    references.unresolved.push_unique(unresolved)
  }
}

fn Message.written(self, reading: Reading) -> Text {
  rest = @tokens[reading.start + 1..reading.end].map(token => token.gap + token.text)
  (@tokens[reading.start].text + rest.join("")).upper_ascii()
}
