// Cleans what an entry says before it's read. There are four stages, in this order:
// 1. Codes are blanked out of every field. The payer and the months are read from that.
// 2. Tax ids are removed. This stage and the next two are only for finding numbers.
// 3. Labels that are joined to a number become spaces.
// 4. The amount paid is set apart from a number that only a line break parts it from.
import ./amounts
import ./catalog { Catalog }
import ./codes
import ./details
import ./money { Euros }
import ./statements { Entry }
import ./tax_ids
import ./tokens { Token, divider, tokenize }

// What an entry says, without its codes.
pub data Written { payer: Text, message: Text, reference: Text, may_be_cut_off: Bool }

// The first stage.
pub fn Written.of(entry: Entry, catalog: Catalog) -> Written {
  fields = details.parse(entry.details)
  reference = codes.blank(catalog, entry.reference)
  Written {
    payer: codes.blank(catalog, fields.payer),
    message: codes.blank(catalog, fields.message),
    reference,
    may_be_cut_off: entry.may_be_cut_off and not ends_in_code(reference),
  }
}

// Whether the part of the reference that the bank cuts off ended in a code, so that no number was
// cut. That part was trimmed when it was read, so only a blanked code leaves a space at its end.
fn ends_in_code(blanked_reference: Str) -> Bool {
  blanked_reference.cut_text(divider).0.ends_with(" ")
}

// A label's first token, and that of the number that it's joined to.
pub data Label { start: Size, number_start: Size }

// The other three stages, for one field of a `Written`. The caller finds the labels, since telling
// one from a series takes reading the number after it.
pub fn tokens_of(field: Str, paid: Euros, find_labels: fn([Token]) -> List<Label>) -> List<Token> {
  tokens = tax_ids.remove(tokenize(field))
  labels = find_labels(tokens)
  amounts.with_amount_apart(without_labels(tokens, labels), paid)
}

fn without_labels(take tokens: List<Token>, labels: [Label]) -> List<Token> {
  if labels.is_empty() { return tokens }

  var kept = List<Token>(), from: Size = 0
  for label in labels {
    tokens[label.number_start].gap = tokens[label.start].gap + " "
    kept.extend(tokens[from..label.start])
    from = label.number_start
  }

  kept + tokens[from..]
}
