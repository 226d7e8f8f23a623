// Writes the list of doubtful cases, in words for the bookkeeper.
import printf
import ./details
import ./documents { OpenItems }
import ./intake { Posting }
import ./ledger { DocumentId, Settlement }
import ./matching { Matching }
import ./plans { Doubt, Payment }
import ./statements { Kind }
import ./tokens { divider, seam }

// Returns a paragraph for each doubtful case, in the order of the statements.
pub fn describe(items: OpenItems, postings: [Posting], matching: Matching) -> List<Text> {
  proved require matching.payments.all_distinct(payment => payment.position)
  proved require every payment in matching.payments { payment.position < postings.size }

  // No payment with unassigned money or a doubt is left off the list.
  claim every at, payment in matching.payments {
    if matching.ledger.settlements[at].unassigned > 0 or not matching.doubts[at].is_empty() {
      result.has(payment_case(items, postings[payment.position], matching, at))
    }
  }

  payment_at = Map.of(matching.in_statement_order(), at => (matching.payments[at].position, at))
  prove every at, payment in matching.payments { payment_at.get(payment.position) == at }
  var cases = List<Text>()
  for position, posting in postings {
    if reversal_note(posting.entry.kind) is some(note) {
      cases.push(paragraph(posting, "{posting.entry.amount} reversed", [note]))
    }

    at = payment_at.get(position) else continue
    if matching.ledger.settlements[at].unassigned == 0 and matching.doubts[at].is_empty() {
      continue
    }

    cases.push(payment_case(items, posting, matching, at))
  }

  cases
}

fn payment_case(items: OpenItems, posting: Posting, matching: Matching, at: Int) -> Text {
  reasons = matching.doubts[at].map(doubt => reason(items, doubt))
  notes = [outcome(items, matching.ledger.settlements[at])] + reasons
  paragraph(posting, heading(items, matching.payments[at]), notes)
}

table reversal_note(kind: Kind) -> Text? {
  :credit_reversal  => "The bank took back a payment. If it was booked earlier, reopen its invoices."
  :debit_reversal   => "The bank gave back a debit, which isn't taken for a customer's payment."
  :credit or :debit => none
}

fn heading(items: OpenItems, payment: Payment) -> Text {
  payer = if payment.payer is some(id) { items.customers[id].name } else { "an unknown payer" }
  "{payment.amount} from {payer}"
}

fn paragraph(posting: Posting, title: Str, notes: [Text]) -> Text {
  written = details.parse(posting.entry.details)
  said = [written.payer, written.message, posting.entry.reference]
    .map(text => text.replace(seam, "").replace(divider, "; ").words().list().join(" "))
    .filter(text => not text.is_empty())

  var lines: List<Text> = ["{posting.entry.date}  {title}  ({posting.source})"]
  if not said.is_empty() { lines.push("  \"{said.join(" | ")}\"") }
  for note in notes { lines.push("  {note}") }
  lines.map(line => printf.replace_control_chars(line) + "\n").join("")
}

fn outcome(items: OpenItems, settlement: Settlement) -> Text {
  if settlement.allocations.is_empty() { return "Left unassigned." }
  shares = settlement.allocations
    .map(allocation => "{allocation.amount} to {items.documents[allocation.document].number}")
    .join(", ")
  rest = if settlement.unassigned > 0 {
    ", and left {settlement.unassigned} unassigned"
  } else {
    ""
  }

  "Allocated {shares}{rest}."
}

fn reason(items: OpenItems, doubt: Doubt) -> Text {
  match doubt {
    :left_by_decision => "The decision left it unassigned."
    :may_be_returned => "The bank later took back a payment of this amount, which may be this one."
    :unresolved(number) if number.candidates.is_empty() =>
      "It states {number.written}, which isn't among the customer's open documents."
    :unresolved(number) => "It states {number.written}, which could be {with_customers(items, number.candidates, " or ")}."
    :already_settled(ids) => "Nothing was left open on {numbers(items, ids, ", ")}."
    :several_customers(ids) =>
      "It states documents of several customers: {with_customers(items, ids, ", ")}."
    :other_customer(id) =>
      "What it states was issued to {items.customers[id].name}, not to the payer."
    :only_credit_notes => "It states a credit note, but no open invoice."
    :left_out(ids) => "It also states {numbers(items, ids, ", ")}, but adds up only without that."
    :too_many_stated => "It isn't for all of its invoices, and it states too many to choose among."
    :different_total(total) => "The open amount of what it states was {total}."
    :inferred_number =>
      "The number isn't plainly written in full, and the amount doesn't confirm it."
    :short_serial(id, rival) =>
      "The payer is unknown, and the number taken for {items.documents[id].number} may be a "
        + "month or an address. The amount is that of {with_customers(items, [rival], "")}."
    :amount_matches(id) =>
      "The amount is that of {items.documents[id].number}, which it doesn't state."
    :difference_matches(id) =>
      "The difference is that of {items.documents[id].number}, which it doesn't state."
    :tie(first, second) =>
      "Both {numbers(items, first, " + ")} and {numbers(items, second, " + ")} fit the amount."
    :stated_elsewhere(ids) =>
      "The amount fits {numbers(items, ids, " + ")}, but an unassigned payment states some of that."
    :no_combination =>
      "It states no number, and no small combination of the customer's documents fits."
    :unknown_payer([]) => "It states no number, and doesn't point to one customer."
    :unknown_payer(ids) =>
      "It states no number. The amount is that of {with_customers(items, ids, " or ")}."
  }
}

fn numbers(items: OpenItems, ids: [DocumentId], separator: Str) -> Text {
  ids.map(id => items.documents[id].number).join(separator)
}

fn with_customers(items: OpenItems, ids: [DocumentId], separator: Str) -> Text {
  ids
    .map(id => {
      document = items.documents[id]
      "{document.number} ({items.customers[document.customer].name})"
    })
    .join(separator)
}
