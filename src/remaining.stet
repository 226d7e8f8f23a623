// Writes what's still open after a run, as the next run's list.
import csv
import ./allocations { Style }
import ./documents { CustomerId, Document, OpenItems }
import ./ledger { open_on }
import ./money { Euros }
import ./sheets { Sheet }

// `items` were read from `list`. Its rows are read again, to save keeping every cell meanwhile.
pub fn write(list: Str, items: OpenItems, open: [Euros]) -> Text {
  style = Style.like(items)
  var sheet = Sheet(list, documents.required_columns)
  amount_at = sheet.position_of("amount") else panic("the list has that column")

  // A writer for people would put a ' before some cells, and so change a name or an id.
  var out = csv.Writer.for_programs(items.separator, line_ending: :lf)
  out.write_row(sheet.heading)
  for id, stays in rows_that_stay(items.documents, open) {
    if not sheet.next() { panic("each document has a row") }
    if not stays { continue }
    var cells = copy sheet.cells()
    cells[amount_at] = style.amount(open[id])
    out.write_row(cells)
  }

  style.start + out.take_text()
}

spec fn has_open_row(documents: [Document], open: [Euros], customer: CustomerId) -> Bool {
  any id, document in documents { document.customer == customer and open_on(open, id) != 0 }
}

spec fn has_same_iban(one: Document, other: Document) -> Bool {
  one.customer == other.customer and one.iban == other.iban
}

spec fn is_first_to_keep_iban(documents: [Document], open: [Euros], at: Int) -> Bool {
  document = documents.get(at) else return false
  document.iban is not none
    and has_open_row(documents, open, document.customer)
    and every id, other in documents {
      if has_same_iban(other, document) { id >= at and open_on(open, id) == 0 }
    }
}

// A row with nothing open stays only to keep an IBAN of a customer who has other rows open.
fn rows_that_stay(documents: [Document], open: [Euros]) -> List<Bool> {
  require open.size == documents.size
  claim result.size == documents.size
  claim every id, stays in result {
    stays == (open[id] != 0 or is_first_to_keep_iban(documents, open, id))
  }

  // No customer who has anything open loses an IBAN.
  claim every document in documents {
    if document.iban is not none and has_open_row(documents, open, document.customer) {
      any id, other in documents { result[id] and has_same_iban(other, document) }
    }
  }

  var with_open_rows = Set<CustomerId>(), kept = Set<(CustomerId, Text?)>()
  for at, document in documents {
    invariant every customer: CustomerId {
      with_open_rows.has(customer)
        == any id in 0..at { documents[id].customer == customer and open[id] != 0 }
    }

    invariant every one in documents {
      kept.has((one.customer, one.iban))
        == (one.iban is not none
          and any id in 0..at { has_same_iban(documents[id], one) and open[id] != 0 })
    }

    if open[at] == 0 { continue }
    with_open_rows.add(document.customer)
    if document.iban is not none { kept.add((document.customer, document.iban)) }
  }

  var stays = List<Bool>()
  for at, document in documents {
    invariant stays.size == at and every id in 0..at {
      stays[id] == (open[id] != 0 or is_first_to_keep_iban(documents, open, id))
    }

    invariant every one in documents {
      if one.iban is not none and has_open_row(documents, open, one.customer) {
        kept.has((one.customer, one.iban))
          == any id, other in documents { has_same_iban(other, one) and (id < at or open[id] != 0) }
      }
    }

    invariant every one in documents {
      if kept.has((one.customer, one.iban)) {
        any id, other in documents {
          has_same_iban(other, one) and (open[id] != 0 or (id < at and stays[id]))
        }
      }
    }

    keeps_iban = document.iban is not none
      and with_open_rows.has(document.customer)
      and not kept.has((document.customer, document.iban))
    if keeps_iban { kept.add((document.customer, document.iban)) }
    stays.push(open[at] != 0 or keeps_iban)
  }

  stays
}
