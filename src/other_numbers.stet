// Tells a document's number from the other numbers in a message: account numbers, dates, amounts
// and years.
part of references

// If another kind of number starts at `start`, returns where it ends. A listed number wins over one
// that's written the same way, such as 2026.12.
fn Message.other_number_end(self, start: Size, best: Reading?, expects_list: Bool) -> Size? {
  end = spanish_iban_end(@tokens, start)
    else dates.end_of(@tokens, start, expects_list)
    else amounts.measure_at(@tokens, start, expects_list, @paid)?.end
    else @season_end(start, best, expects_list)
    else return none
  reading = best else return end
  is_listed =
    reading.end >= end and reading.found.form is :exact and reading.found.number.parts.size > 1
  if is_listed or @is_before_measure(reading) { none } else { end }
}

fn spanish_iban_end(tokens: [Token], start: Size) -> Size? {
  if tokens[start].is_number { return none }
  var digits = 0
  for at in (try word_end(tokens, start, ["es"]))..tokens.size {
    if not tokens[at].is_number or tokens[at].gap is not "" | " " | "-" or digits > 22 { break }
    digits += tokens[at].text.size
    if digits == 22 { return at + 1 }
  }

  none
}

fn Message.season_end(self, start: Size, best: Reading?, expects_list: Bool) -> Size? {
  if expects_list or (best is some(first) and @only_looks_like_year(first)) { return none }
  years.season_end(@tokens, start)
}

// A listed 2043 is no year in 2027. So 2043/44 is a run, and not a season or number 44 of 2043.
fn Message.only_looks_like_year(self, reading: Reading) -> Bool {
  not reading.found.candidates.is_empty() and @year_verdict(reading) is :only_like_year
}

fn Message.year_verdict(self, reading: Reading) -> years.Verdict {
  years.judge(@tokens, reading.start, reading.end, @year)
}

// In "1043|300,00 EUR", the line break stands for a space if 1043300 is too long for the series,
// and isn't the amount paid.
fn Message.is_before_measure(self, reading: Reading) -> Bool {
  joined = amounts.measure_at(@tokens, reading.start, false, @paid) else return false
  not joined.is_amount_paid
    and not reading.found.candidates.is_empty()
    and is_cut(@tokens, reading.end)
    and not @tokens[reading.end].text.starts_with("0")
    and amounts.measure_at(@tokens, reading.end, false, @paid)?.end == joined.end
}

// If the reading is only a piece of a month and its year, as the 202 of "MAIG 202|6" and the R-2026
// of "GENE|R-2026" are, returns where that year ends. A listed number with its series still counts.
fn Message.chopped_month_end(self, reading: Reading) -> Size? {
  starts_at_cut = is_cut(@tokens, reading.start)
  if not starts_at_cut and not is_cut(@tokens, reading.end) { return none }
  if not @tokens[reading.start].is_number and not reading.found.candidates.is_empty() {
    return none
  }

  end = try years.dated_month_end(@tokens, reading.start, @paid)
  if reading.end < end or (reading.end == end and starts_at_cut) { end } else { none }
}
