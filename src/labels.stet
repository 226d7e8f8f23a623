// Finds the labels that are joined to a number, as in F/1043 and REF.1043, for cleaning.stet.
part of references

fn Message.labels(self) -> List<Label> {
  var labels = List<Label>(), at: Size = 0, number_end: Size = 0
  while at < @tokens.size {
    // The F of 7C3F1043 is inside a code, but the second one of F1043F1044 isn't.
    is_inside_code = at != number_end and @is_attached(at, [""])
    end = if is_inside_code { none } else { @joined_label_end(at) }
    if end is some(number_start) {
      labels.push(Label { start: at, number_start })
      number_end = number_start + 1
      while is_cut(@tokens, number_end) { number_end += 1 }
    }

    at = end else (at + 1)
  }

  labels
}

// If a label is joined to a number at `at`, returns where that number starts.
fn Message.joined_label_end(self, at: Size) -> Size? {
  if @tokens[at].is_number { return none }
  end = try words.label_end(@tokens, at)
  next = try @tokens.get(end)
  if next.gap is not "" | "." | "/" | "-" or is_cut(@tokens, end) { return none }
  if not next.is_number and @best_reading(end) is none { return none }
  if @catalog.has_series(squeeze(@tokens[at..end])) or @ends_other_word(at, end) { return none }
  end
}

// A line break before a label is taken for a space, unless the letters across it mean something
// together, as in "FRA C|N-12" and "ABO|NO-3".
fn Message.ends_other_word(self, at: Size, end: Size) -> Bool {
  var start = at
  while is_cut(@tokens, start) and at - start < @catalog.longest_written() {
    start -= 1
    word = squeeze(@tokens[start..end])
    if @catalog.has_series(word)
        or @in_other_series(start) is not none
        or (word.size <= longest_series and words.follows_announcement(@tokens, start))
        or words.credit_announcement_end(@tokens, start) == end {
      return true
    }
  }

  false
}
