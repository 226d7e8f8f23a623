// Finds the months that a payer's message names, as in "QUOTA NOVEMBRE" or "cuota de mayo de 2026".
import time
import ./documents { Customer }
import ./money { Euros }
import ./tokens { Token, divider, squeeze, tokenize, word_end }
import ./words
import ./years

// With no year, it's that month of any year.
pub data Month { number: time.Month, year: Int? = none }

pub fn Month.has(self, date: time.Date) -> Bool {
  date.month == @number and (@year is none or @year == date.year)
}

// No date is in two of them.
pub type Months = List<Month>
  where every later in 0..it.size {
    every earlier in 0..later { not overlap(it[earlier], it[later]) }
  }

fn overlap(one: Month, other: Month) -> Bool {
  one.number == other.number and (one.year is none or other.year is none or one.year == other.year)
}

// A line break may stand for a space, so only knowing the word shows that MAYO|R isn't May.
const longer_words = [
  "general", "generals", "generales", "generalitat", "generacio", "generacion", "generador",
  "generar", "generat", "generada", "generado", "genere", "generes", "genero", "generos", "generic",
  "generico", "marca", "marcas", "marcar", "marcat", "marcado", "marcal", "marcel", "marcela",
  "marcelo", "marcelino", "march", "marcha", "marcial", "marco", "marcos", "marcs", "comarca",
  "comarcal", "mayor", "mayores", "mayoral", "mayoria", "mayorista", "mayordomo", "tamayo",
  "junior", "juniors", "junyent", "agostino",
]

const known_words: List<Str> = words.months + longer_words

// A month that's a word of the payer's name is left out, in both languages.
pub fn find(text: Str, payer: Customer, paid: Euros) -> Months {
  written = ([payer.name] + payer.other_names.keys()).flat_map(name => tokenize(name))
  name = written.map(word => word.text[..])
  found = text.split_text(divider)
    .flat_map(field => mentions(tokenize(field), name, paid))
    .filter(month => not name.any(word => number_of(word) == month.number))

  // Those with a year go first, since the same month without one adds nothing to them.
  var months = List<Month>()
  for month in found.sorted_by(month => month.year is none) {
    if not months.any(other => overlap(other, month)) { months.push(month) }
  }

  months
}

fn mentions(tokens: [Token], name: [Str], paid: Euros) -> List<Month> {
  var found = List<Month>(), at: Size = 0
  while at < tokens.size {
    end = max(
      word_end(tokens, at, known_words) else (at + 1),
      word_end(tokens, at, name) else (at + 1),
    )

    if number_of(squeeze(tokens[at..end])) is some(number) {
      found.push(Month { number, year: years.of_month(tokens, end, paid)?.value })
    }

    at = end
  }

  found
}

fn number_of(word: Str) -> time.Month? {
  1 + try words.names_by_month.find_where(names => names.has(word))
}
