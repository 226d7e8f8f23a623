// Recognizes which customer made a payment.
import ./documents { Customer, CustomerId }
import ./tokens { Token, squeeze, tokenize }

// Banks and payers often leave these off the end of a name.
const legal_forms = [
  "sl", "slu", "sll", "slp", "sa", "sau", "sal", "scp", "cb", "sccl", "scoop", "coop",
]

// These legal forms are also nouns. After one of the small words, they're part of the name, as in
// La Sal.
const nouns = ["sal", "coop"]
const small_words = ["la", "una", "de", "amb", "con", "sense", "sin", "i", "y", "can", "cal"]

pub type Payers { ibans: Directory, names: Directory, has_ids: Bool }

// Its keys are squeezed, so they're found however the text was spaced or chopped.
type Directory { customers: Map<Text, List<CustomerId>> = Map(), longest_key: Size = 0 }

pub fn Payers.new(customers: [Customer], has_ids: Bool = false) -> Payers {
  var payers = Payers { ibans: Directory {}, names: Directory {}, has_ids }
  for id, customer in customers {
    for iban in customer.ibans { payers.ibans.add(iban, id) }
    payers.add_name(customer.name, id)
    for name in customer.other_names { payers.add_name(name, id) }
  }

  payers
}

fn Payers.add_name(edit self, written: Str, customer: CustomerId) {
  name = tokenize(written)
  @names.add(squeeze(name), customer)
  @names.add(squeeze(without_legal_form(name)), customer)
}

fn without_legal_form(name: [Token]) -> [Token] {
  for end in 1..name.size {
    if not legal_forms.has(squeeze(name[end..])) { continue }
    is_noun = nouns.has(name[end].text) and small_words.has(name[end - 1].text)
    return if is_noun { name } else { name[..end] }
  }

  name
}

// Tries the texts in order, and the first that points to any customer decides. An IBAN outranks a
// name. Returns none if no customer fits, or if several do.
pub fn Payers.recognize(self, texts: [Str]) -> CustomerId? {
  for at, text in texts {
    words = tokenize(text)
    owners = @ibans.search(words)
    named = @names.search(words)
    if owners.is_empty() and named.is_empty() { continue }
    if owners is [owner] { return owner }

    fitting = named.filter(id => owners.is_empty() or owners.has(id))
    if fitting is [payer] { return payer }
    return if @has_ids { @told_apart(fitting, texts[at + 1..]) } else { none }
  }

  none
}

// Namesakes are told apart by an IBAN, even if it isn't in the same text as the name.
fn Payers.told_apart(self, namesakes: [CustomerId], texts: [Str]) -> CustomerId? {
  owners = Set.of(texts.flat_map(text => @ibans.search(tokenize(text))))
  [payer] = namesakes.filter(id => owners.has(id)) else return none
  payer
}

fn Directory.add(edit self, key: Str, customer: CustomerId) {
  @customers.get_or_insert(key, []).push_unique(customer)
  @longest_key = max(@longest_key, key.size)
}

// A key inside a longer one doesn't count, so "Bar Sol Nou" isn't also Bar Sol.
fn Directory.search(self, words: [Token]) -> List<CustomerId> {
  var found = Set<CustomerId>(), covered = 0
  for start in 0..words.size {
    (end, customers) = @longest_match(words, start) else continue
    if end <= covered { continue }
    found.extend(customers)
    covered = end
  }

  found.keys()
}

fn Directory.longest_match(self, words: [Token], start: Size) -> (Size, List<CustomerId>)? {
  var key = "", longest: (Size, List<CustomerId>)? = none
  for at in start..words.size {
    key.add(words[at].text)
    if key.size > @longest_key { break }
    if @customers.get(key) is some(customers) { longest = (at + 1, customers) }
  }

  longest
}
