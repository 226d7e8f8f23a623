# Notes

In the examples, `|` is a line break. README.md's known limits name the cases in which the program
falls short of a rule.

## Rules that must always hold
Rules 3 to 5 and 8 to 11 are about the payments that the bookkeeper hasn't decided.

1. Every cent of a payment is accounted for: its allocations plus its unassigned remainder equal it.
2. No invoice is overpaid, and no credit note is used for more than it's worth.
3. A stated invoice number outranks a matching amount, in the same payment or in another one.
4. When two combinations fit equally well, neither is chosen.
5. A payment is never spread over two customers, and an amount alone pays only the payer's
   documents. If the list has customer ids, a customer is an id.
6. An invoice number or a month is found wherever the bank chopped it. The exception is a number
   that only a line break parts from a code, since the two may be one chopped code. A listed number
   then counts if it has seven digits, or if a word such as `fra` comes right before it and the rest
   is still a code. So `FRA 1043|7C3F0266A1D8` states 1043, and `PAGAMENT 1043|7C3F0266A1D8` states
   nothing.
7. Money that's left unassigned is always on the list of doubtful cases.
8. An amount that several customers owe never turns a plain, unannounced number into a stated
   invoice.
9. Shorthand and ranges aside, the order in which a payer lists their own documents, each written in
   full, doesn't change where the money goes.
10. A payment goes oldest first over several stated invoices, leaving some unpaid, only if no choice
    of the stated documents, of any size, adds up to it.
11. A payment that its months settle pays only the payer's invoices of those months, each in full.
12. A decided payment gets exactly what its rows say, in whatever order they come, or the run is
    refused.
13. Read as a list, remaining.csv has each document open for its listed amount less its allocations,
    and nothing else open.
14. Two downloads of one complete statement never count a payment twice, whatever their entries'
    order.
15. No file that's named on the command line is silently ignored.
16. Replacing one code that states nothing by another never changes where a payment goes.

## Other rules
Reading the statements:
- A balance in any currency but EUR is refused.
- A statement is refused if it has an opening balance and its entries don't lead to a closing one.
- So is one with an entry that doesn't start a line, as when lines end in CR alone.
- Pages that follow each other in a file, from a `:62M:` to a `:60M:` of the same account and
  amount, are one statement. A later page overlaps by the first page's opening balance, and by its
  own.
- A payment's date is its value date. Debits and entries of 0 are ignored.

Reading the list:
- A CSV file's separator is the one that gives its heading the columns that it needs.
- Every row needs a name, even if it has a `customer_id`.
- Two documents whose numbers differ only in case, separators or leading zeros are refused, and so
  is a number with no digit.
- An amount such as 1.234 is refused as unclear, and so is a list that passes 999,999,999,999.99.
- An `iban` cell is ignored if it has fewer than 15 letters and digits, or no digit.
- A row whose `currency` column names any but EUR is refused. Other extra columns are ignored.

Recognizing the payer:
- Names are compared without case, accents, spaces or punctuation. An ending that spells a legal
  form, such as S.L. or S.A.U., may be left off, though not the Sal of La Sal. The rest of the name
  has to be there, in order.
- The payer's field is tried first, then the message, and then the reference in `:61:`. The first
  that points to any customer decides.
- Within one of those, an IBAN outranks a name, and a longer name outranks one inside it. If two
  customers fit, the payer is unknown. With customer ids, the IBAN of just one of them settles it,
  in any field.

Finding numbers:
- A line break inside digits joins them, unless that makes the number too long for its series, or
  the amount paid comes after it.
- If a listed number's last digits could be its year or its serial, as in 1-26, they're read in the
  way that puts it in a series with other listed numbers.
- A number counts by itself if it has its series letters or at least seven digits. A plain number
  that nothing announces needs at least three.
- Dates, quarters such as 4T, amounts, payment terms and Spanish IBANs aren't taken for numbers,
  unless they look like a listed series together with what's before them, as `2026 45 EUR` can. A
  currency between two numbers goes with the one that has cents or is the amount paid.
- Two years in a row, as in `CURS 2019/20`, state nothing, unless the first is an open number that
  isn't taken for a year. So `2043/44` is a list.
- Up to three letters that are joined to the front of a number are its series, so R2026-0123 isn't
  F2026-0123. That leaves out labels such as F, N and REF, and letters that may be the end of a
  chopped word.
- A label may also be joined to a number that has its own series, as in REF-F2026-0123.
- A label's letters are a series if any listed number has them as a part, whoever's it is. Right
  after the digits of another code, as in 7C3F1043, they aren't a label.
- A serial isn't looked for inside a number with no separator, so `FRA 139` doesn't find 20260139,
  and is listed.
- An abbreviation stands only for the payer's documents, if the payer is known.
- Separate fields, such as `/REMI/` and `/EREF/`, are each read alone.
- The reference in `:61:` is used only if the message states no number. A number that ends at its
  16th character is unclear, since the bank cuts it there.

Lists and ranges:
- 123-126 is a range, and 123-124-126 is a list. Shorthand and ranges stay with the customer whose
  number they follow.
- A plain number counts at the head of a list that nothing announces, as in an unknown payer's
  `1044, R-0012`, if both are one customer's and written in full.
- In a list, the same customer's open document is found by its full number, whichever series comes
  before it. Digits that find a document as shorthand, such as the 13 of R-0012/13, keep that
  meaning, unless they'd only repeat the number right before them. So `R-0012, 12` and `1012, 12`
  state that customer's 12, if it's open. The 12 of `R-0012, R-0013, 12` is still R-0012.
- Digits that fit two other documents as shorthand, such as the 44 of `1043, 44` with 1044 and 44
  both open, are given to neither.
- After a serial written alone, an open document with those digits as its serial is a rival to
  shorthand, as in README.md's `fras 125 i 3`. That lasts until the run has a number with more than
  its serial, or a plain number in full. Shorthand after one of those, as in `F2026-0012/13/14`,
  looks in that series first.
- The 3 of `fra 12 menos abono 3` is credit note R-3, even beside an invoice F-3, but not if an
  invoice is numbered plain 3. The payment is then a partial one, and is listed.
- A day before a month's name doesn't continue a list if just a space comes before it. After a comma
  or a hyphen it can, as shorthand. A month's year doesn't begin a list.

Codes and tax ids:
- A code counts for nothing in any field, so no piece of it is a payer's name or a month's year.
- A label may be joined to a code, as in `REF-7C3F0266A1D8`.
- A code contains a listed number if it has all of that number's letters and digits in a row, with
  or without hyphens. So a date such as 20260101 in a code isn't F2026-0101.
- Lines that each have just a number, as in `A-101|A-102|A-103`, are a list and not a chopped code.
- A tax id may have punctuation after its word or its letter, as in `C.I.F.: F-08123456`. It states
  nothing even if it's a listed number too.

Finding months:
- Months are read in the message of `:86:`, and not in the payer's field or the reference in `:61:`.
- `SETIEMBRE` is September too.
- A month in any of the customer's names counts in neither language. So Marc Vila's `MARZO` doesn't
  name March.
- A month's year is from 1900 to 2099, and isn't the amount paid, as in `MAIG 2000 EUR`. It's only
  that of the month right before it, in the same field.
- A month that's named twice is one month, unless it's with two different years.
- A piece of a chopped month and year, such as the 202 of 2026, isn't a number. A listed number that
  starts with letters still is, and so is the R-26 of a `GENER-26` that's chopped before its R.

Allocating:
- Two combinations tie even if one has fewer or older invoices.
- Months don't choose among the documents that a payment states.
- A payment that states a number that isn't open is never matched by amount.
- Stated documents that cancel each other are left out of a small choice, and settled with a choice
  of all but a few.
- A reversal holds back each earlier payment of its amount to its account, whatever that account's
  spaces and case, unless the two are known to be from different payers. One with the same value
  date in another file counts as earlier.

What's listed as doubtful, besides money that's left unassigned:
- A reversal is listed.
- So is a payment that states another customer's invoice, though it goes to that invoice.
- So is one that leaves out some of the documents that it states, or pays several of them oldest
  first. An unstated credit note is mentioned if it explains the difference, but isn't used.
- A partial payment of one invoice is listed only if its number was abbreviated or unclear, or
  another of the customer's documents matches the amount or the difference.
- An unknown payer's short serial is listed even if credit notes are stated with it, or the other
  customer's invoice is already paid. Leading zeros count, so `FRA 012` isn't short, and nor is a
  serial that the message also gives with more digits.

Decisions:
- A decided payment's message keeps no document from the other payments.
- A decision doesn't say which payment a reversal took back, so an undecided one of that amount
  stays unassigned.
- A plain number is weighed by the amounts in the list, and not by what decisions leave open.
- A decision's number is compared group by group, so 1-23 isn't 12-3. Failing that, it may be one
  document's number with all its separators left out, as F20260130 is F2026-0130.
- A `source` may have the ' that allocations.csv puts before what could run as a formula.
- A row with no document needs its payment's `source`, `date` and `payment` too.
- A document that's listed at zero counts as an invoice with nothing open.
- Only one mistake is reported: the first that's within a row, or else the first total that's wrong.

In remaining.csv:
- No ' is put before a cell that could run as a formula.
- Case and spaces don't make an IBAN another one, and a cell that's ignored as an IBAN keeps no row.
