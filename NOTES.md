# Notes

## Open questions about the spec
- **Is `FRA 1043|7C3F0266A1D8` a number and a code, or one chopped code?** A line break, shown as
  `|`, may stand for a space, so rules 6 and 19 clash there. A listed number that ends at the break
  counts if a word such as `fra` comes right before it and the rest is still a code. Without that
  word, it takes seven digits, so `PAGAMENT 1043|7C3F0266A1D8` states nothing.

## Rules that must always hold
Rules 3 to 5 and 8 to 11 are about the payments that the bookkeeper hasn't decided.

1. Every cent of a payment is accounted for: its allocations plus its unassigned remainder equal it.
2. No invoice is overpaid, and no credit note is used for more than it's worth.
3. A stated invoice number outranks a matching amount, in the same payment or in another one.
4. When two combinations fit equally well, neither is chosen.
5. A payment is never spread over the invoices of two customers.
6. An invoice number is found wherever the bank chopped it.
7. Money that's left unassigned is always on the list of doubtful cases.
8. An amount that several customers owe never turns a plain, unannounced number into a stated invoice.
9. Shorthand and ranges aside, the order in which a payer lists their own documents, each written in
   full, doesn't change where the money goes.
10. With customer ids, no payment is spread over two ids, and an amount alone pays only documents
    with the payer's id.
11. A payment goes oldest first over several stated invoices, leaving some unpaid, only if no choice
    of the stated documents, of any size, adds up to it.
12. A decided payment gets exactly what its rows say, in whatever order they come, or the run is
    refused.
13. Read as a list, remaining.csv has each document open for its listed amount less its allocations,
    and nothing else open.
14. A payment that its months settle pays only the payer's invoices of those months, each in full.
15. A month is found wherever the bank chopped it.
16. A payment whose message names no month is matched without regard to months.
17. Two downloads of one complete statement never count a payment twice, whatever their entries'
    order.
18. No file that's named on the command line is silently ignored.
19. Replacing one code that states nothing by another never changes where a payment goes.

## Other rules
Reading the files:
- Everything is in euros, and any other currency is refused.
- A statement is refused if it has an opening balance and its entries don't lead to a closing one.
- So is one with an entry that doesn't start a line, as when lines end in CR alone.
- Pages that follow each other in a file, from a `:62M:` to a `:60M:` of the same account and amount,
  are one statement. A later page overlaps by the first page's opening balance, and by its own.
- An account's spaces and case don't matter to a reversal either.
- A payment's date is its value date. Debits and entries of 0 are ignored.
- Every row needs a name, even if it has a `customer_id`.
- Two documents whose numbers differ only in case, separators or leading zeros are refused, and so
  is a number with no digit.
- An amount such as 1.234 is refused as unclear, and so is a list that passes 999,999,999,999.99.
- An `iban` cell is ignored if it has fewer than 15 letters and digits, or no digit.
- A `currency` column in the list has to say EUR. Other extra columns are ignored.
- A CSV file's separator is the one that gives its heading the columns that it needs.

Recognizing the payer:
- Names are compared without case, accents, spaces or punctuation, and S.L. and the like may be left
  off, though not the Sal of La Sal. The whole name has to be there, in order.
- An IBAN outranks a name, and a longer name outranks one inside it. If two customers fit, the payer
  is unknown. With customer ids, the IBAN of just one of them settles it, in any field.

Finding numbers:
- A line break inside digits joins them, unless that makes the number too long for its series, or
  the amount paid comes after it. So the tail of a chopped phone number can be read as a plain
  number.
- If a listed number's last digits could be its year or its serial, as in 1-26, they're read in the
  way that puts it in a series with other listed numbers.
- A number counts by itself if it has its series letters or at least seven digits. Otherwise it
  needs a word such as "factura" before it, or else three digits and the right payer or amount, as
  README.md says. A full number also counts if it's listed with one of that customer's that does.
- Dates, quarters such as 4T, amounts, payment terms and Spanish IBANs aren't taken for numbers. A
  currency between two numbers goes with the one that has cents or is the amount paid.
- Two years in a row, as in `CURS 2019/20`, state nothing, unless the first is an open number that
  isn't taken for a year. So `2043/44` is a list.
- Up to three letters that are joined to a number are its series, so R2026-0123 isn't F2026-0123.
  That leaves out labels such as F, N and REF, and letters that may be the end of a chopped word.
- A label may also be joined to a number that has its own series, as in REF-F2026-0123.
- A label's letters are a series if any listed number has them as a part, whoever's it is. Right
  after the digits of another code, as in 7C3F1043, they aren't a label.
- A serial isn't looked for inside a number with no separator, so `FRA 139` doesn't find 20260139,
  and is listed.
- A plain number counts at the head of a list that nothing announces, as in an unknown payer's
  `1044, R-0012`, if both are one customer's and written in full.
- An abbreviation stands only for the payer's documents, if the payer is known. Shorthand and ranges
  stay with the customer whose number they follow.
- In a list, the same customer's open document is found by its full number, whichever series comes
  before it. Digits that find a document as shorthand, such as the 13 of R-0012/13, keep that
  meaning, unless they'd only repeat the number right before them. So `R-0012, 12` and `1012, 12`
  state that customer's 12, if it's open. The 12 of `R-0012, R-0013, 12` is still R-0012.
- The 3 of `fra 12 menos abono 3` is credit note R-3, even beside an invoice F-3, but not if an
  invoice is numbered plain 3. The payment is then a partial one, and is listed.
- Digits that fit two other documents as shorthand, such as the 44 of `1043, 44` with 1044 and 44
  both open, are given to neither.
- After a serial written alone, digits that fit one of the customer's open documents as shorthand, and
  another as its serial, go to neither. So the 3 of `FRAS 125 I 3` is neither F2026-0123 nor
  F2027-0003. That lasts until the run has a number with more than its serial, or a plain number in
  full. Shorthand after one of those, as in `F2026-0012/13/14`, looks in that series first.
- A count right beside a number, as in "fra 12, 2 caixes", is taken for that customer's invoice 2 if
  there is one. A day before a month's name, or a year after it, doesn't make a list.
- 123-126 is a range, and 123-124-126 is a list.
- A number that could be two documents is given to neither.
- Separate fields, such as `/REMI/` and `/EREF/`, are each read alone.
- The reference in `:61:` is used only if the message states no number. A number that ends at its
  16th character is unclear, since the bank cuts it there.

Codes and tax ids:
- A code counts for nothing in any field, so no piece of it is a payer's name or a month's year.
- A label may be joined to a code, as in `REF-7C3F0266A1D8`.
- A code contains a listed number if it has all of that number's letters and digits in a row, with
  or without hyphens. So a date such as 20260101 in a code isn't F2026-0101.
- Lines that each have just a number, as in `A-101|A-102|A-103`, are a list and not a chopped code.
- A tax id may have punctuation after its word or its letter, as in `C.I.F.: F-08123456`. It states
  nothing even if it's a listed number too.

Finding months:
- Months are read in the message of `:86:`, and not in the payer's field or the reference in `:61:`.
- `SETIEMBRE` is September too. A range, such as `OCTUBRE A DESEMBRE`, names just its two ends.
- A month that's a word of any of the customer's names doesn't count in either language. So Marc
  Vila's `MARZO` doesn't name March.
- A year is from 1900 to 2099, and isn't the amount paid, as in `MAIG 2000 EUR`. It's only that of
  the month right before it, in the same field.
- A month that's named twice is one month, unless it's with two different years.
- A line break beside a month is taken for a space, unless the letters across it make a word of the
  customer's name, or one of a list of common words such as MAYOR and GENERAL. So a rare word that's
  chopped right beside a month inside it names that month.
- A piece of a chopped month and year, such as the 202 of 2026, isn't a number. A listed number that
  starts with letters still is, and so is the R-26 of a `GENER-26` that's chopped before its R.

Allocating:
- Any two combinations that add up to the cent tie, even if one has fewer or older invoices, unless
  just one of them has the months named. Two that both have those months still tie.
- Months don't choose among the documents that a payment states.
- A small combination is up to four invoices and credit notes.
- The amount alone never chooses the customer. A payment with no number and no recognized payer
  stays unassigned.
- A payment that states a number that isn't open is never matched by amount.
- If a payment is exactly for some of the documents that it states, it goes to those. That's looked
  for among up to four of them, and all but up to four. If no choice of them fits, the oldest are
  paid first, within README.md's limit for long lists, and the case is listed as doubtful.
- A stated credit note is used only for what the payment leaves uncovered. An unstated one is only
  mentioned, if it explains the difference.
- A payment that states another customer's invoice goes to that invoice, and is listed as doubtful.
- A partial payment of one invoice isn't doubtful, unless its number was abbreviated or unclear, or
  another of the customer's documents matches the amount or the difference.
- An unknown payer's short serial is listed even if credit notes are stated with it, or the other
  customer's invoice is already paid. Leading zeros count, so `FRA 012` isn't short, and nor is a
  serial that the message also gives with more digits.
- An amount never matches a document that's dated after the payment, or one that's stated by a
  payment with money still unassigned.
- An invoice and a credit note that cancel each other don't make a second combination. Among stated
  documents, they're left out of a small choice, and settled with a choice of all but a few.
- Only entries marked RC take a payment back, and a plain debit never does.
- Reversals are listed as doubtful. An earlier payment of the same amount, to the same account,
  stays unassigned unless it's known to be from another payer. One with the same value date in
  another file counts as earlier.

Decisions:
- Decided payments go first, whatever their message, payer or reversal, and the others are matched
  against what's left open. A decided payment's message keeps no document from them.
- A decision doesn't say which payment a reversal took back, so an undecided one of that amount
  still stays unassigned.
- A plain number is still weighed by the amounts in the list, and not by what decisions leave open.
- A decision's number is compared group by group, so 1-23 isn't 12-3. Failing that, it may be one
  document's number with all its separators left out, as F20260130 is F2026-0130.
- A `source` may have the ' that allocations.csv puts before what could run as a formula.
- A row with no document still needs its payment's `source`, `date` and `payment`.
- A document that's listed at zero counts as an invoice with nothing open.
- Only one mistake is reported: the first that's within a row, or else the first total that's wrong.

What's still open:
- remaining.csv has the list's rows that are still open. Every cell but `amount` is as it was in the
  list, with no ' put before a formula.
- Each of a customer's IBANs that's on none of that customer's open rows keeps its first row, at
  zero, as long as the customer has an open invoice or credit note. Case and spaces don't make it
  another IBAN, and a cell that's ignored as an IBAN keeps no row.
- No row is kept for a name's sake. With customer ids, a name that's only on paid rows is lost, so
  next month it recognizes nobody, or a namesake who still has it.
