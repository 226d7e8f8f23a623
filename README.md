# Statement payment invoice matcher

This command is for a bookkeeper who has to work out which invoices the money in a bank statement
pays. It reads MT940 statements and a list of open invoices and credit notes. It puts each payer's
chopped message back together and reads the invoice numbers in it. When there are none, it tries
small combinations of that customer's documents. What it can't settle goes on a short list of
doubtful cases.

## The month's routine
The commands below run as shown from the project's folder, on the files in example/. Build the
program once, as tmp/main:

    stet build

**1. Run it** on the month's statements. The program remembers nothing between runs and never
changes its inputs, so give it the list as it stood before those statements.

    tmp/main example/january.sta --invoices example/open.csv --out tmp/january

This prints `Payments: 6. Fully allocated: 3. Doubtful cases: 4.` and writes three files in
tmp/january. allocations.csv says where the money went, doubts.txt has the cases to look at, and
remaining.csv has what's still open.

**2. Decide the doubts.** Each is a paragraph of doubts.txt, such as this one:

    2027-01-07  60.50 from Llibreria Pròleg  (example/january.sta:15)
      "LLIBRERIA PROLEG | PAGAMENT"
      Left unassigned.
      Both F2026-0127 and F2026-0128 fit the amount.

When you know where a payment belongs, write that in a file of decisions. You can copy its row from
allocations.csv and fill in the document. example/decisions.csv decides two of the four cases:

    date,source,payment,document,amount
    2027-01-07,example/january.sta:15,60.50,F2026-0128,60.50
    2027-01-08,example/january.sta:19,175.45,F2026-0130,175.45

**3. Run it again** with the same statements and list, and with your decisions. The new results
replace the old ones.

    tmp/main example/january.sta --invoices example/open.csv \
      --decisions example/decisions.csv --out tmp/january

This prints `Payments: 6. Fully allocated: 5. Doubtful cases: 2. Decided: 2.` The two cases that are
left are an installment, which was allocated, and 125.00 for an invoice that isn't open, which you
have to book by hand. The next run will know nothing of money that's still unassigned.

**4. Carry the list forward.** Add any new invoices to remaining.csv, and it's the next month's
list. A run never replaces one of its inputs, so give this one another `--out`.

    tmp/main example/february.sta --invoices tmp/january/remaining.csv --out tmp/february

This prints `Payments: 2. Fully allocated: 2. Doubtful cases: 0.`

## What goes in
Each input file may be in UTF-8 or in Latin-1.

**The statements** are one or more MT940 files in euros. The `:86:` field may be free text, `?20`
subfields or codes such as `/NAME/` and `/REMI/`. An entry marked RC takes a payment back, and a
payment that it may be about stays unassigned.

Statements that overlap are refused, with the file and line, and nothing is written. Two of one
account, whatever its spaces and case, overlap if they share a payment, and have either the same
balance before it or opening balances of the same date and amount. A payment is shared if its date,
amount, reference and `:86:` field are the same, however they're chopped. An interim report (MT942),
which has a `:34F:`, is always refused.

**The list** of open invoices and credit notes, which this page calls documents, is a CSV file with
commas or semicolons. It has these columns, in any order.

| Column | Holds |
|-|-|
| `number` | The document's number, such as `F2026-0123`, `123/2026` or `1043` |
| `customer` | The name, as the bank shows it |
| `date` | The date of issue, as `2026-12-31` or `31/12/2026` |
| `amount` | What's still open, as `1234.50` or `1.234,50`. It's negative for a credit note |
| `iban` | Optional. It recognizes a payer whom the bank calls by another name |
| `customer_id` | Optional. It tells customers apart, and if the column is there, no row may leave it blank |

Without `customer_id`, rows with the same name are one customer's. With it, rows are one customer's
just when their ids are the same, as written, without surrounding spaces. Any name on a customer's
rows recognizes that customer, and the results show the first. A name that two customers share
recognizes neither, though an IBAN still does.

**The decisions** are a CSV file that's read like the list. It needs the columns `date`, `source`,
`payment`, `document` and `amount` of allocations.csv.

Rows with one `source` are one payment's decision, wherever they stand. Each gives its `amount` to
its `document`, negative for a credit note. A row with no document allocates nothing, so it can hold
a payment back. What a decision doesn't allocate stays unassigned, and only then is the payment
listed as doubtful.

The run is refused, with the file and line, and nothing is written, if:
- A `source` is no payment of this run, or the `date` or `payment` isn't that payment's. So name the
  statements just as in the run that the rows came from.
- A document isn't in the list, or comes twice in one decision, or its amount is zero or has the
  wrong sign.
- One decision comes to more than its payment or less than zero, or all of them together take more
  from a document than the list has open. The line is that of the last row in that total.

## What comes out
**allocations.csv** has a row for each document that a payment went to, and one for any remainder,
so the `amount` column adds up to what was received. `basis` is `decision`, `reference`, `amount`
or `unassigned`, `source` is the line of the statement, and `still_open` is what's open after the
whole run. If the list has semicolons, this file has semicolons and decimal commas.

**doubts.txt** has a paragraph for each doubtful case. This page says that such a case is *listed*.

**remaining.csv** has the list's heading, separator and rows, with `amount` changed to what's open
after the run, and is encoded like allocations.csv. A row with nothing open is left out, unless it
stays at zero to keep an IBAN of a customer who still has open rows.

The exit code is 0 even with doubtful cases. It's 1 for a mistake in an input, 2 for a wrong
argument, an option that's given twice or a file that can't be read, and 3 if the results couldn't
be written.

## How it matches
From here on, `|` in a message stands for a line break. NOTES.md has the finer rules.

1. **Decided payments go first.** A decision outranks the message, the payer and any reversal, and
   may pay documents of any date and of several customers. The rest of this section is about the
   other payments, which are matched against what's left open.
2. **Payments that state numbers go next,** by date, and only to what they state. The program reads
   `F2026-0123`, `f2026/123`, `fra 123`, `F2026-0123/24/26`, `factures 123, 124 i 126`,
   `fras 123 a 126`, `fra 123 menos abono 7` and `fras 1043, R-0012, 1044`, whose full numbers may
   come in any order. Digits that could be two documents pay neither, as the 3 of `fras 125 i 3`
   with F2026-0123 and F2027-0003 open. A smaller payment is a partial one, and the excess of a
   larger one stays unassigned.
3. **The rest are matched by amount,** if the payer's name or IBAN is a customer's, and otherwise
   stay unassigned. The payment goes to up to four of that customer's documents, if they're the only
   ones that add up to the cent. Where several combinations do, the months in the message may pick
   one.

**A month,** as in `QUOTA NOVEMBRE` or `cuotas de mayo y junio de 2026`, picks among equal fees. The
payment goes to the combination that has one invoice issued in each month named, and no other
document, if there's just one such. Its `basis` is `amount`, and it isn't doubtful. A month is its
full name in Catalan or Spanish, as a whole word, in any case and with or without accents. A
four-digit year right after it, with or without `DE` or `DEL`, has to be that invoice's too. A month
that's a word of the customer's name doesn't count, so Marc Vila never names March. If only one
combination fits the amount, it's paid whatever its months.

**A plain number,** such as the 124 of `QUOTA SOCI 124`, may be a member's number or an address.
With no word such as `fra` before it, it counts only if the document is the payer's, or if the
payment is for just its amount and no other customer has an invoice for that amount in the list,
whatever its date. Otherwise the payment is treated as if the number weren't there, unless it's
written together with a number of that same customer that does count.

**A year** isn't a plain number. Outside a date or a month's year, a number from 2000 to 2099 is
taken for one only from five years before the payment's to one after. So in 2027, `PAGAMENT 2043`
states 2043 and `QUOTA 2027` states nothing, though `FRA 2027` does.

**A short serial** may be a month or an address, as in `FACTURA 12/2026` or `ESCALA F 12`. It still
pays invoice 12. But the payment is listed if the payer is unknown, it states just one invoice, that
serial is written with one or two digits, and another customer has an invoice in the list for the
amount paid.

**A label** F, N, NO, NUM, REF, PAGO or PAGAMENT that's joined to a number, directly or by a dot,
slash or hyphen, reads as a space, unless the list has a series of those letters. So `F/1043` counts
just when a plain `1043` would, and `FRA F/1043` is `FRA 1043`, while `PED-1043` states nothing. A
line break after a word's dot may stand for a space, so `S.L.|1043` is `S.L. 1043`.

**A code,** such as the `7C3F0266A1D8` of an `/EREF/`, is a word of twelve or more characters, all
digits, hyphens or letters A to F in either case, in which a letter directly follows a digit at
least twice. The payment is matched as if it weren't there, unless it's a number in the list, or
contains one of seven or more digits. It then states just that. A letter and eight digits right
after `CIF` or `NIF` state nothing either. Both hold wherever the bank chopped them.

## Known limits
In these cases the program can get a payment wrong. **Unless a line says that the case is listed,
doubts.txt may not show it.**

### Statements
- A payment counts twice if two downloads write its account differently, as an IBAN and as a number,
  or if the bank has reworded its reference or message.
- An overlap with its entries in another order is noticed only by the opening balance. So it isn't
  if the downloads start on different days, if one has no balances, or if each page is in its own
  file.
- An interim report with no `:34F:` is taken for a statement, and any file with no balances is taken
  to be in euros.
- A statement that's missing between two others isn't noticed, though the balances show it.
- A file that ends at a page's `:62M:` is taken for complete, though its last page is missing.
- A return that's booked as a plain debit (D) leaves the invoice paid, so look for those yourself.
- So does an RC entry that has an earlier value date than the payment, stands above it on the same
  day, or has the account as a number where the payment has an IBAN. That reversal is listed.
- A bank's code that the program doesn't know can hide the number, as `/ISDT/` at the start,
  `/REMI/USTD/1043/` and `/RFB/` do. So can a space before the first code.

### The list
- Unassigned money isn't in remaining.csv, so a member who has paid can still owe there. The payment
  is listed, but only in the run that read it.
- Without `customer_id`, two members with one name are one customer, even if their IBANs differ, and
  one can pay the other's invoice.
- A column headed `Customer ID` is ignored as an extra one, with the same result.
- With ids, a name that's only on paid rows isn't carried forward. In the next run it recognizes
  nobody, or a namesake who still has it.
- Adding Latin-1 rows to remaining.csv, which is UTF-8, can garble its names for good, as in
  `PrÃ²leg`. Those customers are then no longer recognized.
- Windows' ’ and – in a Latin-1 list come out in remaining.csv as control characters.

### Who paid
- A name with the surnames first, such as `SERRA ANNA`, isn't recognized. With no number stated, the
  payment stays unassigned and is listed.
- A surname that spells a legal form may be left off, so any `JOAN` is taken for Joan Sau, and any
  `MARIA` for Maria Sá. Beside another customer's name, it makes the payer unknown.
- A stranger's text that contains a customer's name is taken for that customer. So `ANNA SERRA PUIG`
  and `JO|ANNA SERRA` pay Anna Serra's fee, and `QUOTA ABRIL` pays that of Abril SCCL.
- A name in the payer's field outranks a name or an IBAN in the message, so
  `/NAME/ANNA SERRA/REMI/QUOTA JOAN PUIG` pays her fee and not his.
- The beneficiary in `/BENM//NAME/` is taken for a payer, if that name is or contains a customer's.

### Numbers that are missed
A payment whose only number is missed is matched by amount.
- A number that's joined to any word but a label is lost, as in `TRANSF.1043` or `QUOTA-1043`. So is
  one after such a word's hyphen or slash and a line break.
- `FACTURA NRO.1043`, `FACTURA NRO. 12` and `FACTURA REF. 12` state nothing.
- A number before `DIES` or `DIAS` is taken for a payment term, even in `FRA 1043 DIES 3 I 4`.
- A comma with no space joins a number to an amount, as in `FRA 1043,45 EUR` or `FRA 1043,50%`.
- In 2027, an invoice numbered from 2022 to 2028 needs a word such as `fra`, or another number
  beside it. So does any from 2000 to 2099 right after a month, even in a name, as in
  `ANNA ABRIL 2043`.
- A line break beside a code is taken for a cut in it. So a word of the same kinds of characters is
  lost with the code, as in `PAGAMENT 1043|7C3F0266A1D8` or `ABAD|7C3F0266A1D8`. Rule 6 in NOTES.md
  says which numbers are kept.
- `FRA 123 A FRA 125` isn't a range, and states just those two. What it leaves unassigned is listed.

### Numbers that are misread
- A member's number, or the tail of a chopped phone number, pays the payer's invoice of that number,
  even against a month, as in `SOCI 101 QUOTA NOVEMBRE` or `TEL 934567|101`. It also pays one for
  the very amount paid that no other customer owes.
- A month or a day after a word such as `factura`, as in `FACTURA 11/2026` or
  `FACTURA 11 DE NOVEMBRE`, pays invoice 11. It's listed only by the rule on short serials.
- A count beside a number is taken for that customer's invoice, as the 2 of `FRA 12, 2 CAIXES` is.
- `FRA 1043 2/2` also states the payer's invoice 2, if there is one.
- A day after a comma or a hyphen continues a list or makes a range, so `F2026-0210, 15 DE NOVEMBRE`
  also states F2026-0215.
- A month's year and the amount after it can be read as one number, so `NOVEMBRE 2026 45 EUR` pays
  F2026-0045.
- A year that's further off, as in `QUOTA 2019`, pays the payer's invoice 2019 if there is one.
- A date such as `QUOTA 20260101` pays F2026-0101, even from a stranger.
- A year after a serial is ignored, so `FRA 101 DE 2025` pays F2026-0101. So does `FRA 101/2025`,
  which is listed.
- A year in two digits can make a range, so `FRA F26-0101` states F2026-0026 to F2026-0101.
- A serial alone can pay an invoice that wasn't issued yet, as `FRA 12` does next month's
  F2027-0012.
- A series letter after the serial is ignored unless the list has that series, so `FRA 12/B` pays
  12/A.
- An order's `PED.1043` that's chopped after its dot is read as a plain `1043`.
- A piece of a code can be taken for a number if the code is shorter than twelve characters, has
  other letters, as in `TX-7C3F0266A1D8`, or if the bank has put a space in it or cut it short.
- So can a piece of a tax id that has no `CIF` or `NIF` right before it, or has its letter last.
- A long code may contain an invoice's number by chance.

### Months
- A month goes by the date of issue. If fees are billed a month ahead, `NOVEMBRE` picks December's.
- `QUOTA OCTUBRE` pays November's fee if only that is open, so a fee that's paid twice isn't
  noticed.
- A month in a date, an address or someone else's name is taken for the fee's, as in `5 DE GENER`,
  `PLAÇA 1 DE MAIG` or `QUOTA DE L'ABRIL PUIG`.
- Abbreviations and ranges aren't read. `NOV` names nothing, and `OCTUBRE A DESEMBRE` just those
  two.
- Five months pick nothing, so a payment for five fees pays one invoice of that total, if there is
  one.
- A word that's chopped right beside a month inside it names that month, as in `MAYO|RAZGO`, unless
  it's in the customer's name or is a common one such as `MAYOR`.
- If the list has a series R, `GENE|R 2027 120 EUR` is read as a number of that series. The payment
  stays unassigned and is listed.

### Long lists
- Among the documents that a payment states, only choices of up to four, or all but up to four, are
  looked for. So if it states ten or more open documents, is for less than the invoices among them
  come to, and fits neither their total nor such a choice, it stays unassigned and is listed. That
  holds even if just one larger choice fits.
- For the same reason a tie can be missed. A payment of 50.00 that states one invoice of 50.00 and
  ten of 10.00 pays the one, though five of the others fit too. It's listed.
- The search by amount grows with the cube of one customer's open documents, and can take 0.3
  seconds a payment at 1,000 of them, or 9 seconds at 3,000. Otherwise a run of 150,000 payments and
  500,000 invoices takes 4 to 13 seconds, by the machine and the messages, and about 850 MB.
  Deciding all of them adds about a quarter to the time.

## What's proved, and what's tested
**Where the money goes is proved, but reading the files and the messages is only tested.** The rules
below go by the payer, the numbers, the months and any later reversal that were found for each
payment. If one of those is missed or misread, the wrong invoice can be paid without being listed.
The proofs don't rule out a crash. src/rules.stet has the exact rules, and src/harms.stet what must
never happen.

Proved of the money in a run:
- Each incoming payment that was read is settled once, and its allocations plus its unassigned
  remainder equal it. The remainder is never more than the payment.
- No invoice gets more than the list has open, and no credit note is used for more than it's worth.
- Unless the bookkeeper decided it, no payment is spread over two customers, and one that may have
  been returned pays nothing.

Proved of a decided payment:
- It gets just the allocations that its rows have, wherever those rows stand.
- It's settled before any undecided one, and is doubtful just when money stays unassigned.
- It keeps to the limits on the money above, because each decision is checked on every run, and the
  run stops rather than break one. That a bad decision is refused with its line, and that a good one
  isn't, is only tested.

The next two lists are about the payments that are neither decided nor possibly returned. "Open"
means still open when that payment's turn comes.

Proved of a payment that states numbers:
- It goes to no other document. Such payments are settled by date, before any is matched by amount.
- If the open documents that it states are several customers', it pays nothing. If they're one
  customer's, the first of these that applies decides:
  1. If they add up to the payment, they're all settled.
  2. If up to four of them do, or all but up to four, those are settled. If two such choices fit, it
     pays nothing. Documents that cancel each other don't make a second choice.
  3. If there are ten or more, and the payment is for less than the invoices among them, it pays
     nothing.
  4. Otherwise it pays the invoices oldest first, as far as the money goes, and uses the credit
     notes only for what it lacks.
- Step 4 leaves an invoice unpaid only if no choice of the stated documents, of any size, fits.
- Step 2 tries no other choices, so it can miss a tie, as the known limits of long lists say.

Proved of a payment that states none:
- It pays only a combination that fits: up to four of the payer's own documents, issued by its date,
  that add up to it to the cent. It settles each in full.
- If just one combination fits, that one is chosen, whatever months are named. Documents that cancel
  each other don't make a second combination.
- If several fit, and just one of them has an invoice issued in each month named and no other
  document, that one is chosen. Otherwise it pays nothing, so with no month a tie is never paid.
- What's chosen is paid, unless another undecided payment has money unassigned and states one of
  those documents, or a number that could be one. Then it pays nothing.

Proved of the results:
- In allocations.csv, each payment's rows add up to it, and each document's to what came off it. The
  file's text reads back as those rows, with their source, document and amount. Beyond those totals,
  that it pairs each payment with the right documents is only tested.
- A payment with money unassigned has a reason, and a paragraph in the list of doubtful cases.
- The rows chosen for remaining.csv are those with something open, and the first for each IBAN that
  a customer with open rows would otherwise lose. So no such customer loses one.

Proved of finding numbers:
- No document is counted twice for one payment.
- The check on a plain number passes just when its document is the payer's, or is listed for the
  amount paid and no other customer has one for that amount. Which numbers get that check is only
  tested.

Only tested:
- Reading the files and the options, and finding the payer and the reversals.
- Refusing statements that overlap. That's tried on made-up pairs of downloads, with their entries
  in any order and on any pages.
- Finding the numbers, even if they're chopped or have a label, and in whatever order they're
  listed, and telling them from years. That's tried on many made-up messages.
- That a code or a tax id changes nothing. That's tried on made-up codes, in each field and chopped.
- Finding the months and their years, even if they're chopped, and finding none where none is named.
- Which rows are one customer's, by id or by name. Random lists with ids go through the whole
  command.
- That remaining.csv has the chosen rows' cells and open amounts, and reads back as a list.
- Which reason is given, and which fully allocated payments are listed as doubtful.
- How amounts are written, the other columns of allocations.csv, and the words in doubts.txt.
- That the command passes each step's result to the next, and saves the three files. Random runs,
  with and without decisions, go from chopped statements to the saved files, which are compared with
  a plain version that tries every subset.

## Finding your way in the code
`stet test` runs the tests, and `stet prove` proves the claims. A run goes through the files of src/
in this order, and each begins by saying what it's for.

| Step | Files |
|-|-|
| Reading the inputs | main, documents, statements, overlaps |
| Reading each payment | intake, cleaning, payers, references, months, years |
| Matching | decisions, matching, plans, combinations, fees, ledger |
| Writing the results | allocations, doubts, remaining |

The tests of x.stet are at its end or in x.tests. Those of the whole command are in src/command/,
and the scripts in test/ try the built program.
