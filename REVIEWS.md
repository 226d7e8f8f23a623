# Reviews

## 2027-01-09, of 4b5b351

**Tried,** on the built program:
- Some 70 kinds of month, number and stray text by hand, and 40 kinds of message chopped at every
  place, against 10 to 16 styles of numbering.
- 600,000 payments with random messages. None panicked, the cents added up, remaining.csv read back,
  and allocations.csv given as decisions left the same amounts open.
- A statement cut at each byte, given twice through a link, or piped in; outputs given as inputs;
  Latin-1, mixed encodings, tabs and ragged rows.
- Large runs with equal fees, 3,000 reversals, or 5,000 numbers in a message. None took over 6 s.

Below, each payment is on 2027-01-05, the quoted text is its `:86:`, and `|` is a line break. The
invoices are Anna Serra's and issued in 2026 unless it says otherwise.

### Bugs, worst first
Bugs 1 to 5 pay the wrong invoice, and **list nothing** in doubts.txt.

1. **A plain invoice number from 2000 to 2099 is ignored.** Open: 2043 for 300.00 and 2110 for
   100.00. She pays 100.00 with `ANNA SERRA PAGAMENT 2043`.
   - Right: part of 2043. It's the payer's own (README.md, "A plain number"), and a stated number
     outranks an amount. That's what happens if it's numbered 2143.
   - Got: 2110 paid in full, by amount. With equal fees, `REF 2043` and `PAGAMENT 2043 I 2044` tie.
2. **A member called Sau or Sá is recognized by first name alone.** Open: 101, Joan Sau's, for
   45.00. A stranger pays 45.00 with `TRANSFERENCIA DE JOAN FERRER QUOTA`.
   - Right: unassigned, from an unknown payer. "The whole name has to be there" (NOTES.md).
   - Got: 101 paid, from Joan Sau. Likewise `/NAME/MARIA LOPEZ/REMI/QUOTA` pays Maria Sá's. And with
     Joan Sau in the list, `ANNA SERRA QUOTA DEL JOAN` has no known payer.
3. **A month's year and the amount after it are read as an invoice number.** Open: F2026-0045 of
   October and F2026-0061 of November, 45.00 each. She pays 45.00 with
   `ANNA SERRA QUOTA NOVEMBRE 2026 45 EUR`, or with `… 2026 - 45,00 EUR`.
   - Right: F2026-0061, by its month, as with `… 2026, 45 EUR`. Amounts aren't numbers (NOTES.md).
   - Got: F2026-0045, by reference.
4. **An invoice of another year is paid.** Open: F2026-0101, or 101/2026, for 45.00. She pays 45.00
   with `ANNA SERRA FRA 101 DE 2025`.
   - Right: unassigned and listed, as with `FRA F2025-0101`, since that invoice isn't open.
   - Got: F2026-0101 paid. A stranger's `JOAN PUIG FACTURA 101 DEL 2025` pays it too. With
     `FRA 101/2025` it's also paid, but listed.
5. **A number is lost if DIES or DIAS comes next, even right after FRA.** Open: 1043 for 300.00 and
   1044 for 100.00. She pays 100.00 with `ANNA SERRA FRA 1043 DIES 3 I 4 DE NOVEMBRE`, or with
   `ANNA SERRA FACTURA 1043 DIAS 3 Y 4`.
   - Right: part of 1043, which is stated, and is no term of payment.
   - Got: 1044 paid in full, by amount.
6. **A day before a month continues a list.** Open: F2026-0210 for 90.00 and F2026-0215 for 45.00.
   She pays 45.00 with `ANNA SERRA FRA F2026-0210, 15 DE NOVEMBRE`.
   - Right: part of F2026-0210. "A day before a month's name … doesn't make a list" (NOTES.md).
   - Got: F2026-0215 paid, and listed. If both are for 45.00, they tie and nothing is paid. A hyphen
     for the comma makes it a range. With `20 DE NOVEMBRE`, it's listed for stating 20.
7. **A chopped GENER is lost if a year and an amount follow.** Open: F2026-0301 of December and
   F2027-0002 of January 2027, 120.00 each, and another customer's credit note R2026-0007. She pays
   120.00 with `ANNA SERRA QUOTA GENE|R 2027 120,00`, or with `… 120 EUR`.
   - Right: F2027-0002, as when it isn't chopped (NOTES.md, rule 15). No such R number is listed.
   - Got: unassigned, and listed for stating "R 2027 120".

### For the owner to decide
README.md or NOTES.md names these limits. Each was tried, and gave a wrong result with nothing
listed:
- **Months.** `QUOTA 5 DE DESEMBRE` and `C MAYO|RAZGO` pick that month's fee. 90.00 for
  `OCTUBRE A DESEMBRE` pays October and December, and skips November. `QUOTA OCTUBRE` pays
  November's fee if only that is open, so a fee that's paid twice isn't noticed.
- **Numbers that are something else** pay the payer's own invoice of that number, even against a
  month: `SOCI 101 QUOTA NOVEMBRE`, `TEL 934567|101`, `FACTURA 11/2026`, `FACTURA 11 DE NOVEMBRE`
  and the 2 of `FRA 12, 2 CAIXES`. A stranger's date, `QUOTA 20260101`, pays F2026-0101.
- **Names.** The strangers `ANNA SERRA PUIG` and `JO|ANNA SERRA` pay Anna Serra's fee, and a
  stranger's `QUOTA ABRIL` pays that of Abril SCCL. Without ids, namesakes pay each other's, whatever
  their IBANs. With ids, a name that was only on paid rows pays a namesake's in the next run.
- **A return that's booked as a plain debit** leaves the invoice paid.

Two more are listed in doubts.txt, but could still cost money:
- Unassigned money isn't in remaining.csv, so a member who has paid still owes there.
- 50.00 for `FRAS 100 A 110` pays the one invoice of 50.00, though five of the ten of 10.00 fit too.

Nothing names these, and none gives a warning:
- A file that ends at a page's `:62M:`, with the last page missing, is taken for complete.
- Adding Latin-1 rows to remaining.csv, which is UTF-8, can garble its names for good (`PrÃ²leg`),
  and those customers are no longer recognized.
- Windows' ’ and – in a Latin-1 list come out in remaining.csv as control characters.

## 2027-01-09, a second look, of f594cc9

The code is as in the review above, whose findings aren't repeated.

**Tried,** on the built program:
- Some 200 messages by hand, mostly structured `:86:` fields, codes and tax ids that resemble a
  number, and punctuation beside one. Also 1,800 payments with random `/EREF/` codes.
- 1,500 made-up messages with a known answer, in eight styles of numbering, chopped at each place
  with and without the space there.
- One payment in two different downloads, reversals out of order, and options given twice.
- 45,000 runs with a damaged list, statement or file of decisions. None panicked, no refused run
  wrote anything, and the remaining.csv of each damaged list that was accepted read back unchanged.
- Numbers made of member and month, for 40,000 members (15 s at worst), and a range of 50,000.

The examples are written as above.

### Bugs, worst first
Bugs 1 to 8 can give a wrong result and **list nothing** in doubts.txt.

1. **Of two files of decisions, the first is dropped.** Open: 101 for 45.00 and 102 for 30.00. She
   pays each amount with `ANNA SERRA`. d1.csv holds the 45.00 back, and d2.csv gives the 30.00 to
   102. Run with `--decisions d1.csv --decisions d2.csv`.
   - Right: both are kept, or the run is refused (NOTES.md, rule 12).
   - Got: exit 0, `Decided: 1.`, and the payment that was held back pays 101. With `--invoices`
     twice, the first list is dropped too, and none of its rows is in remaining.csv.
2. **A piece of a code is read as an invoice number.** Open: her F2026-0101 and Joan Puig's
   F2026-0266, 45.00 each. A stranger pays 45.00 with `/NAME/PERE MAS/REMI/QUOTA/EREF/7C3F0266A1D8`.
   - Right: unassigned. It states no number, and the payer is unknown.
   - Got: Joan Puig's fee paid. If she sends that code, her own fee stays unpaid, and is listed for
     stating F0266. With random 32-digit hex codes and 300 fees, 150 of 300 members' payments stayed
     unassigned, and 42 of 300 strangers' paid a member's fee, all but one of them listed.
   - A chopped tax id does it too, and a cooperative's starts with F. `PERE MAS CIF F081|23456` pays
     Joan Puig's F2026-0081, unlisted. Unchopped, it pays nothing.
3. **A line break after a dot loses the number.** Open: 1043 for 300.00 and 1044 for 100.00. She
   pays 100.00 with `ANNA SERRA TRANSF.|1043`, where the break took the place of a space.
   - Right: part of 1043, as with `TRANSF. 1043` (NOTES.md, rule 6).
   - Got: 1044 paid in full, by amount. Likewise for Forn Gràcia's `FORN GRACIA S.L.|1043`.
4. **The bank's own codes can hide the number.** The same invoices and amount, with
   `/ISDT/2027-01-05/NAME/ANNA SERRA/REMI/1043`, `/NAME/ANNA SERRA/REMI/USTD/1043/`, or a space
   before `/NAME/ANNA SERRA/REMI/1043`.
   - Right: part of 1043, as when `/ISDT/` comes last. README.md accepts `/REMI/` codes.
   - Got: 1044 paid in full, by amount. `/ORDP/ANNA SERRA/RFB/FRA F2026-0101` loses even a full
     number, and pays her F2026-0102 by amount.
5. **`FACTURA NRO.` announces nothing.** The same again, with `ANNA SERRA FACTURA NRO.1043`.
   - Right: part of 1043, as with `FRA.NUM.1043`. A stated number outranks an amount.
   - Got: 1044 paid in full, by amount. With invoices 12 and 13, `FACTURA NRO. 12` and
     `FACTURA REF. 12` pay 13.
6. **A comma with no space joins the number to the amount paid.** Open: 1043 for 300.00 and 1044
   for 45.00. She pays 45.00 with `ANNA SERRA FRA 1043,45 EUR`.
   - Right: part of 1043, as with `FRA 1043, 45 EUR`. It follows FRA, and she didn't pay 1,043.45.
   - Got: 1044 paid in full, by amount. `FRA 101,100€` and `FRA 1043,50%` lose their numbers too.
7. **A series letter after the serial is ignored,** unless the list has that series. Open: only
   12/A, for 45.00. She pays 45.00 with `ANNA SERRA FRA 12/B`.
   - Right: unassigned and listed, as with `FRA B/12` against A/12, since 12/B isn't open.
   - Got: 12/A paid. So the answer changes once the last of series B is paid and leaves the list.
8. **The beneficiary is taken for the payer.** Open: her 101, and Cooperativa La Xarxa's 102, 45.00
   each. A stranger pays 45.00 with `/ORDP//NAME/PERE MAS/BENM//NAME/COOPERATIVA LA XARXA/REMI/QUOTA`.
   - Right: unassigned, since `/BENM/` is who gets the money. It matters only if the name there is
     or contains a customer's.
   - Got: 102 paid. With her name after `/ORDP/`, the payer is unknown.
9. **A year in two digits makes a range.** Open: F2026-0050 for 45.00 and F2026-0101 for 300.00.
   She pays 45.00 with `ANNA SERRA FRA F26-0101`.
   - Right: part of F2026-0101, or unassigned. She never states F2026-0050.
   - Got: F2026-0050 paid, by reference, and listed.

### For the owner to decide
Each of these gave a doubtful result with nothing listed:
- **A payment can count twice,** as 200.00 off an invoice for one transfer of 100.00. Two downloads
  of a day aren't refused if one has spaces in its `:25:`, has the entries in another order, or is an
  interim report with no balances (MT942). NOTES.md promises the refusal for the same balance before
  the payment, which the first of those has.
- **An interim report in dollars** (`:34F:USD0,`) is booked as euros, though NOTES.md says that other
  currencies are refused. README.md promises only MT940, but the file is accepted.
- **A statement that's missing** between two others isn't noticed, though the balances show it.
- **A name in the payer's field outranks the rest,** which NOTES.md doesn't say.
  `/NAME/ANNA SERRA/REMI/QUOTA JOAN PUIG` pays her own fee, and so does one with his IBAN in the
  message. As free text, the first is listed and the second pays his.
- **Five fees at once** pay something else if it fits. 225.00 that names July to November pays her
  one invoice of 225.00, and not those five fees of 45.00.
- **A serial alone can pay an invoice that wasn't issued yet.** `FRA 12` pays her F2027-0012 of
  February, if last year's 12 isn't in the list.
- **A column headed `Customer ID`** is ignored as an extra one, so namesakes become one customer.

One more is listed, but only as a reversal: the payment still pays its invoice if the RC entry has an
earlier value date, stands above it on the same day, or spells the account another way.
