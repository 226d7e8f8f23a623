# Reviews

## 2027-01-09, of 4b5b351

**Tried,** on the built program:
- Some 70 kinds of month, number and stray text by hand, and 40 kinds of message chopped at every
  place, against 10 to 16 styles of numbering.
- 600,000 payments with random messages. None panicked, the cents added up, remaining.csv read back,
  and allocations.csv given as decisions left the same amounts open.
- A statement cut at each byte, given twice through a link, or piped in; outputs given as inputs;
  Latin-1, mixed encodings, tabs and ragged rows.
- Large runs with equal fees, 3,000 reversals, or 5,000 numbers in a message. None took over 6 s.

Below, each payment is on 2027-01-05, the quoted text is its `:86:`, and `|` is a line break. The
invoices are Anna Serra's and issued in 2026 unless it says otherwise.

### Bugs, worst first
Bugs 1 to 5 pay the wrong invoice, and **list nothing** in doubts.txt.

1. **A plain invoice number from 2000 to 2099 is ignored.** Open: 2043 for 300.00 and 2110 for
   100.00. She pays 100.00 with `ANNA SERRA PAGAMENT 2043`.
   - Right: part of 2043. It's the payer's own (README.md, "A plain number"), and a stated number
     outranks an amount. That's what happens if it's numbered 2143.
   - Got: 2110 paid in full, by amount. With equal fees, `REF 2043` and `PAGAMENT 2043 I 2044` tie.
2. **A member called Sau or Sá is recognized by first name alone.** Open: 101, Joan Sau's, for
   45.00. A stranger pays 45.00 with `TRANSFERENCIA DE JOAN FERRER QUOTA`.
   - Right: unassigned, from an unknown payer. "The whole name has to be there" (NOTES.md).
   - Got: 101 paid, from Joan Sau. Likewise `/NAME/MARIA LOPEZ/REMI/QUOTA` pays Maria Sá's. And with
     Joan Sau in the list, `ANNA SERRA QUOTA DEL JOAN` has no known payer.
3. **A month's year and the amount after it are read as an invoice number.** Open: F2026-0045 of
   October and F2026-0061 of November, 45.00 each. She pays 45.00 with
   `ANNA SERRA QUOTA NOVEMBRE 2026 45 EUR`, or with `… 2026 - 45,00 EUR`.
   - Right: F2026-0061, by its month, as with `… 2026, 45 EUR`. Amounts aren't numbers (NOTES.md).
   - Got: F2026-0045, by reference.
4. **An invoice of another year is paid.** Open: F2026-0101, or 101/2026, for 45.00. She pays 45.00
   with `ANNA SERRA FRA 101 DE 2025`.
   - Right: unassigned and listed, as with `FRA F2025-0101`, since that invoice isn't open.
   - Got: F2026-0101 paid. A stranger's `JOAN PUIG FACTURA 101 DEL 2025` pays it too. With
     `FRA 101/2025` it's also paid, but listed.
5. **A number is lost if DIES or DIAS comes next, even right after FRA.** Open: 1043 for 300.00 and
   1044 for 100.00. She pays 100.00 with `ANNA SERRA FRA 1043 DIES 3 I 4 DE NOVEMBRE`, or with
   `ANNA SERRA FACTURA 1043 DIAS 3 Y 4`.
   - Right: part of 1043, which is stated, and is no term of payment.
   - Got: 1044 paid in full, by amount.
6. **A day before a month continues a list.** Open: F2026-0210 for 90.00 and F2026-0215 for 45.00.
   She pays 45.00 with `ANNA SERRA FRA F2026-0210, 15 DE NOVEMBRE`.
   - Right: part of F2026-0210. "A day before a month's name … doesn't make a list" (NOTES.md).
   - Got: F2026-0215 paid, and listed. If both are for 45.00, they tie and nothing is paid. A hyphen
     for the comma makes it a range. With `20 DE NOVEMBRE`, it's listed for stating 20.
7. **A chopped GENER is lost if a year and an amount follow.** Open: F2026-0301 of December and
   F2027-0002 of January 2027, 120.00 each, and another customer's credit note R2026-0007. She pays
   120.00 with `ANNA SERRA QUOTA GENE|R 2027 120,00`, or with `… 120 EUR`.
   - Right: F2027-0002, as when it isn't chopped (NOTES.md, rule 15). No such R number is listed.
   - Got: unassigned, and listed for stating "R 2027 120".

### For the owner to decide
README.md or NOTES.md names these limits. Each was tried, and gave a wrong result with nothing
listed:
- **Months.** `QUOTA 5 DE DESEMBRE` and `C MAYO|RAZGO` pick that month's fee. 90.00 for
  `OCTUBRE A DESEMBRE` pays October and December, and skips November. `QUOTA OCTUBRE` pays
  November's fee if only that is open, so a fee that's paid twice isn't noticed.
- **Numbers that are something else** pay the payer's own invoice of that number, even against a
  month: `SOCI 101 QUOTA NOVEMBRE`, `TEL 934567|101`, `FACTURA 11/2026`, `FACTURA 11 DE NOVEMBRE`
  and the 2 of `FRA 12, 2 CAIXES`. A stranger's date, `QUOTA 20260101`, pays F2026-0101.
- **Names.** The strangers `ANNA SERRA PUIG` and `JO|ANNA SERRA` pay Anna Serra's fee, and a
  stranger's `QUOTA ABRIL` pays that of Abril SCCL. Without ids, namesakes pay each other's, whatever
  their IBANs. With ids, a name that was only on paid rows pays a namesake's in the next run.
- **A return that's booked as a plain debit** leaves the invoice paid.

Two more are listed in doubts.txt, but could still cost money:
- Unassigned money isn't in remaining.csv, so a member who has paid still owes there.
- 50.00 for `FRAS 100 A 110` pays the one invoice of 50.00, though five of the ten of 10.00 fit too.

Nothing names these, and none gives a warning:
- A file that ends at a page's `:62M:`, with the last page missing, is taken for complete.
- Adding Latin-1 rows to remaining.csv, which is UTF-8, can garble its names for good (`PrÃ²leg`),
  and those customers are no longer recognized.
- Windows' ’ and – in a Latin-1 list come out in remaining.csv as control characters.
