# Notes

## Open questions about the spec
- **What fits "equally well"?** Any two combinations that add up to the cent are taken to tie, even
  if one has fewer or older invoices.
- **How small is a small combination?** It's taken to be up to four invoices and credit notes.
- **Who is short-paid when a payment names several invoices and no choice of them fits?** The oldest
  are paid first, and the case is listed as doubtful.
- **May the amount alone choose the customer?** It's taken not to. A payment with no number and no
  recognized payer stays unassigned.
- **Are there other currencies?** Everything is taken to be in euros, and any other is refused.

## Rules that must always hold
1. Every cent of a payment is accounted for: its allocations plus its unassigned remainder equal it.
2. No invoice is overpaid, and no credit note is used for more than it's worth.
3. A stated invoice number outranks a matching amount, in the same payment or in another one.
4. When two combinations fit equally well, neither is chosen.
5. A payment is never spread over the invoices of two customers.
6. An invoice number is found wherever the bank chopped it.
7. Money that's left unassigned is always on the list of doubtful cases.
