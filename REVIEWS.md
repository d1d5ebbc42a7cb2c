# Reviews

## 2027-01-09, after edits to investigations (at 22695cc)
**No bug was found.**

### What was tried
- On the built server, about 5,000 random scores, proposals, edits, handovers, approvals and finishes,
  with right-to-left text, markup, line breaks and the longest wording. Edits, finishes, totals and
  suggestions matched a separate model, which tried every set of proposals.
- Five kills and restarts, a stranger, a disabled specialist, and eight edits at once for the last days
  of a budget, 50 times over.
- A day's 2,000 largest edits on a 128 MB server, slow/most_finished.sh, and the page with 191 proposals
  and a budget of 1,000.
- On the page, 30 random worksheets. Their totals, rankings, tipping points, worths, suggestions and
  What if totals matched answers that were worked out separately.
- The edit form with a second tab, a reload, a lost reply, no network and a freeze. The finishing form
  with a changed score, a removed option and a cancellation. An approval, a cancellation and a final
  choice just after an edit.
- Ten options and twenty criteria on the Scores tab, at 1280 pixels and on a phone.

### For the owner to decide
Each of these was seen, and is within the rules as they're written. The worksheet is the ticket's.

1. **Should an edit be able to change what was approved, without limit?** With a budget of 100, Power
   cuts is approved for 6 days. Ann changes it to "Something else", for 100 days. It's still approved,
   and approving Quotes is now refused as 5 days short. She then changes it to 1 day and finishes it,
   which leaves 99. Only the history shows that this isn't what was approved.
2. **Should the history keep the notes that finishing replaces?** Give Cost of Delta the next step "Ask
   the carrier", and finish Quotes. No screen then has those words, since the history never shows a next
   step. In the example, "It's untested." goes in the same way. Evidence that a person typed is still in
   her own entry.
3. **Should a note that changes under the finishing form stop the press, as a range does?** Bob opens
   the form for Quotes and types his finding. In another tab he gives Cost of USB new notes. The form's
   small print changes, with no warning, and his first press replaces them.
4. **Should a new investigation stop a removal, as it stops a deletion?** The chief engineer presses
   Remove on Slots, and is told only "Its 2 scores will be removed too." While that's open, an
   investigation of just Slots is proposed and approved. Her press cancels it, and only the history says so.

Two gaps that the owner has already accepted are still there. A chief engineer who invites a second
address of her own can come back as one after she's disabled. A specialist can call herself
"Сhief engineer", with a Cyrillic С.
