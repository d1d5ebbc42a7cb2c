# Reviews

## 2027-01-09, after edits to investigations (at 22695cc)
**No bug was found.**

### What was tried
- On the built server, about 5,000 random scores, proposals, edits, handovers, approvals and finishes,
  with right-to-left text, markup, line breaks and the longest wording. Edits, finishes, totals and
  suggestions matched a separate model, which tried every set of proposals.
- Five kills and restarts, a stranger, a disabled specialist, and eight edits at once for the last days
  of a budget, 50 times over.
- A day's 2,000 largest edits on a 128 MB server, slow/most_finished.sh, and the page with 191 proposals
  and a budget of 1,000.
- On the page, 30 random worksheets. Their totals, rankings, tipping points, worths, suggestions and
  What if totals matched answers that were worked out separately.
- The edit form with a second tab, a reload, a lost reply, no network and a freeze. The finishing form
  with a changed score, a removed option and a cancellation. An approval, a cancellation and a final
  choice just after an edit.
- Ten options and twenty criteria on the Scores tab, at 1280 pixels and on a phone.

### For the owner to decide
Each of these was seen, and is within the rules as they're written. The worksheet is the ticket's.

1. **Should an edit be able to change what was approved, without limit?** With a budget of 100, Power
   cuts is approved for 6 days. Ann changes it to "Something else", for 100 days. It's still approved,
   and approving Quotes is now refused as 5 days short. She then changes it to 1 day and finishes it,
   which leaves 99. Only the history shows that this isn't what was approved.
2. **Should the history keep the notes that finishing replaces?** Give Cost of Delta the next step "Ask
   the carrier", and finish Quotes. No screen then has those words, since the history never shows a next
   step. In the example, "It's untested." goes in the same way. Evidence that a person typed is still in
   her own entry.
3. **Should a note that changes under the finishing form stop the press, as a range does?** Bob opens
   the form for Quotes and types his finding. In another tab he gives Cost of USB new notes. The form's
   small print changes, with no warning, and his first press replaces them.
4. **Should a new investigation stop a removal, as it stops a deletion?** The chief engineer presses
   Remove on Slots, and is told only "Its 2 scores will be removed too." While that's open, an
   investigation of just Slots is proposed and approved. Her press cancels it, and only the history says so.

Two gaps that the owner has already accepted are still there. A chief engineer who invites a second
address of her own can come back as one after she's disabled. A specialist can call herself
"Сhief engineer", with a Cyrillic С.

## 2027-01-09, a second look (at 908a116)
**One small bug was found,** in how figures are drawn. No saved figure was wrong.

### Bug
1. **An option's name can draw the figures after it backward.** The worksheet is the ticket's.
   - **Input.** In Setup, rename Delta to "Delta" followed by the hidden character U+202E, which is
     accepted. Bob proposes "Long trial", of Cost of Delta, for 12 days. Ann changes Recovery of Delta
     from 3–8 to 4–10.
   - **The right answer.** The screens say 12 days, and from 3–8 to 4–10. NOTES.md says that in any name
     but a person's, a hidden character "makes no difference". A proposal's wording is already kept from
     doing this.
   - **What it did.** In Chromium, the approval form, the suggestion and the history draw
     `“Long trial” (Cost for Delta(syad 21 ,`. The history draws `Ann changed Recovery for Delta.01–4 ot 8–3 morf`.
   - **It doesn't take a hidden character.** Rename USB to the Hebrew "עדכון ידני", and finish Quotes with
     7–8 for it. The finished list and the history should say that it was 5–8 before. They draw `8–5`,
     then the name, and then `before, 7–8 after`.

### What was tried
This looked where the last review didn't, mostly with Chromium against the built server.
- Upgrades from four earlier releases, with frozen worksheets, look-alike names, a waiting invitation and
  a form left open in an old tab. Everything read back the same, and going back behaved as README.md says.
- A data file that was cut short, emptied or had a bit changed, and a second server on the same folder.
  Each was refused, or reported in the log.
- Inviting a member, an odd address or someone who is disabled, a disabled invitee's link, a changed
  password's other sessions, and restarts with ADMIN_EMAIL naming someone demoted, disabled or invited.
- The final choice with its option ruled out or moved meanwhile, after Back, and by two chief engineers.
  The score, criterion and proposal forms with a change or a handover under them. A session that ends
  under an open form, with someone else signing in.
- The ranking's filters and pages as its rows go, the history's pages as it grows, the slider by keyboard,
  and typing in a worksheet and then in its copy.
- Markup and control characters on every screen that shows a worksheet, figures such as 4.5 and 1e1, due
  dates up to and past 9999, and four time zones and languages.
- Long names on the largest worksheet at 1280 and 390 pixels, 1,000 worksheets on the first screen, and
  floods of renames and unchanged saves.

### For the owner to decide
1. **Should a change of name count toward the daily limit?** README.md says that one specialist can't fill
   a small server in a day. With 128 MB, Ann made her 2,000 largest changes, and then about 81,000 renames
   in a minute or so, each with an idempotency key as the page sends. She was then refused for lack of room,
   and the others could go on. But in all three runs that went so far, Bob's saves were refused for the
   same reason after about 1,000, though she'd been disabled and the server restarted. After 100,000
   renames alone, his fourth was refused once, which four more runs didn't repeat. With 256 MB, he wasn't
   refused. I didn't call it a bug, since it takes a script, and is the server library holding off callers.
2. **Should the history keep the question as it was?** Change "How do we update it?" to "Other?". No screen
   then has the question that the scores were given for, since neither that entry nor the first one shows it.
3. **Should the history say when evidence is erased?** Ann narrows a score and empties its evidence in one
   save. The entry says only that she narrowed it. Likewise, renaming an option hides a change to its
   description in the same save.
4. **May people call themselves "Nobody yet" or "Someone who has left"?** Both are accepted. Setup then
   says that Bob's Cost is scored by "Nobody yet", as it does for a criterion that has no specialist.
