# Notes

## Rules that must always hold
A rule in bold is checked on every change, and src/state.stet calls it by those same words.

People:
- A visitor, or someone whose account is disabled, sees nothing and changes nothing.
- People join only by invitation, and no worksheet is hidden from any of the team.
- Only a chief engineer invites people, gives roles and sees email addresses.
- **Only a chief engineer sets someone else's name.**
- **Nobody is given someone else's name,** whatever the case or the spacing.

Changes to a worksheet:
- **Only a chief engineer sets up a worksheet.** She starts or deletes it, sets its question, options,
  criteria, weights and budget, says who scores what, and makes the final choice.
- **Only a criterion's specialist changes its scores,** through an investigation or otherwise. A chief
  engineer can take over a criterion and then score it, but those are never one change. A score only
  goes with its option, its criterion or its worksheet.
- **A criterion's specialist proposes or edits, and a chief engineer approves or cancels.** The
  specialist may withdraw an investigation until it's approved. Her edit changes only an open one's
  wording and days. It keeps its scores, its place in the order, its status and its due date, and no
  score or other investigation changes.
- **Its specialist finishes an investigation, which then never changes.** Only an approved one is
  finished. That saves all of its scores or none, and it keeps its days.
- **A choice is of a contender, and changes no figure.** It needs two options and a criterion. If the
  chief engineer prefers an option that's ruled out, she changes the criteria or the weights first.
- **A decided worksheet is never changed or deleted.** To think again, she starts a new one from it.

The history:
- **Each change to a worksheet is in its history.** When an edit or a finish replaces words, the entry
  shows what they were.
- **Nobody rewrites a worksheet's history.** An entry has the name of whoever made the change, and
  only goes with its worksheet. None is added after the final choice.

The daily limit:
- **A specialist makes only so many changes in a day,** which ends at midnight UTC. She may score,
  propose, edit, withdraw or finish 2,000 times in all. A change of her own name doesn't count.

What every worksheet is like:
- **No worksheet has a stray score, a repeated name or too much in it.** It has up to 10 options and 20
  criteria, and each score belongs to one of each. No two of either have the same name, whatever the
  case or the spacing.
- **No plan is over its budget, or covers a score twice or one that isn't there.** Approved and
  finished investigations use their days, and the budget holds even when two chief engineers act at
  once. An open one, which is proposed or approved, covers one or more scores on one criterion.
- A score's low figure is never above its high one.

The arithmetic:
- An option's possible total runs from the sum of its weighted lows to the sum of its weighted highs.
- An option is ruled out when, and only when, its best total is below another option's worst. So a tie
  rules nothing out, one that could still win is never ruled out, and one is always left.
- The remaining unknowns are ranked by weight × (high − low), widest first.
- The suggestion fits the days left, and no set of proposals that fits is worth more. A tie goes to
  fewer days, and then to the set with the earliest proposal that the other lacks.

What people are shown:
- The final choice freezes exactly the figures, the budget and the investigations that the chief
  engineer was shown. If any has changed since, the choice is refused, and she's shown the new ones.
  The same changes stop a worksheet's deletion.
- Approving the suggestion approves just the proposals that she saw, with the wording and days that
  she saw, or nothing. A change to their worth alone doesn't stop it.
- Removing an option or a criterion cancels only the investigations that she was asked about. It's
  refused unless those that it would cancel are exactly as they were then. No other one stops it.
- Nothing that anyone types, or has already saved, changes the order of the words and figures around
  it, on any screen, form or message. The one exception is the closing quotation mark in Stet's notice
  of unsaved text.

## Other rules that a user would notice
The team:
- There may be several chief engineers, and any of them may lead any worksheet.
- An invitation still works after its sender is disabled, until it's withdrawn or its week is up.
- A criterion has at most one specialist. Handing it over keeps its scores, which still name who gave
  them. Its open investigations pass with it, or wait if it has nobody.
- Someone who is disabled keeps her criteria until they're handed over, and Setup marks her as having
  left. She can't be given any more, so a copy of a worksheet has nobody in her place, even if she
  later comes back.

Names and other text:
- People choose their own names, and a frozen worksheet shows their new one. They may take one that
  someone has given up, or that imitates one with another alphabet's letters, or call themselves
  "Nobody yet" or "Someone who has left".
- Someone who is disabled keeps her name. So does someone whose invitation is withdrawn, until another
  person is invited under it. Worksheets then call her "Someone who has left".
- A chief engineer who is added by ADMIN_EMAIL is called "Chief engineer", with a number if that's taken.
- Renaming an option or a criterion keeps its scores, even if two swap names. If an earlier release
  let two look alike, the chief engineer can only edit one by renaming it too.
- A person's name can't have a hidden character in it, and in any other name one doesn't make it a
  different name. All text is saved just as it's typed, and Hebrew and Arabic read right to left. A
  sentence that quotes it leaves out any hidden characters that would force a direction.

Worksheets:
- Scores and weights are whole numbers, and totals are never rounded. A weight is from 1 to 100, and
  weights needn't add up to anything.
- An unknown "remains" if its option is still in the running and has a rival. Equal widths go in the
  order that their options, and then their criteria, were added.
- Ruling out isn't permanent. If a range is widened or a weight is changed, an option can come back.
- The chief engineer may choose while unknowns remain, but has to say why. After that, open
  investigations read as unfinished and never as overdue, and nothing is suggested.
- A copy has the options, criteria and specialists, but no scores, investigations or budget.
- Deleting an open worksheet deletes its history and its investigations too.
- The Scores tab and the choice screen show all ten options on a 1280-pixel screen without scrolling
  sideways.

Investigations:
- What she'll do, and her finding, are 1 to 300 characters and not blank. One costs 1 to 250 whole
  days. The budget is 0 to 1,000, and is 0 until it's set.
- A proposal may cover any of her scores, even one that's blank, exact or ruled out, and may cost more
  than the budget. To cover other scores, she withdraws it and proposes again, which puts it last.
- An edit is refused if the wording or the days have changed since she saw them. An approval meanwhile
  doesn't stop it, and it needs no new approval.
- An approval, an edit or a budget that would leave too few days is refused, with the shortfall.
- A due date is today or later by the server's clock in UTC. An approved investigation is overdue
  after that day, and can still be finished.
- One that's withdrawn or cancelled remains only in the history, and uses no days.
- An open one is worth the weighted widths of those of its scores that are in the ranking. So one
  that's worth nothing is never suggested, though it can be approved by itself.
- It could rule out an option in the running if that would drop out with its own covered scores at
  their lows, and the other covered scores at their highs. The suggestion says the same of itself and
  the approved ones together.
- Finishing gives ordinary scores, which may be wider than before. The finding becomes the evidence of
  each, and their next steps are cleared. One whose range or notes change takes her name, and any
  other keeps its scorer's. Scoring in the usual way finishes nothing.
- The finishing form says which notes will go, and nothing is saved if a range or a note has changed
  since it was shown.
- A finished one keeps its finding, the ranges before and after, its latest wording and days, and the
  names that its criterion and options had then.
- Each row of the ranking shows its open investigation. The first screen lists my approved ones in open
  worksheets, soonest due first.

Removing an option or a criterion:
- Its scores go with it. An option is taken out of the open investigations, which cost the same. One
  that's left covering nothing, or whose criterion is removed, is cancelled, and the entry in the
  history names it.

Entries in the history:
- A save that changes nothing has no entry.
- An edit's entry shows whichever of these changed, before and after: a name, the question, the
  background, a description, a wording for 0 and 10, evidence, a next step, or an investigation's
  wording and days. It says so if a note was emptied, and one that's only spaces counts as empty.
- A finish's entry shows each covered score's old evidence and next step, where it had any, unless the
  evidence was the same as the finding.
