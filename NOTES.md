# Notes

## Open questions about the spec
- **Should a person's changes of her own name count toward the daily limit?** For now they don't, so a
  script that makes tens of thousands can crowd others out of a 128 MB server (REVIEWS.md).

## Rules that must always hold
Who may see and do what:
- A visitor, or someone whose account is disabled, sees nothing and changes nothing.
- People join only by invitation, and no worksheet is hidden from any of the team.
- A **specialist** changes only the scores of the criteria that are assigned to her, through an
  investigation or otherwise. Only she proposes, edits, withdraws and finishes their investigations.
- Only a **chief engineer** starts or deletes a worksheet, sets its question, options, criteria and
  weights, says who scores what, sets the budget, approves and cancels investigations, and makes the
  final choice. Only she invites people, gives roles and sees email addresses.
- The chief engineer can't change a score either, unless its criterion is assigned to her. Taking
  over a criterion and scoring it are never one change.
- Nobody is given a name that someone else has, whatever the case or the spacing.
- A specialist makes at most 2,000 changes to worksheets in a day, which ends at midnight UTC.

The figures:
- A worksheet has up to 10 options and 20 criteria. No two of either have the same name, whatever
  the case or the spacing.
- Each score belongs to an option and a criterion that are in its worksheet.
- A score's low figure is never above its high one.
- An option's possible total runs from the sum of its weighted lows to the sum of its weighted highs.
- An option is ruled out when, and only when, its best total is below another option's worst. A tie
  rules nothing out.
- An option that could still win is never ruled out, and at least one option is always left.
- The remaining unknowns are ranked by weight × (high − low), widest first.
- Nothing that anyone types, or has already saved, changes the order of the words and figures around
  it, on any screen, form or message.

Investigations:
- Approved and finished ones use their days. The days used never exceed the budget, even when two
  chief engineers act at once.
- An open one, which is proposed or approved, covers one or more of its worksheet's scores on one
  criterion. A score is in at most one open investigation.
- The suggestion fits the days left, and no set of proposals that fits is worth more. A tie goes to
  fewer days, and then to the set with the earliest proposal that the other lacks.
- Approving the suggestion approves just the set that she saw, with the wording and days that she
  saw, or nothing.
- An edit changes only an open one's wording and days. It keeps its scores, its place in the order,
  its status and its due date, and changes no score and no other investigation.
- Removing an option or a criterion cancels only the ones that she was asked about. It's refused unless
  those that it would cancel are exactly as they were then. No other one stops it.
- Only an approved one is finished, and that saves all of its scores or none. A finished one never
  changes, and keeps its days.

The final choice:
- It freezes exactly the figures, the budget and the investigations that the chief engineer was
  shown. If any has changed since, the choice is refused, and she's shown the new ones.
- It's never of an option that's ruled out. If she prefers one, she changes the criteria or the
  weights first.
- After it, nobody changes anything in that worksheet, or adds to its history. It's never reopened or
  deleted, so to think again she starts a new worksheet from it.

The record:
- Every change to a worksheet goes in its history, under the name of whoever made it, and nobody
  rewrites that history.
- When an edit or a finish replaces words, the history shows what they were.

## Other rules that a user would notice
- Scores are whole numbers from 0 to 10, and higher is always better. Weights are whole numbers from
  1 to 100, and needn't add up to anything. Totals are exact points, and are never rounded.
- A score that nobody has given counts as 0 to 10, so a blank can't rule an option out unfairly.
- An unknown "remains" if its option is still in the running and has a rival. Equal widths go in the
  order that their options, and then their criteria, were added.
- Ruling out isn't permanent. If a range is widened or a weight is changed, an option can come back.
- The Scores tab and the choice screen show all ten options on a 1280-pixel screen without scrolling
  sideways.
- The chief engineer may choose while unknowns remain, but has to say why. A worksheet needs two
  options and a criterion first.
- A criterion has at most one specialist. Handing it to someone else keeps its scores, and each still
  names who gave it. Removing a criterion or an option removes its scores.
- Renaming an option or a criterion keeps its scores, even if two swap names. The history shows it.
- An edit's entry shows the question, the background, a description, a wording for 0 and 10, evidence
  or a next step, before and after, if it changed and not otherwise. It says so if one was emptied, and
  one that's only spaces counts as empty. An earlier release's entries show only what they recorded.
- There may be several chief engineers, and any of them may lead any worksheet.
- A chief engineer can take over a criterion and then score it. The history shows both.
- A worksheet that's copied from another has its options, criteria and specialists, but no scores.
  A criterion whose specialist has left is copied with nobody assigned, even if she later comes back.
  The example's criteria are all assigned to whoever loads it.
- Deleting an open worksheet deletes its history and its investigations too.
- Someone who is disabled keeps her criteria until they're handed over, and Setup marks her as having
  left. She can't be given any more.
- An invitation still works after its sender is disabled, until it's withdrawn or its week is up.
- People choose their own names, and a frozen worksheet shows their new one. They may take one that
  someone has given up, or that imitates one with another alphabet's letters, or call themselves
  "Nobody yet" or "Someone who has left". A person's name can't have a hidden character in it, and in
  any other name one doesn't make it a different name.
- Hebrew and Arabic read right to left. All text is saved just as it's typed, but a sentence that
  quotes it leaves out any hidden characters that would force a direction.
- Someone who is disabled keeps her name. So does someone whose invitation is withdrawn, until another
  person is invited under it. Worksheets then call her "Someone who has left".
- A chief engineer who is added by ADMIN_EMAIL is called "Chief engineer", with a number if that's taken.
- Names that an earlier release saved stay, even if they look alike. To edit such an option or
  criterion, the chief engineer has to rename it too.

Investigations:
- What she'll do, and her finding, are 1 to 300 characters and not blank. One costs 1 to 250 whole
  days. The budget is 0 to 1,000, and is 0 in a new or copied worksheet, or one from an earlier
  release. The example comes with a budget and three proposals.
- A proposal may cover any of her scores, even one that's blank, exact or ruled out, and may cost more
  than the budget. To cover other scores, she withdraws it and proposes again, which puts it last.
- An edit is refused if the wording or the days have changed since she saw them, or if it's no longer
  open. Its approval meanwhile doesn't stop it. The history shows before and after, and has no entry
  for a save that changes nothing.
- An approval, an edit or a budget that would leave too few days is refused, with the shortfall. Any
  other edit needs no new approval.
- A due date is today or later by the server's clock in UTC. An approved investigation is overdue
  after that day, and can still be finished.
- A chief engineer may cancel any open one, and its specialist may withdraw it until it's approved. It
  then remains only in the history, and uses no days.
- An open one is worth the weighted widths of those of its scores that are in the ranking. So one
  that's worth nothing is never suggested, though it can be approved by itself.
- It could rule out an option in the running if that would drop out with its own covered scores at
  their lows, and the other covered scores at their highs. The suggestion says the same of itself and
  the approved ones together.
- A suggestion counts as changed only if it has other proposals in it, or one of them has other wording
  or days, and not if just their worth has changed.
- Finishing gives ordinary scores, which may be wider than before. The finding becomes the evidence of
  each, and their next steps are cleared, as the form says. One whose range or notes change takes her
  name, and any other keeps its scorer's. The form shows the notes that will go, and nothing is saved
  if a range or a note has changed since it was shown. Scoring in the usual way finishes nothing.
- A finish's entry shows each covered score's old evidence and next step, where it had any, unless the
  evidence was the same as the finding.
- Those that an earlier release finished change no notes.
- A finished one keeps its finding, the ranges before and after, its latest wording and days, and the
  names that its criterion and options had then.
- An open one passes with its criterion to a new specialist, or waits if there's none.
- Removing an option takes it out of open ones, at the same cost. One that's left covering nothing, or
  whose criterion is removed, is cancelled, and the removal's entry in the history names it.
- Proposing, editing, withdrawing and finishing each count as one of a specialist's 2,000 changes.
- Each row of the ranking shows its open investigation. The first screen lists my approved ones in open
  worksheets, soonest due first.
- A change to the budget or the investigations stops a worksheet's deletion, as it does the choice.
- After the choice, open ones read as unfinished and never as overdue, and nothing is suggested.
