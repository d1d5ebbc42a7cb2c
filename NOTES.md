# Notes

## Open questions about the spec
- **May the chief engineer choose an option that's ruled out?** For now she may not. If she still
  prefers it, a criterion or a weight is missing, and she can change those first.
- **Is "final" for ever?** For now it is. A decided worksheet can't be reopened or deleted. To think
  again, she starts a new worksheet from its options and criteria.
- **Should any worksheet be hidden from some of the team?** For now none is, so people join only by
  invitation.
- **Should a copied worksheet keep a specialist who has left?** For now it doesn't, since she can't
  be given any more criteria. If she comes back, they have to be assigned to her again.
- **Should renaming an option or a criterion keep its scores?** For now it does, so by swapping two
  options' names the chief engineer can put a specialist's figures under a design that she never
  scored. Only the history shows it. A rename could instead clear them, or wait for her to confirm.
- **May the chief engineer take over a criterion and score it herself?** For now she may, and so can
  replace any specialist's figures in two steps, which the history shows. She can also delete an open
  worksheet along with that history. The first could be refused, and the second could archive it.
- **Should people choose their own names?** For now they do. So a specialist can take a name that
  someone has given up, such as "Chief engineer", or imitate one with another alphabet's letters, and
  frozen worksheets then show it too. Names could instead be set only by a chief engineer.
- **Should an invitation end when its sender is disabled?** For now it doesn't, so a chief engineer
  who invites another address of her own can come back within the week. People lists it as Invited,
  and it can be withdrawn there.
- **Is 2,000 changes a day enough for a specialist?** The spec has no limit, but without one she could
  fill the server's memory in seconds. With it she can still add up to 12 MB a day until she's disabled.

## Rules that must always hold
Who may see and do what:
- A visitor, or someone whose account is disabled, sees nothing and changes nothing.
- A **specialist** sees every worksheet. She changes only the scores of the criteria that are
  assigned to her.
- Only a **chief engineer** starts or deletes a worksheet, sets its question, options, criteria and
  weights, says who scores what, and makes the final choice. Only she invites people, gives roles
  and sees email addresses.
- The chief engineer can't change a score either, unless its criterion is assigned to her. Taking
  over a criterion and scoring it are never one change.
- Nobody is given a name that someone else has, whatever the case or the spacing.
- A specialist makes at most 2,000 changes to worksheets in a day, which ends at midnight UTC.

The figures:
- A worksheet has up to 10 options and 20 criteria. No two of either have the same name, whatever
  the case or the spacing.
- Each score belongs to an option and a criterion that are in its worksheet.
- A score's low figure is never above its high one.
- An option's possible total runs from the sum of its weighted lows to the sum of its weighted highs.
- An option is ruled out when, and only when, its best total is below another option's worst. A tie
  rules nothing out.
- An option that could still win is never ruled out, and at least one option is always left.
- The remaining unknowns are ranked by weight × (high − low), widest first.

The final choice:
- It freezes exactly the figures that the chief engineer was shown. If any has changed since, the
  choice is refused, and she's shown the new ones.
- It's never of an option that's ruled out.
- After it, nobody changes anything in that worksheet, or adds to its history.

The record:
- Every change to a worksheet goes in its history, under the name of whoever made it, and nobody
  rewrites that history.

## Other rules that a user would notice
- Scores are whole numbers from 0 to 10, and higher is always better. Weights are whole numbers from
  1 to 100, and needn't add up to anything. Totals are exact points, and are never rounded.
- A score that nobody has given counts as 0 to 10, so a blank can't rule an option out unfairly.
- An unknown "remains" if its option is still in the running and has a rival. Equal widths go in the
  order that their options, and then their criteria, were added.
- Ruling out isn't permanent. If a range is widened or a weight is changed, an option can come back.
- The chief engineer may choose while unknowns remain, but has to say why. A worksheet needs two
  options and a criterion first.
- A criterion has at most one specialist. Renaming it, or handing it to someone else, keeps its
  scores, and each still names who gave it. Removing a criterion or an option removes its scores.
- There may be several chief engineers, and any of them may lead any worksheet.
- A chief engineer can assign a criterion to herself and then score it. The history shows both.
- A worksheet that's copied from another has its options, criteria and specialists, but no scores.
  A criterion whose specialist has left is copied with nobody assigned. The example's criteria are
  all assigned to whoever loads it.
- Deleting an open worksheet deletes its history too.
- Someone who is disabled keeps her criteria until they're handed over, and Setup marks her as having
  left. She can't be given any more.
- People may change their own name, and a frozen worksheet shows their new one. A person's name can't
  have a hidden character in it, and in any other name one makes no difference.
- Someone who is disabled keeps her name. So does someone whose invitation is withdrawn, until another
  person is invited under it. Worksheets then call her "Someone who has left".
- A chief engineer who is added by ADMIN_EMAIL is called "Chief engineer", with a number if that's taken.
- Names that an earlier release saved stay, even if they look alike. To edit such an option or
  criterion, the chief engineer has to rename it too.
