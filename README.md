# What Would Change Our Minds

This web app helps a team choose among designs before it knows how good they are. A chief engineer
lists the options, and gives each criterion a weight and a specialist. Each specialist scores the
options on her criteria with a range, such as 4–8. Scores go from 0 to 10, higher is better, and one
that nobody has given counts as 0–10.

The app shows each option's worst and best possible total, and rules out any whose best is below
another's worst. It lists the remaining ranges by weight × (high − low), widest first. That list is
called the ranking, and it tells the team what to investigate next. When they know enough, the chief
engineer makes a final choice, which freezes the worksheet.

## Trying it
The app is written in Stet, and needs Node 22.15 or later. Start it from this folder:

    ADMIN_EMAIL=you@example.com ADMIN_PASSWORD=a-long-password stet run

1. Open http://127.0.0.1:8080, and sign in with that address and password. You're the chief engineer.
2. Press **Load an example**. It compares five ways to update a sensor, and makes you the specialist
   for all of its criteria. The Standings tab shows these totals:

   | Option | Possible total |
   |-|-|
   | A/B images | 635–760 |
   | Delta patches | 580–820 |
   | Managed service | 535–870 |
   | Installer's app | 495–655 |
   | USB on site | 515–615 |

   USB on site is ruled out, because its 615 is below the 635 that A/B images is sure of. The ranking
   begins with Recovery for Delta patches, at 30 × (8 − 4) = 120 points.
3. Open **Investigations**. The example has three proposals and a budget of 10 days. The app suggests
   the two that cover the most points within that, as "10 days, worth 260". Enter tomorrow's date, and
   press **Approve the suggestion**.
4. Press **Finish** beside "Cut the power during 200 patches." Type "All 200 recovered." as the finding,
   change the low from 4 to 7, and press **Save and finish**.
5. Go back to **Standings**. Delta patches is now at 670–820, which rules out Installer's app too.
6. Press **Make the final choice**. The page warns that 14 unknowns could still change the winner. Pick
   Delta patches, say why, and press **Choose and freeze**. The worksheet says "We chose Delta
   patches", and nobody can change it again.

For a choice of your own, press **New worksheet**, and invite your specialists on the **People**
screen. `stet run` prints each invitation's link in place of mailing it. The What if tab tries out a
result without saving it, and the History tab shows who changed what. NOTES.md has the exact rules.

## What's proved
The proofs are about the server's changes and the arithmetic. They trust Stet to save rows and to say
who is signed in, and with what role. They don't cover the page, or a call that panics.

These hold for every change that the server can make, including any that's added later:
- Only a criterion's specialist changes its scores, in her own name. A score only goes when its
  option, its criterion or its worksheet does.
- Only a chief engineer starts or deletes a worksheet, or changes anything in one other than its
  scores and investigations.
- Only its criterion's specialist proposes, edits or finishes an investigation, and no specialist
  withdraws another's. Only a chief engineer approves one, or cancels an approved one. An edit needs no
  new approval, so the wording and days may not be the ones that she approved.
- Only an approved investigation is finished. It keeps its days, and never changes afterward.
- Approved and finished investigations never take more days than the budget. An open one covers scores
  that exist, and that no other open one covers.
- A worksheet has no stray score, at most 10 options and 20 criteria, and no two of either with the
  same name.
- A final choice is of an option that isn't ruled out, and changes no figure or investigation. The
  worksheet is never changed or deleted afterward, though it shows people under their latest names.
- Each change to a worksheet adds to its history, with who made it and when. No entry is edited, or
  removed while its worksheet is there.

A browser sends a copy of what it was showing along with each of these calls:
- A score, or an edit of an open investigation, is accepted exactly when it's hers to make, the
  worksheet is open, and what it changes is still there and matches the copy. An approved investigation
  also has to fit the budget. What she sent is then saved, and nothing else in any worksheet changes.
- A chief engineer's choice is accepted exactly when the worksheet is open, has at least two options
  and a criterion, and matches the copy, and her option isn't ruled out. That copy has the question,
  the figures, the budget, the open investigations and the number of finished ones, which are frozen.
- Removing an option or a criterion cancels no investigation that isn't in the copy, just as it is.

Here "accepted" leaves out signing in, writing to disk, and the checks in the next section. One step of
finishing is proved too. Given some scores and a finding, it makes that their evidence, clears their
next steps and changes no other score.

These are proved of the arithmetic:
- If every true score is within its range, so is each option's true total.
- An option is ruled out exactly when its best total is below another's worst. One that could come
  first, even in a tie, is never ruled out, and one is always left.
- The ranking has just the open ranges of the options that are left, widest first, and is empty once
  only one is left. One result within a range rules out just the options that were forecast for it.
- A What if total is the weighted sum with each guess in place of its range. A guess counts for nothing
  if it's outside its range, or its option isn't one of two or more that are left.
- An investigation's worth, and what it could rule out, are as NOTES.md defines them for its scores
  that are in the ranking. The suggestion fits the days left, and no set of proposals that fits is
  worth more.

## What's checked as it runs
- A request is refused if a figure is off its scale, a low is above its high, or text is too long or
  is blank where it's needed.
- A change saves nothing if it gives someone a name that's taken, lets a specialist set another
  person's name, or takes a specialist past 2,000 changes to worksheets in a day.
- The example is checked each time that it's loaded, and the proofs rely on that. Worksheets that an
  earlier release saved get the same check, and a new release doesn't start if one fails.

## What's only tested
- Everything that the page draws or sends is only tested, including that its copies are what it showed.
  Tests open it for several people at once, and compare it with answers that were worked out by hand.
- Generated changes are compared with a plain model, to show that the other good changes are accepted
  and saved as they were sent. Tests also cover due dates, approving only the suggestion that was seen,
  saving the right scores in a finish, and which changes stop a removal.
- Tests show that the arithmetic is given the worksheet's own figures, that ties come out as NOTES.md
  says, and that scores outside the ranking don't affect what an investigation could rule out.
- Tests show that each entry in the history describes its change truly, with the words that it
  replaced, and that entries from earlier releases still read as they did.
- Tests show that visitors and people who have left see nothing, that those who have left are given no
  criteria, and that only a chief engineer manages people or sees their email addresses.
- Tests show which spellings count as one name, and that a person's name has no hidden characters.
  Look-alike letters from different alphabets aren't caught.
- Tests measure that ten options fit in 1280 pixels, and that Hebrew, Arabic and hidden characters move
  no word or figure around them. They only try Chromium. A hidden character can still move the closing
  quotation mark in Stet's notice of unsaved text.
- Tests try stale screens, lost replies, restarts, and about ten orders of each race. One tries a day's
  changes to worksheets by one specialist, which don't fill a 128 MB server.

## Working on it
The server is in src/, the page is in site/, and the arithmetic that both use is in share/. AGENTS.md
says where to start. The tests need Python 3.10 and Chromium.

    stet prove            # proves the claims
    stet test --scripts   # runs the tests, and the scripts in test/ against the built server
    slow/most_finished.sh # after `stet build`, tries a worksheet with 1,000 finished investigations
    stet accept           # records the saved types, after they change

## Putting it online
Stet's web pages are still experimental. For a hosting service, run
`stet release --verify --target x86_64-linux-gnu` and then `stet deploy docker`, which adds a Dockerfile
and out/backup. Ship everything in out/, and give it these settings:
- HOST=0.0.0.0 serves other machines, and PORT is 8080 by default. HOSTS lists the names that people
  call it by, with commas between them. The server refuses any other, apart from an address or a local
  name such as localhost.
- STET_BEHIND_PROXY=https says that a proxy in front of it handles TLS. With no proxy, set it to `none`.
  Passwords and cookies then travel unencrypted.
- DATA is the folder that it saves in, which has to be on a disk that lasts. After the first start, set
  DATA_THERE=1, so that it won't start empty if that disk is missing.
- ADMIN_EMAIL and ADMIN_PASSWORD add the first chief engineer. Use her own address, since its mail can
  reset the password. If no chief engineer can sign in, a new address adds another. Any chief engineer
  can demote or disable any other.
- SMTP is the mail relay's HOST:PORT, and SMTP_LOGIN is user:password@HOST if it needs a login.
  MAIL_FROM is the sender's address, and SITE_URL is where a mail's links lead.

Back up with `out/backup --from FOLDER --to NEW_FOLDER`, and never with cp. Do that before you upgrade,
since an earlier release may not start on data that this one has changed.

A change of one's own name doesn't count toward the daily limit. So a member whose script makes tens of
thousands of them can use up a 128 MB server's room, and other people's saves may then be refused, even
after she's disabled. That didn't happen in a trial with 256 MB.
