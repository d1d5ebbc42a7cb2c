# What Would Change Our Minds

A worksheet for choosing among designs when the scores aren't known yet. The chief engineer sets the options and the weighted criteria, and each specialist scores her own criteria with a low and a high figure. The app charts every option's possible total, rules out those that can't win, and ranks the remaining unknowns, each with the result that would tip it. The team can try out results before investigating, and see in the history which change ruled what out, and the words that each edit replaced. Specialists propose investigations, the app suggests the set that's worth most within a budget of days, and the chief engineer approves them. A specialist can correct an open one's wording and days, and its finding becomes the evidence of its scores. The chief engineer's final choice freezes the figures and the investigations that she was shown.

NOTES.md has the rules, and the open questions.

## Starting it
It's written in Stet, and needs Node 22.15 or later. The tests also need Python 3.10 and Chromium.

    ADMIN_EMAIL=you@example.com ADMIN_PASSWORD=a-long-password stet run --watch

Open http://127.0.0.1:8081, and sign in with those as the chief engineer. Press "Load an example" to look around, and invite the team on the People screen. Nobody can join without an invitation, whose mail `stet run` prints. With no settings the server starts, but has no accounts.

    stet prove            # proves the claims
    stet test --scripts   # runs the tests, and the scripts in test/ against the built server
    slow/most_finished.sh # after `stet build`, tries a worksheet with 1,000 finished investigations
    stet accept           # records the stored types, after they change
    stet release          # writes a release of the server, with the page in it, to out/

## What's proved
The proofs trust Stet's store to read and save rows, and sign-in to say who the user is and whether she's a chief engineer. They say nothing about the page, or about a call that panics.

For every change that the server can make, including any that's added later (src/state.stet, src/rules.stet and src/soundness.stet):
- A score is only given or changed, through an investigation or otherwise, in the user's own name, on a criterion that's hers both before the change and after it. A new worksheet can only bring scores on its author's own criteria. A score only goes when its option, its criterion or its worksheet does.
- Only a chief engineer starts or deletes a worksheet, sets its budget, or changes anything in one but its scores and investigations.
- The days of the approved and finished investigations never exceed the budget. Changes take effect one at a time, so that holds when two chief engineers act at once, or one does while a specialist edits.
- An open investigation covers one or more scores that exist, and none that another open one covers.
- Only its criterion's specialist proposes one or edits its wording or days, and no specialist withdraws another's proposal.
- Only a chief engineer approves one, or cancels an approved one. An edit needs no new approval, so its wording and days may not be the ones that she approved.
- Only its criterion's specialist finishes one, in her own name, and only if it's approved. It keeps the days that it had then. After that it's never changed, and only goes if its worksheet is deleted.
- A final choice is of an option that isn't ruled out, among two or more with a criterion, and changes no figure or investigation. After it, the worksheet is never changed or deleted, though it shows people under their latest names.
- Each score belongs to an option and a criterion that exist. A worksheet keeps to 10 options and 20 criteria, and no two of either have the same name. Which spellings count as the same name is only tested, and so is refusing one that differs only by an unusual space or a hidden character.
- Each change to a worksheet adds to its history, in the name of whoever made it and with the time that it was made. No entry is edited, removed while its worksheet is there, or added once it's frozen. That an entry describes its change truly is only tested.

For giving a score, editing an investigation and making the choice (src/scores.stet, src/investigations.stet and src/choice.stet):
- A score is accepted exactly when its worksheet is open, its option exists, its criterion is hers, and its figures and notes are still those that she saw. The figures that she sent are then in that cell, and every other score and everything else in any worksheet is as it was. The score takes her name, unless she saved it unchanged.
- An edit is accepted exactly when the worksheet and the investigation are open, its criterion is hers, and its wording and days are still those that she saw. If it's approved, any extra days also have to fit what's left of the budget.
- The investigation then has the wording and days that she sent. Its scores, place, status and due date are as they were, and so is everything else in any worksheet.
- A chief engineer's choice is accepted exactly when the worksheet is open, has two options and a criterion, and still matches what her page sent back, and her option is in the running. What has to match is the question, the figures, the budget, the open investigations and the number of finished ones.
- The choice then freezes just those, with her option and her reason, and touches no other worksheet. That the page sends back what it showed her is only tested.
- "Accepted" leaves out the checks in the next section, so a blank wording, a figure that's off its scale or a change over the daily limit is still refused. That a request gets past sign-in, and is then written to disk, is only tested.

For finishing (src/finishing.stet):
- Finishing makes the finding the evidence of each covered score, and clears its next step. What's proved is the step that writes them: given some scores and a finding, it does that to each of them, and changes no other score.
- It's only tested that those are the investigation's scores and her finding, that her ranges are saved, and that the finished investigation keeps its latest wording.

For removing an option or a criterion (src/options.stet and src/criteria.stet):
- Every investigation that it cancels is one that her page sent back, exactly as it was then. It's only tested that those are the ones that she was asked about, and that a change to any other doesn't stop the removal.

For the arithmetic, in share/:
- If every true score is within its range, so is each option's true total. All the lows give exactly its worst total, and all the highs its best.
- An option is ruled out exactly when its best total is below another's worst. One that would come first, even in a tie, is never ruled out. One is always left, and if it's the only one, it beats all the others however the scores turn out within their ranges.
- The ranking has just the open ranges of the options in the running, once each, and is empty once only one option is left. It goes widest first by weight × (high − low), and equal widths go in the worksheet's order of options, and then of criteria. That this is the order in which they were added is only tested.
- Saving one result within an unknown's range rules out just the options whose tipping points said that it would, and gives just the totals that were forecast for it. Putting a tipping point into words, with "or less" or "or more", is only tested.
- A What if total is the weighted sum with each guess in place of its range. A guess counts for nothing if it's outside its range, or its option isn't one of two or more in the running.
- An investigation's worth is the sum of the weighted widths of its scores in the ranking. An option is named as one that could be ruled out exactly when it's in the running, and would drop out with its own covered scores in the ranking at their lows and the others at their highs. That scores outside the ranking make no difference to this is only tested.
- The suggestion is made of proposals, fits the days left, and has their true days and worth. No set of proposals that fits is worth more.
- A tie between sets goes to fewer days, and then to the earliest proposal. That's proved of the search for the best set, and only tested of the list that's suggested.
- Worth, what could be ruled out and the suggestion all start from the totals and the ranking. That the page and the server give them the worksheet's own is only tested.

## What's checked as it runs
- Only a chief engineer sets someone else's name, nobody is given a name that someone else has, and a specialist makes at most 2,000 changes to worksheets in a day. A change that broke one of these would save nothing.
- As each request is read, it's refused if it has a low above its high, a mark, a weight, a cost or a budget that's off its scale, text that's too long, or a blank name, wording, finding or reason.
- The example is checked for stray scores, repeated names, size and the soundness of its proposals each time that it's loaded, and the proof above relies on that check.
- The proofs don't cover worksheets that an earlier release saved. A new release puts those through the same check as it starts, and doesn't start if one fails.

## What's only tested
- Nothing that the page draws or sends is proved, including the sentence that says where a worksheet stands. Scenes open the page for several people at once, and compare its figures, lists and bars with answers that were worked out by hand.
- That a good change to an option, a criterion, the budget or an investigation is accepted, and saved as it was sent, apart from the edits above. src/model.tests compares the server with plain lists on generated changes and restarts.
- Due dates and what's overdue, the shortfall, approving only the suggestion that was seen with its wording and days, finishing with all of the scores or none and only over the notes that were shown, and what a removal cancels. src/removing.tests makes generated changes to investigations before and while she's asked about one.
- That the history shows the words that an edit or a finish replaced. src/replaced_words.tests makes generated saves, and compares each entry with all of the worksheet's words before and after.
- That typed text moves nothing around it. test/word_order.py fills every field with Hebrew, Arabic and hidden characters, and measures where Chromium draws each character of the screens, forms and messages that it lists. No other browser is tried. Stet's own notice of unsaved text quotes it as it was typed, so a hidden character can still move the closing quotation mark there.
- That ten options fit the Scores tab and the choice screen at 1280 pixels, which tests in src/scores.tests and src/choice.tests measure. They need Chromium.
- That visitors and people who have left see nothing, that those who have left are given no criteria, and that only a chief engineer manages people or sees their email addresses. src/access.tests runs a scene with two different secrets, and compares what each route then sends an outsider. The visitor's test leaves out signing in, whose token is random.
- That a person's name has no hidden characters. src/names.tests tries each of Unicode's spaces and hidden characters in the comparison of names. Look-alike letters from different alphabets aren't caught.
- That one specialist can't fill a small server in a day by changing worksheets, which test/flood.py tries on the built one.
- Stale screens, lost replies, restarts and races. The gate tries only about ten orders of each race, and `stet test src/scores.tests --for 2m` tries more.

## Finding your way
- share/ has the arithmetic, which the server and the page both use. Start at figures.stet, and for investigations at plan.stet. The files that end in _proofs have no code that runs.
- src/ is the server. worksheet.stet and state.stet have what's saved, and access.stet says who may do what. No table is private, since everyone who can sign in may read every worksheet.
- site/ is the page, which starts in site/src/app.stet.

The page uses Stet's look, data tables, dialogs, tabs, menus, toasts and range slider. It leaves out four parts that might have fitted. The data table's `grid` edits one value in a cell, and a score is a range with notes. extra/sortable isn't needed, since the order of options and criteria means nothing. A team is few enough for a plain select in place of a combobox. A score's reasons are in a dialog and not a tooltip, so that they work on a phone. There's no part for charts, so the bars are drawn by hand.

## Putting it online
Stet's pages are experimental, and `stet doc KNOWN.pages` lists their known bugs.

For a hosting service, run `stet release --verify --target x86_64-linux-gnu` and then `stet deploy docker`, which adds a Dockerfile and out/backup. Ship everything in out/, and give it these settings. `stet doc DEPLOY BACKUPS` has the rest.
- HOST=0.0.0.0 serves other machines, and PORT is 8080 by default. HOSTS lists the names that people call it by, separated by commas, such as notes.example.com or a router's nas.lan or nas.fritz.box. The server refuses any other, apart from an address or a local name such as localhost.
- STET_BEHIND_PROXY=https says that a proxy in front of it handles TLS. With no proxy, as on a local network, set it to `none`. Passwords and cookies then travel unencrypted.
- An earlier release may not start on data that this one has changed, since its history records more. So back up before you upgrade.
- DATA is the folder that it saves in, which has to be on a disk that lasts. After the first start, set DATA_THERE=1, so that it won't start empty if that disk is missing. Back it up with `out/backup --from FOLDER --to NEW_FOLDER`, and never with cp.
- ADMIN_EMAIL and ADMIN_PASSWORD add the first chief engineer. Use her own address, since its mail can reset the password. If no chief engineer can sign in, a new address adds another. Any chief engineer can demote or disable any other.
- SMTP is the mail relay's HOST:PORT, and SMTP_LOGIN is user:password@HOST if it needs a login. MAIL_FROM is the sender's address, and SITE_URL is where a mail's links lead.
