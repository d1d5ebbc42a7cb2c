# What Would Change Our Minds

A worksheet for choosing among designs when the scores aren't known yet. The chief engineer sets the options and the weighted criteria, and each specialist scores her own criteria with a low and a high figure. The app charts every option's possible total, rules out those that can't win, and ranks the remaining unknowns, each with the result that would tip it. The team can try out results before investigating, and see in the history which change ruled what out. The chief engineer's final choice freezes the figures that she was shown.

NOTES.md has the rules, and the open questions.

## Starting it
It's written in Stet, and needs Node 22.15 or later.

    ADMIN_EMAIL=you@example.com ADMIN_PASSWORD=a-long-password stet run --watch

Open http://127.0.0.1:8081, and sign in with those as the chief engineer. Press "Load an example" to look around, and invite the team on the People screen. Nobody can join without an invitation, whose mail `stet run` prints. With no settings the server starts, but has no accounts.

    stet prove            # proves the claims
    stet test --scripts   # runs the tests, and the scripts in test/ against the built server
    stet accept           # records the stored types, after they change
    stet release          # writes a release of the server, with the page in it, to out/

## What's proved
For every mutation, including any that's added later (src/state.stet and src/rules.stet):
- A score is only given or changed by its criterion's specialist, in her own name. It only goes when its option, its criterion or its worksheet does.
- Only a chief engineer starts or deletes a worksheet, or changes anything in one but its scores.
- A final choice is of an option that isn't ruled out, and changes no figure. After it, the worksheet is never changed or deleted.
- Each change to a worksheet adds to its history, in the name of whoever made it. No entry is edited, or removed while its worksheet is there. That an entry describes its change truly is only tested.

For the functions that decide:
- If every true score is within its range, so is each option's true total. All the lows give exactly its worst total, and all the highs its best (share/standings.stet).
- An option is ruled out exactly when its best total is below another's worst. One that would come first, even in a tie, is never ruled out, and one is always left.
- The ranking has just the open ranges of the options in the running, widest first by weight × (high − low), and is empty once only one option is left (share/unknowns.stet).
- A choice that succeeds saves the option that was picked, with just the figures that the page sent back (src/choice.stet). That the page sends the ones that it showed, and that a good choice is accepted, are only tested.
- A specialist always passes the check for her own scores on an open worksheet (src/access.stet). That her figures are then saved is only tested.

## What's only tested
Nothing about the page is proved. Scenes open it for several people at once, and compare its figures, lists and bars with answers that were worked out by hand. Also only tested are the tipping points and the What if tab, stale screens, races, lost replies and restarts, that visitors and people who have left see nothing, and that only a chief engineer manages people or sees their email addresses. A low above its high is refused by its type, as each request is read.

## Finding your way
- share/ has the arithmetic, which the server and the page both use. Start at figures.stet.
- src/ is the server. worksheet.stet and state.stet have what's saved, and access.stet says who may do what. No table is private, since everyone who can sign in may read every worksheet.
- site/ is the page, which starts in site/src/app.stet.

The page uses Stet's look, data tables, dialogs, tabs, menus, toasts and range slider. It leaves out four parts that might have fitted. The data table's `grid` edits one value in a cell, and a score is a range with notes. extra/sortable isn't needed, since the order of options and criteria means nothing. A team is few enough for a plain select in place of a combobox. A score's reasons are in a dialog and not a tooltip, so that they work on a phone. There's no part for charts, so the bars are drawn by hand.

## Putting it online
Stet's pages are experimental, and `stet doc KNOWN.pages` lists their known bugs.

For a hosting service, run `stet release --verify --target x86_64-linux-gnu` and then `stet deploy docker`, which adds a Dockerfile and out/backup. Ship everything in out/, and give it these settings. `stet doc DEPLOY BACKUPS` has the rest.
- HOST=0.0.0.0 serves other machines, and PORT is 8080 by default. HOSTS lists the names that people call it by, separated by commas, such as notes.example.com or a router's nas.lan or nas.fritz.box. The server refuses any other, apart from an address or a local name such as localhost.
- STET_BEHIND_PROXY=https says that a proxy in front of it handles TLS. With no proxy, as on a local network, set it to `none`. Passwords and cookies then travel unencrypted.
- DATA is the folder that it saves in, which has to be on a disk that lasts. After the first start, set DATA_THERE=1, so that it won't start empty if that disk is missing. Back it up with `out/backup --from FOLDER --to NEW_FOLDER`, and never with cp.
- ADMIN_EMAIL and ADMIN_PASSWORD add the first chief engineer. Use her own address, since its mail can reset the password. If no chief engineer can sign in, a new address adds another. Any chief engineer can demote or disable any other.
- SMTP is the mail relay's HOST:PORT, and SMTP_LOGIN is user:password@HOST if it needs a login. MAIL_FROM is the sender's address, and SITE_URL is where a mail's links lead.
