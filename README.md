# Zipper Combinations in Print

A zipper plant's ordering table. Product staff enter the choices of teeth, tape, slider and finish, and cross out the pairs that don't work together. The app condenses the rest into a few rows whose choices all combine. A manager previews what's gained and lost, and publishes it as a numbered edition, at once or for a start date up to a year ahead. Buyers print the table, read a summary of what each edition has lost, check a combination, get the closest ones if it's unavailable or about to be dropped, and save zippers to be mailed when one is withdrawn, gets a last order date, or has a date changed.

[NOTES.md](NOTES.md) has who may do what, and the rules. Three of them have limits:
- A published code stays with its choice, but that choice can be renamed, since only a person can tell a new name from a new product. So give a new product a new code. The preview shows each renaming.
- An admin's invitations end when they're disabled or demoted, but not those that were saved before the app recorded senders. Those stay until someone deletes them in People, sends them again or sets their role.
- A buyer gets one mail for each change, but if the mail relay's answer is lost it's sent again, with the same Message-ID. Most mailboxes hide the second.

## Starting it
It needs Stet, and Node 22.15 or later.

    ADMIN_EMAIL=you@example.com ADMIN_PASSWORD=a-long-password stet run --watch

Sign in at http://127.0.0.1:8081. Under Draft, load the sample range or enter your own, and publish it from Review. Invite staff and managers from People, in the account menu. Admins can demote or disable each other. Anyone can join as a buyer with a code that's mailed to them, and `stet run` prints the mail.

    stet prove             # proves the claims
    stet test --scripts    # runs the tests, and the built server. Some need Chromium, and one Python 3
    stet accept            # records the saved types, after they change
    stet release           # writes the server, with the page in it, to out/

## What's proved
The numbers are those of the rules in NOTES.md.

- **When an edition is published, its rows offer every approved combination exactly once, and no other** (1, 2). No cell is empty or has a code twice, each code is described, and no choice is one that's still being drafted (src/typesetting.stet, src/state.stet).
- **Only its own switch makes a choice ready, and only its own square makes or clears a clash** (1, 2, 3). Adding, restoring, editing or moving a choice, or giving a reason, changes neither. Deleting a choice takes no other ready one, and just its own clashes. The one exception is the sample, which only loads into a draft that has no choices (src/draft.stet). That covers today's routes, so a new one needs its own claim. When an edit is accepted, and what it does to names, order and reasons, is only tested.
- **Whichever route is called, a choice that's new to the draft has no code that an edition has,** unless it's the very choice from the last edition that had that code, back as drafting (9, 10, src/state.stet). A choice with the same part and code as before the call counts as renamed, and not as new. Restoring adds just that choice, at the end, or else changes nothing, and only staff get the list of deleted choices (src/draft.stet). What's in that list, when restoring is accepted, and that an unpublished code is freed are only tested.
- **The table is the same, row for row, whatever is still being drafted,** whatever clashes those choices have, and whatever the reasons for any clash are (3). So are the answer to `publish`, and the edition and start date that it saves (src/ready.stet, src/secrecy.stet).
- **The draft makes no difference to any call about editions or saved zippers,** whether it reads, cancels, saves, labels or removes, or is refused (3). Staff's routes open it with `access.rulebook`, which gives anyone else the same refusal whatever it holds (src/secrecy.stet), and only the few functions that src/main.stet lists can open it at all. That the other routes, taken whole, give nothing away is only tested.
- **Once anything is published, exactly one edition is in force,** which is the newest that has started and was never cancelled, and at most one is upcoming (12, src/state.stet). Asking for the latest edition gives that one, with the upcoming one. Asking for an edition by its number gives its true status (3, src/editions.stet). The statuses in the list of editions, the start dates that are shown, and that the page checks a buyer's picks against the edition in force are only tested.
- **The search for alternatives finds just the closest combinations in the table that it's given,** or in both tables if it's given two, among those that keep the parts that the buyer asked to keep (4, share/alternatives.stet). When the page gives it two is only tested.
- **A zipper that's on offer has a last order date just when the upcoming edition drops it,** and that's the day before it starts. One that isn't has an "available from" date just when the upcoming edition offers it (share/dates.stet). That the finder asks this about the right zipper is only tested.
- **A "Not with …" hint names a pick only if no zipper in the table has both,** and names every such pick among the table's choices. A choice that can be ordered with the other picks has no hint, and one that would turn them into a dead end always has (site/src/hints.stet).
- **The preview compares the edition in force with the draft's table, and its rows of gains and losses hold exactly the combinations that differ** (5). The totals above the draft count those same rows. An edition's saved changes compare it with the edition that was in force when it was published, and describe no choice from outside those two (src/publishing.stet, src/changes.stet, src/state.stet).
- **The summary of an edition's losses counts every lost zipper under at least one line, and each count is exact** (17, src/summing_up.stet). Its lines are just the choices and pairs that NOTES.md describes, with the largest count first, and no zipper that the edition offers has what a line says is gone (share/losses.stet). The page works it out from the edition's public table and changes, so it can't tell of the draft (3). That the page passes it those two, that no line is repeated, the names, and the note about counting a zipper twice are only tested.
- **`publish` is accepted just when a manager or an admin sends an up-to-date preview** of a table that isn't empty or already in force, with a start date that's allowed, and has confirmed any last order dates that it cuts short (6). It then saves that very table as the newest edition, and otherwise changes nothing. The table in force stays so until the new one's start, and the new one is in force from then on, unless a later call changes that (src/publishing.stet). That the page sends the preview that was on the screen, and only confirms what it asked about, is only tested.
- **After a `publish` without that confirmation, a zipper that had a last order date can still be ordered until then** (14). The preview's count of the dates at stake is above zero just when there are some, and its exact figure is only tested.
- **`cancel` is accepted just when a manager or an admin names the upcoming edition.** That edition then never comes into force, and no other edition, list or draft changes (13, src/publishing.stet).
- **Counting a table's zippers counts each one once,** for any table that's made as above, including the gains and losses. So does counting those that are left after a buyer's picks (share/catalog.stet, share/picks.stet). That each screen, and the list of editions, counts the right table is only tested.
- **A saved zipper's standing follows the editions that have been in force since it was saved,** and never an upcoming or cancelled one (13). Its dates are as above. Saving is accepted just when it's already on the list, or there's room and either its choices are in the edition in force or the upcoming one offers it. Labeling changes nothing but that zipper's label, and removing takes just that zipper (src/shortlist.stet). How its choices are described is only tested.
- **The test for whether a zipper's buyers are mailed** passes just when it's withdrawn, its last order date is set, moved or lifted, or its "available from" date is moved or removed. Publishing or cancelling queues at most one mail for each buyer, and each zipper that a mail lists is on their own list (18). What a mail says of those is the same whatever the draft and anyone else's list hold (15, src/buyer_mail.stet, src/secrecy.stet). That each such buyer is then sent one, at their own address, which of their zippers it lists, and its words are only tested.
- **Whichever route is called,** only staff change the draft, only a manager or an admin publishes or cancels, an edition's table, note and start date never change, a cancelled edition stays so, one that has started can't be cancelled, and only its owner changes a list of saved zippers (7, 8, src/state.stet). The list of editions tells only staff who published one (src/editions.stet).

The proofs are about calls that return, so they don't rule out a panic or say how long a call takes. They trust Stet's store, its word for who is calling, and the server's clock. They stop at the values that the page is given to draw. An edition that an earlier release saved isn't checked again, apart from its number.

## What's checked as it runs
- That the editions are numbered from 1 with no gaps, that the first starts at once, and that only the newest is upcoming. The proofs about the edition in force rest on that. It's proved that our own changes keep that true, and a new build won't start on saved rows that break it.
- That only staff set someone else's name.
- That an invitation above buyer rests on whoever last gave its role, and that no change leaves one resting on someone who is disabled or isn't an admin (11).
- That no two choices share a code, that a part has at most 12, and that a list has at most 100 zippers. These are conditions on the saved types.

## What's only tested
- That the table is short. It isn't always the shortest possible. With 6, 8, 6 and 5 choices, 20 clashes between families of choices take 4 rows. Fifty sets of 20 unrelated clashes take 28 rows on average, and at most 50.
- The causes of each loss in the preview, how many people have saved each zipper, and that every added, dropped or reworded choice is listed.
- All that the screens show and print, including that they tell apart two choices with the same name, and that no one press loses a saved zipper, a choice or a reason.
- That nobody else, not even an admin, is told who saved a zipper or who was mailed.
- That mail is retried through an outage and a restart, never holds up publishing, and skips disabled accounts (16).
- What each role may do to other people's accounts, and that a disabled account is refused. The access test notes that it has no ids to try for someone who has left. That's expected, since saved zippers have no ids.
- Whole histories of drafting, deleting, restoring, publishing, announcing, cancelling, saving, mailing, days passing and crashing, which src/scenes/model.tests compares with plain lists.
- That a leaver's invitations are withdrawn, that their links are refused, that the others stay, and that the count that People shows first is right. src/scenes/invitations.tests compares whole histories with a plain map of accounts.
- Races, lost replies, crashes and restarts. Each race is tried in only about ten orders, unless you add `--for`.
- The largest range, of 20,736 combinations, which test/largest.py runs through the built server and compares with trying each one. It also checks that 80 more editions, 20 of them cancelled, don't slow the screens' queries. Two things do grow with each edition: the list of editions, and a saved wish that has never been granted, by up to about 0.02 ms an edition for each wish. Publishing and cancelling read every buyer's list, which took 0.2 s for 300 full lists. They queue all the mail in one change, which the store limits to 64 MiB, or about 20,000 buyers who each have 100 zippers affected. The summary was timed by hand at this size, where its 138 lines added about 0.15 s to opening the page of changes.

## Reading the code
- share/ has what the page and the server both use. Start with rows.stet. losses.stet sums up an edition's losses.
- src/ is the server. rulebook.stet is the draft, ready.stet takes the part of it that may be published, condensing.stet makes rows of that, state.stet says which edition is in force, buyer_mail.stet tells buyers of changes, and access.stet says who may see what. src/scenes/ tests the screens.
- site/ is the page, which starts in site/src/app.stet. It checks a buyer's picks and sums up losses itself, from the published table.

The tables use extra/data_table, except for the grids of pairs. Those are squares of toggles with headings on two sides, and have no records to sort or cells to type in. The deleted choices are a plain list, like People, with one button each. So are the causes and the summary of losses, which have one fixed order and must print whole. The draft's sections are links and not widgets/tabs, since each has its own address. The gains and losses are rows of choices and not text, so they don't use extra/diff_view. A part's few choices are all in view, so they need no combobox.

## Putting it online
Stet's pages are experimental, and `stet doc KNOWN.pages` lists their known bugs.

For a hosting service, run `stet release --verify --target x86_64-linux-gnu` and then `stet deploy docker`, which adds a Dockerfile and out/backup. Ship everything in out/, and give it these settings. `stet doc DEPLOY BACKUPS` has the rest.
- HOST=0.0.0.0 serves other machines, and PORT is 8080 by default. HOSTS lists the names that people call it by, separated by commas, such as notes.example.com or a router's nas.lan or nas.fritz.box. The server refuses any other, apart from an address or a local name such as localhost.
- STET_BEHIND_PROXY=https says that a proxy in front of it handles TLS. With no proxy, as on a local network, set it to `none`. Passwords and cookies then travel unencrypted.
- DATA is the folder that it saves in, which has to be on a disk that lasts. After the first start, set DATA_THERE=1, so that it won't start empty if that disk is missing. Back it up with `out/backup --from FOLDER --to NEW_FOLDER`, and never with cp.
- ADMIN_EMAIL and ADMIN_PASSWORD add an admin. Use an address that's yours, since its mail can reset the password. If no admin can sign in, a new address adds another.
- SMTP is the mail relay's HOST:PORT, and SMTP_LOGIN is user:password@HOST if it needs a login. MAIL_FROM is the sender's address, and SITE_URL is where a mail's links lead. Mail to buyers waits until these are set.
- Keep the machine's clock right, since it decides when an edition starts.
