# Zipper Combinations in Print

A zipper plant's ordering table. Product staff enter the choices of teeth, tape, slider and finish, and cross out the pairs that don't work together. The app condenses the rest into a few rows whose choices all combine. A manager previews what's gained and lost, and publishes it as a numbered edition, at once or for a start date up to a year ahead. Buyers print the table, read a summary of what each edition has lost, check a combination, get the closest ones if it's unavailable or about to be dropped, and save zippers to be mailed when one is withdrawn, gets a last order date, or has a date changed.

[NOTES.md](NOTES.md) has who may do what, and the rules. Four of them have limits:
- Names that differ only in case, in how an accent is typed or in spacing count as the same, but look-alike letters and invisible characters aren't caught. A Cyrillic "е" or a zero-width space makes a different name.
- A published code stays with its choice, but that choice can be renamed, since only a person can tell a new name from a new product. So give a new product a new code. The preview shows each renaming.
- An admin's invitations end when they're disabled or demoted, but not those that were saved before the app recorded senders. Those stay until someone deletes them in People, sends them again or sets their role.
- A buyer gets one mail for each change, but if the mail relay's answer is lost it's sent again, with the same Message-ID. Most mailboxes hide the second.

## Starting it
It needs Stet, and Node 22.15 or later.

    ADMIN_EMAIL=you@example.com ADMIN_PASSWORD=a-long-password stet run --watch

Sign in at http://127.0.0.1:8081. Under Draft, load the sample range or enter your own, and publish it from Review. Invite staff and managers from People, in the account menu. Admins can demote or disable each other. Anyone can join as a buyer with a code that's mailed to them, and `stet run` prints the mail.

    stet prove             # proves the claims
    stet test --scripts    # runs the tests, and the built server. Some need Chromium, and two Python 3
    stet accept            # records the saved types, after they change
    stet release           # writes the server, with the page in it, to out/

## What's proved
The numbers are those of the rules in NOTES.md. The proofs cover the server's answers and the page's calculations. That each screen asks about the right table and zipper, and shows the answer in the right words, is only tested.

### The table and the draft
- **A new edition's rows offer every approved combination exactly once, and no other** (1). No cell is empty or has a code twice, every code is described, and nothing that's still being drafted appears (src/typesetting.stet, src/state.stet).
- **Counting a table's zippers counts each one once.** That goes for gains and losses too, and for the zippers that are left after a buyer's picks (share/catalog.stet, share/picks.stet). The counts in the list of editions are only tested.
- **Only its own switch makes a choice ready, and only its own square makes or clears a clash** (1, 2). The exceptions are deleting a choice, which removes it and its own clashes, and loading the sample into an empty draft (src/draft.stet). This covers today's routes, so a new one needs its own claim. When an edit is accepted, and what it does to names, order and reasons, is only tested.
- **No new choice can take a published code, by any route** (9, src/state.stet). The choice that has it can still be renamed.
- **No edit gives one part two choices of the same name, by any route** (10, src/state.stet). Two that were already saved so may stay. The sample's own names are checked each time that it's loaded. Which spellings count as the same name is only tested.
- **Restoring a deleted choice adds just that choice, as it was last published, and as drafting.** Only staff get the list of deleted choices (9, src/draft.stet). What's in that list, when restoring is accepted, and that deleting frees an unpublished code are only tested.

### Publishing
- **The preview's gains and losses are exactly the zippers that differ** between the edition in force and the draft, and the totals above the draft count those (4). An edition's saved changes compare it with the one that was in force when it was published, and describe no choice from outside those two (src/publishing.stet, src/changes.stet, src/state.stet).
- **A manager publishes just the table that they previewed** (5). Publishing is accepted exactly when a manager or an admin sends an up-to-date preview, its table isn't empty or already in force, its start date is allowed, and any last order dates that it cuts short are confirmed. A refusal changes nothing (src/publishing.stet). That the page sends the preview that was on the screen, and confirms only what it asked about, is only tested.
- **The new table takes over at its start, and not before,** in place of any that was upcoming. Only a later publishing or cancelling changes that (src/publishing.stet).
- **Publishing never cuts a last order date short unless that's confirmed** (12). This protects only the dates that stand at that moment: once a cancelling or another edition has lifted one, its zipper can be withdrawn at once. The preview's count of the dates at stake is above zero exactly when there are some, and the figure itself is only tested (src/publishing.stet).
- **Cancelling is accepted exactly when a manager or an admin names the upcoming edition.** That edition then never comes into force, and no other edition, list or draft changes (7, src/publishing.stet).
- **Once anything is published, exactly one edition is in force, and at most one is upcoming** (7). The one in force is the newest that has started. Asking for the latest edition gives those two, and asking for one by its number gives its true status (2, src/state.stet, src/editions.stet). The statuses in the list of editions, and the start dates that are shown, are only tested.

### What buyers are told
- **The suggested alternatives are exactly the closest zippers on offer** that keep the parts that the buyer must keep. For a zipper that's being dropped, they're the closest that both editions offer (3, share/alternatives.stet).
- **A "Not with …" hint names exactly the picks that no zipper combines with that choice,** among the table's choices. A choice that can be ordered with the other picks has no hint, and one that would turn them into a dead end always has one (site/src/hints.stet).
- **A zipper has a last order date exactly when it's on offer and the upcoming edition drops it.** The date is the day before that edition starts. It has an "available from" date exactly when only the upcoming edition offers it (share/offer.stet).
- **The summary of losses counts every lost zipper under at least one line, and each count is exact** (13). Its lines are just the choices and pairs that NOTES.md describes, the largest comes first, and no zipper in the edition has a line's choice or pair (src/summing_up.stet, share/losses.stet). All of that goes by codes (13). That each line shows its codes, and its part where a name is shared, is only tested. So are that no line is repeated, and the note about counting a zipper twice.
- **A saved zipper shows as available or withdrawn by the editions that have been in force since it was saved,** and never by an upcoming or cancelled one (7). Its dates follow the rule above (src/shortlist.stet). How its choices are named, and that the urgent ones come first, are only tested.
- **Saving a zipper is accepted exactly when** it's already on the list, or there's room and either its choices are in the edition in force or the upcoming one offers it. Labeling changes nothing but that zipper's label, and removing takes just that zipper (src/shortlist.stet).
- **Publishing or cancelling queues at most one mail for a buyer, and it lists only zippers on their own list** (14). A zipper counts as affected exactly when it's withdrawn, its last order date is set, moved or lifted, or its "available from" date is moved or removed (src/buyer_mail.stet). That every affected buyer does get a mail, at their own address, with the right zippers and words, is only tested.

### Secrets and roles
- **The table is the same, row for row, whatever is still being drafted,** whatever clashes those choices have, and whatever the reasons for any clash are (2). So is whether publishing is accepted, and the edition that it saves (src/ready.stet, src/secrecy.stet).
- **The draft makes no difference to reading or cancelling an edition, or to anything that a buyer does with their list** (2). Neither the draft nor anyone else's list makes a difference to what a mail says about a zipper (2, src/secrecy.stet).
- **Anyone but staff is refused the draft, in the same words whatever it holds.** Only the few functions that src/main.stet lists can open it (src/secrecy.stet). That staff's routes and the account routes give nothing else away is only tested.
- **By any route,** only staff change the draft, only a manager or an admin publishes or cancels, and only its owner changes a list of saved zippers (8). An edition's table, note and start date never change, a cancelled edition stays so, and one that has started can't be cancelled (6, src/state.stet).
- **The list of editions shows publishers' names to staff alone** (src/editions.stet).

The proofs are about calls that return, so they don't rule out a panic or say how long a call takes. They trust Stet's store, its word for who is calling, and the server's clock. An edition that an earlier release saved isn't checked again, apart from its number.

## What's checked as it runs
- That the editions are numbered from 1 with no gaps, that the first starts at once, and that only the newest is upcoming. The proofs about the edition in force rest on that. It's proved that our own changes keep that true, and a new build won't start on saved rows that break it.
- That only staff set someone else's name.
- That an invitation above buyer rests on whoever last gave its role, and that no change leaves one resting on someone who is disabled or isn't an admin (11).
- That no two choices share a code, that a part has at most 12, and that a list has at most 100 zippers. These are conditions on the saved types.

## What's only tested
- That the table is short. It isn't always the shortest possible. With 6, 8, 6 and 5 choices, 20 clashes between families of choices take 4 rows. Fifty sets of 20 unrelated clashes take 28 rows on average, and at most 50.
- The causes of each loss in the preview, how many people have saved each zipper, and that every added, dropped or reworded choice is listed.
- All that the screens show and print, including that they tell apart two choices with the same name, and that no one press loses a saved zipper, a choice or a reason.
- Which dashes and spaces an order code may have, and that the finder's answer is for the code that was checked (15).
- That every sentence agrees on which names are the same, and that saved data which already has two of them in one part still opens (10).
- That nobody else, not even an admin, is told who saved a zipper or who was mailed.
- That mail is retried through an outage and a restart, never holds up publishing, and skips disabled accounts (14).
- What each role may do to other people's accounts, and that a disabled account is refused. The access test notes that it has no ids to try for someone who has left. That's expected, since saved zippers have no ids.
- Whole histories of drafting, deleting, restoring, publishing, announcing, cancelling, saving, mailing, days passing and crashing, which src/scenes/model.tests compares with plain lists.
- That a leaver's invitations are withdrawn, that their links are refused, that the others stay, and that the count that People shows first is right. src/scenes/invitations.tests compares whole histories with a plain map of accounts.
- Races, lost replies, crashes and restarts. Each race is tried in only about ten orders, unless you add `--for`.
- The largest range, of 20,736 combinations, which test/largest.py runs through the built server and compares with trying each one. It also checks that 80 more editions, 20 of them cancelled, don't slow the screens' queries. Two things do grow with each edition: the list of editions, and a saved wish that has never been granted, by up to about 0.02 ms an edition for each wish. The summary was timed by hand at this size, where its 138 lines added about 0.15 s to opening the page of changes.
- 20,000 buyers who each have 100 zippers with the longest label, which test/full_lists.py runs through the built server. It calls every query, checks the counts, publishes, and counts the mail.

## Limits on buyers' lists
Review, Buyers' lists, publishing and cancelling read every list, one at a time, so the number of lists and the length of their labels only cost time. With 20,000 full lists, each took from 0.3 to 1.5 s, and the server stops a request after 10 s of work. These limits are left, and were measured by hand:
- **Mail.** Publishing or cancelling queues all of its mail in one change, which the store limits to 64 MiB. That's about 20,000 buyers who each have 100 zippers affected, or 18,000 with the longest codes. A change that needs more is refused whole, and nobody is mailed.
- **Different zippers.** A request may use 256 MiB, and needs some for each different zipper that anyone has saved. Review works with 500,000 of them. Buyers' lists works with 150,000, or fewer if the draft has long reasons against them. The largest range has 20,736, and at that size it failed only when every pair clashed, with names and reasons of the greatest length in a script such as Chinese.
- **The server's memory** holds all the lists. 20,000 full ones with the longest labels take about 1 GB.

## Reading the code
- share/ has what the page and the server both use. Start with rows.stet. losses.stet sums up an edition's losses.
- src/ is the server. rulebook.stet is the draft, ready.stet takes the part of it that may be published, condensing.stet makes rows of that, state.stet says which edition is in force, buyer_mail.stet tells buyers of changes, and access.stet says who may see what. src/scenes/ tests the screens.
- tools/seed fills a store with buyers for a test, and isn't released.
- site/ is the page, which starts in site/src/app.stet. It checks a buyer's picks and sums up losses itself, from the published table.

The tables use extra/data_table, except for the grids of pairs. Those are squares of toggles with headings on two sides, and have no records to sort or cells to type in. The deleted choices are a plain list, like People, with one button each. So are the causes and the summary of losses, which have one fixed order and must print whole. The draft's sections are links and not widgets/tabs, since each has its own address. The gains and losses are rows of choices and not text, so they don't use extra/diff_view. A part's few choices are all in view, so they need no combobox.

## Putting it online
Stet's pages are experimental, and `stet doc KNOWN.pages` lists their known bugs.

For a hosting service, run `stet release --verify --target x86_64-linux-gnu` and then `stet deploy docker`, which adds a Dockerfile and out/backup. Ship everything in out/, and give it these settings. `stet doc DEPLOY BACKUPS` has the rest.
- HOST=0.0.0.0 serves other machines, and PORT is 8080 by default. HOSTS lists the names that people call it by, separated by commas, such as notes.example.com or a router's nas.lan or nas.fritz.box. The server refuses any other, apart from an address or a local name such as localhost.
- STET_BEHIND_PROXY=https says that a proxy in front of it handles TLS. With no proxy, as on a local network, set it to `none`. Passwords and cookies then travel unencrypted.
- DATA is the folder that it saves in, which has to be on a disk that lasts. After the first start, set DATA_THERE=1, so that it won't start empty if that disk is missing. Back it up with `out/backup --from FOLDER --to NEW_FOLDER`, and never with cp.
- ADMIN_EMAIL and ADMIN_PASSWORD add an admin. Use an address that's yours, since its mail can reset the password. If no admin can sign in, a new address adds another.
- SMTP is the mail relay's HOST:PORT, and SMTP_LOGIN is user:password@HOST if it needs a login. MAIL_FROM is the sender's address, and SITE_URL is where a mail's links lead. Mail to buyers waits until these are set.
- Keep the machine's clock right, since it decides when an edition starts.
