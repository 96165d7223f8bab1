# Zipper Combinations in Print

This web app makes a zipper plant's ordering table. A zipper has teeth, a tape, a slider and a finish, and not all of them work together. The plant's staff enter the choices in a private draft, and cross out the pairs that clash. The app condenses what's left into a few rows, within which any choices can be combined.

A manager previews what would be gained and lost, and publishes the table as a numbered edition, at once or for a later date. Buyers order from the edition that's in force. They can print it, check a zipper, and get the closest ones if it isn't offered. They can also save zippers, and are mailed if one is withdrawn or its dates change.

[NOTES.md](NOTES.md) has the rules, and says who may do what.

## Publish your first table
You need Stet, and Node 22.15 or later. Start the app from this folder. The first build may take a minute.

    ADMIN_EMAIL=you@example.com ADMIN_PASSWORD=a-long-password stet run --watch

1. Open http://127.0.0.1:8081 and press **Sign in or join**. Sign in with that email address and password.
2. Press **Draft**, and then **Load a sample range**. The top of the page says "181 zippers in 6 rows".
3. Press **Review and publish**, then **Publish edition 1**, and then **Publish**. You now see the table that buyers print.
4. Press **Find**, type `C5-BK-AL-NI` in the box for an order code, and press **Check**. The answer is "We can make this", in row 1 of edition 1.
5. Check `M5-WP-AL-NI`, which has metal teeth on waterproof tape. The answer is "We don't offer this one", and it suggests four other tapes and two other kinds of teeth.

The app saves your work in the folder data/. Published codes stay taken, so stop the app and delete that folder before you enter a real range.

You can invite staff and managers from **People**, in the account menu. Anyone can join as a buyer, with a code that's mailed to them. Until you set up mail, `stet run` prints it instead.

## What's proved, and what's only tested
The numbers are those of the rules in NOTES.md.

### Proved
- **The table.** A new edition's rows offer every approved combination exactly once, and no other (1). In today's routes, only its own switch makes a choice ready, and only its own square makes or clears a clash, apart from deleting a choice or loading the sample.
- **Codes and names.** No new choice can take a published code, and a restored choice comes back as drafting (9). No edit gives one part two choices of the same name (10), though the sample's own names are checked as it's loaded.
- **Publishing.** The preview shows exactly the zippers that would be gained and lost (4), and a manager publishes just the table that they previewed (5). Publishing never cuts short a last order date that still stands, unless that's confirmed (12).
- **Editions.** Once anything is published, exactly one edition is in force. A new one takes over at its start and not before, and a cancelled one never does (7). An edition's table, note and start date never change (6).
- **Buyers' answers.** The alternatives are exactly the closest zippers on offer (3). The "Not with …" hints, a zipper's dates, and whether a saved one is available or withdrawn all follow from the published tables.
- **The summary of losses** counts every lost zipper under at least one line, and each count is exact (13).
- **Mail.** A change queues at most one mail for a buyer, and it lists only zippers on their own list (14).
- **Secrets.** Choices that are still being drafted, and the reasons for clashes, make no difference to a published table. The draft makes none to reading an edition, to a buyer's list or to what a mail says about a zipper, and only staff can open it (2).
- **Roles.** Only staff change the draft, only a manager or an admin publishes or cancels, and only its owner changes a list of saved zippers (8).

The proofs cover the server's answers and the page's calculations. They don't rule out a panic, or say how long a call takes. They trust Stet's store, its word for who is calling, and the server's clock. An edition that an earlier release saved isn't checked again, apart from its number.

### Checked on every change
The server refuses to save a change that breaks one of these rules.
- An invitation above buyer rests on an admin who isn't disabled (11), and only staff set someone else's name.
- No two choices share a code, a part has at most 12 choices, and a list has at most 100 zippers.
- The editions are numbered with no gaps, the first starts at once, and only the newest can be upcoming. The proofs about the edition in force rest on this, so a new build checks its saved rows too.

### Only tested
- Everything that the screens show and print is only tested. That includes whether they ask about the right table and zipper, send the preview that was shown, and read an order code correctly (15).
- So are the causes of each loss, the number of people who saved a zipper, the list of editions, the list of deleted choices, and which spellings count as the same name.
- Tests show that each affected buyer gets their mail, with the right words, even after an outage or a restart.
- Tests cover what each role may do to other accounts, that a leaver's invitations are withdrawn, that nobody else learns who saved a zipper, and that staff's routes and the account routes give nothing else away.
- Whole histories are compared with a slow model. Crashes, lost replies and races are simulated, though each race runs in only about ten orders.
- The built server is run with the largest range, of 20,736 combinations, and with 20,000 buyers who have full lists.

## Limits
- **The table isn't always the shortest possible.** With 6, 8, 6 and 5 choices, 20 clashes between families of choices take 4 rows. Twenty unrelated clashes took 28 rows on average, and at most 50.
- **Look-alike names aren't caught.** A Cyrillic "е" or a zero-width space makes a different name.
- **A published choice can be renamed,** since only a person can tell a new name from a new product. The preview shows each renaming. Give a new product a new code.
- **Some old invitations outlive their sender.** Those that were saved before the app recorded senders stay until someone deletes them in People, sends them again or sets their role.
- **A mail can arrive twice** if the relay's answer is lost. Both copies have the same Message-ID, so most mailboxes hide the second.

These limits on size were measured by hand.
- **Mail.** Publishing or cancelling queues all of its mail in one change, which the store limits to 64 MiB. That's about 20,000 buyers who each have 100 zippers affected, or 18,000 with the longest codes. A change that needs more is refused whole, and nobody is mailed.
- **Time.** Review, Buyers' lists, publishing and cancelling read every list. With 20,000 full lists, each took from 0.3 to 1.5 s, and the server stops a request after 10 s of work. Each edition slows the list of editions a little, and adds up to about 0.02 ms for each saved zipper that has never been offered. At the largest range, a summary of 138 lines added about 0.15 s to opening its page.
- **A request's memory** is 256 MiB, and it needs some for each different zipper that anyone has saved. Review works with 500,000 of them. Buyers' lists works with 150,000, or fewer if the draft has long reasons against them. With the largest range's 20,736, it failed only when every pair clashed, with the longest names and reasons in a script such as Chinese.
- **The server's memory** holds all the lists. 20,000 full ones with the longest labels take about 1 GB.

## Putting it online
Stet's support for web pages is still experimental.

For a hosting service, run `stet release --verify --target x86_64-linux-gnu` and then `stet deploy docker`, which adds a Dockerfile and out/backup. Ship everything in out/, and give it these settings.
- HOST=0.0.0.0 serves other machines, and PORT is 8080 by default. HOSTS lists the names that people call it by, separated by commas, such as zippers.example.com. The server refuses any other, apart from an address or a local name such as localhost.
- STET_BEHIND_PROXY=https says that a proxy in front of it handles TLS. With no proxy, as on a local network, set it to `none`. Passwords and cookies then travel unencrypted.
- DATA is the folder that it saves in, which has to be on a disk that lasts. After the first start, set DATA_THERE=1, so that it won't start empty if that disk is missing. Back it up with `out/backup --from FOLDER --to NEW_FOLDER`, and never with cp.
- ADMIN_EMAIL and ADMIN_PASSWORD add an admin. Use an address that's yours, since its mail can reset the password. If no admin can sign in, a new address adds another.
- SMTP is the mail relay's HOST:PORT, and SMTP_LOGIN is user:password@HOST if it needs a login. MAIL_FROM is the sender's address, and SITE_URL is where a mail's links lead. Mail to buyers waits until these are set.

Keep the machine's clock right, since it decides when an edition starts.

## Working on the code
Read [AGENTS.md](AGENTS.md) before you change anything.

    stet prove             # proves the claims
    stet test --scripts    # runs the tests, and the built server. Some need Chromium, and two Python 3
    stet accept            # records the saved types, after they change
    stet release           # writes the server, with the page in it, to out/

The access test notes that it has no ids to try for someone who has left. That's expected, since saved zippers have no ids.

- share/ has what the page and the server both use. Start with rows.stet. offer.stet says whether a zipper is on offer, going, coming or unavailable.
- src/ is the server. rulebook.stet is the draft, and typesetting.stet makes a table of it. state.stet has what's saved, and state/ has the edition in force and the rules for each table. access.stet says who may see what.
- site/ is the page, which starts in site/src/app.stet. It checks a buyer's picks and sums up losses itself, from the published tables.
- src/scenes/ tests the screens, and src/testing/ has the helpers that tests share. The scripts in test/ run the built server, and tools/seed fills a store with buyers for one of them.

The tables use extra/data_table, but some of Stet's parts don't fit. The grids of pairs are squares of toggles, with no records to sort. The deleted choices and People are plain lists with buttons, and the causes and the summary of losses have one fixed order and must print whole. The draft's sections are links and not widgets/tabs, since each has its own address. The gains and losses are rows and not text, so they don't use extra/diff_view. A part's few choices are all in view, so they need no combobox.
