# Zipper Combinations in Print

A zipper plant's ordering table. Product staff enter the choices of teeth, tape, slider and finish, and cross out the pairs that don't work together. The app condenses the rest into a few rows whose choices all combine. A manager previews what's gained and lost, and publishes it as a numbered edition. Buyers print the table, check a combination, get the closest ones if it's unavailable, and save zippers to see when one is withdrawn.

[NOTES.md](NOTES.md) has who may do what, the rules, and the open questions.

## Starting it
It needs Stet, and Node 22.15 or later.

    ADMIN_EMAIL=you@example.com ADMIN_PASSWORD=a-long-password stet run --watch

Sign in at http://127.0.0.1:8081. Under Draft, load the sample range or enter your own, and publish it from Review. Invite staff and managers from People, in the account menu. Admins can demote or disable each other. Anyone can join as a buyer with a code that's mailed to them, and `stet run` prints the mail.

    stet prove             # proves the claims
    stet test --scripts    # runs the tests, and the built server. Some need Chromium, and one Python 3
    stet accept            # records the saved types, after they change
    stet release           # writes the server, with the page in it, to out/

## What's proved
- **When an edition is published, its rows offer every approved combination exactly once, and no other.** Each code in them is described, and the table has no choice that's still being drafted (src/typesetting.stet, src/state.stet).
- **The rows of gains and losses hold exactly the combinations that differ** between the two tables that are compared (src/changes.stet). That the preview compares the right two is only tested.
- **The search for alternatives finds just the closest combinations in the table that it's given,** among those that keep the parts that the buyer asked to keep (share/alternatives.stet). That the page gives it the latest edition, and shows what it finds, is only tested.
- **Changing the draft makes no difference to the four queries that give buyers editions and saved zippers** (src/secrecy.stet). That no other call or refusal gives the draft away is only tested.
- **Whichever route is called,** only staff change the draft, only a manager or an admin publishes, a published edition never changes, and only its owner changes a list of saved zippers (src/state.stet).

The proofs are about calls that return, and trust Stet's store.

## What's only tested
- That the table is short. It isn't always the shortest possible.
- That publishing works at all, and is refused if the preview is out of date.
- The counts, the causes of each loss, the standing of a saved zipper, and all that the screens show and print.
- That nobody else, not even an admin, is told who saved a zipper.
- Races, lost replies, crashes and restarts.
- The largest range, of 20,736 combinations, which test/largest.py runs through the built server and compares with trying each one.

## Reading the code
- share/ has what the page and the server both use. Start with rows.stet.
- src/ is the server. rulebook.stet is the draft, condensing.stet makes rows of it, and access.stet says who may see what. src/scenes/ tests the screens.
- site/ is the page, which starts in site/src/app.stet. It checks a buyer's picks itself, against the published table.

The tables use extra/data_table, except for the grids of pairs. Those are squares of toggles with headings on two sides, and have no records to sort or cells to type in. The draft's sections are links and not widgets/tabs, since each has its own address. The gains and losses are rows of choices and not text, so they don't use extra/diff_view. A part's few choices are all in view, so they need no combobox.

## Putting it online
Stet's pages are experimental, and `stet doc KNOWN.pages` lists their known bugs.

For a hosting service, run `stet release --verify --target x86_64-linux-gnu` and then `stet deploy docker`, which adds a Dockerfile and out/backup. Ship everything in out/, and give it these settings. `stet doc DEPLOY BACKUPS` has the rest.
- HOST=0.0.0.0 serves other machines, and PORT is 8080 by default. HOSTS lists the names that people call it by, separated by commas, such as notes.example.com or a router's nas.lan or nas.fritz.box. The server refuses any other, apart from an address or a local name such as localhost.
- STET_BEHIND_PROXY=https says that a proxy in front of it handles TLS. With no proxy, as on a local network, set it to `none`. Passwords and cookies then travel unencrypted.
- DATA is the folder that it saves in, which has to be on a disk that lasts. After the first start, set DATA_THERE=1, so that it won't start empty if that disk is missing. Back it up with `out/backup --from FOLDER --to NEW_FOLDER`, and never with cp.
- ADMIN_EMAIL and ADMIN_PASSWORD add an admin. Use an address that's yours, since its mail can reset the password. If no admin can sign in, a new address adds another.
- SMTP is the mail relay's HOST:PORT, and SMTP_LOGIN is user:password@HOST if it needs a login. MAIL_FROM is the sender's address, and SITE_URL is where a mail's links lead.
