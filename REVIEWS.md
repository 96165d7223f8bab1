# Reviews
The three bugs below are fixed, and so is the first question, about a successor with the same name. The owner has left the other questions as they are.

## 9 January 2027, at f4fcb55
One small bug, in the wording of the summary of losses.

### Bug: a summary leaves out the part when the same edition brings in a choice of that name
- **Input.** Publish the sample as edition 1. Add a tape named Gunmetal, with the code GT, and mark it ready. Make the finish GM clash with TW, and publish. Open /editions/2.
- **Right answer.** "Two-way with Gunmetal (finish)", 13 zippers. NOTES.md says that when choices of different parts share a name, a line of a summary names the part too. The preview does, and so does the summary if GT was published an edition earlier.
- **What it did.** Under "Not in this edition" it says "Two-way with Gunmetal". Yet that edition offers 8 zippers that have Two-way with the Gunmetal tape, such as C5-GT-TW-NI, so a buyer is told that something on offer has gone. Deleting GM in place of the clash gives a bare "Gunmetal", 51 zippers.

### For the owner to decide
I saw each of these happen. They follow the notes or the ticket, but could hurt someone.
1. **A successor with the same name reads as gone.** Delete Waterproof (WP), add a tape Waterproof (WP2) with the same clashes, and publish. The summary says "Not in this edition: Waterproof, 21 zippers", on a page that also gains 21 Waterproof zippers. Only the rows show the codes. README.md tells staff to give a new product a new code, so this is likely to come up. Should the line say which Waterproof it means?
2. **Renaming a choice changes a saved zipper unannounced.** Rename RD to "Green cotton" and publish. A saved C5-RD-AL-NI has the new name and is still "Available", and no mail goes.
3. **A restored choice has lost its clashes.** Delete WP, restore it, mark it ready and publish. M5-WP-AL-NI, whose teeth pierce the film, is on offer. Restoring warns that the clashes must be entered again, but nothing keeps the old ones to copy from.
4. **A buyer who is disabled for a moment misses a last order date.** Disable them, announce an edition that drops their zipper, and enable them. They get no mail about it.
5. **An invitation from an early release outlives its sender.** In the build of 8acc23d, an admin invited another admin. In today's build, that sender had 0 invitations resting on them and was disabled, and the link still made an admin.
6. **A mail can arrive twice,** with the same Message-ID, if the relay hangs up before it answers.

The owner has already accepted that cancelling and then publishing at once ends a last order date with no confirmation. The buyer got three mails: the date, "lifted" and "withdrawn".

### What else I tried, and found right
I ran the built server with a local mail relay and Chromium, and used scenes for midnight.
- Four random histories of 30 rounds of drafting, publishing, announcing and cancelling, with kills and restarts, against a model of my own. It compared 242 mails word for word, 75 summaries, the order of saved lists, and the finder's answers, dates and suggestions.
- Twelve choices a part with up to 200 clashes, against trying every combination. Publishing took about 0.3 s, summaries of 140 and 166 lines were exact, and a printout had all of its 826 rows.
- Staff's routes as a visitor and as a buyer, a drafted code in the finder, and a visitor's live connection while the draft and a list changed. Nothing got out.
- Eight publishes at once, eight cancels at once, a publish repeated across a kill, 130 saves at once, and a second server on the same data.
- A draft or an upcoming edition that changed while the manager was confirming. Half-typed and impossible start dates. Pages left open over midnight, with the server up and down.
- A relay that refused 90 of 120 buyers, which held up none of the rest, and got the refused mail five minutes later. A start with no mail settings. Accented and mixed-case addresses.
- Demoting an admin who had open invitations, and restarting with their address still in ADMIN_EMAIL.

I didn't try README.md's limit of 64 MiB of mail in one change, which takes about 20,000 buyers.

## 9 January 2027, second review, at 273d12f
Two bugs: one stops publishing, but only with very many buyers, and the other is small. The code hasn't changed since the review above, so its bug and questions are still open.

### Bug 1: nothing can be published once about 12,000 buyers have full lists
- **Input.** Publish the sample. Give 12,000 buyers 100 saved zippers each, labeled "Parka, main opening". Add a tape and mark it ready, which loses nothing and would mail nobody. Open Review. (I wrote the lists with a scratch copy that had a route for seeding, and then ran the committed build on that data.)
- **Right answer.** The preview, with 44 zippers gained, and the Publish button. The only limit on buyers that README.md gives is about 20,000, and only for a change that affects all 100 zippers of each.
- **What it did.** Review and Buyers' lists both say only "Something went wrong." Their queries get 507, "this needs more than a request's memory limit of 268435456 bytes". Review has the only Publish button, so no edition can be published from the page. It happens on a fresh start too, and staff have no way to shorten buyers' lists. It worked with 11,000 buyers. With no labels it failed by 14,000, and with the longest ones by 11,000.

### Bug 2: an extra space gets past both rules about names
- **Input.** On the sample, add a tape R2 named `Red  polyester`, with two spaces, and the red picture. Mark it ready and publish. Then add a finish F1 named `Natural  cotton`, mark it ready and publish. Make F1 clash with TW, and publish again.
- **Right answer.** R2 is refused with "RD already has that name", as `red polyester ` is. The last summary reads "Two-way with Natural cotton (finish)". NOTES.md says that two choices of one part can't have the same name, and that a name that two parts share is given with its part. No screen shows the extra space to buyers.
- **What it did.** It accepted R2, and the finder has two tape cards that read "Red polyester", with no code on either. The summary says "Not in this edition: Two-way with Natural cotton", while C5-CT-TW-NI is on offer. A no-break space is accepted too. A hint also leaves out the part if a tape and a finish are both called Écru, with the accent typed in two ways.

### For the owner to decide
1. **Too much mail refuses the edition.** This is README.md's limit of 64 MiB, which the first review left. With 22,000 full lists, I called `publish` directly for an edition that dropped every saved zipper. It was refused with "a change can write at most 67108864 bytes (max_change_bytes)…", and nothing changed. One that dropped about half of them took 1 s, and each buyer got one mail within 40 s. Bug 1 hides this limit today. Once that's mended, is it acceptable beside rule 16, that mail never stops publishing?

### What else I tried, and found right
I ran the built server with a local mail relay and Chromium.
- **Accounts.** Joining from the finder with a wrong code and then the right one, resetting and changing a password with another session open, links that were used, withdrawn or disabled, and malformed addresses. Two admins demoting each other at once, 60 times. A buyer's address in ADMIN_EMAIL.
- **Open pages.** Being demoted, disabled or signed out with the draft open, and then pressing Back or signing in as a buyer. Two people editing one choice, and a clash or a reason that changed during a confirmation. Double clicks on roles, Delete, Restore and the grid. Pressing squares while the server was down or slow.
- **Paper and phones.** Names of nearly 40 characters at three widths, and printouts of the table, the changes and Review. An open table that grew from a few rows to 107 and shrank again, and printing after a search or in dark mode.
- **Odd input.** Labels with line breaks, control characters, emoji and a lone dot, followed into the mail. Mistyped order codes and page addresses. A start date from a browser 14 hours ahead of UTC.
- **Saved data.** A journal that was cut in half, emptied, missing or had a bit flipped, each of which stopped the start with a clear message. A folder reached through a link. Upgrades from 7175146 with mail waiting, and from 8acc23d with a reused code.
- **Clashes that change nothing.** On variations of the sample, adding one that the others already imply never regrouped the rows.

I didn't try `out/backup`, or a relay that needs TLS or a login.
