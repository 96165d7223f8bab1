# Reviews

## 9 January 2027, at f4fcb55
One small bug, in the wording of the summary of losses.

### Bug: a summary leaves out the part when the same edition brings in a choice of that name
- **Input.** Publish the sample as edition 1. Add a tape named Gunmetal, with the code GT, and mark it ready. Make the finish GM clash with TW, and publish. Open /editions/2.
- **Right answer.** "Two-way with Gunmetal (finish)", 13 zippers. NOTES.md says that when choices of different parts share a name, a line of a summary names the part too. The preview does, and so does the summary if GT was published an edition earlier.
- **What it did.** Under "Not in this edition" it says "Two-way with Gunmetal". Yet that edition offers 8 zippers that have Two-way with the Gunmetal tape, such as C5-GT-TW-NI, so a buyer is told that something on offer has gone. Deleting GM in place of the clash gives a bare "Gunmetal", 51 zippers.

### For the owner to decide
I saw each of these happen. They follow the notes or the ticket, but could hurt someone.
1. **A successor with the same name reads as gone.** Delete Waterproof (WP), add a tape Waterproof (WP2) with the same clashes, and publish. The summary says "Not in this edition: Waterproof, 21 zippers", on a page that also gains 21 Waterproof zippers. Only the rows show the codes. README.md tells staff to give a new product a new code, so this is likely to come up. Should the line say which Waterproof it means?
2. **Renaming a choice changes a saved zipper unannounced.** Rename RD to "Green cotton" and publish. A saved C5-RD-AL-NI has the new name and is still "Available", and no mail goes.
3. **A restored choice has lost its clashes.** Delete WP, restore it, mark it ready and publish. M5-WP-AL-NI, whose teeth pierce the film, is on offer. Restoring warns that the clashes must be entered again, but nothing keeps the old ones to copy from.
4. **A buyer who is disabled for a moment misses a last order date.** Disable them, announce an edition that drops their zipper, and enable them. They get no mail about it.
5. **An invitation from an early release outlives its sender.** In the build of 8acc23d, an admin invited another admin. In today's build, that sender had 0 invitations resting on them and was disabled, and the link still made an admin.
6. **A mail can arrive twice,** with the same Message-ID, if the relay hangs up before it answers.

The owner has already accepted that cancelling and then publishing at once ends a last order date with no confirmation. The buyer got three mails: the date, "lifted" and "withdrawn".

### What else I tried, and found right
I ran the built server with a local mail relay and Chromium, and used scenes for midnight.
- Four random histories of 30 rounds of drafting, publishing, announcing and cancelling, with kills and restarts, against a model of my own. It compared 242 mails word for word, 75 summaries, the order of saved lists, and the finder's answers, dates and suggestions.
- Twelve choices a part with up to 200 clashes, against trying every combination. Publishing took about 0.3 s, summaries of 140 and 166 lines were exact, and a printout had all of its 826 rows.
- Staff's routes as a visitor and as a buyer, a drafted code in the finder, and a visitor's live connection while the draft and a list changed. Nothing got out.
- Eight publishes at once, eight cancels at once, a publish repeated across a kill, 130 saves at once, and a second server on the same data.
- A draft or an upcoming edition that changed while the manager was confirming. Half-typed and impossible start dates. Pages left open over midnight, with the server up and down.
- A relay that refused 90 of 120 buyers, which held up none of the rest, and got the refused mail five minutes later. A start with no mail settings. Accented and mixed-case addresses.
- Demoting an admin who had open invitations, and restarting with their address still in ADMIN_EMAIL.

I didn't try README.md's limit of 64 MiB of mail in one change, which takes about 20,000 buyers.
