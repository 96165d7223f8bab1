# Notes

## Open questions about the spec
None.

## Rules that must always hold
A combination is one choice each of teeth, tape, slider and finish. It's *approved* if all four are marked ready and no two of them clash.

An edition that's published for a start date is *upcoming* until 00:00 UTC on that day, unless it's *cancelled* first. Any other starts when it's published. The newest that has started is *in force*, and the others that have are *replaced*. A zipper that's in force, and that the upcoming edition drops, has the day before that starts as its *last order date*.

1. **The rows.** An edition's rows offer every combination that was approved when it was published, each in exactly one row, and no other.
2. **Secrets.** Buyers' checks and alternatives come only from the edition in force, and their dates from the upcoming one. No screen, summary or mail tells a buyer of a choice that's still being drafted, an unpublished change, why two choices clash, or another buyer's list. Staff never learn who was mailed.
3. **Alternatives.** Every suggestion can be ordered, and nothing that can be ordered is closer. For a zipper that's about to be dropped, that goes for those that both editions offer.
4. **The preview** shows exactly the combinations that would be gained and lost, compared with the edition in force.
5. **Publishing.** A manager publishes only what they previewed. If the table has changed since, or any edition has been published, cancelled or started, nothing is published.
6. **History.** A published edition's table, note and start date never change.
7. **The edition in force.** Once anything is published, exactly one edition is in force, and no zipper is called orderable unless that one offers it. At most one is upcoming, and it starts on its date even if the server was down. A cancelled edition never comes into force, and never counts as having offered anything.
8. **Roles.** Each person may do what's in their line of the table below, and in the lines above it, and nothing else.
9. **Codes.** Once a code is published, even in an upcoming or cancelled edition, no new choice can take it, in any part or by any route. Its deleted choice can be restored, but offers buyers nothing until it's marked ready and published.
10. **Names** are the same if they differ only in case, in how an accent is typed, or in spacing. That's so on every screen, and no edit gives one part two of the same name.
11. **Invitations.** An unaccepted invitation to a role above buyer *rests on* the admin who last sent it or set its role. It's withdrawn when they're disabled or stop being an admin, so nobody gains a role by it, even if they're enabled or promoted again.
12. **A last order date** is never brought forward unless a manager has confirmed that.
13. **The summary of an edition's losses** counts every lost zipper under at least one line. Each count is exact, and no line reads as a choice or pair that the edition offers.
14. **Mail.** A buyer gets at most one mail for each change, about just their own zippers. Mail that can't be sent never stops publishing or cancelling, but a change that would queue more than README.md's limit is refused whole.
15. **The finder** never shows a zipper's answer as the reply to a different order code.

| Who | May |
|-|-|
| A visitor | Read and print any published edition, and check a combination |
| A buyer | Keep a list of saved zippers, which nobody else can read or change |
| Product staff | Read and change the draft, see and restore its deleted choices, preview it, see how many people have saved a zipper (but not who), see who published an edition, list the accounts, and invite or disable buyers |
| A manager | Publish the draft, cancel the upcoming edition, and disable product staff |
| An admin | Give out roles, and disable anyone else |

## Other rules that a user would notice
### Accounts
- Whoever may disable someone may also enable them again, or withdraw their invitation. Only an admin can change an invited person's role, even by inviting them again.
- Disabling or demoting an admin asks first, and says how many invitations would be withdrawn, even if that's none.

### The draft
- A part has at most 12 choices, counting those that are still being drafted, but not deleted ones.
- A choice's code is 1 to 6 capital letters or digits, and can't be edited. No two choices share one, even in different parts. A code that saved data has already reused stays with the choice that has it in the draft, or else with the last one published.
- In a name, any run of white space counts as one space, and none counts at either end. Choices of different parts can share a name, and a hint, a clash, the cause of a loss or a line of a summary then names the part too. Two of one part that were already saved with the same name can be renamed, deleted, edited in other ways or published.
- A new choice starts as "drafting", until staff mark it ready. Putting a published choice back to drafting leaves it out of the next edition, and keeps its clashes. A ready choice that's in no approved combination is left out too.
- All but one of the sample's choices are ready. It isn't loaded if one of its codes has been published.
- Deleting a choice deletes its clashes, and frees its code only if no edition has it. Otherwise the draft lists it as deleted, and asking for its code is refused in words that name it and say that it can be restored.
- A restored choice comes back last in its part, as drafting, with the part, name, description and picture of the last edition that had it. Its clashes must be entered again, and the screen says so. Restoring is refused, with the reason, if the part is full or has a choice of that name.
- Clearing a clash deletes its reason, so it asks first if there is one.

### Publishing
- A table that offers nothing, or that's the same as the edition in force, can't be published. Nor can the upcoming table for the same date. Rewording or reordering choices makes a different table, and takes a new edition before buyers see it.
- A start date is from tomorrow to 365 days ahead, and the first edition must start at once. Every date and time is shown in UTC, and says so.
- Publishing cancels any upcoming edition, and the preview says so. It counts the zippers whose last order dates an earlier start would cut short. A last order date lasts to the end of its day, so publishing at once on that day cuts it short too.
- Cancelling asks first, and leaves the draft alone. The edition keeps its number and pages. A last order date that has been lifted no longer binds, so the same zippers can then be withdrawn at once.

### Editions
- The list of editions and each one's pages say, on paper too, whether it's upcoming, in force, replaced or cancelled, with its start date. The table in force points to the upcoming one. None of those pages prints its buttons.
- The preview and an edition's changes say in words when a choice's picture, or just the spacing of its words or how an accent is typed, differs from the edition in force when it's published.
- An edition that loses zippers has a summary above its lost rows, on paper too. It's made from the two tables alone, so it may differ from the preview's causes, and doesn't say whether a choice was deleted or put back to drafting.
  - It has a line for each choice of a lost zipper that the edition no longer offers, and for each pair in one whose choices are both still offered, but never together. That includes any that went only because another did.
  - Each line counts the lost zippers that have it, and the largest comes first. If a zipper is counted more than once, the page says so.
  - Each choice has the earlier edition's name for it, and its code. It has its part too, if another part has that name in either edition.

### The finder
- It has cards only for the choices in force. Each card names every pick that rules it out, as far as the rows in force show.
- A zipper that's about to be dropped shows its last order date, even as a suggestion. One that only the upcoming edition offers shows the date that it's available from. Saved zippers show both dates too.
- "Closest" means that the fewest parts change, leaving alone any that the buyer says they must keep. Alternatives that change the same parts are shown six at first, and then up to sixty more for each press.
- An order code may be in either case, with any white space around each code. Between the codes it has a hyphen, any of Unicode's hyphens and dashes from U+2010 to U+2015, or the minus sign. Refusing one clears the picks and their answer, and keeps what was typed.
- The answer never scrolls inside itself. Save and "must keep" come before the suggestions.

### Saved zippers
- A buyer can save up to 100 zippers, including ones that aren't offered, as long as all four choices are in the edition in force, or the upcoming edition offers that very zipper. Each can have a label of up to 60 characters.
- A saved zipper is "withdrawn" if the edition in force doesn't offer it, and one that has been in force since it was saved did.
- A list has the withdrawn zippers first, then those with a last order date, and then the rest. Within each, the newest comes first.
- Removing a saved zipper asks first, naming its order code and any label.
- What staff see of buyers' lists compares the draft with the edition in force, and counts disabled buyers too.
- For buyers and staff alike, a saved zipper's choices are named as in the last edition to be in force that had them, or else as they were last published.
- A buyer is mailed when publishing or cancelling withdraws a saved zipper, sets, moves or lifts its last order date, or moves or removes its "available from" date. Setting an "available from" date sends no mail, and nor does an edition's starting.
  - The mail lists all of theirs that were affected. For one that was coming, it gives the new date, or says that it can be ordered now or is no longer coming.
  - It's retried until it's sent, gives the labels and dates that hold at that moment, and leaves out a zipper that has been removed since. An account gets none if it's disabled when the change is made, or when the mail would go.
