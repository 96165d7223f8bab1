# Notes

## Open questions about the spec
None.

## Rules that must always hold
A combination is one choice each of teeth, tape, slider and finish. It's *approved* if all four are marked ready and no two of them clash.

An edition that's published for a start date is *upcoming* until 00:00 UTC on that day, unless it's *cancelled* first. Any other starts when it's published. The newest that has started is *in force*, and the others that have are *replaced*. A zipper that's in force, and that the upcoming edition drops, has the day before that starts as its *last order date*.

1. The published rows offer every combination that was approved when they were published, each in exactly one row.
2. The published rows offer no other combination.
3. Buyers' checks and alternatives come only from the edition in force, and the dates that they're shown from the upcoming one. A buyer never learns of a choice that's still being drafted, of an unpublished change, or of why two choices clash.
4. Every suggested alternative can be ordered, and nothing that can be ordered is closer. For a zipper that's about to be dropped, that goes for those that both editions offer.
5. The preview shows exactly the combinations that would be gained and lost, compared with the edition in force.
6. A manager publishes only what they previewed. If the table has changed since, or any edition has been published, cancelled or started, nothing is published.
7. A published edition's table, note and start date never change.
8. Each person may do what's in their line of the table below, and in the lines above it, and nothing else.
9. Once a code is published, no new choice can take it, in any part or by any route. That includes the codes of upcoming and cancelled editions.
10. Restoring a choice offers buyers nothing until it's marked ready and published, and only staff can see or restore deleted choices.
11. Nobody gains a role by an invitation that rests on someone who has since been disabled or stopped being an admin.
12. Once anything is published, exactly one edition is in force, and at most one is upcoming. That starts on its date even if the server was down.
13. No zipper is called orderable unless the edition in force offers it. A cancelled edition never comes into force, and never counts as having offered anything.
14. An announced last order date is never brought forward unless a manager has confirmed that.
15. No notice or mail reveals the draft or another buyer's list, and staff never learn who was mailed.
16. Mail that can't be sent never stops publishing or cancelling. The one exception is a change that would queue more mail than README.md's limit, which is refused whole.
17. In the summary of an edition's losses, every lost zipper is counted under at least one line, and each count is exact.
18. A buyer gets at most one mail for each change, about just their own zippers.
19. A summary's line never reads as a choice or pair that its edition offers, and tells nothing of the draft.
20. The finder never shows a zipper's answer as the reply to a different order code.
21. Names that count as the same do so on every screen, and no edit gives one part two of them.

| Who | May |
|-|-|
| A visitor | Read and print any published edition, and check a combination |
| A buyer | Keep a list of saved zippers, which nobody else can read or change |
| Product staff | Read and change the draft, preview it, see how many people have saved a zipper (but not who), see who published an edition, list the accounts, and invite or disable buyers |
| A manager | Publish the draft, cancel the upcoming edition, and disable product staff |
| An admin | Give out roles, and disable anyone else |

## Other rules that a user would notice
- Reading the table and checking a combination need no sign-in. An account is only needed to save zippers.
- Anyone who creates an account is a buyer.
- Whoever may disable someone may also enable them again, or withdraw their invitation. Only an admin can change the role of someone who has been invited, even by inviting them again.
- An unaccepted invitation to a role above buyer *rests on* the admin who last sent it or set its role. When that admin is disabled or stops being an admin, it's withdrawn, as if by hand, and enabling or promoting them doesn't bring it back. Accepted invitations, and those to be a buyer, stay.
- Disabling or demoting an admin asks first, and says how many invitations would be withdrawn, even if that's none.
- The table needn't be the shortest possible. It's a few rows when clashes go by families of choices, and dozens are accepted for unrelated clashes.
- A part has at most 12 choices, counting those that are still being drafted, but not deleted ones.
- A choice's code is 1 to 6 capital letters or digits. No two choices share one, even in different parts, and it can't be edited, since buyers order by it.
- Two names are the same if they differ only in case, in how an accent is typed, or in spacing. Any run of white space counts as one space, and none counts at either end.
- Adding, renaming or restoring a choice is refused if another of its part has the same name. Choices of different parts can share one, and a hint, a clash, the cause of a loss or a line of a summary then names the part too.
- Saved drafts and editions in which one part already has two of the same name open unchanged. Either choice can be renamed or deleted, and until then it can still be edited in other ways, and published.
- A new choice starts as "drafting", though all but one of the sample's are ready. It stops being drafted when staff mark it ready. Putting a published choice back to drafting leaves it out of the next edition, and keeps its clashes.
- Deleting a choice deletes its clashes, and frees its code only if no edition has it. Asking for a deleted choice's published code is refused in words that name that choice, and say that it can be restored.
- The sample isn't loaded if one of its codes has been published.
- The draft lists the deleted choices that were once published. A restored one comes back last in its part, as drafting, with the part, name, description and picture of the last edition that had it. Its clashes must be entered again, and the screen says so.
- Restoring is refused, with the reason, if the part is full or has a choice of that name.
- A code that saved data has already reused stays with the choice that has it in the draft, or else with the last one published.
- A ready choice that's in no approved combination is left out of the edition.
- "Closest" means that the fewest parts change, leaving alone any that the buyer says they must keep.
- Alternatives that change the same parts are shown six at first, and then up to sixty more for each press.
- Buyers are told which of their picks don't go together, as far as the rows in force show, but never why. A choice's card names every pick that rules it out.
- An order code may be in either case, with any white space around each code. Between the codes it has a hyphen, any of Unicode's hyphens and dashes from U+2010 to U+2015, or the minus sign. Refusing one clears the picks and their answer, and keeps what was typed. Pressing a card or a suggestion afterwards gets an answer for those picks, and leaves the box alone.
- The finder's answer never scrolls inside itself. Save and "must keep" come before the suggestions.
- Clearing a clash deletes its reason, so it asks first if there is one.
- A table that offers nothing, or that's the same as the edition in force, can't be published. Nor can the upcoming table for the same date.
- A start date is from tomorrow to 365 days ahead, and the first edition must start at once. Every date and time is shown in UTC, and says so.
- Publishing cancels any upcoming edition, and the preview says so. It counts the zippers whose last order dates an earlier start would cut short. A last order date lasts to the end of its day, so publishing at once on that day cuts it short too.
- Cancelling asks first, and leaves the draft alone. The edition keeps its number and pages. A last order date that has been lifted no longer binds, so the same zippers can then be withdrawn at once.
- The list of editions and each one's pages say, on paper too, whether it's upcoming, in force, replaced or cancelled, with its start date. The table in force points to the upcoming one. None of those pages prints its buttons.
- The finder has cards only for the choices in force. A zipper that's about to be dropped shows its last order date, even as a suggestion. One that only the upcoming edition offers shows the date that it's available from. Saved zippers show both dates too.
- Rewording or reordering choices also takes a new edition before buyers see it.
- The preview and an edition's changes say in words when a choice's picture, or just the spacing of its words or how an accent is typed, differs from the edition in force when it's published. A choice that wasn't in that edition is listed as new.
- The changes of any edition that loses zippers have a summary above the lost rows, on paper too. It has a line for each choice of a lost zipper that the edition no longer offers, and for each pair in one whose choices are both still offered, but never together. Each line counts the lost zippers that have it, and the largest comes first. If a zipper is counted more than once, the page says so.
- A summary tells only what the two tables do (rule 3), so its lines may differ from the preview's causes. It doesn't say whether a choice was deleted or put back to drafting, and it lists a choice or pair that went only because another did. Choices have the names that they have in the lost rows, which are the earlier edition's.
- In a summary's line, each choice has its code after its name. It has its part too, if a choice of another part has that name in either of the two editions compared.
- A buyer can save up to 100 zippers, including ones that aren't offered, as long as all four choices are in the edition in force, or the upcoming edition offers that very zipper.
- A saved list has the withdrawn zippers first, then those with a last order date, and then the rest. Within each, the newest comes first.
- Removing a saved zipper asks first, naming its order code and any label.
- What staff see of buyers' lists compares the draft with the edition in force. A disabled buyer's saved zippers still count in it.
- A saved zipper is "withdrawn" if the edition in force doesn't offer it, and one that has been in force since it was saved did.
- A saved zipper's choices are named as in the last edition to be in force that had them, or else as they were last published. That goes for the buyer's own list, and for what staff see of buyers' lists.
- When publishing or cancelling withdraws a saved zipper, sets, moves or lifts its last order date, or moves or removes its "available from" date, its owner gets one mail that lists all of theirs that were affected. For one that was coming, it gives the new date, or says that it can be ordered now or is no longer coming. Setting an "available from" date sends none, and nor does an edition's starting.
- A mail is retried until it's sent. It gives the labels and dates that hold at that moment, so a late one is never out of date, and it leaves out a zipper that has been removed since. An account gets none if it's disabled when the change is made, or when the mail would go.
