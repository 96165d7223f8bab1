# Notes

## Open questions about the spec
There are none.

## Rules that must always hold
A combination is one choice each of teeth, tape, slider and finish. It's *approved* if all four are marked ready and no two of them clash.

1. The published rows offer every combination that was approved when they were published, each in exactly one row.
2. The published rows offer no other combination.
3. Buyers' checks and alternatives come only from the latest published table. A buyer never learns of a choice that's still being drafted, of an unpublished change, or of why two choices clash.
4. Every suggested alternative can be ordered, and nothing that can be ordered is closer.
5. The preview shows exactly the combinations that would be gained and lost.
6. A manager publishes only what they previewed. If the table or the latest edition has changed since, nothing is published.
7. A published edition never changes.
8. Each person may do what's in their line of the table below, and in the lines above it, and nothing else.
9. Once a code is published, no new choice can take it, in any part or by any route.
10. Restoring a choice offers buyers nothing until it's marked ready and published, and only staff can see or restore deleted choices.
11. Nobody gains a role by an invitation that rests on someone who has since been disabled or stopped being an admin.

| Who | May |
|-|-|
| A visitor | Read and print any published edition, and check a combination |
| A buyer | Keep a list of saved zippers, which nobody else can read or change |
| Product staff | Read and change the draft, preview it, see how many people have saved a zipper (but not who), see who published an edition, list the accounts, and invite or disable buyers |
| A manager | Publish the draft, and disable product staff |
| An admin | Give out roles, and disable anyone else |

## Other rules that a user would notice
- Reading the table and checking a combination need no sign-in. An account is only needed to save zippers.
- Anyone who creates an account is a buyer.
- Whoever may disable someone may also enable them again, or withdraw their invitation. Only an admin can change the role of someone who has been invited, even by inviting them again.
- An unaccepted invitation to a role above buyer *rests on* the admin who last sent it or set its role. When that admin is disabled or stops being an admin, it's withdrawn, as if by hand, and enabling or promoting them doesn't bring it back. Accepted invitations, and those to be a buyer, stay.
- The table needn't be the shortest possible. It's a few rows when clashes go by families of choices, and dozens are accepted for unrelated clashes.
- A part has at most 12 choices, counting those that are still being drafted, but not deleted ones.
- A choice's code is 1 to 6 capital letters or digits. No two choices share one, even in different parts, and it can't be edited, since buyers order by it.
- Two choices of one part can't have the same name. Choices of different parts can, and a hint, a clash or the cause of a loss then names the part too.
- A new choice starts as "drafting", though all but one of the sample's are ready. It stops being drafted when staff mark it ready. Putting a published choice back to drafting leaves it out of the next edition, and keeps its clashes.
- Deleting a choice deletes its clashes, and frees its code only if no edition has it. Asking for a deleted choice's published code is refused in words that name that choice, and say that it can be restored.
- The sample isn't loaded if one of its codes has been published.
- The draft lists the deleted choices that were once published. A restored one comes back last in its part, as drafting, with the part, name, description and picture of the last edition that had it. Its clashes must be entered again, and the screen says so.
- Restoring is refused, with the reason, if the part is full or has a choice of that name.
- A code that saved data has already reused stays with the choice that has it in the draft, or else with the last one published.
- A ready choice that's in no approved combination is left out of the edition.
- "Closest" means that the fewest parts change, leaving alone any that the buyer says they must keep.
- Alternatives that change the same parts are shown six at first, and then up to sixty more for each press.
- Buyers are told which of their picks don't go together, as far as the published rows show, but never why.
- Clearing a clash deletes its reason, so it asks first if there is one.
- A table that offers nothing, or that's the same as the latest edition, can't be published.
- Rewording or reordering choices also takes a new edition before buyers see it.
- The preview and an edition's changes say in words when a choice's picture, or just the spacing of its words, differs from the edition before. A choice that wasn't in that edition is listed as new.
- A buyer can save up to 100 zippers, including ones that aren't offered, as long as all four choices are in the latest edition.
- Removing a saved zipper asks first, naming its order code and any label.
- A disabled buyer's saved zippers still count in what staff see.
- A saved zipper is "withdrawn" if the latest edition doesn't offer it, and one since it was saved did. The buyer sees that in the app, and isn't mailed.
