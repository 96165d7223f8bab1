# Notes

## Open questions about the spec
- **May a published code be given to a different choice?** Please answer this before a release. Today it may, once the first choice is deleted. If the waterproof tape W is dropped and a cotton tape later gets W, a buyer's saved C-W-A-N goes from "Withdrawn" back to "Available", and an order from an old printout gets cotton. The preview lists the tape as new, with no warning. We could refuse such a code or warn of it, but refusing would also stop staff from restoring a choice that they'd deleted by mistake.
- **Should disabling someone withdraw the invitations that they sent?** Today it doesn't, so an admin who invited a second address of their own can still come back by it, for up to a week. The invitation shows in People, where another admin can delete it.
- **Should removing a saved zipper ask first?** Today one press removes it with its label, and it can't be saved again if one of its choices has been dropped.
- **Must the table have the fewest rows possible?** The brief says "a few". We search for a short table, and don't promise the shortest. It's a few rows when clashes go by families of choices, but unrelated clashes make it dozens, and hundreds at the largest size. No search could make those few: in twelve ranges of 6, 8, 6 and 5 choices with 20 unrelated clashes, ours took 26 rows on average, a slower one took 23, and no exact table could average under 15.
- **Must buyers sign in to read it?** The brief calls the rows public, so we let anyone read the table and check a combination. An account is only needed to save zippers.
- **When is a choice no longer "still being drafted"?** We say it's when staff mark it ready. Otherwise a manager who published one change would also publish every half-entered choice.

## Rules that must always hold
A combination is one choice each of teeth, tape, slider and finish. It's *approved* if all four are marked ready and no two of them clash.

1. The published rows offer every combination that was approved when they were published, each in exactly one row.
2. The published rows offer no other combination.
3. Buyers' checks and alternatives come only from the latest published table. A buyer never learns of a choice that's still being drafted, of an unpublished change, or of why two choices clash.
4. Every suggested alternative can be ordered, and nothing that can be ordered is closer.
5. The preview shows exactly the combinations that would be gained and lost.
6. A manager publishes only what they previewed. If the table or the latest edition has changed since, nothing is published.
7. A published edition never changes.
8. Each person may do what's in their line here, and in the lines above it, and nothing else.

| Who | May |
|-|-|
| A visitor | Read and print any published edition, and check a combination |
| A buyer | Keep a list of saved zippers, which nobody else can read or change |
| Product staff | Read and change the draft, preview it, see how many people have saved a zipper (but not who), see who published an edition, list the accounts, and invite or disable buyers |
| A manager | Publish the draft, and disable product staff |
| An admin | Give out roles, and disable anyone else |

## Other rules that a user would notice
- Anyone who creates an account is a buyer.
- Whoever may disable someone may also enable them again, or withdraw their invitation. Only an admin can change the role of someone who has been invited, even by inviting them again.
- A part has at most 12 choices, counting those that are still being drafted.
- A choice's code is 1 to 6 capital letters or digits. No two choices share one, even in different parts, and it can't be edited, since buyers order by it.
- Two choices of one part can't have the same name. Choices of different parts can, and a hint, a clash or the cause of a loss then names the part too.
- A new choice starts as "drafting", though all but one of the sample's are ready. Putting a published choice back to drafting leaves it out of the next edition, and keeps its clashes.
- Deleting a choice deletes its clashes.
- A ready choice that's in no approved combination is left out of the edition.
- "Closest" means that the fewest parts change, leaving alone any that the buyer says they must keep.
- Alternatives that change the same parts are shown six at first, and then up to sixty more for each press.
- Buyers are told which of their picks don't go together, as far as the published rows show, but never why.
- Clearing a clash deletes its reason, so it asks first if there is one.
- A table that offers nothing, or that's the same as the latest edition, can't be published.
- Rewording or reordering choices also takes a new edition before buyers see it.
- A buyer can save up to 100 zippers, including ones that aren't offered, as long as all four choices are in the latest edition.
- A disabled buyer's saved zippers still count in what staff see.
- A saved zipper is "withdrawn" if the latest edition doesn't offer it, and one since it was saved did. The buyer sees that in the app, and isn't mailed.
