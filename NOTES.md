# Notes

## Open questions about the spec
- **Which rules can an assembly supply?** The spec doesn't say. Here it supplies how rival amendments are ranked, and whether postponing or sending back is put first. Contests are always knock-outs between two amendments, and the survivor is put against the motion's text.
- **What becomes of amendments when a motion is postponed or sent back?** They can't be voted on that day, so they stay with the motion, and are put when it's next on an agenda. So does a procedural motion that wasn't reached.
- **Does a beaten amendment come back if the winner later drops out?** Here it doesn't. It had its vote.
- **Is there a deadline for an appeal?** The spec gives none, so there is none.
- **Can the chair correct a show of hands that was entered wrongly?** Here nobody can. The minutes are final.

## Rules that must always hold
1. Two incompatible amendments never both enter the final text.
2. No admitted amendment is passed over. Before the final vote, each is voted on, withdrawn, or shown to have fallen with another that it needed.
3. Motions to postpone or send back are decided before the substance.
4. No amendment enters the text without those that it needs.
5. The chair always has a next question, until the motion is decided.
6. A show of hands counts once, for the question that was put, and is never lost or rewritten.
7. No motion reaches the assembly without passing legal review or an appeal, and receiving the council's recommendation.
