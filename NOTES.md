# Notes

## Open questions about the spec
1. Should a ruling be accepted on a withdrawn amendment and a fallen one that needs it? It is, since only an undecided amendment counts against a ruling. But the fallen one then couldn't be adopted with all that it needs, so if it would come back with the withdrawn one, that can't be taken up.
2. What becomes of an amendment that has no ruling, and needs or amends one that lapses? It stays `fallen`, as an admitted one does, since it wouldn't have come back.

## Rules that must always hold
1. Two incompatible amendments, or sub-amendments, never both enter the final text, whether they were filed as such or the chair ruled so later, and whatever is filed, withdrawn or taken up afterwards.
2. No admitted amendment or sub-amendment is passed over. Before the final vote, each is voted on, withdrawn, or shown to have fallen with its parent or with another that it needed.
3. Motions to postpone or send back are decided before the substance.
4. No amendment enters the text without those that it needs.
5. The chair always has a next question, until the motion is decided.
6. A show of hands counts once, for the question that was put, and is never lost or rewritten.
7. No motion reaches the assembly without passing legal review or an appeal, and receiving the council's recommendation, which has to be a new one after it's sent back.
8. The adopted wording is the motion with all of the adopted amendments' changes, and no others. It has each exactly as it stood when first put, and nothing from a sub-amendment that wasn't merged or whose parent wasn't adopted.
9. A motion is on one agenda at a time, and an assembly's agenda and outcomes agree with its motions' stages and histories.
10. An admission, an exclusion or a withdrawal changes only that amendment, those that need it, and their undecided sub-amendments. No withdrawal takes out the winner of a contest, or a parent whose sub-amendment has been put, by any chain of needs.
11. The groups and sub-groups hold each admitted amendment or sub-amendment exactly once, and questions follow the assembly's rules.
12. Nothing that citizens or strangers send leaves an assembly without room to vote.
13. A ruling that two amendments are incompatible is final. It changes no amendment's status or words, and leaves each undecided amendment able to be adopted with all that it needs.
14. No amendment is put while one of its sub-amendments is undecided. A merged sub-amendment stays merged, whatever becomes of its parent.
15. An amendment that's taken up has the number and the words that it had when it was withdrawn.
16. Taking one up changes no other amendment, except those that come back with it or lapse instead, and the `fell_with` of one that would have come back but for another that it needs. A refused request changes nothing.

## Other rules
- The record is public, including the names of authors, movers and officers. Only the roll is private to the registrar.
- A person has one role at a time, and can do nothing without one. An author who takes office can still appeal or withdraw their motion.
- Nobody reviews their own motion, or judges an appeal on it or against their own exclusion. There's one appeal, which has no deadline, and its ruling is final.
- The council's advice doesn't bind. A motion that it would reject still goes to the assembly.
- A motion can be withdrawn unless it's excluded, on an agenda or decided, or an admitted amendment to it is still undecided.
- An assembly's rules say how rival amendments are ranked, and whether postponing or sending back is put first. Contests are always knock-outs between two amendments, and the survivor is put against the motion's text.
- An agenda is fixed once its assembly opens.
- A postponed motion can go straight onto another agenda. One that's sent back needs a new recommendation first, and keeps its text.
- When a motion is postponed or sent back, its amendments stay with it, and are put when it's next on an agenda. So does a procedural motion that wasn't reached. The chair's rulings still stand.
- Amendments can be filed from when the motion is found admissible until the debate closes. The clerk files those from the floor. The chair's ruling on one can't be appealed.
- An amendment is refused if it couldn't be in the text together with all that it needs. That goes by the words as filed, even if a sub-amendment might drop the clause that's shared.
- A sub-amendment is filed, numbered, ruled on, withdrawn and carried over like any other amendment. It can be filed and admitted while its parent is still waiting for a ruling.
- A sub-amendment needs nothing, and nothing needs it or amends it. It can be incompatible only with another of the same parent. So its question `assumes` nothing, even if its parent is still waiting.
- A request that's at the wrong level gets 400 `wrong_level`, even if it also names an amendment that's out.
- A question's `parent` is the whole amendment, shown as under `amendments`.
- A parent that's still waiting for its own ruling comes last in `sub_groups`, in the order of filing.
- The chair can rule two amendments incompatible whenever one could be filed, if each is undecided, withdrawn or fallen. Only an undecided amendment that needs both counts against it. It's then as if the later had been filed with the earlier at the end of its `incompatible_with`. That's refused as `already_incompatible` only if one lists the other, or they're sub-amendments that name the same change.
- Insertions touch no clause, so they compete only if declared incompatible. Those at one place appear in the order of filing, and a reworded one keeps its parent's place.
- An amendment can be withdrawn until it's first put to a vote, except while an undecided amendment that has won a contest needs it, directly or through others. That winner still falls if a show of hands defeats what it needs. Once a show of hands on any of its sub-amendments is recorded, an undecided parent is protected as such a winner is.
- A withdrawn amendment shows which clerk withdrew it, and when, unless it was withdrawn before that was recorded. That stays on record if it's taken up, and one that's withdrawn and taken up more than once shows the latest of each.
- The clerk can record that a citizen takes up a withdrawn amendment, until its motion is decided or withdrawn. It keeps its mover and its rank. It and what fell because of the withdrawal come back, each with the status that it had.
- One that fell with it, but needs another that's out, stays `fallen`, and the take-up goes ahead. Its `fell_with` then names that other.
- During the voting, one that would come back with it but never had a ruling is `lapsed` instead, and never blocks the take-up. It's out for good, as an excluded one is, even if the debate opens again. What needs or amends it stays `fallen`.
- A take-up is refused while the amendment needs or amends one that's out, or if it never had a ruling and the debate has closed. It's also refused if any that would come back is incompatible with one that's adopted or merged, amends one that has been put, or couldn't be adopted with all that it needs.
- If an amendment that was out when the debate closed is taken up during the voting, the groups become what they would have been with it in. The chair can no longer rule it incompatible with another.
- A beaten amendment doesn't come back, even if the winner later drops out.
- The final question says "as amended" if any amendment was adopted, even one with no changes left. A merged sub-amendment alone doesn't count.
- A motion with every clause struck still goes to its final vote, since only the citizens may end it.
- Procedural motions can be moved while the motion is on an agenda, until the debate closes, and one of each kind can be pending.
- One that was withdrawn since the debate last closed can be moved again, once for each withdrawal, until a show of hands on the substance is recorded. Any other gets `debate_closed`, even if it's pending. Earlier versions kept no trace of a withdrawal, so theirs don't count.
- The debate can't close while an amendment is waiting for a ruling.
- A show of hands has no count and no tie. If it's unclear, the chair repeats it before recording it. Once recorded, it's never rewritten, even if it was entered wrongly.
- An assembly closes after its last motion. The chair can adjourn it earlier, except during the voting on a motion, and the remaining motions are then free for another agenda.
- When room is short, a motion, an appeal or a withdrawal that's wrong for another reason still gets that refusal, and a repeat under an `Idempotency-Key` its first reply. Anyone can still log out. An author who has taken office counts as an officer.
- Limits: 100 motions for each citizen and on an agenda; 200 clauses, 200 amendments (counting sub-amendments) and 200 rulings of incompatibility for a motion; 200 changes in an amendment; 400 bytes for a title or a mover, and 20,000 for a clause or a reason; 256 KiB for a motion's request, and 64 KiB for any other.
- Excluded and withdrawn amendments count toward the 200, since the limit bounds what's stored.
