# Notes

## Open questions about the spec
There are none.

## Rules that must always hold
1. Two incompatible amendments, or sub-amendments, never both enter the final text, whether they were filed as such or the chair ruled so later, and whatever is filed, withdrawn or taken up afterwards.
2. No admitted amendment or sub-amendment is passed over. Before the final vote, each is voted on, withdrawn, or shown to have fallen with its parent or with another that it needed.
3. Motions to postpone or send back are decided before the substance.
4. No amendment enters the text without those that it needs.
5. The chair always has a next question, until the motion is decided.
6. A show of hands counts once, for the question that was put, and is never lost or rewritten, even if it was entered wrongly.
7. No motion reaches the assembly without passing legal review or an appeal, and receiving the council's recommendation, which has to be a new one after it's sent back.
8. The adopted wording is the motion with all of the adopted amendments' changes, and no others. It has each exactly as it stood when first put, and nothing from a sub-amendment that wasn't merged or whose parent wasn't adopted.
9. A motion is on one agenda at a time, and an assembly's agenda and outcomes agree with its motions' stages and histories.
10. An admission, an exclusion or a withdrawal changes only that amendment, those that need it, and their undecided sub-amendments. No withdrawal takes out the winner of a contest, or a parent whose sub-amendment has been put, by any chain of needs.
11. The groups and sub-groups hold each admitted amendment or sub-amendment exactly once, and questions follow the assembly's rules.
12. Nothing that citizens or strangers send leaves an assembly without room to vote.
13. A ruling that two amendments are incompatible is final. It changes no amendment's status or words, and leaves each undecided amendment able to be adopted with all that it needs.
14. No amendment is put while one of its sub-amendments is undecided. A merged sub-amendment stays merged, whatever becomes of its parent.
15. An amendment that's taken up has the number and the words that it had when it was withdrawn. Taking it up changes no other amendment, except those that come back with it or lapse instead, and the `fell_with` of one that would have come back but for another that it needs.
16. A refused request changes nothing.

## Other rules
### People
- The public record includes the names of authors, movers and officers. Only the roll is private to the registrar.
- A person has one role at a time. An author who takes office can still appeal or withdraw their motion, and counts as an officer when room is short.
- Nobody reviews their own motion, or judges an appeal on it or against their own exclusion.

### Motions and assemblies
- There's one appeal, which has no deadline, and its ruling is final.
- The council's advice doesn't bind. A motion that it would reject still goes to the assembly.
- A motion can be withdrawn unless it's excluded, on an agenda or decided, or an admitted amendment to it is still undecided.
- A motion that's postponed or sent back keeps its text, its amendments, the chair's rulings and any procedural motion that wasn't reached, for when it's next on an agenda. One that's postponed can go straight onto another.
- An assembly closes after its last motion. The chair can adjourn it earlier, except during the voting on a motion. The remaining motions are then free for another agenda, and keep their procedural motions.

### Amendments
- Amendments can be filed, and ruled incompatible, from when the motion is found admissible. The debate can't close while one is waiting for its ruling, which can't be appealed.
- Whether an amendment could be in the text with all that it needs goes by the words as filed, even if a sub-amendment might drop the clause that's shared.
- Insertions touch no clause, so they compete only if declared or ruled incompatible. Those at one place appear in the order of filing, and a reworded one keeps its parent's place.
- A sub-amendment can be filed and admitted while its parent is still waiting for a ruling. Such parents come last in `sub_groups`, in the order of filing.
- A request that's at the wrong level gets 400 `wrong_level`, even if it also names an amendment that's out.
- The chair can rule a withdrawn amendment incompatible with a fallen one that needs it. The withdrawn one then can't be taken up if the other would come back with it.
- An amendment that's withdrawn and taken up more than once shows the latest of each. One that was withdrawn before the service recorded by whom and when shows neither.

### Voting
- Procedural motions can be moved only while the motion is on an agenda. After the close, any that can't be moved again gets `debate_closed`, even if it's pending. Earlier versions kept no trace of a withdrawal, so theirs don't count.
- A show of hands has no count and no tie. If it's unclear, the chair repeats it before recording it.
- A beaten amendment doesn't come back, even if the winner later drops out.
- A question on a sub-amendment `assumes` nothing, even if its parent is still waiting for what it needs.
- The final question says "as amended" if any amendment was adopted, even one with no changes left. A merged sub-amendment alone doesn't count.
- A motion with every clause struck still goes to its final vote, since only the citizens may end it.

### Limits
- There can be 100 motions for each citizen, and 100 on an agenda.
- A motion can have 200 clauses, 200 amendments and 200 rulings of incompatibility, and an amendment 200 changes. Sub-amendments and those that are excluded or withdrawn count toward the 200 amendments, since the limit bounds what's stored.
- A title or a mover can have 400 bytes, and a clause or a reason 20,000. A motion's request can have 256 KiB, and any other 64 KiB.
- When room is short, a motion, an appeal or a withdrawal that's wrong for another reason still gets that refusal, and a repeat under an `Idempotency-Key` its first reply. Anyone can still log out.
