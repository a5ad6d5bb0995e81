# Reviews

## 2027-01-09, at 255bcdb

### What I tried
All of this was on the built server, and showed no bug but the one below.
- About 5,000 generated debates, against a model written for this review. They mixed amendments, sub-amendments, needs, rulings, withdrawals, take-ups, postponements and 2,500 kills with a restart. I compared each acceptance or refusal, status, group, question and wording.
- Take-ups on data saved by three earlier builds, including a contest's winner that the first build had let fall by a withdrawal.
- Strangers and wrong roles, odd numbers, names, cursors and JSON, repeats with and without an `Idempotency-Key`, and two take-ups racing two votes. README.md's example gives the wording that it says.
- Motions at the limits. The slowest vote that I could build took 0.11 s, and the slowest take-up 0.08 s. An 11 MB wording survived a restart.
- Filling the store, in turn and in bursts of up to 500 long motions. With 256 MB, some in a burst got 500 for lack of memory, but the chair could always vote afterwards.

### Bug: the chair is told that two amendments are already incompatible, and then both are adopted
**Input.** A motion has the clauses "A", "B" and "C", before an open assembly with an empty ranking. All three amendments are admitted.
1. Amendment 1 replaces clause 1 with "P", and inserts "The pass stays open." after clause 3.
2. Amendment 2 replaces clause 1 with "Q", and inserts "The pass is shut." after clause 3.
3. Amendment 3 amends 1, dropping change 1. It's then withdrawn.
4. The chair rules `[1, 2]` incompatible, and gets 409 `already_incompatible`, "the amendments are already incompatible".
5. The debate closes, and the question is `contest-1-2`.
6. The clerk takes up 3, which gets 200. The chair tries the ruling again, and gets 409 `debate_closed`.
7. Every question gets "yes".

**The right answer.** At most one of 1 and 2 enters the text. SPEC.md says that two incompatible amendments never both do, and rule 1 in NOTES.md includes those that the chair rules so. The chair ruled in time, and was refused only because the ruling was said to be needless. The ticket on sub-amendments lets the chair rule on two that share a clause for just this case, where a sub-amendment might part them. If the same ruling comes just before the withdrawal, it gets 201, the two meet, and only one is adopted.

**What the program did.** It put `amendment-3`, `amendment-1`, `amendment-2` and `final`, with no contest and no warning. The wording has the amendments `[1, 2, 3]`, and the clauses "Q", "B", "C", "The pass stays open." and "The pass is shut.".

Each step alone follows a line in NOTES.md. Open question 4 doesn't cover the result, since it's about the amendment that's taken up, and here 1 and 2 were in throughout.

### For the owner to decide
I saw each of these. Most follow from a choice that NOTES.md names, but they could hurt a user.
1. **A contradiction can come back past the chair** (open question 4). 1 inserts "open" and 2 inserts "shut". 2 is withdrawn, so ruling them incompatible gets 409 `too_late`. After the close, 2 is taken up, the ruling gets 409 `debate_closed`, and both can be adopted. A mover and a friend could do that on purpose.
2. **A mover can still keep an admitted amendment from its vote** (open questions 2 and 3), if something that fell with it can't come back. Nobody can withdraw or exclude the fallen one to clear the way. The take-up of 1 gets 409 `cannot_take_up` in each of these:
   - 2 amends 1 and has no ruling yet. 1 is withdrawn, and the debate closes.
   - 2 needs 1, and is a rival of 3. 1 is withdrawn, and 3 is adopted.
   - 4 needs 1, 2 and 3. 1 is withdrawn, and the chair rules 2 and 3 incompatible. Here it's refused even while the debate is open.
3. **A request that's sent again can count after a take-up.** A repeated withdrawal takes the amendment out again. And a question's id can come back with another meaning: `final` is "adopted unchanged?", an amendment is taken up and adopted, and a late "yes" to the old `final` then adopts the motion as amended. An `Idempotency-Key` header makes a repeated withdrawal harmless, but README.md doesn't mention it.
4. **The groups after a take-up aren't always "what they would have been with it in",** as README.md and open question 4 put it. The ranking is `latest_first`, and 1, 2, 3 and 4 replace clauses 5, 1, 2 and 4. 5 replaces clauses 2 and 4, and needs 1 and 2. 1 is withdrawn before the close, 2 is rejected, and 1 is taken up. The groups are `[[2], [3], [4], [1]]`, where with 1 in at the close they're `[[2], [1], [5, 4, 3]]`. Leaving out 5, which stays fallen, seems fair, and here it changed only the order of unrelated questions.
5. **An amendment can be knocked out by one that then falls.** 1 and 4 replace clause 1, 2 and 3 replace clause 2, 3 needs 1, and 4 needs 2. 3 beats 2, and then 1 is rejected. All four are out, and 2 was never put against the text.
6. **The council can use up a motion's 200 amendments.** After 200 of its own, all excluded, one from the floor gets 409 `too_many`.
7. **A show of hands that's entered wrongly can't be corrected,** even if it's the final vote.
8. **A motion with every clause struck can be adopted,** and its wording is then empty.

## 2027-01-09, a second review, at b7c9a55

### What I tried
I looked where the review above didn't, again on the built server. The code hasn't changed, so its bug is still open.
- Ten steps at each of a motion's twelve stages, people who change roles, and two agendas racing a withdrawal.
- What the public can still store once new motions are refused, which showed the bug below. 55,000 logins and logouts by strangers did no harm, nor did 300 readers who stalled on a long wording.
- The data folder with a file cut short, corrupted or missing, reached through a link, replaced while in use, shared by two servers, or unable to grow. Only a journal that was cut short lost an acknowledged vote (gap 6).
- Odd account names, misplaced and repeated fields, every list at several page sizes, and a repeated final vote with a reply of over 1 MiB.
- Other large motions. The slowest vote took 0.25 s, with 100 amendments that each touch all 200 clauses, and a sub-amendment to each that drops 199. The slowest take-up took 0.22 s.

### Bug: citizens' appeals can leave an assembly without room to vote
**Input.** The server runs with `STET_MEMORY=256M`. An assembly is open with ten motions, each with ten admitted amendments that replace clause 1.
1. 35 citizens each submit 100 motions, with the title "Roads" and the one clause "A".
2. Four more submit motions with 200 clauses of 1,300 bytes, until one gets 507 `no_room`. That takes about 350.
3. The reviewer excludes the 3,500 short motions, with the reason "No.".
4. Their authors appeal each, with a reason of 20,000 bytes. About 3,160 get 200, and the rest get 507 `memory`.
5. The chair closes the debate on the first motion, and gives each question its first answer.

**The right answer.** Every show of hands is recorded. Rule 12 in NOTES.md says that what the public stores never leaves an assembly without room to vote, and README.md says that the motions already submitted can still be taken to their vote. Every request here is within the limits.

**What the program did.** It recorded ten votes, and then answered `final` with 507 `memory`, "there's no room to save it". Adjourning got 409 `voting`, so the assembly could neither go on nor close. That happened in three runs of three. Twenty seconds later it took some more votes and stuck again, and a restart let it finish.

In another run, the refused appeals were sent again with a reason of one letter, and got 200. Votes then stayed refused even after a restart, until `STET_MEMORY` was raised. That also happened with 512 MB and 70 citizens.

It can happen without the reviewer, too. 590 citizens each submitted 100 motions whose title was 400 quotation marks. After step 2 they withdrew them, each request with its own `Idempotency-Key`. `final` then got the same 507, though it was accepted twenty seconds later. With titles of 400 letters, the voting went through.

### For the owner to decide
I saw each of these. No rule forbids them, but they could hurt a user.
1. **A mover alone can keep a postponement from its vote.** It can be withdrawn even while it's the question before the assembly. Moving it again gets 409 `debate_closed`, and it can't be taken up as an amendment can. The same goes for sending back.
2. **The record forgets procedural motions.** One that's withdrawn leaves no trace in the minutes or the history, and one that's voted on loses its mover's name.
3. **An amendment that's sent twice is filed twice,** unless it has an `Idempotency-Key`. Two copies of an insertion aren't rivals, so if both are admitted and get "yes", the wording has that clause twice.
4. **People who change roles can still act on their own business.** An author who joins the council can recommend their own motion, and a councillor who becomes the chair can admit their own amendment. The registrar can make themselves the chair.
5. **A name or a text needn't be what it seems.** A stranger can join as "chаir", with a Cyrillic "а", and the registrar and the record go by names alone. A title or a mover can be just a zero-width space, and a clause can be a NUL or hold a right-to-left override.
6. **A journal that's cut short loses votes, and only the log says so.** With 300 bytes cut from the last entries in `state.1`, the server started with three of four acknowledged votes. That's the store's way of recovering, but README.md doesn't mention backups.
