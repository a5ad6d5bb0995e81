# Motions for the Assembly

An HTTP service that carries citizens' motions through legal review, appeal and the council's recommendation to an open-air vote. At the meeting it groups the amendments that compete, and orders their contests under the assembly's rules. The chair records each show of hands and gets back the next question, and at the end the adopted wording.

## Running it

    stet build
    REGISTRAR_NAME=registrar REGISTRAR_PASSWORD='a long password' tmp/main

It listens on 127.0.0.1:8080 and saves its data in data/. `HOST`, `PORT` and `DATA` change those. The first start creates the registrar, who gives everyone else a role.

The record is held in memory, which `STET_MEMORY` limits, as in `STET_MEMORY=2G`. Once half of that is used, whatever a citizen or a stranger would store gets 507 `no_room`: a new account, a login, a motion, an appeal or a withdrawal. That changes nothing, so it can be sent again once the limit is raised. The rest is kept for the officers. If they fill three quarters, most of their writes get 507 `memory`, and a small reserve lets the chair go on opening, closing debates, recording votes and adjourning.

This takes one motion with two rival amendments from start to finish:

```sh
# call TOKEN METHOD PATH [BODY]
call() { curl -sS -X "$2" "127.0.0.1:8080$3" -H "Authorization: Bearer $1" --json "${4:-}"; echo; }
field() { python3 -c 'import json, sys; print(json.load(sys.stdin)[sys.argv[1]])' "$1"; }
token() { curl -sS "127.0.0.1:8080$1" -d "name=$2&password=a+long+password" | field token; }

registrar=$(token /login registrar)
for role in citizen reviewer council clerk chair; do
  export "$role=$(token /join $role)"
  call $registrar PUT /people/$role '{"role": "'$role'"}'
done

m=$(call $citizen POST /motions '{"title": "Car-free Sundays", "clauses": ["Four Sundays a year.", "From 2028."]}' | field id)
call $reviewer POST /motions/$m/review '{"admissible": true, "reason": "A cantonal matter."}'
call $council POST /motions/$m/recommendation '{"advice": "amend", "reason": "Two are enough."}'
call $council POST /motions/$m/amendments '{"mover": "The council", "changes": [{"action": "replace", "clause": 1, "text": "Two Sundays a year."}]}'

a=$(call $clerk POST /assemblies '{"title": "May 2027", "rules": {"ranking": ["council_last"], "first_procedural": "postpone"}}' | field id)
call $clerk PUT /assemblies/$a/agenda '{"motions": ["'$m'"]}'
call $chair POST /assemblies/$a/open
call $clerk POST /motions/$m/amendments '{"mover": "Anna Luchsinger", "changes": [{"action": "replace", "clause": 1, "text": "Eight Sundays a year."}]}'
for n in 1 2; do call $chair POST /motions/$m/amendments/$n/ruling '{"admissible": true}'; done

call $chair POST /assemblies/$a/close-debate '{"motion": "'$m'"}'
call $chair POST /assemblies/$a/votes '{"question": "'$m':contest-2-1", "answer": "amendment-2"}'
call $chair POST /assemblies/$a/votes '{"question": "'$m':amendment-2", "answer": "yes"}'
call $chair POST /assemblies/$a/votes '{"question": "'$m':final", "answer": "yes"}'
```

The last reply has `"wording":{"amendments":[2],"clauses":["Eight Sundays a year.","From 2028."]}`.

## The order of questions
1. Motions to postpone or send back come first, starting with the assembly's `first_procedural`. If one carries, the assembly goes on to its next motion. One that's withdrawn after the debate has closed can be moved again, once for each withdrawal, until a show of hands on the substance is recorded.
2. Two amendments are *incompatible* if they replace or strike the same clause, or if one lists the other in `incompatible_with`. Those that are linked that way, directly or through others, make a group. Groups follow the text, except that a group comes ahead of one that needs it.
3. Within a group, amendments enter in the order of the assembly's `ranking`, a list of `council_last`, `widest_first`, `narrowest_first` and `latest_first`. Width is the number of changes. Each criterion breaks the ties of those before it, and the order of filing breaks the rest.
4. Each amendment meets those ahead of it that it's incompatible with, two at a time, and the loser is out. One that has no rival left is put against the motion's text.
5. An amendment waits until those that it `needs` are adopted, and falls if one of them is lost. If amendments wait for each other in a circle, one of them meets its first rival anyway, and the question's `assumes` lists that rival's `needs` that are still undecided. The circle is traced from the first amendment in the running order that has what it needs.
6. If that question would put an amendment with undecided sub-amendments, the next question among those is put instead, taking the contestant that's ahead first. They're grouped and ranked as amendments are, with their parent's changes in place of the clauses.
7. The groups are fixed when the debate closes, by the words as filed, and change only to let in an amendment that's taken up. But each question is worked out afresh, by the current changes, so two amendments that no longer share a clause don't meet unless one lists the other.
8. The final vote adopts or rejects the motion as amended.

## Routes
Bodies are JSON, and a field with `?` is optional. An error has a code in `error`, and a `message`. Lists take `?limit=` and `?from=`, which is the previous page's `next`.

| Who | Route | Body |
|-|-|-|
| anyone | `POST /join`, `/login`, `/logout` | `name`, `password`, for the first two |
| anyone | `GET /motions`, `/motions/:id`, and its `/amendments`, `/minutes` and `/wording` | |
| anyone | `GET /assemblies`, `/assemblies/:id`, and its `/floor`, which has the groups, the sub-groups and the next question | |
| registrar | `GET /people`, `PUT` and `DELETE /people/:name` | `role`, for `PUT` |
| citizen | `POST /motions` | `title`, `clauses` |
| reviewer | `POST /motions/:id/review` | `admissible`, `reason` |
| its author | `POST /motions/:id/appeal` | `reason` |
| court | `POST /motions/:id/appeal/ruling` | `admissible`, `reason` |
| council | `POST /motions/:id/recommendation` | `advice` (`accept`, `amend` or `reject`), `reason` |
| its author | `POST /motions/:id/withdrawal` | |
| clerk, council | `POST /motions/:id/amendments` | `mover`, `changes`, `amends?`, `needs?`, `incompatible_with?` |
| chair | `POST /motions/:id/amendments/:number/ruling` | `admissible`, and a `reason` if it isn't |
| clerk | `POST /motions/:id/amendments/:number/withdrawal` | |
| clerk | `POST /motions/:id/amendments/:number/take-up` | `mover` |
| chair | `POST /motions/:id/incompatibilities` | `amendments` (two numbers), `reason` |
| clerk | `POST /motions/:id/procedural-motions` | `kind` (`postpone` or `send_back`), `mover` |
| clerk | `DELETE /motions/:id/procedural-motions/:kind` | |
| clerk | `POST /assemblies` | `title`, `rules` |
| clerk | `PUT /assemblies/:id/agenda` | `motions` |
| chair | `POST /assemblies/:id/open`, `/adjourn` | |
| chair | `POST /assemblies/:id/close-debate` | `motion` |
| chair | `POST /assemblies/:id/votes` | `question` (its `id`), `answer` (one of its `answers`) |

A change is `{"action": "replace", "clause": 1, "text": "…"}`, `{"action": "strike", "clause": 1}` or `{"action": "insert", "after": 0, "text": "…"}`. Clause numbers are those of the submitted motion. `needs` and `incompatible_with` list the numbers of earlier amendments.

If two amendments turn out to contradict each other, the chair can rule them incompatible until the debate closes. **Before closing it, the chair should consider the withdrawn and fallen amendments too,** since they can be taken up during the voting, when it's too late to rule. A ruling is also worth making on two that share a clause, since a sub-amendment may drop it. The later one's `incompatible_with` then lists the earlier, and the minutes list these rulings under `incompatibilities`, oldest first. A withdrawn amendment shows `withdrawn_by` and `withdrawn_at`.

### Sub-amendments
An amendment with `"amends": 2` is a sub-amendment of amendment 2, its parent. Its `changes` name the parent's changes as filed, counting from 1, and are `{"action": "reword", "change": 1, "text": "…"}` or `{"action": "drop", "change": 2}`. A reworded strike becomes a replacement. Two sub-amendments of one parent are incompatible if they name the same change, or are declared or ruled so. It's 400 `wrong_level` to make one incompatible with anything else, to amend or need one, or for one to need anything.

The floor's `groups` leaves them out, and `sub_groups` has `{"amends": 2, "groups": [[3], [4]]}` for each parent. A question on them shows the parent under `parent`. On "yes" a sub-amendment is `merged`, and from then on its parent also shows `current_changes`, which are what enter the wording. The wording's `amendments` includes the merged sub-amendments of adopted parents. Undecided sub-amendments fall when their parent goes out.

### Taking up a withdrawn amendment
If a citizen maintains an amendment or a sub-amendment that its mover has withdrawn, the clerk records a take-up, while the debate is open or during the voting. The amendment gets back the status that it had, and so does what fell with it. It shows `taken_up_by` and `taken_up_at`, beside `withdrawn_by` and `withdrawn_at`. If it was out when the debate closed, the groups become what they would have been with it in. One that fell with it stays fallen if it also needs another that's out, and its `fell_with` then names that one.

During the voting, one that would come back with it but never had a ruling gets the status `lapsed` instead, and can't block the take-up. It's out for good, as an excluded one is, and shows no `fell_with`. What needs or amends it stays fallen.

It's 409 `cannot_take_up`, with a message to read out, if the amendment isn't withdrawn, its motion is decided or withdrawn, it needs or amends one that's out, or it never had its ruling and the debate is closed. The same goes if it, or one that would come back with it:
- is incompatible with one that has been adopted or merged
- amends one that has been put to a vote
- couldn't be adopted with all that it needs, after a later ruling of incompatibility.

## What's proved, checked and tested
**Proved of the wording:**
- The adopted wording is the motion with all of the adopted amendments' current changes, and no others. Those are the changes as filed, with just the amendment's own merged sub-amendments made. None of those changes overwrites another, and no merged sub-amendment overwrites another.
- Once an amendment has been put, nothing more is merged into it, and what was merged stays so.
- Two amendments are never both adopted if their current changes replace or strike the same clause, or if one lists the other in `incompatible_with`, whether it was filed so or the chair's ruling was accepted. Nor are two incompatible sub-amendments both merged.
- The chair's ruling is refused as needless only for two that can never both be adopted or merged. But two that only share a clause, and have no ruling, can both be adopted once a sub-amendment drops it.
- No amendment is adopted without those that it needs.

**Proved of amendments, including sub-amendments:**
- While the debate is open, an amendment is accepted unless the motion has 200, it refers to one that doesn't exist, it refers to one at the wrong level, it needs or amends one that's out, or it couldn't be adopted with all that it needs. Its changes are accepted exactly when they're within the text and alter no clause twice, or for a sub-amendment, when they reword or drop changes that its parent has, and name none twice.
- An admission or an exclusion is accepted exactly when the amendment is waiting for one. An admission admits it and changes nothing else.
- An amendment is *protected* once it has won a contest, or one of its sub-amendments has been put. Only a show of hands can then take it out.
- A withdrawal is accepted exactly when the amendment is undecided, hasn't been put, isn't protected, and isn't needed by an undecided one that's protected, directly or through others.
- An exclusion or a withdrawal takes out that amendment, those that need it and their undecided sub-amendments, and no others.
- A ruling that two amendments are incompatible is accepted exactly when the debate is open, each is undecided, withdrawn or fallen, they have the same parent or none, neither lists the other, they aren't sub-amendments that name the same change, and no undecided amendment would need both in the text. It adds the earlier to the later's `incompatible_with`, and changes nothing else in the debate. The limit of 200 such rulings, and which code a refusal has, are only tested.
- A take-up is refused just for the reasons under "Taking up a withdrawn amendment", and then changes nothing in the debate. The refusal for a withdrawn motion is only tested.
- A take-up brings back that amendment, and each that fell with it, unless that still needs or amends one that's out. During the voting, one of those that wasn't admitted lapses instead. It changes no other, except for the `fell_with` of one that stays out.
- Straight after any withdrawal, a take-up is accepted and leaves the debate exactly as it was. Finding whether each amendment had been admitted, which decides the status that it gets back and whether it lapses, is only tested.
- Only a take-up brings back an amendment that's withdrawn or has fallen. Nothing brings back one that was excluded, beaten or rejected, or has lapsed.
- After any of these steps or a vote, each undecided amendment can still be adopted with all that it needs.
- By the final vote, every admitted amendment has been decided by a show of hands that's in the minutes, has been withdrawn, or has fallen with a lost amendment that it needed or amended. It's only tested that an admitted one which has fallen never lapses in a later take-up.

**Proved of the order of questions:**
- No vote on the substance is taken while a motion to postpone or send back is pending, and no such motion is put after one. If both are pending, the assembly's `first_procedural` is put first.
- Such a motion is accepted exactly when it isn't pending, and either the debate is open, or it was withdrawn since the debate last closed, hasn't been moved again, and there has been no show of hands on the substance. So straight after any withdrawal, someone else can move it.
- When the debate closes, the groups hold each admitted amendment or sub-amendment exactly once. A group has just the amendments that are linked by incompatibility, in the order of the assembly's `ranking`.
- During the voting, the groups change only when a take-up brings back an amendment that they lack. They're then made again in the same way, from all that they had and all that came back.
- Questions follow the order of the groups and their members. A contest assumes an undecided amendment only when no question could be put without that. It's then between an amendment that has what it needs and the first of its rivals in that order.
- No amendment is put while one of its sub-amendments is undecided. Those are put just when their parent would be, in their own order, and the holder's before the challenger's.
- Once the debate is closed there's a next question until the motion is decided or put off. Working it out always ends and never crashes, and each vote leaves fewer matters open.
- A show of hands is accepted exactly when it answers the next question. It decides that question, and earlier votes stay as they were.

**Proved of motions and agendas:**
- No motion is on an agenda without having passed review or an appeal, and received a recommendation since it was last sent back.
- An agenda is accepted exactly when its assembly hasn't opened, and it lists each motion once, and each is recommended, postponed or already on it.

**Proved for every route, and also checked on every write:**
- A motion is at the stage `on_agenda` exactly while an assembly that hasn't closed has yet to conclude it, and there's only one such assembly. An assembly's outcomes are those in its motions' histories, and its agenda is fixed once it opens.
- A motion is adopted or rejected by its final vote alone, and postponed or sent back exactly when a vote for that carries. It isn't withdrawn while an admitted amendment waits.
- Only the registrar gives roles. Only the chair records a vote, and only on a motion that's on an agenda.
- Only the chair rules two amendments incompatible, and that ruling is never changed or removed. An amendment's `incompatible_with` changes only by such a ruling.
- A motion's clauses and an amendment's number, changes, needs and parent stay as they were filed, even if it's withdrawn and taken up, and histories and recorded votes only grow.

**Where the proofs stop:**
- When a step is *accepted*, and what it changes, are proved of the procedure's functions. It's only tested that each route takes the step that was asked for, on the right amendment, and saves the result. A route can also refuse a request for the caller's role, its fields or the motion's stage.
- It isn't proved that a motion's title and author stay the same, or an amendment's mover, or the record of who withdrew it or took it up. No route edits them, except to record a later withdrawal or take-up.
- The proofs that span tables cover data that began empty and was changed by these routes. Rows that an earlier version saved aren't checked against those rules until they change. But each time that a wording is put together, it's checked that no clause is changed twice.
- The proofs take the store's word for how it keeps rows, and assume that memory doesn't run out.

**Only tested:**
- Turning requests into amendments and votes, and results into JSON. That includes an amendment's `amends`, `needs`, `incompatible_with`, width and place, showing its `current_changes`, and the ids and words of questions. Generated amendments and sub-amendments are taken through the server, and the wording is judged from the requests and replies alone.
- Finding the assembly whose rules rank an amendment that's taken up.
- That a withdrawal shows its clerk and its time, that a take-up shows its citizen and its time, and that the minutes list incompatibilities oldest first.
- The order of the groups among themselves, how they're divided between `groups` and `sub_groups`, and which amendment in a circle is the one to meet its rival.
- Which other steps each stage of a motion allows, and who may take them.
- Surviving crashes and simultaneous requests.
- Speed. The built server is tested with 100 motions on an agenda, and 200 clauses, 200 amendments and 200 rulings of incompatibility for a motion, where a vote takes a few milliseconds, or some tens of them if half of the amendments are sub-amendments that drop 199 changes each. A take-up that brings back all 200 takes under 0.1 s.
- Room. That test has 512 MB of memory, and runs after citizens have submitted all that the server will take. Two more scripts flood a server of 256 MB with appeals and with withdrawals, and then take assemblies through their votes, with and without a restart. Another checks that a burst of long motions leaves the officers their room, and has the chair vote after the clerk has filled that too. The compiler checks that every route saves through src/room.stet, except for joining, logging in and logging out.
