# Motions for the Assembly

This is an HTTP service for a Swiss canton whose citizens vote in the open air, by a show of hands. It keeps the record of each citizen's motion through legal review, any appeal and the council's recommendation. At the meeting it works out which amendments compete, and in what order they have to be put. The chair records each show of hands and gets back the next question, and at the end the adopted wording.

## Who does what
Anyone can read the record and sign up for an account. To do more, a person needs a role.

- The **registrar** runs the roll, and gives everyone else their role.
- A **citizen** submits a motion, which is a title and a list of clauses. Its author can withdraw it, or appeal if it's excluded.
- A **reviewer** decides whether a motion is legally admissible, or is excluded.
- The **court** rules on an appeal.
- The **council** is the canton's government. It gives its recommendation on each motion, and can file amendments of its own.
- The **clerk** plans an assembly and its agenda, and writes down what citizens move from the floor.
- The **chair** leads the assembly. The chair admits or excludes each amendment, closes the debate and records the shows of hands.

All of these but the citizens are called officers.

## Running it
These commands build the server and start it:

    stet build
    REGISTRAR_NAME=registrar REGISTRAR_PASSWORD='a long password' tmp/main

It listens on 127.0.0.1:8080 and saves its data in data/. The variables `HOST`, `PORT` and `DATA` change those. The first start creates the registrar's account.

With the server running on an empty data folder, paste this into bash in another terminal. It takes one motion with two rival amendments from start to finish, and needs python3 and curl 7.82 or later.

```sh
# call TOKEN METHOD PATH [BODY]
call() { curl -sS -X "$2" "127.0.0.1:8080$3" -H "Authorization: Bearer $1" --json "${4:-}"; echo; }
field() { python3 -c 'import json, sys; print(json.load(sys.stdin)[sys.argv[1]])' "$1"; }
token() { curl -sS "127.0.0.1:8080$1" -d "name=$2&password=a+long+password" | field token; }

# The registrar gives five people a role each.
registrar=$(token /login registrar)
for role in citizen reviewer council clerk chair; do
  export "$role=$(token /join $role)"
  call $registrar PUT /people/$role '{"role": "'$role'"}'
done

# A motion passes review, and the council proposes an amendment.
m=$(call $citizen POST /motions '{"title": "Car-free Sundays", "clauses": ["Four Sundays a year.", "From 2028."]}' | field id)
call $reviewer POST /motions/$m/review '{"admissible": true, "reason": "A cantonal matter."}'
call $council POST /motions/$m/recommendation '{"advice": "amend", "reason": "Two are enough."}'
call $council POST /motions/$m/amendments '{"mover": "The council", "changes": [{"action": "replace", "clause": 1, "text": "Two Sundays a year."}]}'

# The assembly opens, a rival is moved from the floor, and the chair admits both.
a=$(call $clerk POST /assemblies '{"title": "May 2027", "rules": {"ranking": ["council_last"], "first_procedural": "postpone"}}' | field id)
call $clerk PUT /assemblies/$a/agenda '{"motions": ["'$m'"]}'
call $chair POST /assemblies/$a/open
call $clerk POST /motions/$m/amendments '{"mover": "Anna Luchsinger", "changes": [{"action": "replace", "clause": 1, "text": "Eight Sundays a year."}]}'
for n in 1 2; do call $chair POST /motions/$m/amendments/$n/ruling '{"admissible": true}'; done

# The debate closes. Each reply now has the next question.
call $chair POST /assemblies/$a/close-debate '{"motion": "'$m'"}'
call $chair POST /assemblies/$a/votes '{"question": "'$m':contest-2-1", "answer": "amendment-2"}'
call $chair POST /assemblies/$a/votes '{"question": "'$m':amendment-2", "answer": "yes"}'
call $chair POST /assemblies/$a/votes '{"question": "'$m':final", "answer": "yes"}'
```

The citizens preferred amendment 2 and adopted it, so the last reply has `"wording":{"amendments":[2],"clauses":["Eight Sundays a year.","From 2028."]}`.

### Back up the data
The data folder is the only copy of the record, and the server doesn't back it up. If a file there is cut short, the server still starts, but without the last votes that it had acknowledged. Only its log says so.

So copy the folder to another machine before and after each assembly, while the server is stopped, and read the log after each start. To copy the data while the server runs, use the program that `stet deploy backup` writes for a release.

### Memory
The record is also held in memory, which `STET_MEMORY` limits, as in `STET_MEMORY=2G`. Once half of that is used, whatever a citizen or a stranger would store gets 507 `no_room`: a new account, a login, a motion, an appeal or a withdrawal. It can be sent again once the limit is raised. The rest is kept for the officers. If they fill three quarters, most of their writes get 507 `memory`, and a small reserve lets the chair go on opening, closing debates, recording votes and adjourning.

## Routes
Bodies are JSON, and a field with `?` is optional. An error has a code in `error`, and a `message`. Lists come in pages. They take `?limit=`, which is 1 to 200, and `?from=`, which is the previous page's `next`.

| Who | Route | Body |
|-|-|-|
| anyone | `POST /join`, `/login`, `/logout` | `name`, `password`, for the first two |
| anyone | `GET /motions`, `/motions/:id`, and its `/amendments`, `/minutes` and `/wording` | |
| anyone | `GET /assemblies`, `/assemblies/:id`, and its `/floor`, which has the groups, the sub-groups and the next question | |
| registrar | `GET /people`, `PUT` and `DELETE /people/:name` | `role`, for `PUT` |
| citizen | `POST /motions` | `title`, `clauses` |
| reviewer | `POST /motions/:id/review` | `admissible`, `reason` |
| its author | `POST /motions/:id/appeal` | `reason` |
| court | `POST /motions/:id/appeal/ruling` | `admissible`, `reason` |
| council | `POST /motions/:id/recommendation` | `advice` (`accept`, `amend` or `reject`), `reason` |
| its author | `POST /motions/:id/withdrawal` | |
| clerk, council | `POST /motions/:id/amendments` | `mover`, `changes`, `amends?`, `needs?`, `incompatible_with?` |
| chair | `POST /motions/:id/amendments/:number/ruling` | `admissible`, and a `reason` if it isn't |
| clerk | `POST /motions/:id/amendments/:number/withdrawal` | |
| clerk | `POST /motions/:id/amendments/:number/take-up` | `mover` |
| chair | `POST /motions/:id/incompatibilities` | `amendments` (two numbers), `reason` |
| clerk | `POST /motions/:id/procedural-motions` | `kind` (`postpone` or `send_back`), `mover` |
| clerk | `DELETE /motions/:id/procedural-motions/:kind` | |
| clerk | `POST /assemblies` | `title`, `rules` |
| clerk | `PUT /assemblies/:id/agenda` | `motions` |
| chair | `POST /assemblies/:id/open`, `/adjourn` | |
| chair | `POST /assemblies/:id/close-debate` | `motion` |
| chair | `POST /assemblies/:id/votes` | `question` (its `id`), `answer` (one of its `answers`) |

### Sending a request again
If a reply is lost, you can't tell whether the request was saved, and sending it again can do harm. An amendment that's sent twice is filed twice. A withdrawal that's sent again after a take-up takes the amendment out again.

So give each request that changes the record a header such as `Idempotency-Key: amendment-from-anna-1`, with a new value each time, and send the same value when you repeat it. For a day, and even after a restart, the repeat changes nothing. It gets the first reply, which shows things as they were then, or 409 `already_done` if that reply wasn't kept. A different request under a key that you've used gets 409 `key_reused`.

## Amendments
An amendment is a list of changes. A change is `{"action": "replace", "clause": 1, "text": "…"}`, `{"action": "strike", "clause": 1}` or `{"action": "insert", "after": 0, "text": "…"}`. Clause numbers are those of the submitted motion, and one amendment may replace or strike each only once. `needs` lists the numbers of earlier amendments that it depends on, and `incompatible_with` those that it contradicts.

An amendment is *undecided* while it's waiting for the chair's ruling, or is admitted and waiting for its vote. It's *out* once it's excluded, withdrawn, beaten or rejected, or has fallen or lapsed. It *falls* when one that it needs goes out, and `fell_with` names that one.

Until the debate closes, a new amendment whose changes fit is refused only if the motion already has 200, if it refers to one that doesn't exist or is at the wrong level, if it needs or amends one that's out, or if it couldn't be adopted with all that it needs.

### Sub-amendments
An amendment with `"amends": 2` is a sub-amendment of amendment 2, its parent. It's numbered, ruled on and withdrawn like any other. Its `changes` name the parent's changes as filed, counting from 1 and each at most once, and are `{"action": "reword", "change": 1, "text": "…"}` or `{"action": "drop", "change": 2}`. A reworded strike becomes a replacement. Two sub-amendments of one parent are incompatible if they name the same change, or are declared or ruled so. It's 400 `wrong_level` to make one incompatible with anything else, to amend or need one, or for one to need anything.

The floor's `groups` leaves them out, and `sub_groups` has `{"amends": 2, "groups": [[3], [4]]}` for each parent. A question on them shows the whole parent under `parent`. On "yes" a sub-amendment is `merged`, and from then on its parent also shows `current_changes`, which are what enter the wording. The wording's `amendments` includes the merged sub-amendments of adopted parents. Undecided sub-amendments fall when their parent goes out.

### Ruling two amendments incompatible
If two amendments turn out to contradict each other, the chair can rule them incompatible until the debate closes. The earlier is then added to the end of the later one's `incompatible_with`. The minutes list these rulings under `incompatibilities`, oldest first.

**Before closing the debate, the chair should consider the withdrawn and fallen amendments too,** since they can be taken up during the voting, when it's too late to rule. A ruling is also worth making on two that share a clause, since both can be adopted if a sub-amendment drops it.

Each of the two has to be undecided, withdrawn or fallen, and they have to have the same parent or none. The ruling is refused if an undecided amendment would need both in the text. It's refused as `already_incompatible` if one lists the other, or if they're sub-amendments that name the same change.

### Withdrawing an amendment
An undecided amendment can be withdrawn until it's first put to a vote, unless it's protected, or an undecided one that's protected needs it, directly or through others. An amendment is *protected* once it has won a contest, or one of its sub-amendments has been put. Only a show of hands can then take it out, by defeating it or what it needs. A withdrawn amendment shows `withdrawn_by` and `withdrawn_at`.

### Taking up a withdrawn amendment
If a citizen maintains an amendment or a sub-amendment that its mover has withdrawn, the clerk records a take-up, while the debate is open or during the voting. The amendment keeps its mover and its rank, and gets back the status that it had. It shows `taken_up_by` and `taken_up_at`, beside `withdrawn_by` and `withdrawn_at`.

What fell with it comes back too, with two exceptions:
- One that also needs another that's out stays `fallen`, and its `fell_with` then names that one.
- During the voting, one that never had a ruling gets the status `lapsed` instead, and can't block the take-up. It's out for good, even if the debate opens again, and shows no `fell_with`. What needs or amends it stays `fallen`, whether or not that had a ruling.

If any that comes back was out when the debate closed, the groups are made again under the assembly's rules, from all that they had and all that came back. One that stays fallen or lapses isn't added, so it joins no groups together and brings none forward. The order can therefore differ from what it would have been with no withdrawal.

It's 409 `cannot_take_up`, with a message to read out, if the amendment isn't withdrawn, its motion is decided or withdrawn, it needs or amends one that's out, or it never had its ruling and the debate is closed. The same goes if it, or one that would come back with it:
- is incompatible with one that has been adopted or merged
- amends one that has been put to a vote
- couldn't be adopted with all that it needs, after a later ruling of incompatibility.

## The order of questions
1. Motions to postpone or send back come first, starting with the assembly's `first_procedural`. If one carries, the assembly goes on to its next motion. One of each kind can be pending, and has to be moved before the debate closes. But one that's withdrawn after the close can be moved again, once for each withdrawal, until a show of hands on the substance is recorded.
2. Two amendments are *incompatible* if they replace or strike the same clause, or if one lists the other in `incompatible_with`. Those that are linked that way, directly or through others, make a group. Groups follow the text, except that a group comes ahead of one that needs it.
3. Within a group, amendments enter in the order of the assembly's `ranking`, a list of `council_last`, `widest_first`, `narrowest_first` and `latest_first`. Width is the number of changes. Each criterion breaks the ties of those before it, and the order of filing breaks the rest.
4. Each amendment meets those ahead of it that it's incompatible with, two at a time, and the loser is out. One that has no rival left is put against the motion's text.
5. An amendment waits until those that it `needs` are adopted, and falls if one of them is lost. If amendments wait for each other in a circle, one of them meets its first rival anyway, and the question's `assumes` lists that rival's `needs` that are still undecided. The circle is traced from the first amendment in the running order that has what it needs.
6. If that question would put an amendment with undecided sub-amendments, the next question among those is put instead, taking the contestant that's ahead first. They're grouped and ranked as amendments are, with their parent's changes in place of the clauses.
7. The groups are fixed when the debate closes, by the words as filed, and change only to let in an amendment that's taken up. But each question is worked out afresh, by the current changes, so two amendments that no longer share a clause don't meet unless one lists the other.
8. The final vote adopts or rejects the motion as amended.

## What's proved, and what's only tested
"Proved" means that the compiler has shown it for every motion, every set of amendments and every way that the votes can go. "Tested" means that it held in the cases that were tried. `stet prove --thorough` checks the proofs, and `stet test --thorough --scripts` runs the tests.

### What a clerk can rely on
These are proved of the procedure:
1. **There's always a next question,** from the close of the debate until the motion is decided or put off, and the voting comes to an end.
2. **Motions to postpone or send back are decided before the substance.**
3. **Two incompatible amendments never both enter the text,** and none enters without those that it needs. That goes by their current changes, and by what was declared or ruled.
4. **No admitted amendment is passed over.** By the final vote, each has been decided by a show of hands that's in the minutes, has been withdrawn, or has fallen with one that it needed or amended.
5. **A show of hands counts only for the question that's next,** and earlier votes are never rewritten.
6. **The adopted wording is the motion with the adopted amendments' current changes,** all of them and no others. None overwrites another, and nothing is merged into an amendment once it has been put.
7. **A mover alone can't keep a matter from its vote.** Straight after any withdrawal, an amendment can be taken up, which leaves the debate exactly as it was, and a procedural motion can be moved again.
8. **No motion is on an agenda without passing review or an appeal,** and receiving a recommendation since it was last sent back.

It's only tested that each request reaches the right step of that procedure, that the reply shows the result correctly, and that an acknowledged vote survives a crash.

### What else is proved
The procedure accepts and refuses a new amendment, a ruling of incompatibility, a withdrawal and a take-up just as "Amendments" says, and a procedural motion just as "The order of questions" does. An admission or an exclusion is accepted exactly when the amendment is waiting for one. An agenda is accepted exactly when its assembly hasn't opened, and it lists each motion once, and each is recommended, postponed or already on it. A route can also refuse a request for the caller's role, its fields or the motion's stage.

An exclusion or a withdrawal takes out just that amendment and those that need or amend it, directly or through others. A take-up brings back just those that its section says. Every step leaves every undecided amendment able to be adopted with all that it needs. Only a take-up brings back one that's withdrawn or has fallen, and nothing brings back one that's out in any other way.

When the debate closes, the groups hold each admitted amendment exactly once. Each group has just those that are linked by incompatibility, in the order of the assembly's `ranking`, and the same goes after a take-up has made them again. Questions follow that order, and sub-amendments are put just when their parent would be. A contest assumes an undecided amendment only when no other question could be put.

The rules on the stored record are proved for every route, and are also checked on every write:
- Only the registrar gives roles. Only the chair records a vote or rules two amendments incompatible, and such a ruling is final.
- A motion's clauses never change. Nor do an amendment's number, changes, needs and parent, and only a ruling adds to its `incompatible_with`. Histories and recorded votes only grow.
- A motion is adopted, rejected, postponed or sent back just when the assembly votes for that. It isn't withdrawn while an admitted amendment waits.
- A motion is on one agenda at a time, an agenda is fixed once its assembly opens, and an assembly's outcomes are those in its motions' histories.

### What's only tested
- **Requests and replies.** That covers reading an amendment's fields, the ids and words of questions, the codes of refusals, the limit on rulings, and who is shown to have withdrawn or taken up an amendment. Generated amendments are taken through the server, and the wording is judged from the requests and replies alone.
- **Roles and stages.** Apart from the rules above, it's only tested who may take each step, and which steps each stage of a motion allows.
- **The facts that a take-up goes by.** Those are whether the motion is withdrawn, which assembly's rules apply, and whether each amendment had been admitted. So it's only tested that one gets back the status that it had, and that an admitted one never lapses.
- **The finer points of the order.** Those are the order of the groups among themselves, how they're divided between `groups` and `sub_groups`, and which amendment in a circle meets its rival.
- **Crashes, simultaneous requests and repeats** under an `Idempotency-Key`.
- **Speed.** The built server is tested with 100 motions on an agenda, and 200 clauses, 200 amendments and 200 rulings for a motion. A vote then takes a few milliseconds, or some tens of them in the worst case that's tested, and a take-up under 0.1 s.
- **Room.** Scripts fill a server of 256 or 512 MB with motions, appeals and withdrawals, and then take assemblies through their votes. The compiler checks that every route saves through the module that keeps that room, except for joining, logging in and logging out.

### Where the proofs stop
The proofs take the store's word for how it keeps rows, and assume that memory doesn't run out. Those that span tables cover data that began empty and was changed by these routes. Rows that an earlier version saved aren't checked against those rules until they change, though each wording is checked to change no clause twice. It isn't proved that a motion's title and author, or an amendment's mover, stay the same, but no route edits them.
