// These tests run the real server on a simulated network, disk and clock.
import json { Json }
import server/access_test { Customer }
import server/request_search
import server/scenarios { anonymous }
import ./scenes {
  Canton, SentChange, Sitting, admissible, amending, conflict, dropping, grounds, inadmissible,
  maintaining, replacing, rewording, server_settings,
}

with scenarios

pub fn with_server(scene: fn()) { scenarios.run(main, settings: server_settings, scene) }

// The next test takes generated amendments through the server, and judges the result from the
// requests and the replies alone. The proofs stop short of both.
type Place = Int where 1 <= it <= 3
type Few = Int where 0 <= it <= 7
type Edit = replace | strike | insert

// An amendment with one change. `needs` and `excludes` count only if they name an earlier one.
data Draft { action: Edit, place: Place, needs: Few, excludes: Few, is_excluded: Bool }

data Sent is Json {
  mover: Text,
  changes: [SentChange; 1],
  needs: List<Int>,
  incompatible_with: List<Int>,
}

fn sent_change(action: Edit, place: Int, text: Text) -> SentChange {
  SentChange {
    action: action.name,
    clause: if action is :insert { none } else { place },
    after: if action is :insert { place } else { none },
    text: if action is :strike { none } else { text },
  }
}

fn Draft.as_sent(self, number: Int) -> Sent {
  change = sent_change(@action, @place, "text {number}")
  earlier = List.filled_by(number - 1, index => index + 1)
  Sent {
    mover: "Ann",
    changes: [change],
    needs: earlier.filter(other => other == @needs),
    incompatible_with: earlier.filter(other => other == @excludes),
  }
}

fn clauses_after(clauses: [Str], changes: [SentChange]) -> List<Text> {
  var expected = List<Text>()
  for index, clause in clauses {
    altering = changes.filter(change => change.clause == index + 1)
    expect altering.size <= 1
    if altering.is_empty() { expected.push(clause) }
    adding = changes.filter(change => change.after == index + 1)
    expected.extend((altering + adding).filter_map(change => change.text))
  }

  expected
}

// `filed` has the amendments by number, and `adopted` those that won a vote against the text.
fn check_result(id: Str, filed: Map<Int, Sent>, put: Set<Int>, adopted: List<Int>) {
  listed = anonymous().get("/motions/{id}/amendments")
  for number, sent in filed {
    status = listed.text_at("amendments.{number - 1}.status")
    expect (status == "adopted") == adopted.has(number)
    expect listed.json_at("amendments.{number - 1}.incompatible_with")
      == json.encode(sent.incompatible_with)
    if status == "fallen" {
      needed = listed.int_at("amendments.{number - 1}.fell_with")
      expect sent.needs.has(needed) and not adopted.has(needed)
    } else if status != "excluded" {
      expect put.has(number)
    }

    if adopted.has(number) {
      expect sent.needs.all(other => adopted.has(other))
      expect not sent.incompatible_with.any(other => adopted.has(other))
    }
  }

  changes =
    adopted.sorted().map(number => (filed.get(number) else panic("it was filed")).changes[0])
  expected = clauses_after(["Four Sundays a year.", "In the valley.", "From 2028."], changes)
  wording = anonymous().get("/motions/{id}/wording")
  expect wording.json_at("amendments") == json.encode(adopted.sorted())
  expect wording.json_at("clauses") == json.encode(expected)
}

data Put is Json { number: Int }
data Asked is Json { id: Text, amendments: List<Put> }

test "any amendments, voted on in any way, leave the wording that the hands chose" (
  drafts: [Draft; 6],
  rulings: [(Few, Few); 3],
  dissents: [Bool; 6],
) {
  set_time_limit(120s)
  with_server(() => {
    canton = Canton()
    id = canton.prepare()
    var filed = Map<Int, Sent>()
    for draft in drafts {
      number = filed.size + 1
      sent = draft.as_sent(number)
      reply = canton.file(id, json.encode(sent))
      if reply.status() != 201 {
        expect not sent.needs.is_empty()
        expect reply.text_at("error") is "contradictory_needs" | "needs_lost_amendment"
        continue
      }

      filed[number] = sent
      ruling = if draft.is_excluded { inadmissible } else { admissible }
      expect canton.rule_on(id, number, ruling).text_at("status")
        == if draft.is_excluded { "excluded" } else { "admitted" }
    }

    for (a, b) in rulings {
      reply = canton.rule_incompatible(id, [a, b])
      if a == b or not filed.has(a) or not filed.has(b) {
        expect reply.status() == 400
      } else if reply.status() == 201 {
        edit later = filed.get(max(a, b)) else panic("it was filed")
        later.incompatible_with.push(min(a, b))
      } else if conflict(reply) == "already_incompatible" {
        expect (filed.get(max(a, b)) else panic("it was filed")).incompatible_with.has(min(a, b))
      } else {
        expect conflict(reply) is "too_late" | "contradictory_needs"
      }
    }

    assembly = canton.convene([id])
    var asked = json.decode<Asked>(canton.close_debate(assembly, id).json_at("question"))
    var put = Set<Int>(), beaten = Set<Int>(), adopted = List<Int>()
    for is_dissent in dissents {
      numbers = asked.amendments.map(amendment => amendment.number)
      if numbers.is_empty() { break }
      expect not numbers.any(number => beaten.has(number))
      put.extend(numbers)
      var answer = if is_dissent { "no" } else { "yes" }
      if numbers is [first, second] {
        answer = "amendment-{if is_dissent { first } else { second }}"
        beaten.add(if is_dissent { second } else { first })
      } else if not is_dissent {
        adopted.extend(numbers)
      }

      reply = canton.vote(assembly, id, asked.id.trim_prefix("{id}:"), answer)
      asked = json.decode<Asked>(reply.json_at("floor.question"))
    }

    expect canton.vote(assembly, id, "final", "yes").status() == 200
    check_result(id, filed, put, adopted)
  })
}

test "any withdrawals that are all taken up leave the amendments and the groups as they were" (
  drafts: [(Draft, Bool); 6],
  withdrawals: [Few; 3],
) {
  set_time_limit(120s)
  with_server(() => {
    sitting = Sitting([])
    var count = 0
    for (draft, has_ruling) in drafts {
      if sitting.file(json.encode(draft.as_sent(count + 1))).status() != 201 { continue }
      count += 1
      ruling = if draft.is_excluded { inadmissible } else { admissible }
      if has_ruling {
        expect sitting.canton.rule_on(sitting.id, count, ruling).status() == 200
      }
    }

    (listed, groups) = (sitting.listed(), sitting.groups())
    var withdrawn = List<Int>()
    for choice in withdrawals {
      number = choice % count + 1
      if sitting.withdraw(number).status() == 200 { withdrawn.push(number) }
    }

    // What an amendment needs has a lower number, and has to be back first.
    for number in withdrawn.sorted() { expect sitting.take_up(number).status() == 200 }
    expect sitting.listed() == listed and sitting.groups() == groups
  })
}

// The next test takes generated sub-amendments through the server. It works out each question from
// the groups, and the wording from the shows of hands.
type Pair = Int where 1 <= it <= 2

// An amendment with two changes, to `place` and to the clause after it.
data ParentDraft { actions: [Edit; 2], place: Place }

// It names the change `first`, and the other too if `also_drops` says what to do with that.
data SubDraft { parent: Place, first: Pair, drops: Bool, also_drops: Bool? }

// Amendments are known by their numbers, and 0 is the parent of those that have none.
type Hall {
  parents: Map<Int, Int> = Map(),
  // the current ones, with none for one that's dropped
  changes: Map<Int, List<SentChange?>> = Map(),
  revisions: Map<Int, Map<Int, Text?>> = Map(),  // a new text for each change, or none to drop it
  ruled: Set<(Int, Int)> = Set(),
  orders: Map<Int, List<Int>> = Map(),  // the undecided amendments, by parent
  carried: List<Int> = [],
}

fn Hall.parent(self, number: Int) -> Int { @parents.get(number) else 0 }
fn Hall.undecided(self, parent: Int) -> List<Int> { @orders.get(parent) else [] }

fn Hall.current(self, number: Int) -> List<SentChange> {
  (@changes.get(number) else panic("it was filed")).filter_map(change => change)
}

fn Hall.touched(self, number: Int) -> List<Int> {
  if @revisions.get(number) is some(named) { return named.keys() }
  @current(number).filter_map(change => change.clause)
}

fn Hall.are_rivals(self, a: Int, b: Int) -> Bool {
  a != b and (@ruled.has((min(a, b), max(a, b))) or @touched(a).any(each => @touched(b).has(each)))
}

// Returns the amendments that the next question puts.
fn Hall.next(self, parent: Int = 0) -> List<Int> {
  order = @undecided(parent)
  for position, number in order {
    holder = order[..position].first_where(other => @are_rivals(other, number))
    if holder is none and order.any(other => @are_rivals(other, number)) { continue }
    put: List<Int> = if holder is some(ahead) { [ahead, number] } else { [number] }
    return @next(put.first_where(each => not @undecided(each).is_empty()) else return put)
  }

  []
}

fn Hall.decide(edit self, number: Int, is_carried: Bool) {
  parent = @parent(number)
  @orders[parent] = @undecided(parent).filter(other => other != number)
  if not is_carried { return }
  @carried.push(number)
  named = @revisions.get(number) else return
  edit changes = @changes.get(parent) else panic("it was filed")
  for position, text in named {
    was = changes[position - 1] else panic("two merged sub-amendments name one change")
    action = if was.action == "strike" { "replace" } else { was.action }
    changes[position - 1] = if text is none { none } else { SentChange { ..was, action, text } }
  }
}

fn Hall.wording(self) -> Text {
  entered = @carried.filter(number => @carried.has(@parents.get(number) else number)).sorted()
  changes = entered.filter(number => @parent(number) == 0).flat_map(number => @current(number))
  json.object()
    .put("amendments", entered)
    .put("clauses", clauses_after(["A", "B", "C"], changes))
    .finish()
}

fn Hall.file(edit self, sitting: Sitting, parents: [ParentDraft], subs: [SubDraft]) {
  for index, draft in parents {
    changes = List.filled_by(
      2,
      i => sent_change(draft.actions[i], (draft.place + i - 1) % 3 + 1, "text {index + 1}.{i}"),
    )
    sitting.amend(json.object().put("mover", "Ann").put("changes", changes).finish())
    @changes[index + 1] = changes.map(change => some(change))
  }

  for index, draft in subs {
    number = parents.size + index + 1
    var named = Map<Int, Text?>()
    named[draft.first] = if draft.drops { none } else { "first of {number}" }
    if draft.also_drops is some(drops) {
      named[3 - draft.first] = if drops { none } else { "second of {number}" }
    }

    revisions = named.map((change, text) => if text is some(new) {
      rewording(change, new)
    } else {
      dropping(change)
    })

    sitting.amend(amending(draft.parent, revisions))
    @parents[number] = draft.parent
    @revisions[number] = named
  }
}

data SubGroups is Json { amends: Int, groups: List<List<Int>> }
data Business is Json { groups: List<List<Int>>, sub_groups: List<SubGroups> }

test "any sub-amendments are put in their turn, and leave the wording that the hands chose" (
  parents: [ParentDraft; 3],
  subs: [SubDraft; 4],
  rulings: [(Few, Few); 2],
  dissents: [Bool; 7],
) {
  set_time_limit(120s)
  with_server(() => {
    sitting = Sitting([], ranking: ["widest_first"])
    var hall = Hall {}
    hall.file(sitting, parents, subs)
    for (a, b) in rulings {
      if sitting.rule([a, b]).status() == 201 { hall.ruled.add((min(a, b), max(a, b))) }
    }

    sitting.close_debate()
    business = json.decode<Business>(sitting.floor().json_at("business"))
    hall.orders[0] = business.groups.flat_map(group => group)
    for each in business.sub_groups {
      hall.orders[each.amends] = each.groups.flat_map(group => group)
    }

    // Each show of hands decides one of the seven.
    for is_dissent in dissents {
      match hall.next() {
        [holder, challenger] => {
          (winner, loser) = if is_dissent { (holder, challenger) } else { (challenger, holder) }
          sitting.vote("contest-{holder}-{challenger}", "amendment-{winner}")
          hall.decide(loser, false)
        }
        [number] => {
          sitting.vote("amendment-{number}", if is_dissent { "no" } else { "yes" })
          hall.decide(number, not is_dissent)
        }
        else => panic("an amendment is in no group")
      }
    }

    sitting.vote("final", "yes")
    expect sitting.show("wording").body == hall.wording()
  })
}

// The search replays parts of this as other people, in other orders and with other values.
fn set_up_canton(name: Str) -> Customer {
  canton = Canton(name)
  contested = canton.submit()
  _ = canton.reviewer.post("/motions/{contested}/review", inadmissible)
  _ = canton.citizen.post("/motions/{contested}/appeal", grounds)
  _ = canton.court.post("/motions/{contested}/appeal/ruling", admissible)
  _ = canton.citizen.post("/motions/{canton.submit()}/withdrawal", "")
  _ = canton.chair.post("{canton.convene([canton.prepare()])}/adjourn", "")

  id = canton.prepare()
  canton.amend(id, replacing(1, "a"))
  canton.amend(id, replacing(1, "b"))
  canton.amend(id, replacing(2, "c", needs: [1]))
  canton.amend(id, amending(2, [rewording(1, "d")]))
  _ = canton.rule_incompatible(id, [2, 3])
  _ = canton.clerk.post("/motions/{id}/amendments/3/withdrawal", "")
  assembly = canton.convene([id, canton.prepare()])
  for kind in ["postpone", "send_back"] { _ = canton.move_to(kind, id) }
  _ = canton.clerk.delete("/motions/{id}/procedural-motions/send_back")
  _ = canton.clerk.post("/motions/{id}/amendments/2/withdrawal", "")
  _ = canton.close_debate(assembly, id)
  _ = canton.clerk.post("/motions/{id}/amendments/2/take-up", maintaining())
  for (label, answer) in [
    ("postpone", "no"),
    ("amendment-4", "yes"),
    ("contest-1-2", "amendment-2"),
    ("amendment-2", "yes"),
    ("final", "yes"),
  ] {
    _ = canton.vote(assembly, id, label, answer)
  }

  Customer {
    people: [
      canton.chair,
      canton.clerk,
      canton.council,
      canton.court,
      canton.reviewer,
      canton.citizen,
    ],
    staff: [canton.registrar],
  }
}

// This fails if a generated request breaks a rule in state.stet, causes a panic or gets a 500.
test "no sequence of requests breaks a rule" (seed: request_search.Seed) {
  set_time_limit(5m)
  request_search.run(with_server, seed, set_up_canton)
}
