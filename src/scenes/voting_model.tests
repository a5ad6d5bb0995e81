// Takes generated amendments through the server, and judges the result from the requests and the
// replies alone. The proofs stop short of both.
import json { Json }
import server/scenarios { anonymous }
import /src/main { with_server }
import /src/scenes { Canton, admissible, conflict, inadmissible }
import ./drafts { Draft, Few, Sent, clauses_after }

with scenarios

test "any amendments, voted on in any way, leave the wording that the hands chose" (
  drafts: [Draft; 6],
  rulings: [(Few, Few); 3],
  dissents: [Bool; 6],
) {
  set_time_limit(120s)
  with_server(() => {
    canton = Canton()
    id = canton.prepare()
    var filed = Map<Int, Sent>()
    for draft in drafts {
      number = filed.size + 1
      sent = draft.as_sent(number)
      reply = canton.file(id, json.encode(sent))
      if reply.status() != 201 {
        expect not sent.needs.is_empty()
        expect reply.text_at("error") is "contradictory_needs" | "needs_lost_amendment"
        continue
      }

      filed[number] = sent
      ruling = if draft.is_excluded { inadmissible } else { admissible }
      expect canton.rule_on(id, number, ruling).text_at("status")
        == if draft.is_excluded { "excluded" } else { "admitted" }
    }

    for (a, b) in rulings {
      reply = canton.rule_incompatible(id, [a, b])
      if a == b or not filed.has(a) or not filed.has(b) {
        expect reply.status() == 400
      } else if reply.status() == 201 {
        edit later = filed.get(max(a, b)) else panic("it was filed")
        later.incompatible_with.push(min(a, b))
      } else if conflict(reply) == "already_incompatible" {
        expect (filed.get(max(a, b)) else panic("it was filed")).incompatible_with.has(min(a, b))
      } else {
        expect conflict(reply) is "too_late" | "contradictory_needs"
      }
    }

    assembly = canton.convene([id])
    var asked = json.decode<Asked>(canton.close_debate(assembly, id).json_at("question"))
    var put = Set<Int>(), beaten = Set<Int>(), adopted = List<Int>()
    for is_dissent in dissents {
      numbers = asked.amendments.map(amendment => amendment.number)
      if numbers.is_empty() { break }
      expect not numbers.any(number => beaten.has(number))
      put.extend(numbers)
      var answer = if is_dissent { "no" } else { "yes" }
      if numbers is [first, second] {
        answer = "amendment-{if is_dissent { first } else { second }}"
        beaten.add(if is_dissent { second } else { first })
      } else if not is_dissent {
        adopted.extend(numbers)
      }

      reply = canton.vote(assembly, id, asked.id.trim_prefix("{id}:"), answer)
      asked = json.decode<Asked>(reply.json_at("floor.question"))
    }

    expect canton.vote(assembly, id, "final", "yes").status() == 200
    check_result(id, filed, put, adopted)
  })
}

data Put is Json { number: Int }

data Asked is Json { id: Text, amendments: List<Put> }

// `filed` has the amendments by number, and `adopted` those that won a vote against the text.
fn check_result(id: Str, filed: Map<Int, Sent>, put: Set<Int>, adopted: List<Int>) {
  listed = anonymous().get("/motions/{id}/amendments")
  for number, sent in filed {
    status = listed.text_at("amendments.{number - 1}.status")
    expect (status == "adopted") == adopted.has(number)
    expect listed.json_at("amendments.{number - 1}.incompatible_with")
      == json.encode(sent.incompatible_with)
    if status == "fallen" {
      needed = listed.int_at("amendments.{number - 1}.fell_with")
      expect sent.needs.has(needed) and not adopted.has(needed)
    } else if status != "excluded" {
      expect put.has(number)
    }

    if adopted.has(number) {
      expect sent.needs.all(other => adopted.has(other))
      expect not sent.incompatible_with.any(other => adopted.has(other))
    }
  }

  changes =
    adopted.sorted().map(number => (filed.get(number) else panic("it was filed")).changes[0])
  expected = clauses_after(["Four Sundays a year.", "In the valley.", "From 2028."], changes)
  wording = anonymous().get("/motions/{id}/wording")
  expect wording.json_at("amendments") == json.encode(adopted.sorted())
  expect wording.json_at("clauses") == json.encode(expected)
}
