// Withdrawing an amendment, and what the winner of a contest keeps from being withdrawn.
import tasks
import server/scenarios { power_loss, start, wait }
import /src/main { with_server }
import /src/scenes { Sitting, circle, conflict, enroll, is_since, replacing }

with scenarios

test "what a winner needs can't be withdrawn, but can be voted down" {
  with_server(() => {
    sitting = Sitting(circle())
    sitting.close_debate()
    sitting.vote("contest-2-4", "amendment-4")
    listed = sitting.show("amendments")
    expect conflict(sitting.withdraw(4)) == "too_late"
    expect conflict(sitting.withdraw(1)) == "too_late"
    expect sitting.show("amendments").body == listed.body
    expect sitting.question() == "amendment-1"

    sitting.vote("amendment-1", "no")
    expect sitting.show("amendments").int_at("amendments.3.fell_with") == 1
    expect sitting.question() == "final"
  })
}

test "what only a loser needed can be withdrawn, and the record says by whom and when" {
  with_server(() => {
    sitting = Sitting(circle())
    sitting.close_debate()
    sitting.vote("contest-2-4", "amendment-2")

    // This isn't the clerk who filed it, or the time when it was filed.
    deputy = enroll(sitting.canton.registrar, "deputy", "clerk")
    wait(5m)
    began = Clock.now()
    reply = deputy.post("/motions/{sitting.id}/amendments/1/withdrawal", "")
    expect reply.status() == 200
    expect reply.text_at("withdrawn_by") == "deputy" and reply.text_at("ruled_by") == "chair"
    expect is_since(began, reply.json_at("withdrawn_at"))
    expect sitting.question() == "amendment-2"

    expect conflict(sitting.withdraw(1)) == "too_late"
    power_loss()
    start([])
    expect sitting.show("amendments").json_at("amendments.0") == reply.body
  })
}

test "what a contestant needs can be withdrawn until the contest is answered" {
  with_server(() => {
    sitting = Sitting(circle())
    sitting.close_debate()
    expect sitting.question() == "contest-2-4"
    expect sitting.withdraw(1).status() == 200
    expect sitting.show("amendments").text_at("amendments.3.status") == "fallen"
    for index in 1..=3 {
      expect not sitting.show("amendments").json_at("amendments.{index}").contains("withdrawn")
    }
  })
}

test "what a winner needs through another amendment can't be withdrawn" {
  with_server(() => {
    sitting = Sitting([
      replacing(1, "a"),
      replacing(2, "b"),
      replacing(3, "c", needs: [1]),
      replacing(1, "d", needs: [2]),
      replacing(2, "e", needs: [3]),
    ])
    sitting.close_debate()
    sitting.vote("contest-2-5", "amendment-5")
    for number in [3, 1] { expect conflict(sitting.withdraw(number)) == "too_late" }
  })
}

test "what a winner needed can be withdrawn once that winner is beaten" {
  with_server(() => {
    sitting = Sitting([
      replacing(1, "a"),
      replacing(2, "b", needs: [1]),
      replacing(2, "c"),
      replacing(1, "d", needs: [3]),
      replacing(3, "e", incompatible_with: [2]),
      replacing(1, "f", needs: [5]),
    ])
    sitting.close_debate()
    sitting.vote("contest-2-3", "amendment-2")
    expect conflict(sitting.withdraw(1)) == "too_late"
    sitting.vote("contest-2-5", "amendment-5")
    expect sitting.withdraw(1).status() == 200
    expect sitting.question() == "amendment-5"
  })
}

test "of a win and a withdrawal that would undo it, just one counts" {
  with_server(() => {
    sitting = Sitting(circle())
    sitting.close_debate()
    statuses = simulate(only: [], () => tasks.map_index(2, i => match i {
      0 => sitting.withdraw(1).status()
      else =>
        sitting.canton.vote(sitting.assembly, sitting.id, "contest-2-4", "amendment-4").status()
    }))

    expect (statuses == [200, 409] and sitting.question() == "amendment-2")
      or (statuses == [409, 200] and sitting.question() == "amendment-1")
  })
}
