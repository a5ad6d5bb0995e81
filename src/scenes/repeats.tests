// Requests that are sent twice, with and without an Idempotency-Key.
import server/scenarios { kill, start }
import /src/main { with_server }
import /src/scenes { Sitting, conflict, inserting, replacing }

with scenarios

test "an amendment that's sent again is filed again, unless it has the same key" {
  with_server(() => {
    sitting = Sitting([])
    (path, amendment) = ("/motions/{sitting.id}/amendments", inserting(1, "X"))
    keyed = sitting.canton.clerk.with_header("Idempotency-Key", "filing")
    first = keyed.post(path, amendment)
    expect first.status() == 201 and first.int_at("number") == 1

    kill()
    start([])
    again = keyed.post(path, amendment)
    expect again.status() == 201 and again.body == first.body
    expect sitting.listed().size == 1
    expect conflict(keyed.post(path, amendment.replace("Ann", "Bo"))) == "key_reused"

    unkeyed = sitting.file(amendment)
    expect unkeyed.status() == 201 and unkeyed.int_at("number") == 2
  })
}

test "a withdrawal that's sent again counts after a take-up, unless it has the same key" {
  with_server(() => {
    sitting = Sitting([replacing(1, "P")])
    path = "/motions/{sitting.id}/amendments/1/withdrawal"
    keyed = sitting.canton.clerk.with_header("Idempotency-Key", "withdrawal")
    first = keyed.post(path, "")
    expect first.status() == 200 and sitting.take_up(1).status() == 200

    again = keyed.post(path, "")
    expect again.status() == 200 and again.body == first.body
    expect sitting.statuses() == ["admitted"]
    expect sitting.withdraw(1).status() == 200 and sitting.statuses() == ["withdrawn"]
  })
}
