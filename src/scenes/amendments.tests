// Filing amendments, admitting them and listing them.
import json { Json }
import server/scenarios { anonymous }
import /src/main { with_server }
import /src/scenes { Canton, Listed, Sitting, admissible, inadmissible, inserting, replacing }

with scenarios

test "an amendment has to fit a motion that has passed review" {
  with_server(() => {
    canton = Canton()
    early = canton.file(canton.submit(), replacing(1, "a"))
    expect early.text_at("error") == "wrong_stage"

    path = "/motions/{canton.prepare()}/amendments"
    expect canton.clerk.post(path, replacing(4, "a")).text_at("error") == "no_such_clause"
    expect canton.clerk.post(path, replacing(1, "a", needs: [1])).text_at("error")
      == "no_such_amendment"
    expect canton.clerk.post(path, replacing(1, "a")).json_at("from_council") == "false"
    expect canton.council.post(path, replacing(1, "b")).json_at("from_council") == "true"
    expect canton.chair.post("{path}/3/ruling", admissible).status() == 404
    expect canton.chair.post("{path}/2/ruling", `{"admissible":false}`).status() == 400
    expect canton.chair.post("{path}/2/ruling", inadmissible).text_at("status") == "excluded"
    expect anonymous().get(path).text_at("amendments.1.reason") == "Roads are a federal matter."
  })
}

data Page is Json { amendments: List<Listed>, next: Text? }

fn Page.numbers(self) -> List<Int> { @amendments.map(amendment => amendment.number) }

test "amendments are listed in pages of 1 to 200, in the order of their numbers" {
  with_server(() => {
    sitting = Sitting(List.filled(12, inserting(1, "X")))
    var query = "limit=5", pages = List<List<Int>>()
    loop {
      page = json.decode<Page>(sitting.show("amendments?{query}").body)
      pages.push(page.numbers())
      query = "limit=5&from={page.next else break}"
    }

    expect pages == [[1, 2, 3, 4, 5], [6, 7, 8, 9, 10], [11, 12]]
    expect [200, 0, 201].map(limit => sitting.show("amendments?limit={limit}").status())
      == [200, 400, 400]
  })
}
