// Filing amendments, admitting them and listing them.
import server/scenarios { anonymous }
import /src/main { with_server }
import /src/scenes { Canton, admissible, inadmissible, replacing }

with scenarios

test "an amendment has to fit a motion that has passed review" {
  with_server(() => {
    canton = Canton()
    early = canton.file(canton.submit(), replacing(1, "a"))
    expect early.text_at("error") == "wrong_stage"

    path = "/motions/{canton.prepare()}/amendments"
    expect canton.clerk.post(path, replacing(4, "a")).text_at("error") == "no_such_clause"
    expect canton.clerk.post(path, replacing(1, "a", needs: [1])).text_at("error")
      == "no_such_amendment"
    expect canton.clerk.post(path, replacing(1, "a")).json_at("from_council") == "false"
    expect canton.council.post(path, replacing(1, "b")).json_at("from_council") == "true"
    expect canton.chair.post("{path}/3/ruling", admissible).status() == 404
    expect canton.chair.post("{path}/2/ruling", `{"admissible":false}`).status() == 400
    expect canton.chair.post("{path}/2/ruling", inadmissible).text_at("status") == "excluded"
    expect anonymous().get(path).text_at("amendments.1.reason") == "Roads are a federal matter."
  })
}
