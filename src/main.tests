// These tests run the real server on a simulated network, disk and clock.
import server/scenarios
import ./scenes { log_in, server_settings, sign_up }

with scenarios

fn with_server(scene: fn()) { scenarios.run(main, settings: server_settings, scene) }

test "only the registrar gives roles" {
  with_server(() => {
    (registrar, ann) = (log_in("registrar"), sign_up("ann"))
    expect ann.put("/people/ann", `{"role":"chair"}`).status() == 403
    expect registrar.put("/people/ann", `{"role":"king"}`).status() == 400
    expect registrar.put("/people/nobody", `{"role":"chair"}`).status() == 404
    expect registrar.put("/people/ann", `{"role":"chair"}`).text_at("role") == "chair"
  })
}
