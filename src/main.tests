// These tests run the real server on a simulated network, disk and clock.
import tasks
import server/scenarios { TestClient, anonymous, as_user, kill, start }

fn with_server(scenario: fn()) { scenarios.run(main, scenario) }

fn sign_up(name: Str) -> TestClient {
  as_user(name).with_login(anonymous().post("/join", "name={name}&password={name}+password", :form))
}

test "each tray numbers its passes, even across a crash" with scenarios {
  with_server(() => {
    olga = sign_up("olga")
    expect olga.post("/trays/T1/passes", "").int_at("pass") == 1
    kill()
    start([])
    expect olga.post("/trays/T1/passes", "").int_at("pass") == 2
    expect olga.post("/trays/T2/passes", "").int_at("pass") == 1
    expect olga.post("/trays/a%20b/passes", "").status() == 404
  })
}

test "passes that are opened at once get different numbers" with scenarios {
  with_server(() => {
    olga = sign_up("olga")
    replies = simulate(only: [], () => tasks.map_index(3, _ => olga.post("/trays/T1/passes", "")))
    expect replies.map(reply => reply.int_at("pass")).sorted() == [1, 2, 3]
  })
}

test "a tray has at most 100 passes" with scenarios {
  with_server(() => {
    olga = sign_up("olga")
    for _ in 0..100 { expect olga.post("/trays/T1/passes", "").status() == 201 }
    expect olga.post("/trays/T1/passes", "").text_at("error") == "too_many_passes"
  })
}
