// These tests run the real server on a simulated network, disk and clock.
import tasks
import server/scenarios { TestClient, anonymous, as_user, kill, start }
import ./team { hire, log_in }

fn with_server(scenario: fn()) { scenarios.run(main, settings: team.admin_settings, scenario) }

test "the admin adds and removes members, and nobody else does" with scenarios {
  with_server(() => {
    (ada, sue) = (log_in("ada"), hire("sue", "supervisor"))
    new = `{"name":"mal","password":"mal password","role":"clerk"}`
    expect anonymous().post("/members", new).status() == 401
    expect sue.post("/members", new).status() == 403

    listed = ada.get("/members")
    expect listed.int_at("members.size") == 2 and listed.text_at("members.1.role") == "supervisor"
    expect sue.delete("/members/{listed.text_at("members.0.id")}").status() == 403
    expect ada.delete("/members/{listed.text_at("members.0.id")}").status() == 403
    expect ada.delete("/members/{listed.text_at("members.1.id")}").status() == 204
    expect sue.post("/trays/T1/passes", "").status() == 401
  })
}

test "a member replaces the password that the admin chose" with scenarios {
  with_server(() => {
    cleo = hire("cleo", "clerk")
    passwords = `{"old_password":"cleo password","new_password":"only mine now"}`
    expect cleo.post("/password", passwords).status() == 200
    expect anonymous().post("/login", `{"name":"cleo","password":"cleo password"}`).status() == 401
    login = anonymous().post("/login", `{"name":"cleo","password":"only mine now"}`)
    expect login.text_at("role") == "clerk"
    expect as_user("cleo").with_login(login).post("/trays/T1/passes", "").status() == 403
  })
}

test "each tray numbers its passes, even across a crash" with scenarios {
  with_server(() => {
    olga = hire("olga", "operator")
    expect olga.post("/trays/T1/passes", "").int_at("pass") == 1
    kill()
    start([])
    expect olga.post("/trays/T1/passes", "").int_at("pass") == 2
    expect olga.post("/trays/T2/passes", "").int_at("pass") == 1
    expect olga.post("/trays/a%20b/passes", "").status() == 404
  })
}

test "passes that are opened at once get different numbers" with scenarios {
  with_server(() => {
    olga = hire("olga", "operator")
    replies = simulate(only: [], () => tasks.map_index(3, _ => olga.post("/trays/T1/passes", "")))
    expect replies.map(reply => reply.int_at("pass")).sorted() == [1, 2, 3]
  })
}

test "a tray has at most 100 passes" with scenarios {
  with_server(() => {
    olga = hire("olga", "operator")
    for _ in 0..100 { expect olga.post("/trays/T1/passes", "").status() == 201 }
    expect olga.post("/trays/T1/passes", "").text_at("error") == "too_many_passes"
  })
}
