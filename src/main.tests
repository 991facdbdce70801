// These tests run the real server on a simulated network, disk and clock.
import tasks
import server/scenarios { TestClient, anonymous, as_user, kill, start }
import ./team { hire, log_in, open_pass, png, put_image, put_log }

fn with_server(scenario: fn()) { scenarios.run(main, settings: team.admin_settings, scenario) }

test "the admin adds and removes members, and nobody else does" with scenarios {
  with_server(() => {
    (ada, sue) = (log_in("ada"), hire("sue", "supervisor"))
    new = `{"name":"mal","password":"mal password","role":"clerk"}`
    expect anonymous().post("/members", new).status() == 401
    expect sue.post("/members", new).status() == 403

    listed = ada.get("/members")
    expect listed.int_at("members.size") == 2 and listed.text_at("members.1.role") == "supervisor"
    expect sue.delete("/members/{listed.text_at("members.0.id")}").status() == 403
    expect ada.delete("/members/{listed.text_at("members.0.id")}").status() == 403
    expect ada.delete("/members/{listed.text_at("members.1.id")}").status() == 204
    expect sue.post("/trays/T1/passes", "").status() == 401
  })
}

test "a member replaces the password that the admin chose" with scenarios {
  with_server(() => {
    cleo = hire("cleo", "clerk")
    passwords = `{"old_password":"cleo password","new_password":"only mine now"}`
    expect cleo.post("/password", passwords).status() == 200
    expect anonymous().post("/login", `{"name":"cleo","password":"cleo password"}`).status() == 401
    login = anonymous().post("/login", `{"name":"cleo","password":"only mine now"}`)
    expect login.text_at("role") == "clerk"
    expect as_user("cleo").with_login(login).post("/trays/T1/passes", "").status() == 403
  })
}

test "each tray numbers its passes, even across a crash" with scenarios {
  with_server(() => {
    olga = hire("olga", "operator")
    expect olga.post("/trays/T1/passes", "").int_at("pass") == 1
    kill()
    start([])
    expect olga.post("/trays/T1/passes", "").int_at("pass") == 2
    expect olga.post("/trays/T2/passes", "").int_at("pass") == 1
    expect olga.post("/trays/a%20b/passes", "").status() == 404
  })
}

test "passes that are opened at once get different numbers" with scenarios {
  with_server(() => {
    olga = hire("olga", "operator")
    replies = simulate(only: [], () => tasks.map_index(3, _ => olga.post("/trays/T1/passes", "")))
    expect replies.map(reply => reply.int_at("pass")).sorted() == [1, 2, 3]
  })
}

test "a tray has at most 100 passes" with scenarios {
  with_server(() => {
    olga = hire("olga", "operator")
    for _ in 0..100 { expect olga.post("/trays/T1/passes", "").status() == 201 }
    expect olga.post("/trays/T1/passes", "").text_at("error") == "too_many_passes"
  })
}

test "a log has 1 to 2,000 valid envelope numbers" with scenarios {
  with_server(() => {
    olga = hire("olga", "operator")
    pass = open_pass(olga, "T1")
    expect put_log(olga, pass, "A ".repeat(2_000)).status() == 204
    expect put_log(olga, pass, "A ".repeat(2_001)).status() == 400
    expect put_log(olga, pass, "").status() == 400
    expect olga.put("{pass}/log", `{"envelopes":["a/b"]}`).status() == 400
    expect put_log(olga, "/trays/T1/passes/2", "A").status() == 404
  })
}

test "an image can be sent again, but never replaced" with scenarios {
  with_server(() => {
    (olga, cleo) = (hire("olga", "operator"), hire("cleo", "clerk"))
    pass = open_pass(olga, "T1")
    expect put_image(olga, pass, 1, "B+A+B", png("one")).status() == 201
    expect put_image(olga, pass, 1, "A+B", png("one")).json_at("barcodes") == `["A","B"]`
    expect put_image(olga, pass, 1, "A+B", png("two")).text_at("error") == "position_taken"
    expect put_image(olga, pass, 1, "A", png("one")).text_at("error") == "position_taken"

    fetched = cleo.get("{pass}/images/1")
    expect fetched.bytes() == png("one") and fetched.header("content-type") == "image/png"
    expect cleo.get("{pass}/images/2").status() == 404
    expect anonymous().get("{pass}/images/1").status() == 401
  })
}

test "a bad upload is refused" with scenarios {
  with_server(() => {
    olga = hire("olga", "operator")
    pass = open_pass(olga, "T1")
    expect put_image(olga, pass, 1, "?", "<script>alert(1)</script>").status() == 415
    expect put_image(olga, pass, 0, "?", png("one")).status() == 404
    expect put_image(olga, pass, 2_001, "?", png("one")).status() == 404
    expect put_image(olga, "/trays/T1/passes/2", 1, "?", png("one")).status() == 404
    expect put_image(olga, pass, 1, "A+B+C+D+E+F+G+H+I", png("one")).status() == 400
    expect olga.call_with_bytes("PUT", "{pass}/images/1?barcode=a.b", png("one")).status() == 400
  })
}

test "of two images that are sent to one position at once, one is kept" with scenarios {
  with_server(() => {
    olga = hire("olga", "operator")
    pass = open_pass(olga, "T1")
    statuses = simulate(only: [], () => {
      tasks.map_index(2, i => put_image(olga, pass, 1, "?", png("{i}")).status())
    })

    expect statuses.sorted() == [201, 409]
    expect statuses.find(201) is some(winner)
      and olga.get("{pass}/images/1").bytes() == png("{winner}")
  })
}
