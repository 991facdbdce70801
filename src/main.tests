// These tests run the real server on a simulated network, disk and clock.
import json
import tasks
import server/access_test { Customer }
import server/request_search
import server/scenarios { TestClient, anonymous, as_user, kill, start }
import server/two_worlds
import ./history
import ./state { ImageId }
import ./team {
  align, decide, decide_at, hire, log_in, open_pass, passes_of, png, pull_of, put_image, put_log,
  refusal, scan, scan_named, sign_off, sign_off_at, status_of, upload, upload_named,
}

pub fn with_server(scenario: fn()) { scenarios.run(main, settings: team.admin_settings, scenario) }

test "a tray goes through a rescan to its sign-off, which outlasts a restart" with scenarios {
  with_server(() => {
    (olga, sue) = (hire("olga", "operator"), hire("sue", "supervisor"))
    _ = scan_named(olga, "A B C D E F", "a[A] b[B] x[] e[E] f[F]")
    first = olga.get("/trays/T1")
    expect status_of(first) == "needs_pass at 1" and pull_of(first) == "B(2) C(3) D(4) E(5)"
    expect refusal(sign_off(sue, 6)) == "409 images_missing"

    _ = scan_named(olga, "B C D E", "b2[B] c2[C] d2[D] e2[E]")
    ready = olga.get("/trays/T1")
    expect status_of(ready) == "ready at 2" and pull_of(ready) == ""
    expect sign_off(olga, 6).status() == 403
    expect refusal(sign_off_at(sue, "T1", 1, 6)) == "409 stale_revision"
    short = sign_off(sue, 5)
    expect refusal(short) == "409 count_differs"
    expect short.text_at("message") == "The hand count is 5, but the tray should have 6."

    signed = sign_off(sue, 6)
    expect signed.status() == 201 and status_of(signed) == "signed_off at 3"
    id = team.member_path("sue").trim_prefix("/members/")
    expect signed.json_at("sign_offs")
      == `[{"member_id":"`
        + id
        + `","member_name":"sue","signed_at":`
        + signed.json_at("sign_offs.0.signed_at")
        + `,"hand_count":6,"set_aside":[],"note":""}]`

    kill()
    start([])
    expect olga.get("/trays/T1").body == signed.body
  })
}

test "a hand count includes an envelope that was found on a rescan" with scenarios {
  with_server(() => {
    sue = hire("sue", "supervisor")
    _ = scan_named(sue, "A B C", "a[A] x[] b[B] c[C]")
    _ = scan_named(sue, "A H B", "a2[A] b2[B]")
    expect pull_of(sue.get("/trays/T1")) == "A(1) B(2) H(null)"
    _ = scan_named(sue, "H", "h[H]")
    expect status_of(sue.get("/trays/T1")) == "ready at 3"
    expect refusal(sign_off(sue, 3)) == "409 count_differs"
    signed = sign_off(sue, 4)
    expect signed.status() == 201 and signed.int_at("envelopes_logged") == 3
  })
}

test "a signed-off tray says at once when an image is withheld or lost" with scenarios {
  with_server(() => {
    sue = hire("sue", "supervisor")
    _ = scan_named(sue, "A B C", "a[A] x[] c[C]")
    expect sign_off(sue, 3).status() == 201
    _ = scan_named(sue, "Z", "x[Z]", "T2")
    (first, second) = (sue.get("/trays/T1"), sue.get("/trays/T2"))
    expect status_of(first) == "needs_decision at 2" and first.json_at("withheld") == `["B"]`
    expect status_of(second) == "needs_pass at 1" and second.json_at("withheld") == `["Z"]`
    expect refusal(sign_off(sue, 3)) == "409 images_missing"

    expect decide(sue, "B", [(1, 2)]).status() == 201
    expect status_of(sue.get("/trays/T1")) == "signed_off at 2"
    expect decide(sue, "A", []).status() == 201
    lost = sue.get("/trays/T1")
    expect status_of(lost) == "needs_pass at 2" and pull_of(lost) == "A(1)"
  })
}

test "a conflict that withholds nothing is no obstacle, and stays open" with scenarios {
  with_server(() => {
    sue = hire("sue", "supervisor")
    _ = scan_named(sue, "A B C", "a[A] x[] c[C]")
    _ = scan_named(sue, "A B C", "a2[A] b2[B] c2[C]")
    expect sue.get("/envelopes/B/image").bytes() == png("b2")
    page = sue.get("/trays/T1")
    expect status_of(page) == "ready at 2" and page.json_at("withheld") == "[]"
    expect sign_off(sue, 3).status() == 201
    expect sue.get("/conflicts").text_at("conflicts.0.envelope") == "B"
  })
}

test "a sign-off gets the first refusal that fits, and changes nothing" with scenarios {
  with_server(() => {
    sue = hire("sue", "supervisor")
    _ = scan(sue, "T1", "A B C", "A")
    _ = open_pass(sue, "T2")
    page = sue.get("/trays/T1").body

    // Each of these is wrong in the later ways too.
    for tray in ["T9", "a.b"] {
      for body in ["", `{"revision":9}`, `{"hand_count":9}`, `{"revision":9,"hand_count":-1}`] {
        expect sue.post("/trays/{tray}/sign-offs", body).status() == 400
      }

      expect sign_off_at(sue, tray, 9, 9, "Z").status() == 400
      expect sign_off_at(sue, tray, 9, 9, "Z", "x".repeat(2_001)).status() == 400
      expect sign_off_at(sue, tray, 9, 9, "Z", "x".repeat(2_000)).status() == 404
    }

    empty_note = `{"revision":9,"hand_count":9,"set_aside":["Z"],"note":""}`
    expect sue.post("/trays/T9/sign-offs", empty_note).status() == 400
    expect refusal(sign_off_at(sue, "T2", 9, 9, "Z", "torn")) == "409 no_aligned_pass"
    for revision in [-1, 0, 2] {
      expect refusal(sign_off_at(sue, "T1", revision, 9, "Z", "torn")) == "409 stale_revision"
    }

    expect sign_off(sue, 9, "B Z", "torn").status() == 400
    expect refusal(sign_off(sue, 9, "B", "torn")) == "409 images_missing"
    expect refusal(sign_off(sue, Int.max_value(), "C B", "torn")) == "409 count_differs"
    expect sue.get("/trays/T1").body == page
  })
}

test "a count that matches closes a double feed for good" with scenarios {
  with_server(() => {
    sue = hire("sue", "supervisor")
    report = scan_named(sue, "A B C", "a[A] x[] b[B] c[C]")
    expect pull_of(sue.get("/trays/T1")) == "A(1) B(2)"
    expect refusal(sign_off(sue, 4)) == "409 count_differs"
    expect sue.get("/trays/T1").int_at("stretches.size") == 1

    signed = sign_off(sue, 3)
    expect signed.status() == 201 and status_of(signed) == "signed_off at 2"
    expect signed.json_at("stretches") == "[]" and signed.json_at("needs_another_pass") == "false"
    expect report.int_at("stretches.size") == 1
      and sue.get("/trays/T1/passes/1").body == report.body

    _ = scan_named(sue, "C", "c2[C]")
    later = sue.get("/trays/T1")
    expect status_of(later) == "ready at 3" and later.json_at("stretches") == "[]"
    expect later.json_at("sign_offs") == signed.json_at("sign_offs")
  })
}

test "an envelope that's set aside needs no pass until another is aligned" with scenarios {
  with_server(() => {
    sue = hire("sue", "supervisor")
    _ = scan_named(sue, "A B C", "a[A] c[C]")
    expect sign_off(sue, 2, "Z", "torn").status() == 400 and sign_off(sue, 2, "B").status() == 400
    expect refusal(sign_off(sue, 3, "B B", "torn")) == "409 count_differs"
    signed = sign_off(sue, 2, "B B", "torn")
    expect signed.status() == 201 and status_of(signed) == "signed_off at 2"
    expect signed.json_at("sign_offs.0.set_aside") == `["B"]`
    expect signed.json_at("envelopes_without_image") == `["B"]`
    expect signed.json_at("needs_another_pass") == "false" and pull_of(signed) == ""

    _ = scan_named(sue, "A", "a2[A]")
    later = sue.get("/trays/T1")
    expect status_of(later) == "needs_pass at 3" and later.json_at("stretches") == "[]"
    expect pull_of(later) == "B(2)"
  })
}

test "what's set aside is excused only in its tray, and only by the newest sign-off"
    with scenarios {
  with_server(() => {
    sue = hire("sue", "supervisor")
    for tray in ["T1", "T2"] { _ = scan(sue, tray, "A B C D", "? B D") }
    expect sign_off(sue, 1, "D C A", "torn").json_at("withheld") == "[]"
    other = sue.get("/trays/T2")
    expect other.json_at("withheld") == `["A"]` and pull_of(other) == "B(2) C(3) D(4)"

    expect refusal(sign_off(sue, 3, "A", "torn")) == "409 images_missing"
    expect refusal(sign_off(sue, 3, "C", "torn")) == "409 images_missing"
    newer = sign_off(sue, 2, "C A", "D turned up")
    expect status_of(newer) == "signed_off at 3"
    expect newer.json_at("sign_offs.0.set_aside") == `["A","C","D"]`
    expect decide(sue, "D", []).status() == 201 and pull_of(sue.get("/trays/T1")) == "D(4)"
  })
}

test "an open pass doesn't prevent a sign-off, but aligning it ends one" with scenarios {
  with_server(() => {
    sue = hire("sue", "supervisor")
    first = upload_named(sue, "A B", "a[A] q[] b[B]")
    page = sue.get("/trays/T1")
    expect status_of(page) == "unaligned at 0" and pull_of(page) == ""
    expect page.json_at("needs_another_pass") == "true"
    expect refusal(sign_off(sue, 2)) == "409 no_aligned_pass"

    _ = scan_named(sue, "A B", "a2[A] b2[B]")
    expect sign_off(sue, 2).status() == 201

    // Nor does opening a pass end it, or aligning one again.
    _ = open_pass(sue, "T1")
    expect align(sue, "/trays/T1/passes/2", 2).status() == 200
    expect status_of(sue.get("/trays/T1")) == "signed_off at 2"

    expect align(sue, first, 3).status() == 200
    ended = sue.get("/trays/T1")
    expect status_of(ended) == "needs_pass at 3" and ended.int_at("stretches.0.pass") == 1
    expect ended.json_at("stretches.0.problems") == `["double_feed"]`
  })
}

test "of two sign-offs at once, one is saved" with scenarios {
  with_server(() => {
    supervisors = [hire("sue", "supervisor"), hire("sam", "supervisor")]
    _ = scan(supervisors[0], "T1", "A", "A")
    statuses =
      simulate(only: [], () => tasks.map(supervisors, it => sign_off_at(it, "T1", 1, 1).status()))
    expect statuses.sorted() == [201, 409]
    expect status_of(supervisors[0].get("/trays/T1")) == "signed_off at 2"
  })
}

test "a sign-off that races with aligning never covers that pass" with scenarios {
  with_server(() => {
    sue = hire("sue", "supervisor")
    _ = scan(sue, "T1", "A B", "A B")
    pass = upload(sue, "T1", "A B", "A ? B")
    signer = each(0, 1)
    statuses = simulate(only: [], () => tasks.map_index(2, i => {
      if i == signer { sign_off_at(sue, "T1", 1, 2).status() } else { align(sue, pass, 3).status() }
    }))

    page = sue.get("/trays/T1")
    expect statuses[1 - signer] == 200 and page.text_at("status") == "needs_pass"
    expect (statuses[signer], page.int_at("sign_offs.size")) is (201, 1) | (409, 0)
  })
}

test "whatever fails, an acknowledged sign-off is kept, and a retry doesn't add another"
    with scenarios {
  with_server(() => {
    sue = hire("sue", "supervisor")
    _ = scan(sue, "T1", "A B", "A ? B")
    signed = simulate(() => sign_off_at(sue, "T1", 1, 2))
    if signed.end is :status(201) { expect sue.get("/trays/T1").body == signed.body }

    is_saved = sue.get("/trays/T1").int_at("sign_offs.size") == 1
    expect sign_off_at(sue, "T1", 1, 2).status() == if is_saved { 409 } else { 201 }
    expect status_of(sue.get("/trays/T1")) == "signed_off at 2"
  })
}

test "any operator deletes an open pass, and its number isn't given out again" with scenarios {
  with_server(() => {
    (olga, otto) = (hire("olga", "operator"), hire("otto", "operator"))
    pass = if each(false, true) { upload(olga, "T1", "A B", "") } else { open_pass(olga, "T1") }
    expect anonymous().delete(pass).status() == 401
    expect hire("cleo", "clerk").delete(pass).status() == 403
    expect otto.delete(pass).status() == 204

    expect olga.get(pass).status() == 404
    expect put_log(olga, pass, "A").status() == 404
    expect put_image(olga, pass, 1, "A", png("a")).status() == 404
    expect align(olga, pass, 0).status() == 404
    expect olga.delete(pass).status() == 404

    kill()
    start([])
    expect open_pass(olga, "T1") == "/trays/T1/passes/2"
    page = olga.get("/trays/T1")
    expect status_of(page) == "unaligned at 0" and passes_of(page) == [2]
  })
}

test "an aligned or a missing pass isn't deleted, and the refusal changes nothing" with scenarios {
  with_server(() => {
    olga = hire("olga", "operator")
    report = scan_named(olga, "A B", "a[A] b[B]")
    expect refusal(olga.delete("/trays/T1/passes/1")) == "409 pass_aligned"
    expect olga.get("/trays/T1/passes/1").body == report.body
    expect olga.get("/envelopes/A/image").bytes() == png("a")

    for missing in ["T1/passes/2", "T9/passes/1", "T1/passes/0", "T1/passes/-1", "a.b/passes/1"] {
      expect olga.delete("/trays/{missing}").status() == 404
    }

    expect open_pass(olga, "T1") == "/trays/T1/passes/2"
    expect open_pass(olga, "T9") == "/trays/T9/passes/1"
  })
}

test "a tray's other passes keep their numbers when some are deleted" with scenarios {
  with_server(() => {
    olga = hire("olga", "operator")
    first = open_pass(olga, "T1")
    second = upload_named(olga, "A B C", "a[A] x[] c[C]")
    third = open_pass(olga, "T1")
    expect align(olga, second, 3).status() == 200
    for pass in [first, third] { expect olga.delete(pass).status() == 204 }

    expect passes_of(olga.get("/trays/T1")) == [2]
    expect olga.get("/trays").json_at("trays")
      == `[{"tray":"T1","envelopes_logged":3,"status":"ready"}]`
    expect olga.get("/envelopes/B/image").bytes() == png("x")
    expect open_pass(olga, "T1") == "/trays/T1/passes/4"
  })
}

test "a deleted pass is no rescan" with scenarios {
  with_server(() => {
    olga = hire("olga", "operator")
    _ = scan_named(olga, "A B C", "a[A] x[] b[B] c[C]")
    expect olga.delete(upload(olga, "T1", "A B", "")).status() == 204
    page = olga.get("/trays/T1")
    expect status_of(page) == "needs_pass at 1" and pull_of(page) == "A(1) B(2)"

    expect scan_named(olga, "A B", "a2[A] b2[B]").int_at("pass") == 3
    expect status_of(olga.get("/trays/T1")) == "ready at 2"
  })
}

test "a sign-off still stands after a pass is deleted" with scenarios {
  with_server(() => {
    (olga, sue) = (hire("olga", "operator"), hire("sue", "supervisor"))
    _ = scan_named(olga, "A", "a[A]")
    signed = sign_off(sue, 1)
    expect olga.delete(upload(olga, "T1", "Z", "")).status() == 204
    expect status_of(signed) == "signed_off at 2" and olga.get("/trays/T1").body == signed.body
  })
}

test "a deleted pass's images are still stored, but are never linked and dispute nothing"
    with scenarios {
  with_server(() => {
    sue = hire("sue", "supervisor")
    pass = upload_named(sue, "B", "f[B]")
    expect sue.delete(pass).status() == 204
    expect put_image(sue, pass, 1, "B", png("f")).status() == 404

    scenarios.wait(48h)  // By now, the store has cleared away any file that no row has.
    expect sue.get("{pass}/images/1").bytes() == png("f")

    _ = scan_named(sue, "A", "f[]")
    expect refusal(decide(sue, "A", [(1, 1)])) == "400 bad_request"
    expect sue.get("/envelopes/A/image").bytes() == png("f")
    expect sue.get("/conflicts").json_at("conflicts") == "[]"
  })
}

test "a tray with no pass left is gone, until another is opened" with scenarios {
  with_server(() => {
    (olga, sue) = (hire("olga", "operator"), hire("sue", "supervisor"))
    expect olga.delete(upload(olga, "T1", "A B", each("", "A"))).status() == 204
    expect olga.get("/trays/T1").status() == 404
    expect sign_off_at(sue, "T1", 0, 0).status() == 404
    for list in ["/trays", "/trays?status=unaligned"] {
      expect olga.get(list).body == `{"trays":[],"next":null}`
    }

    _ = open_pass(olga, "T1")
    expect olga.get("/trays").json_at("trays")
      == `[{"tray":"T1","envelopes_logged":null,"status":"unaligned"}]`
    expect refusal(sign_off(sue, 0)) == "409 no_aligned_pass"
  })
}

test "the pages of trays skip one that's gone, and repeat none after a deletion" with scenarios {
  with_server(() => {
    (olga, list) = (hire("olga", "operator"), "/trays?status=unaligned&limit=1")
    for tray in ["T1", "T2", "T3"] { _ = open_pass(olga, tray) }
    expect olga.delete("/trays/T2/passes/1").status() == 204
    first = olga.get(list)
    next = "{list}&from={first.text_at("next")}"
    last = olga.get(next)
    expect first.text_at("trays.0.tray") == "T1"
    expect last.text_at("trays.0.tray") == "T3" and last.json_at("next") == "null"

    _ = open_pass(olga, "T1")
    for pass in 1..=2 {
      expect olga.delete("/trays/T1/passes/{pass}").status() == 204
      expect olga.get(next).body == last.body
    }
  })
}

test "deleted passes count toward a tray's 100" with scenarios {
  with_server(() => {
    olga = hire("olga", "operator")
    for _ in 0..100 { expect olga.delete(open_pass(olga, "T1")).status() == 204 }
    expect refusal(olga.post("/trays/T1/passes", "")) == "409 too_many_passes"
    expect olga.get("/trays/T1").status() == 404
  })
}

test "of a deletion and an alignment of one pass at once, just one succeeds" with scenarios {
  with_server(() => {
    olga = hire("olga", "operator")
    pass = upload(olga, "T1", "A B", "A ?")
    deleter = each(0, 1)
    statuses = simulate(only: [], () => tasks.map_index(2, i => {
      if i == deleter { olga.delete(pass).status() } else { align(olga, pass, 2).status() }
    }))

    (deleted, aligned) = (statuses[deleter], statuses[1 - deleter])
    expect (deleted, aligned) is (204, 404) | (409, 200)
    for path in [pass, "/trays/T1", "/envelopes/B/image"] {
      expect olga.get(path).status() == aligned
    }
  })
}

test "a pass is deleted once, and those opened meanwhile get new numbers" with scenarios {
  with_server(() => {
    olga = hire("olga", "operator")
    pass = open_pass(olga, "T1")
    replies = simulate(only: [], () => tasks.map_index(4, i => {
      if i % 2 == 0 { olga.delete(pass) } else { olga.post("/trays/T1/passes", "") }
    }))

    expect replies.map(reply => reply.status()).sorted() == [201, 201, 204, 404]
    expect passes_of(olga.get("/trays/T1")) == [2, 3]
  })
}

test "an upload that's still arriving when its pass is deleted lands nowhere" with scenarios {
  with_server(() => {
    olga = hire("olga", "operator")
    pass = open_pass(olga, "T1")
    statuses = tasks.map_index(2, i => {
      if i == 0 {
        return put_image(olga.with_slow_body(4s), pass, 1, "A", png("late")).status()
      }

      _ = tasks.sleep(2s)
      expect olga.delete(pass).status() == 204
      olga.post("/trays/T1/passes", "").status()
    })

    expect statuses == [404, 201]
    for number in 1..=2 {
      expect olga.get("/trays/T1/passes/{number}/images/1").status() == 404
    }
  })
}

test "whatever fails, an acknowledged deletion is kept, and so are the pass's number and images"
    with scenarios {
  with_server(() => {
    olga = hire("olga", "operator")
    pass = upload_named(olga, "A", "a[A]")
    deleted = simulate(() => olga.delete(pass))
    is_gone = olga.get(pass).status() == 404
    if deleted.end is :status(204) { expect is_gone }

    expect olga.delete(pass).status() == if is_gone { 404 } else { 204 }
    expect open_pass(olga, "T1") == "/trays/T1/passes/2"
    expect olga.get("{pass}/images/1").bytes() == png("a")
  })
}

// This passes through a stretch, a conflict, a decision and a deletion, and leaves one pass open,
// so that the next two tests can find a working request for each route.
fn set_up_team(name: Str) -> Customer {
  clerk = hire("{name}-clerk", "clerk")
  operator = hire("{name}-operator", "operator")
  supervisor = hire("{name}-supervisor", "supervisor")
  _ = scan(operator, "T1", "A B C D", "? B ?")
  _ = scan(operator, "T1", "A C", "? C")
  keep = [
    ImageId { tray: "T1", pass: 1, position: 3 },
    ImageId { tray: "T1", pass: 2, position: 1 },
  ]
  _ = decide(supervisor, "A", [(1, 1)])
  _ = scan(operator, "T1", "B", "?")
  revision = supervisor.get("/envelopes/D").int_at("revision")
  ruling = json.object().put("revision", revision).put("keep", keep).put("note", "By the postmark.")
  _ = supervisor.post("/envelopes/D/decisions", ruling.finish())
  _ = upload(operator, "T1", "C D", "C ?")
  _ = operator.delete(upload(operator, "T1", "D", "D"))
  _ = sign_off(supervisor, 2, "C D", "Torn.")
  _ = clerk.get("/envelopes/B/image")
  passwords =
    json.object().put("old_password", "{name}-spare password").put("new_password", "a new password")
  _ = hire("{name}-spare", "clerk").post("/password", passwords.finish())

  Customer {
    people: [log_in("ada"), supervisor, operator, clerk],
    refused: [
      (clerk, "POST PUT DELETE /* except /login /logout /password"),
      (operator, "POST /envelopes/*"),
      (operator, "POST /trays/:tray/sign-offs"),
      (operator, "/members/*"),
      (supervisor, "/members/*"),
    ],
  }
}

// The team shares all of its data, so this tests the roles, and that a stranger sees nothing.
test "each route turns away those who may not use it" with scenarios {
  set_time_limit(5m)
  access_test.run(with_server, set_up_team, [:shared("/*")])
}

test "a stranger or a removed member can't tell that a tray was scanned" with scenarios {
  set_time_limit(5m)
  two_worlds.run(with_server, worlds => {
    (ada, olga, rex) = (log_in("ada"), hire("olga", "operator"), hire("rex", "supervisor"))
    expect ada.delete("/members/{ada.get("/members").text_at("members.2.id")}").status() == 204
    _ = worlds.secretly(
      owner: olga,
      outsiders: [rex, anonymous()],
      () => scan(olga, "T1", "A B", "A ?"),
    )
    for outsider in [rex, anonymous()] { _ = decide_at(outsider, "A", 1, [(1, 1)]) }
    worlds.also_get(["/trays/T1/passes/1/images/1", "/envelopes/A/image"])
  })
}

// This fails if a generated request breaks a rule in state.stet, causes a panic or gets a 500.
test "no sequence of requests breaks a rule" (seed: request_search.Seed) with scenarios {
  set_time_limit(5m)
  request_search.run(with_server, seed, set_up_team)
}

type Name = a | b | c
type Shot = unlabeled | labeled(Name) | doubled
type FewShots = List<(Shot, Name?)> where it.size <= 4
type FewNames = List<Name> where 1 <= it.size <= 4

// A shot's `Name?` picks one of three files that may be sent again, or else a new one.
type Step = rescan(FewNames, FewShots) | rule(Name, u8?)
type FewSteps = List<Step> where it.size <= 6

// Returns the files that were uploaded, in order.
fn rescan(operator: TestClient, log: [Name], shots: [(Shot, Name?)]) -> List<(Text, List<u8>)> {
  pass = open_pass(operator, "T1")
  _ = put_log(operator, pass, log.map(it => it.name).join(" "))
  var files = List<(Text, List<u8>)>()
  for i, (shot, reused) in shots {
    url = "{pass}/images/{i + 1}"
    file = png(if reused is some(label) { label.name } else { url })
    read = match shot {
      :unlabeled => "?"
      :labeled(envelope) => envelope.name
      :doubled => "a+b"
    }

    expect put_image(operator, pass, i + 1, read, file).status() == 201
    files.push((url, file))
  }

  expect align(operator, pass, shots.size).status() == 200
  files
}

test "no history of rescans and decisions loses an image, shares one or hides a gap" (
  steps: FewSteps,
) with scenarios {
  set_time_limit(120s)
  with_server(() => {
    sue = hire("sue", "supervisor")
    var files = rescan(sue, [:a, :b, :a], [(:unlabeled, :a), (:unlabeled, none)])
    for step in steps {
      match step {
        :rescan(log, shots) => files.append(rescan(sue, log, shots))
        :rule(envelope, choice) => if sue.get("/envelopes/{envelope.name}").status() == 200 {
          keep = [choice].filter_map(it => it).map(n => (Int(n) / 2 % 3 + 1, Int(n) % 2 + 1))
          expect decide(sue, envelope.name, keep).status() is 201 | 400 | 409
        }
      }

      tray = sue.get("/trays/T1")
      expect tray.int_at("envelopes_logged") == 2
      var owners = Map<Text, Name>()
      for envelope in Name.all {
        shown = sue.get("/envelopes/{envelope.name}")
        if shown.status() == 404 { continue }
        count = shown.int_at("images.size")
        expect (count == 0) == tray.json_at("envelopes_without_image").contains(envelope.name)
        for i in 0..count {
          expect owners.get_or_insert(shown.text_at("images.{i}.sha256"), envelope) == envelope
        }
      }
    }

    for (url, file) in files { expect sue.get(url).bytes() == file }
  })
}

test "trays, conflicts and each clerk's image agree with a plain model" (seed: u32) with scenarios {
  set_time_limit(5m)
  with_server(() => history.play(seed, steps: 33))
}
