// Signing a tray off.
import tasks
import server/scenarios { kill, start }
import ../main { with_server }
import ../team {
  align, decide, hire, in_conflict, log_in, open_pass, png, pull_of, refusal, scan, sign_off,
  sign_off_at, status_of, stretches_of, upload,
}

with scenarios

// ## What it takes (rules 7 and 9)

test "a tray goes through a rescan to its sign-off, which outlasts a restart" {
  with_server(() => {
    (olga, sue) = (hire("olga", "operator"), hire("sue", "supervisor"))
    _ = scan(olga, "A B C D E F", "a[A] b[B] x[] e[E] f[F]")
    first = olga.get("/trays/T1")
    expect status_of(first) == "needs_pass at 1" and pull_of(first) == "B(2) C(3) D(4) E(5)"
    expect refusal(sign_off(sue, 6)) == "409 images_missing"

    _ = scan(olga, "B C D E", "b2[B] c2[C] d2[D] e2[E]")
    ready = olga.get("/trays/T1")
    expect status_of(ready) == "ready at 2" and pull_of(ready) == ""
    expect sign_off(olga, 6).status() == 403
    expect refusal(sign_off_at(sue, "T1", 1, 6)) == "409 stale_revision"
    short = sign_off(sue, 5)
    expect refusal(short) == "409 count_differs"
    expect short.text_at("message") == "The hand count is 5, but the tray should have 6."

    signed = sign_off(sue, 6)
    expect signed.status() == 201 and status_of(signed) == "signed_off at 3"
    id = team.member_path("sue").trim_prefix("/members/")
    expect signed.json_at("sign_offs")
      == `[{"member_id":"`
        + id
        + `","member_name":"sue","signed_at":`
        + signed.json_at("sign_offs.0.signed_at")
        + `,"hand_count":6,"set_aside":[],"note":""}]`

    kill()
    start([])
    expect olga.get("/trays/T1").body == signed.body
  })
}

test "a hand count includes an envelope that was found on a rescan" {
  with_server(() => {
    sue = hire("sue", "supervisor")
    _ = scan(sue, "A B C", "a[A] x[] b[B] c[C]")
    _ = scan(sue, "A H B", "a2[A] b2[B]")
    expect pull_of(sue.get("/trays/T1")) == "A(1) B(2) H(null)"
    _ = scan(sue, "H", "h[H]")
    expect status_of(sue.get("/trays/T1")) == "ready at 3"
    expect refusal(sign_off(sue, 3)) == "409 count_differs"
    signed = sign_off(sue, 4)
    expect signed.status() == 201 and signed.int_at("envelopes_logged") == 3
  })
}

test "a conflict that withholds nothing is no obstacle, and stays open" {
  with_server(() => {
    sue = hire("sue", "supervisor")
    _ = scan(sue, "A B C", "a[A] x[] c[C]")
    _ = scan(sue, "A B C", "a2[A] b2[B] c2[C]")
    expect sue.get("/envelopes/B/image").bytes() == png("b2")
    page = sue.get("/trays/T1")
    expect status_of(page) == "ready at 2" and page.json_at("withheld") == "[]"
    expect sign_off(sue, 3).status() == 201
    expect in_conflict(sue) == ["B"]
  })
}

test "a sign-off gets the first refusal that fits, and changes nothing" {
  with_server(() => {
    sue = hire("sue", "supervisor")
    _ = scan(sue, "A B C", "[A]")
    _ = open_pass(sue, "T2")
    page = sue.get("/trays/T1").body

    // Each of these is wrong in the later ways too.
    for tray in ["T9", "a.b"] {
      for body in ["", `{"revision":9}`, `{"hand_count":9}`, `{"revision":9,"hand_count":-1}`] {
        expect sue.post("/trays/{tray}/sign-offs", body).status() == 400
      }

      expect sign_off_at(sue, tray, 9, 9, "Z").status() == 400
      expect sign_off_at(sue, tray, 9, 9, "Z", "x".repeat(2_001)).status() == 400
      expect sign_off_at(sue, tray, 9, 9, "Z", "x".repeat(2_000)).status() == 404
    }

    empty_note = `{"revision":9,"hand_count":9,"set_aside":["Z"],"note":""}`
    expect sue.post("/trays/T9/sign-offs", empty_note).status() == 400
    expect refusal(sign_off_at(sue, "T2", 9, 9, "Z", "torn")) == "409 no_aligned_pass"
    for revision in [-1, 0, 2] {
      expect refusal(sign_off_at(sue, "T1", revision, 9, "Z", "torn")) == "409 stale_revision"
    }

    expect sign_off(sue, 9, "B Z", "torn").status() == 400
    expect refusal(sign_off(sue, 9, "B", "torn")) == "409 images_missing"
    expect refusal(sign_off(sue, Int.max_value(), "C B", "torn")) == "409 count_differs"
    expect sue.get("/trays/T1").body == page
  })
}

// ## What it does, and for how long (rules 6 and 9)

test "a signed-off tray says at once when an image is withheld or lost" {
  with_server(() => {
    sue = hire("sue", "supervisor")
    _ = scan(sue, "A B C", "a[A] x[] c[C]")
    expect sign_off(sue, 3).status() == 201
    _ = scan(sue, "Z", "x[Z]", "T2")
    (first, second) = (sue.get("/trays/T1"), sue.get("/trays/T2"))
    expect status_of(first) == "needs_decision at 2" and first.json_at("withheld") == `["B"]`
    expect status_of(second) == "needs_pass at 1" and second.json_at("withheld") == `["Z"]`
    expect refusal(sign_off(sue, 3)) == "409 images_missing"

    expect decide(sue, "B", [(1, 2)]).status() == 201
    expect status_of(sue.get("/trays/T1")) == "signed_off at 2"
    expect decide(sue, "A", []).status() == 201
    lost = sue.get("/trays/T1")
    expect status_of(lost) == "needs_pass at 2" and pull_of(lost) == "A(1)"
  })
}

test "a count that matches closes a double feed for good" {
  with_server(() => {
    sue = hire("sue", "supervisor")
    report = scan(sue, "A B C", "a[A] x[] b[B] c[C]")
    expect pull_of(sue.get("/trays/T1")) == "A(1) B(2)"
    expect refusal(sign_off(sue, 4)) == "409 count_differs"
    expect stretches_of(sue.get("/trays/T1")) == "1:double_feed"

    signed = sign_off(sue, 3)
    expect signed.status() == 201 and status_of(signed) == "signed_off at 2"
    expect stretches_of(signed) == "" and signed.json_at("needs_another_pass") == "false"
    expect stretches_of(report) == "1:double_feed"
    expect sue.get("/trays/T1/passes/1").body == report.body

    _ = scan(sue, "C", "c2[C]")
    later = sue.get("/trays/T1")
    expect status_of(later) == "ready at 3" and stretches_of(later) == ""
    expect later.json_at("sign_offs") == signed.json_at("sign_offs")
  })
}

test "an envelope that's set aside needs no pass until another is aligned" {
  with_server(() => {
    sue = hire("sue", "supervisor")
    _ = scan(sue, "A B C", "a[A] c[C]")
    expect sign_off(sue, 2, "Z", "torn").status() == 400 and sign_off(sue, 2, "B").status() == 400
    expect refusal(sign_off(sue, 3, "B B", "torn")) == "409 count_differs"
    signed = sign_off(sue, 2, "B B", "torn")
    expect signed.status() == 201 and status_of(signed) == "signed_off at 2"
    expect signed.json_at("sign_offs.0.set_aside") == `["B"]`
    expect signed.json_at("envelopes_without_image") == `["B"]`
    expect signed.json_at("needs_another_pass") == "false" and pull_of(signed) == ""

    _ = scan(sue, "A", "a2[A]")
    later = sue.get("/trays/T1")
    expect status_of(later) == "needs_pass at 3" and stretches_of(later) == ""
    expect pull_of(later) == "B(2)"
  })
}

test "what's set aside is excused only in its tray, and only by the newest sign-off" {
  with_server(() => {
    sue = hire("sue", "supervisor")
    for tray in ["T1", "T2"] { _ = scan(sue, "A B C D", "[] [B] [D]", tray) }
    expect sign_off(sue, 1, "D C A", "torn").json_at("withheld") == "[]"
    other = sue.get("/trays/T2")
    expect other.json_at("withheld") == `["A"]` and pull_of(other) == "B(2) C(3) D(4)"

    expect refusal(sign_off(sue, 3, "A", "torn")) == "409 images_missing"
    expect refusal(sign_off(sue, 3, "C", "torn")) == "409 images_missing"
    newer = sign_off(sue, 2, "C A", "D turned up")
    expect status_of(newer) == "signed_off at 3"
    expect newer.json_at("sign_offs.0.set_aside") == `["A","C","D"]`
    expect decide(sue, "D", []).status() == 201 and pull_of(sue.get("/trays/T1")) == "D(4)"
  })
}

test "an open pass doesn't prevent a sign-off, but aligning it ends one" {
  with_server(() => {
    sue = hire("sue", "supervisor")
    first = upload(sue, "A B", "a[A] q[] b[B]")
    page = sue.get("/trays/T1")
    expect status_of(page) == "unaligned at 0" and pull_of(page) == ""
    expect page.json_at("needs_another_pass") == "true"
    expect refusal(sign_off(sue, 2)) == "409 no_aligned_pass"

    _ = scan(sue, "A B", "a2[A] b2[B]")
    expect sign_off(sue, 2).status() == 201

    // Nor does opening a pass end it, or aligning one again.
    _ = open_pass(sue, "T1")
    expect align(sue, "/trays/T1/passes/2", 2).status() == 200
    expect status_of(sue.get("/trays/T1")) == "signed_off at 2"

    expect align(sue, first, 3).status() == 200
    ended = sue.get("/trays/T1")
    expect status_of(ended) == "needs_pass at 3" and stretches_of(ended) == "1:double_feed"
  })
}

// ## What stays on record (rule 11)

test "a decision and a sign-off keep their notes, and the name of a supervisor who's removed" {
  with_server(() => {
    (ada, sue) = (log_in("ada"), hire("sue", "supervisor"))
    _ = scan(ada, "A B", "x[]")

    // A note's limit is 2,000 bytes, and an é takes two.
    longest = "é".repeat(1_000)
    expect refusal(decide(sue, "A", [(1, 1)], longest + "é")) == "400 bad_request"
    expect refusal(sue.get("/envelopes/A/image")) == "404 no_image"
    expect decide(sue, "A", [(1, 1)], longest).status() == 201
    expect sign_off(sue, 1, "B", " ").status() == 201

    expect ada.delete(team.member_path("sue")).status() == 204
    start([])
    (page, envelope) = (ada.get("/trays/T1"), ada.get("/envelopes/A"))
    expect status_of(page) == "signed_off at 2"
    expect page.text_at("sign_offs.0.member_name") == "sue"
    expect page.text_at("sign_offs.0.note") == " "
    expect envelope.text_at("decisions.0.member_name") == "sue"
    expect envelope.text_at("decisions.0.note") == longest
  })
}

// ## Races and faults

test "of two sign-offs at once, one is saved" {
  with_server(() => {
    supervisors = [hire("sue", "supervisor"), hire("sam", "supervisor")]
    _ = scan(supervisors[0], "A", "[A]")
    statuses =
      simulate(only: [], () => tasks.map(supervisors, it => sign_off_at(it, "T1", 1, 1).status()))
    expect statuses.sorted() == [201, 409]
    expect status_of(supervisors[0].get("/trays/T1")) == "signed_off at 2"
  })
}

test "a sign-off that races with aligning never covers that pass" {
  with_server(() => {
    sue = hire("sue", "supervisor")
    _ = scan(sue, "A B", "[A] [B]")
    pass = upload(sue, "A B", "[A] [] [B]")
    signer = each(0, 1)
    statuses = simulate(only: [], () => tasks.map_index(2, i => {
      if i == signer { sign_off_at(sue, "T1", 1, 2).status() } else { align(sue, pass, 3).status() }
    }))

    page = sue.get("/trays/T1")
    expect statuses[1 - signer] == 200 and page.text_at("status") == "needs_pass"
    expect (statuses[signer], page.int_at("sign_offs.size")) is (201, 1) | (409, 0)
  })
}

test "whatever fails, an acknowledged sign-off is kept, and a retry doesn't add another" {
  with_server(() => {
    sue = hire("sue", "supervisor")
    _ = scan(sue, "A B", "[A] [] [B]")
    signed = simulate(() => sign_off_at(sue, "T1", 1, 2))
    if signed.end is :status(201) { expect sue.get("/trays/T1").body == signed.body }

    is_saved = sue.get("/trays/T1").int_at("sign_offs.size") == 1
    expect sign_off_at(sue, "T1", 1, 2).status() == if is_saved { 409 } else { 201 }
    expect status_of(sue.get("/trays/T1")) == "signed_off at 2"
  })
}
