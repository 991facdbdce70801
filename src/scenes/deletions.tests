// Deleting an open pass.
import tasks
import server/scenarios { anonymous, kill, start }
import ../main { with_server }
import ../team {
  align, decide, hire, in_conflict, open_pass, passes_of, png, pull_of, put_image, put_log, refusal,
  scan, sign_off, sign_off_at, status_of, upload,
}

with scenarios

// ## Which passes may be deleted, and their numbers (rules 12 and 14)

test "any operator deletes an open pass, and its number isn't given out again" {
  with_server(() => {
    (olga, otto) = (hire("olga", "operator"), hire("otto", "operator"))
    pass = if each(false, true) { upload(olga, "A B", "") } else { open_pass(olga, "T1") }
    expect anonymous().delete(pass).status() == 401
    expect hire("cleo", "clerk").delete(pass).status() == 403
    expect otto.delete(pass).status() == 204

    expect olga.get(pass).status() == 404
    expect put_log(olga, pass, "A").status() == 404
    expect put_image(olga, pass, 1, "a[A]").status() == 404
    expect align(olga, pass, 0).status() == 404
    expect olga.delete(pass).status() == 404

    kill()
    start([])
    expect open_pass(olga, "T1") == "/trays/T1/passes/2"
    page = olga.get("/trays/T1")
    expect status_of(page) == "unaligned at 0" and passes_of(page) == [2]
  })
}

test "an aligned or a missing pass isn't deleted, and the refusal changes nothing" {
  with_server(() => {
    olga = hire("olga", "operator")
    report = scan(olga, "A B", "a[A] b[B]")
    expect refusal(olga.delete("/trays/T1/passes/1")) == "409 pass_aligned"
    expect olga.get("/trays/T1/passes/1").body == report.body
    expect olga.get("/envelopes/A/image").bytes() == png("a")

    for missing in ["T1/passes/2", "T9/passes/1", "T1/passes/0", "T1/passes/-1", "a.b/passes/1"] {
      expect olga.delete("/trays/{missing}").status() == 404
    }

    expect open_pass(olga, "T1") == "/trays/T1/passes/2"
    expect open_pass(olga, "T9") == "/trays/T9/passes/1"
  })
}

test "a tray's other passes keep their numbers when some are deleted" {
  with_server(() => {
    olga = hire("olga", "operator")
    first = open_pass(olga, "T1")
    second = upload(olga, "A B C", "a[A] x[] c[C]")
    third = open_pass(olga, "T1")
    expect align(olga, second, 3).status() == 200
    for pass in [first, third] { expect olga.delete(pass).status() == 204 }

    expect passes_of(olga.get("/trays/T1")) == [2]
    expect olga.get("/trays").json_at("trays")
      == `[{"tray":"T1","envelopes_logged":3,"status":"ready"}]`
    expect olga.get("/envelopes/B/image").bytes() == png("x")
    expect open_pass(olga, "T1") == "/trays/T1/passes/4"
  })
}

test "deleted passes count toward a tray's 100" {
  with_server(() => {
    olga = hire("olga", "operator")
    for _ in 0..100 { expect olga.delete(open_pass(olga, "T1")).status() == 204 }
    expect refusal(olga.post("/trays/T1/passes", "")) == "409 too_many_passes"
    expect olga.get("/trays/T1").status() == 404
  })
}

// ## What a deletion leaves alone (rules 5 and 13)

test "a deleted pass is no rescan" {
  with_server(() => {
    olga = hire("olga", "operator")
    _ = scan(olga, "A B C", "a[A] x[] b[B] c[C]")
    expect olga.delete(upload(olga, "A B", "")).status() == 204
    page = olga.get("/trays/T1")
    expect status_of(page) == "needs_pass at 1" and pull_of(page) == "A(1) B(2)"

    expect scan(olga, "A B", "a2[A] b2[B]").int_at("pass") == 3
    expect status_of(olga.get("/trays/T1")) == "ready at 2"
  })
}

test "a sign-off still stands after a pass is deleted" {
  with_server(() => {
    (olga, sue) = (hire("olga", "operator"), hire("sue", "supervisor"))
    _ = scan(olga, "A", "a[A]")
    signed = sign_off(sue, 1)
    expect olga.delete(upload(olga, "Z", "")).status() == 204
    expect status_of(signed) == "signed_off at 2" and olga.get("/trays/T1").body == signed.body
  })
}

test "a deleted pass's images are still stored, but are never linked and dispute nothing" {
  with_server(() => {
    sue = hire("sue", "supervisor")
    pass = upload(sue, "B", "f[B]")
    expect sue.delete(pass).status() == 204
    expect put_image(sue, pass, 1, "f[B]").status() == 404

    scenarios.wait(48h)  // By now, the store has cleared away any file that no row has.
    expect sue.get("{pass}/images/1").bytes() == png("f")

    _ = scan(sue, "A", "f[]")
    expect refusal(decide(sue, "A", [(1, 1)])) == "400 bad_request"
    expect sue.get("/envelopes/A/image").bytes() == png("f")
    expect in_conflict(sue) == []
  })
}

// ## A tray with no pass left

test "a tray with no pass left is gone, until another is opened" {
  with_server(() => {
    (olga, sue) = (hire("olga", "operator"), hire("sue", "supervisor"))
    expect olga.delete(upload(olga, "A B", each("", "[A]"))).status() == 204
    expect olga.get("/trays/T1").status() == 404
    expect sign_off_at(sue, "T1", 0, 0).status() == 404
    for list in ["/trays", "/trays?status=unaligned"] {
      expect olga.get(list).body == `{"trays":[],"next":null}`
    }

    _ = open_pass(olga, "T1")
    expect olga.get("/trays").json_at("trays")
      == `[{"tray":"T1","envelopes_logged":null,"status":"unaligned"}]`
    expect refusal(sign_off(sue, 0)) == "409 no_aligned_pass"
  })
}

test "the pages of trays skip one that's gone, and repeat none after a deletion" {
  with_server(() => {
    (olga, list) = (hire("olga", "operator"), "/trays?status=unaligned&limit=1")
    for tray in ["T1", "T2", "T3"] { _ = open_pass(olga, tray) }
    expect olga.delete("/trays/T2/passes/1").status() == 204
    first = olga.get(list)
    next = "{list}&from={first.text_at("next")}"
    last = olga.get(next)
    expect first.text_at("trays.0.tray") == "T1"
    expect last.text_at("trays.0.tray") == "T3" and last.json_at("next") == "null"

    _ = open_pass(olga, "T1")
    for pass in 1..=2 {
      expect olga.delete("/trays/T1/passes/{pass}").status() == 204
      expect olga.get(next).body == last.body
    }
  })
}

// ## Races and faults

test "of a deletion and an alignment of one pass at once, just one succeeds" {
  with_server(() => {
    olga = hire("olga", "operator")
    pass = upload(olga, "A B", "[A] []")
    deleter = each(0, 1)
    statuses = simulate(only: [], () => tasks.map_index(2, i => {
      if i == deleter { olga.delete(pass).status() } else { align(olga, pass, 2).status() }
    }))

    (deleted, aligned) = (statuses[deleter], statuses[1 - deleter])
    expect (deleted, aligned) is (204, 404) | (409, 200)
    for path in [pass, "/trays/T1", "/envelopes/B/image"] {
      expect olga.get(path).status() == aligned
    }
  })
}

test "a pass is deleted once, and those opened meanwhile get new numbers" {
  with_server(() => {
    olga = hire("olga", "operator")
    pass = open_pass(olga, "T1")
    replies = simulate(only: [], () => tasks.map_index(4, i => {
      if i % 2 == 0 { olga.delete(pass) } else { olga.post("/trays/T1/passes", "") }
    }))

    expect replies.map(reply => reply.status()).sorted() == [201, 201, 204, 404]
    expect passes_of(olga.get("/trays/T1")) == [2, 3]
  })
}

test "an upload that's still arriving when its pass is deleted lands nowhere" {
  with_server(() => {
    olga = hire("olga", "operator")
    pass = open_pass(olga, "T1")
    statuses = tasks.map_index(2, i => {
      if i == 0 {
        return put_image(olga.with_slow_body(4s), pass, 1, "late[A]").status()
      }

      _ = tasks.sleep(2s)
      expect olga.delete(pass).status() == 204
      olga.post("/trays/T1/passes", "").status()
    })

    expect statuses == [404, 201]
    for number in 1..=2 {
      expect olga.get("/trays/T1/passes/{number}/images/1").status() == 404
    }
  })
}

test "whatever fails, an acknowledged deletion is kept, and so are the pass's number and images" {
  with_server(() => {
    olga = hire("olga", "operator")
    pass = upload(olga, "A", "a[A]")
    deleted = simulate(() => olga.delete(pass))
    is_gone = olga.get(pass).status() == 404
    if deleted.end is :status(204) { expect is_gone }

    expect olga.delete(pass).status() == if is_gone { 404 } else { 204 }
    expect open_pass(olga, "T1") == "/trays/T1/passes/2"
    expect olga.get("{pass}/images/1").bytes() == png("a")
  })
}
