// Which later passes close a tray's stretch, and which leave it open.
import tasks
import server/scenarios { start }
import ../main { with_server }
import ../team {
  align, decide, disputed, hire, in_conflict, png, pull_of, refusal, scan, sign_off, status_of,
  stretches_of, upload,
}

with scenarios

// ## Closing a stretch (rules 4, 6 and 8)

test "rescanning a stretch clears it, counts nobody twice and keeps the old images" {
  with_server(() => {
    olga = hire("olga", "operator")
    _ = scan(olga, "A B C D", "[A] [] [D]")
    tray = olga.get("/trays/T1")
    expect tray.int_at("envelopes_logged") == 4 and tray.json_at("needs_another_pass") == "true"
    expect tray.json_at("envelopes_without_image") == `["B","C"]`
    expect tray.json_at("stretches.0.envelopes") == `["B","C"]`

    // This fails in the same way, and the tray then has only the newer stretch.
    _ = scan(olga, "B C", "[]")
    again = olga.get("/trays/T1")
    expect stretches_of(again) == "2:skipped_picture"

    _ = scan(olga, "B C", "[B] []")
    done = olga.get("/trays/T1")
    expect done.int_at("envelopes_logged") == 4 and done.json_at("needs_another_pass") == "false"
    expect olga.get("/trays/T1/passes/1/images/2").bytes() == png("/trays/T1/passes/1/images/2")
  })
}

test "a double feed stays open until its neighbors are rescanned" {
  with_server(() => {
    olga = hire("olga", "operator")
    _ = scan(olga, "A B C", "[A] [] [B] [C]")
    _ = scan(olga, "B C", "[B] [C]")
    tray = olga.get("/trays/T1")
    expect tray.json_at("envelopes_without_image") == "[]"
    expect stretches_of(tray) == "1:double_feed"

    // The envelope that was hidden is indexed, but doesn't move the count.
    _ = scan(olga, "A X B", "[A] [X] [B]")
    done = olga.get("/trays/T1")
    expect done.int_at("envelopes_logged") == 3 and done.json_at("found_on_rescan") == `["X"]`
    expect stretches_of(done) == "" and olga.get("/envelopes/X/image").status() == 200
  })
}

test "a double feed stays open after a rescan that missed its pictures" {
  with_server(() => {
    olga = hire("olga", "operator")
    _ = scan(olga, "A B C", "[A] [] [B] [C]")
    _ = scan(olga, "A B", each("", "[A]", "[]"))
    tray = olga.get("/trays/T1")
    expect tray.json_at("needs_another_pass") == "true"
    expect stretches_of(tray) == "1:double_feed"

    // A rescan that double feeds too takes its place, and a clean one ends it.
    _ = scan(olga, "A B", "[A+B]")
    again = olga.get("/trays/T1")
    expect stretches_of(again) == "3:double_feed"
    _ = scan(olga, "A B", "[A] [B]")
    expect olga.get("/trays/T1").json_at("needs_another_pass") == "false"
  })
}

test "a stretch whose log is in doubt stays open, though each logged envelope has an image" {
  with_server(() => {
    olga = hire("olga", "operator")
    _ = scan(olga, "A B", "[A] [B]")
    (log, images) = each(("A B B", "[A] [B] []"), ("A B", "[A] [B] [X]"))
    _ = scan(olga, log, images)
    tray = olga.get("/trays/T1")
    expect tray.json_at("envelopes_without_image") == "[]"
    expect tray.json_at("needs_another_pass") == "true"
  })
}

test "a stuck reader is reported, and its number gets no picture until a rescan" {
  with_server(() => {
    olga = hire("olga", "operator")
    report = scan(olga, "F G G G H", "f[F] g1[G] g2[G] g3[G] h[H]")
    expect report.json_at("stretches")
      == `[{"pass":1,"problems":["repeated_entry"],"after":"F","before":"H",`
        + `"envelopes":["G","G","G"],"image_positions":[2,3,4]}]`
    expect report.text_at("images.0.envelope") == "F" and report.text_at("images.4.envelope") == "H"
    expect refusal(olga.get("/envelopes/G/image")) == "404 no_image"
    tray = olga.get("/trays/T1")
    expect tray.int_at("envelopes_logged") == 3 and tray.json_at("needs_another_pass") == "true"

    _ = scan(olga, "F G H", "f2[F] g4[G] h2[H]")
    expect olga.get("/envelopes/G/image").bytes() == png("g4")
    done = olga.get("/trays/T1")
    expect done.int_at("envelopes_logged") == 3 and done.json_at("needs_another_pass") == "false"
  })
}

// ## The order of passes

test "only a newer pass that's aligned later clears a double feed" {
  with_server(() => {
    olga = hire("olga", "operator")
    (clean, doubled) = each((1, 2), (2, 1))
    for pass in 1..=2 {
      _ = upload(olga, "L M", if pass == clean { "[L] [M]" } else { "[L] [] [M]" })
    }

    for pass in [2, 1] {
      expect align(olga, "/trays/T1/passes/{pass}", if pass == clean { 2 } else { 3 }).status()
        == 200
    }

    tray = olga.get("/trays/T1")
    expect tray.json_at("needs_another_pass") == "true"
    expect stretches_of(tray) == "{doubled}:double_feed"

    _ = scan(olga, "L M", "[L] [M]")
    done = olga.get("/trays/T1")
    expect stretches_of(done) == "" and done.json_at("needs_another_pass") == "false"
  })
}

test "a newer pass and another that's aligned later don't add up to a rescan" {
  with_server(() => {
    olga = hire("olga", "operator")
    (older, doubled) = (upload(olga, "L M", "[L] [M]"), upload(olga, "L M", "[L] [] [M]"))
    _ = scan(olga, "L M", "[L] [M]")
    expect align(olga, doubled, 3).status() == 200 and align(olga, older, 2).status() == 200
    expect stretches_of(olga.get("/trays/T1")) == "2:double_feed"
  })
}

// ## Files that were aligned before (rule 17)

test "sending the same files again doesn't clear a double feed" {
  with_server(() => {
    olga = hire("olga", "operator")
    _ = scan(olga, "C D", "c[C] q[] d[D]")
    for images in ["c[C] d[D]", "c2[C] d[D]"] {
      report = scan(olga, "C D", images)
      expect report.text_at("images.0.envelope") == "C"
      expect report.text_at("images.1.envelope") == "D"
      page = olga.get("/trays/T1")
      expect page.text_at("status") == "needs_pass" and stretches_of(page) == "1:double_feed"
      expect pull_of(page) == "C(1) D(2)"
      start([])
      expect olga.get("/trays/T1").body == page.body
    }

    _ = scan(olga, "D", "d2[D]")
    expect status_of(olga.get("/trays/T1")) == "ready at 4"
  })
}

test "another tray's files don't clear a double feed" {
  with_server(() => {
    sue = hire("sue", "supervisor")
    _ = scan(sue, "X Y", "x[X] y[Y]", "T2")
    _ = scan(sue, "A B", "a[A] q[] b[B]")
    _ = scan(sue, "A B", "x[] y[]")
    expect disputed(sue, "A") == [(2, 1)] and disputed(sue, "B") == [(2, 2)]
    expect decide(sue, "A", [(1, 1)]).status() == 201 and decide(sue, "B", [(1, 3)]).status() == 201
    page = sue.get("/trays/T1")
    expect status_of(page) == "needs_pass at 2" and stretches_of(page) == "1:double_feed"
    expect pull_of(page) == "A(1) B(2)" and page.json_at("withheld") == "[]"

    _ = scan(sue, "A B", "a2[A] b2[B]")
    expect status_of(sue.get("/trays/T1")) == "ready at 3"
  })
}

test "correcting a file's barcode doesn't clear its stretch, but a count does" {
  with_server(() => {
    sue = hire("sue", "supervisor")
    for image in ["f[X]", "f[A]"] { _ = scan(sue, "A", image) }
    expect sue.get("/envelopes/A/image").bytes() == png("f") and in_conflict(sue) == []
    page = sue.get("/trays/T1")
    expect status_of(page) == "needs_pass at 2" and stretches_of(page) == "1:unlogged_barcode"

    signed = sign_off(sue, 1)
    expect signed.status() == 201 and status_of(signed) == "signed_off at 3"
    expect stretches_of(signed) == ""
  })
}

test "files clear a double feed unless a pass that had them was aligned first" {
  with_server(() => {
    olga = hire("olga", "operator")
    _ = scan(olga, "C D", "c[C] q[] d[D]")
    rescan = upload(olga, "C D", "c2[C] d2[D]")

    // Here the file has no barcode, and is never linked.
    other = upload(olga, "X Y", "d2[]", "T2")
    fate = each("open", "deleted", "aligned first", "aligned last")
    if fate == "deleted" { expect olga.delete(other).status() == 204 }
    if fate == "aligned first" { expect align(olga, other, 1).status() == 200 }
    expect align(olga, rescan, 2).status() == 200
    if fate == "aligned last" { expect align(olga, other, 1).status() == 200 }
    expect stretches_of(olga.get("/trays/T1"))
      == if fate == "aligned first" { "1:double_feed" } else { "" }
  })
}

test "old files that double feed again clear the first stretch, and take its place" {
  with_server(() => {
    olga = hire("olga", "operator")
    for _ in 0..2 { _ = scan(olga, "C D", "c[] q[] d[]") }
    expect stretches_of(olga.get("/trays/T1")) == "2:double_feed"
  })
}

test "files that are aligned in two trays at once clear just one's double feed" {
  with_server(() => {
    olga = hire("olga", "operator")
    both: List<Text> = each(["T1", "T2"], ["T2", "T1"])
    for tray in both { _ = scan(olga, "C D", "[C] [] [D]", tray) }
    uploaded = both.map(tray => upload(olga, "C D", "c[C] d[D]", tray))
    statuses = simulate(only: [], () => tasks.map(uploaded, pass => align(olga, pass, 2).status()))
    expect statuses == [200, 200]
    expect both.map(tray => status_of(olga.get("/trays/{tray}"))).sorted()
      == ["needs_pass at 2", "ready at 2"]
  })
}
