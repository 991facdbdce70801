// The list of trays, and the lists on a tray's page.
import server/scenarios
import ../main { with_server }
import ../team { align, hire, log_in, open_pass, pull_of, scan, sign_off, upload }

with scenarios

// ## The list of trays

test "trays are listed by name, in pages" {
  with_server(() => {
    olga = hire("olga", "operator")
    for tray in ["T2", "T1", "T3"] { _ = scan(olga, "{tray}-1", "[]", tray) }
    first = olga.get("/trays?limit=2")
    expect first.text_at("trays.1.tray") == "T2" and first.int_at("trays.1.envelopes_logged") == 1
    last = olga.get("/trays?limit=2&from={first.text_at("next")}")
    expect last.text_at("trays.0.tray") == "T3" and last.json_at("next") == "null"
  })
}

test "a page has 50 trays, unless it's given a limit" {
  with_server(() => {
    ada = log_in("ada")
    for i in 1..=51 { _ = open_pass(ada, "T{i}") }
    first = ada.get("/trays")
    expect first.int_at("trays.size") == 50
    last = ada.get("/trays?from={first.text_at("next")}")
    expect last.int_at("trays.size") == 1 and last.json_at("next") == "null"
  })
}

test "trays are listed with their statuses, and a filtered list still pages" {
  with_server(() => {
    olga = hire("olga", "operator")
    _ = scan(olga, "A", "a[A]")
    for (tray, log) in [("T2", "B"), ("T2", "B"), ("T4", "C")] { _ = scan(olga, log, "", tray) }
    expect sign_off(hire("sue", "supervisor"), 1).status() == 201
    _ = open_pass(olga, "T3")
    expect olga.get("/trays").json_at("trays")
      == `[{"tray":"T1","envelopes_logged":1,"status":"signed_off"},`
        + `{"tray":"T2","envelopes_logged":1,"status":"needs_pass"},`
        + `{"tray":"T3","envelopes_logged":null,"status":"unaligned"},`
        + `{"tray":"T4","envelopes_logged":1,"status":"needs_pass"}]`
    expect olga.get("/trays/T3").json_at("needs_another_pass") == "true"

    first = olga.get("/trays?status=needs_pass&limit=1")
    expect first.int_at("trays.size") == 1 and first.text_at("trays.0.tray") == "T2"
    last = olga.get("/trays?status=needs_pass&limit=1&from={first.text_at("next")}")
    expect last.text_at("trays.0.tray") == "T4" and last.json_at("next") == "null"
    expect olga.get("/trays?status=ready").body == `{"trays":[],"next":null}`
    for status in ["done", "Ready", ""] {
      expect olga.get("/trays?status={status}").status() == 400
    }
  })
}

// ## What's withheld, and what to pull (rule 10)

test "a tray lists the envelopes whose image is withheld, with an image or without" {
  with_server(() => {
    olga = hire("olga", "operator")
    _ = scan(olga, "D C B A", "d[] c[] b[] a[A]")
    _ = scan(olga, "D C", "d2[] c2[C]")
    _ = scan(olga, "Z", "b[Z]", "T2")

    // C has a conflict too, but clerks get the picture that shows its barcode.
    expect olga.get("/trays/T1").json_at("withheld") == `["B","D"]`
    expect olga.get("/trays/T2").json_at("withheld") == `["Z"]`
    expect olga.get("/trays/T2").json_at("envelopes_without_image") == `["Z"]`
  })
}

test "the pull list goes by the order of aligning, and has each envelope once" {
  with_server(() => {
    olga = hire("olga", "operator")
    late = upload(olga, "Y B X", "")
    expect pull_of(olga.get("/trays/T1")) == ""

    _ = scan(olga, "F E D C D B A", "[F] [E] [D] [C] [D] [B] [A]")
    expect pull_of(olga.get("/trays/T1")) == "E(2) D(3) C(4) B(6)"
    _ = scan(olga, "Z", "")
    expect align(olga, late, 0).status() == 200
    expect pull_of(olga.get("/trays/T1")) == "E(2) D(3) C(4) B(6) Z(null) Y(null) X(null)"

    _ = scan(olga, "E D C B Z Y X", "[E] [D] [C] [B] [Z] [Y] [X]")
    done = olga.get("/trays/T1")
    expect done.text_at("status") == "ready" and pull_of(done) == ""
  })
}
