// When aligning a pass opens a conflict. decisions.tests has those that follow a decision.
import tasks
import server/scenarios { start }
import ../main { with_server }
import ../team {
  align, conflicts_of, decide, disputed, hire, in_conflict, log_in, png, pull_of, refusal, scan,
  sign_off, status_of, stretches_of, upload,
}

with scenarios

// ## Passes that disagree (rule 3)

test "passes conflict when they differ and one of them is a guess" {
  with_server(() => {
    olga = hire("olga", "operator")
    _ = scan(olga, "A B C D", "[A] [] [] []")
    _ = scan(olga, "A B C", "[A] [] [C]")
    expect in_conflict(olga) == ["B", "C"]
    expect olga.get("/envelopes/A").json_at("conflict") == "null"
    expect refusal(olga.get("/envelopes/B/image")) == "409 in_conflict"
    expect olga.get("/envelopes/C/image").bytes() == png("/trays/T1/passes/2/images/3")
  })
}

test "a file that's sent again is no conflict, unless it's put with another envelope" {
  with_server(() => {
    olga = hire("olga", "operator")
    for _ in 0..2 {
      expect scan(olga, "A", "one[]").text_at("images.0.envelope") == "A"
    }

    expect in_conflict(olga) == []

    expect scan(olga, "B", "one[]").json_at("images.0.envelope") == "null"
    for envelope in ["A", "B"] {
      expect olga.get("/envelopes/{envelope}").int_at("conflict.disputed.0.id.pass") == 3
      expect refusal(olga.get("/envelopes/{envelope}/image")) == "409 in_conflict"
    }

    expect olga.get("/trays/T1").json_at("envelopes_without_image") == `["B"]`
  })
}

test "two passes that are aligned at once count each envelope once, and conflict" {
  with_server(() => {
    olga = hire("olga", "operator")
    uploaded = [upload(olga, "A B", "[A] []"), upload(olga, "B A", "[] [A]")]
    sent: List<Int> = each([0, 1, 0], [1, 0, 1], [0, 0, 1], [1, 1, 0], [0, 1], [1, 0])
    statuses = simulate(only: [], () => tasks.map(sent, i => align(olga, uploaded[i], 2).status()))
    expect statuses == sent.map(_ => 200)
    expect olga.get("/trays/T1").int_at("envelopes_logged") == 2
    expect in_conflict(olga) == ["B"]
    expect olga.get("/envelopes/B").int_at("images.size") == 2
  })
}

// ## A barcode against a guess (rule 2)

test "only the right barcode corrects a wrong one, and it settles no conflict" {
  with_server(() => {
    olga = hire("olga", "operator")
    for image in ["f[X]", "f[]"] {
      expect scan(olga, "A", image).json_at("images.0.envelope") == "null"
    }

    expect scan(olga, "A", "f[A]").text_at("images.0.envelope") == "A"
    expect disputed(olga, "A") == [(2, 1)]
  })
}

test "a barcode in an open pass disputes a guess once that pass is aligned" {
  with_server(() => {
    olga = hire("olga", "operator")
    pass = upload(olga, "B", each("f[B]", "f[X]", "f[A+B]"), each("T1", "T2"))
    _ = scan(olga, "A", "f[]")
    expect olga.get("/envelopes/A/image").bytes() == png("f")

    expect align(olga, pass, 1).status() == 200
    expect disputed(olga, "A") == [(1, 1)]
    expect refusal(olga.get("/envelopes/A/image")) == "409 in_conflict"
  })
}

test "a guess and a barcode that are aligned at once are disputed, whichever is first" {
  with_server(() => {
    olga = hire("olga", "operator")
    uploaded = each(["f[]", "f[X]"], ["f[X]", "f[]"]).map(image => upload(olga, "A", image))
    statuses = simulate(only: [], () => tasks.map(uploaded, pass => align(olga, pass, 1).status()))
    expect statuses == [200, 200]
    expect disputed(olga, "A").size == 1
    expect refusal(olga.get("/envelopes/A/image")) == "409 in_conflict"
  })
}

test "a file that was read with another barcode isn't linked by order" {
  with_server(() => {
    sue = hire("sue", "supervisor")
    _ = scan(sue, "A B", "fb[B] fa[A]")
    report = scan(sue, "A B", "fb[] fa[]")
    for i, envelope in ["A", "B"] {
      expect refusal(sue.get("/envelopes/{envelope}/image")) == "409 in_conflict"
      expect report.json_at("images.{i}.envelope") == "null"
      expect disputed(sue, envelope) == [(2, i + 1)]
    }

    expect sue.get("/trays/T1").json_at("envelopes_without_image") == `["A","B"]`
    expect decide(sue, "A", [(2, 2)]).status() == 201
    expect sue.get("/envelopes/A/image").bytes() == png("fa")
  })
}

test "a guess is disputed when its file is read with another barcode" {
  with_server(() => {
    (olga, sue) = (hire("olga", "operator"), hire("sue", "supervisor"))
    _ = scan(olga, "C D E", "fc[C] x[] fe[E]")
    expect stretches_of(scan(olga, "D", "x[Z]")) == "2:unlogged_barcode"
    expect refusal(sue.get("/envelopes/D/image")) == "409 in_conflict"
    expect disputed(sue, "D") == [(2, 1)] and in_conflict(sue) == ["D"]
    first = sue.get("/trays/T1/passes/1")
    expect first.text_at("images.1.envelope") == "D"
    expect first.text_at("images.1.linked_by") == "order"

    expect decide(sue, "D", [(1, 2)]).status() == 201
    expect sue.get("/envelopes/D/image").bytes() == png("x")
    expect in_conflict(sue) == []
  })
}

test "a wrong barcode casts no doubt on a file that has had the right one" {
  with_server(() => {
    olga = hire("olga", "operator")
    _ = scan(olga, "A", "f[X]")
    for (image, basis) in [("f[A]", `"barcode"`), ("f[]", `"order"`), ("f[X]", "null")] {
      expect scan(olga, "A", image).json_at("images.0.linked_by") == basis
      expect in_conflict(olga) == []
      expect olga.get("/envelopes/A/image").bytes() == png("f")
    }
  })
}

// ## Envelopes that are out of order (rule 16)

test "a rescan that shows a swap withholds the earlier guesses" {
  with_server(() => {
    sue = hire("sue", "supervisor")
    first = scan(sue, "A B C D", "a[A] c[] b[] d[D]")
    _ = scan(sue, "A B C D", "a2[A] c2[C] b2[B] d2[D]")
    if each(false, true) { start([]) }
    expect in_conflict(sue) == ["B", "C"] and sue.get("/trays/T1/passes/1").body == first.body
    for envelope in ["B", "C"] {
      expect disputed(sue, envelope) == []
      expect refusal(sue.get("/envelopes/{envelope}/image")) == "409 in_conflict"
    }

    page = sue.get("/trays/T1")
    expect status_of(page) == "needs_decision at 2" and page.json_at("withheld") == `["B","C"]`
    expect stretches_of(page) == "" and pull_of(page) == ""
    expect refusal(sign_off(sue, 4)) == "409 images_missing"

    _ = scan(sue, "B C", "b3[B] c3[C]")
    expect sue.get("/envelopes/B/image").bytes() == png("b3")
    expect sue.get("/envelopes/C/image").bytes() == png("c3")
    expect status_of(sue.get("/trays/T1")) == "ready at 3" and in_conflict(sue) == ["B", "C"]
  })
}

test "a skipped picture casts no doubt on a guess, nor a swap on a barcode" {
  with_server(() => {
    sue = hire("sue", "supervisor")
    _ = scan(sue, "A B C D", "a[A] b[B] x[] d[D]")
    skipped = scan(sue, "A B C D", "a2[A] d2[D]")
    expect stretches_of(skipped) == "2:skipped_picture"
    expect in_conflict(sue) == [] and sue.get("/envelopes/C/image").bytes() == png("x")
    expect status_of(sue.get("/trays/T1")) == "ready at 2"

    _ = scan(sue, "A B C D", "a3[A] c3[C] b3[B] d3[D]")
    expect in_conflict(sue) == ["C"] and sue.get("/envelopes/B/image").bytes() == png("b")
    expect refusal(sue.get("/envelopes/C/image")) == "409 in_conflict"

    expect decide(sue, "C", [(1, 3)]).status() == 201
    expect sue.get("/envelopes/C/image").bytes() == png("x")
    expect status_of(sue.get("/trays/T1")) == "ready at 3"
  })
}

test "a swap in any tray casts doubt on an earlier guess, but not on a later one" {
  with_server(() => {
    olga = hire("olga", "operator")
    _ = scan(olga, "A", "x[]")
    swapped = upload(olga, "A B", "[B] [A]", each("T1", "T2"))
    expect align(olga, swapped, 2).status() == 200
    _ = scan(olga, "B", "y[]")
    expect align(olga, swapped, 2).status() == 200
    expect in_conflict(olga) == ["A"] and olga.get("/envelopes/B/image").bytes() == png("y")
  })
}

// ## The list of conflicts

test "conflicts are listed by envelope, in pages of 1 to 200" {
  with_server(() => {
    ada = log_in("ada")
    for images in ["a[] b[] c[]", "a2[] b2[] c2[]"] { _ = scan(ada, "C A B", images) }
    first = ada.get("/conflicts?limit=2")
    expect conflicts_of(first) == ["A", "B"]
    last = ada.get("/conflicts?limit=2&from={first.text_at("next")}")
    expect conflicts_of(last) == ["C"] and last.json_at("next") == "null"

    for list in ["/conflicts", "/trays"] {
      expect [0, 200, 201].map(limit => ada.get("{list}?limit={limit}").status()) == [400, 200, 400]
    }
  })
}
