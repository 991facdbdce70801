// A supervisor's decisions, and the passes that come after one.
import tasks
import server/scenarios
import ../main { with_server }
import ../team {
  align, decide, decide_at, disputed, hire, in_conflict, png, refusal, scan, sign_off, status_of,
  upload,
}

with scenarios

// ## Keeping and rejecting (rules 3, 5 and 7)

test "a supervisor settles a conflict, and the rejected image is still stored" {
  with_server(() => {
    (olga, sue) = (hire("olga", "operator"), hire("sue", "supervisor"))
    for _ in 0..2 { _ = scan(olga, "A", "[]") }
    expect decide(olga, "A", [(1, 1)]).status() == 403

    settled = decide(sue, "A", [(1, 1)])
    expect settled.int_at("images.size") == 1
      and settled.text_at("images.0.linked_by") == "supervisor"
    expect settled.text_at("decisions.0.member_name") == "sue"
    expect settled.int_at("decisions.0.rejected.0.pass") == 2
    expect in_conflict(olga) == []
    expect olga.get("/envelopes/A/image").bytes() == png("/trays/T1/passes/1/images/1")
    expect olga.get("/trays/T1/passes/2/images/1").bytes() == png("/trays/T1/passes/2/images/1")

    // A later guess reopens it, but doesn't displace the supervisor's choice.
    _ = scan(olga, "A", "[]")
    expect in_conflict(olga) == ["A"]
    expect olga.get("/envelopes/A/image").bytes() == png("/trays/T1/passes/1/images/1")
  })
}

test "a supervisor links an image by hand, but to only one envelope" {
  with_server(() => {
    sue = hire("sue", "supervisor")
    _ = scan(sue, "A B", "[]")
    _ = upload(sue, "A", "[A]")
    expect decide(sue, "A", [(1, 1), (1, 1)]).int_at("decisions.0.kept.size") == 1
    expect refusal(decide(sue, "B", [(1, 1)])) == "409 image_taken"
    expect refusal(decide(sue, "B", [(2, 1)])) == "409 pass_open"
    expect decide(sue, "A", [(1, 2)]).status() == 400
    expect decide_at(sue, "X", 0, []).status() == 404
    expect sue.get("/envelopes/A").int_at("images.size") == 1

    expect decide(sue, "A", []).json_at("images") == "[]"
    expect decide(sue, "B", [(1, 1)]).status() == 201
    expect sue.get("/trays/T1").json_at("envelopes_without_image") == `["A"]`
  })
}

test "a disputed file moves to the envelope that it shows, and doesn't come back" {
  with_server(() => {
    sue = hire("sue", "supervisor")
    for envelope in ["A", "B"] { _ = scan(sue, envelope, "one[]") }
    expect refusal(decide(sue, "B", [(2, 1)])) == "409 image_taken"
    expect decide(sue, "A", []).int_at("decisions.0.rejected.size") == 2
    expect scan(sue, "A", "one[]").json_at("images.0.envelope") == "null"
    expect decide(sue, "B", [(3, 1)]).status() == 201
    expect decide(sue, "A", []).status() == 201
    expect sue.get("/envelopes/B/image").bytes() == png("one")
    expect refusal(sue.get("/envelopes/A/image")) == "404 no_image"
    expect in_conflict(sue) == []
  })
}

test "a file that a supervisor keeps isn't rejected, though one upload of it was" {
  with_server(() => {
    sue = hire("sue", "supervisor")
    for envelope in ["A", "B"] { _ = scan(sue, envelope, "one[]") }
    changes_mind = each(false, true)
    if changes_mind { expect decide(sue, "A", []).status() == 201 }
    expect decide(sue, "A", [(1, 1)]).status() == 201
    expect decide(sue, "B", []).status() == 201

    resent = scan(sue, "A", "one[]")
    expect sue.get("/envelopes/A/image").bytes() == png("one")
    expect resent.text_at("images.0.envelope") == "A"
    expect in_conflict(sue) == []
  })
}

test "a file that a supervisor has kept is no guess when it's sent again" {
  with_server(() => {
    sue = hire("sue", "supervisor")
    for label in ["one", "two"] { _ = scan(sue, "A", "{label}[]") }
    expect decide(sue, "A", [(1, 1), (2, 1)]).status() == 201
    _ = scan(sue, "A", "one[]")
    expect in_conflict(sue) == []
    _ = scan(sue, "A", "[A]")
    expect in_conflict(sue) == []

    _ = scan(sue, "A", "three[]")
    expect in_conflict(sue) == ["A"]
  })
}

// ## A guess after a decision (rule 15)

test "a guess opens a conflict after a decision that kept nothing" {
  with_server(() => {
    sue = hire("sue", "supervisor")
    _ = scan(sue, "A B C", "a[A] x[] c[C]")
    expect decide(sue, "B", []).status() == 201
    report = scan(sue, "A B C", "a2[A] y[] c2[C]")
    expect report.text_at("images.1.envelope") == "B"
    expect report.text_at("images.1.linked_by") == "order"
    expect in_conflict(sue) == ["B"] and disputed(sue, "B") == []
    expect refusal(sue.get("/envelopes/B/image")) == "409 in_conflict"
    page = sue.get("/trays/T1")
    expect status_of(page) == "needs_decision at 2" and page.json_at("withheld") == `["B"]`
    expect refusal(sign_off(sue, 3)) == "409 images_missing"

    expect decide(sue, "B", [(2, 2)]).status() == 201
    expect sue.get("/envelopes/B/image").bytes() == png("y")
    expect status_of(sue.get("/trays/T1")) == "ready at 2"
    _ = scan(sue, "B", "y[]")
    expect in_conflict(sue) == []
  })
}

test "a barcode opens no conflict after a decision, but a guess at its file does" {
  with_server(() => {
    sue = hire("sue", "supervisor")
    _ = scan(sue, "A B C", "a[A] x[] c[C]")
    expect decide(sue, "B", []).status() == 201
    _ = scan(sue, "B", "b[B]")
    expect in_conflict(sue) == [] and sue.get("/envelopes/B/image").bytes() == png("b")
    expect status_of(sue.get("/trays/T1")) == "ready at 2"

    _ = scan(sue, "B", "b[]")
    expect in_conflict(sue) == ["B"] and sue.get("/envelopes/B/image").bytes() == png("b")
  })
}

test "a guess that races with a decision is withheld, whichever is first" {
  with_server(() => {
    sue = hire("sue", "supervisor")
    _ = scan(sue, "A", "x[]")
    pass = upload(sue, "A", "y[]")
    decider = each(0, 1)
    statuses = simulate(only: [], () => tasks.map_index(2, i => {
      if i == decider { decide_at(sue, "A", 1, []).status() } else { align(sue, pass, 1).status() }
    }))

    expect statuses[1 - decider] == 200
    expect refusal(sue.get("/envelopes/A/image")) == "409 in_conflict"
    expect (statuses[decider], sue.get("/envelopes/A").int_at("images.size")) is (201, 1) | (409, 2)
  })
}

// ## Revisions

test "a decision can't reject an image that the supervisor hasn't seen" {
  with_server(() => {
    sue = hire("sue", "supervisor")
    _ = scan(sue, "A", "[A]")
    seen = sue.get("/envelopes/A").int_at("revision")
    _ = scan(sue, "A", "[A]")
    expect refusal(decide_at(sue, "A", seen, [(1, 1)])) == "409 stale_revision"
  })
}

test "of two decisions that clash, one is saved" {
  with_server(() => {
    sue = hire("sue", "supervisor")
    _ = scan(sue, "A B C", "[] []")
    rival = each(("A", 2), ("B", 1))
    statuses = simulate(only: [], () => tasks.map([("A", 1), rival], ((envelope, position)) => {
      decide_at(sue, envelope, 0, [(1, position)]).status()
    }))

    expect statuses.sorted() == [201, 409]
  })
}
