// Opening a pass, and sending its log and its images.
import json
import tasks
import server/scenarios { anonymous, kill, start }
import ../main { with_server }
import ../team { hire, open_pass, png, put_file, put_image, put_log, refusal }

with scenarios

// ## Passes and logs (rule 14)

test "each tray numbers its passes, even across a crash" {
  with_server(() => {
    olga = hire("olga", "operator")
    expect olga.post("/trays/T1/passes", "").int_at("pass") == 1
    kill()
    start([])
    expect olga.post("/trays/T1/passes", "").int_at("pass") == 2
    expect olga.post("/trays/T2/passes", "").int_at("pass") == 1
    expect olga.post("/trays/a%20b/passes", "").status() == 404
  })
}

test "passes that are opened at once get different numbers" {
  with_server(() => {
    olga = hire("olga", "operator")
    replies = simulate(only: [], () => tasks.map_index(3, _ => olga.post("/trays/T1/passes", "")))
    expect replies.map(reply => reply.int_at("pass")).sorted() == [1, 2, 3]
  })
}

test "a tray has at most 100 passes" {
  with_server(() => {
    olga = hire("olga", "operator")
    for _ in 0..100 { expect olga.post("/trays/T1/passes", "").status() == 201 }
    expect refusal(olga.post("/trays/T1/passes", "")) == "409 too_many_passes"
  })
}

test "a log has 1 to 2,000 valid envelope numbers" {
  with_server(() => {
    olga = hire("olga", "operator")
    pass = open_pass(olga, "T1")
    expect put_log(olga, pass, "A ".repeat(2_000)).status() == 204
    expect put_log(olga, pass, "A ".repeat(2_001)).status() == 400
    expect put_log(olga, pass, "").status() == 400
    expect olga.put("{pass}/log", `{"envelopes":["a/b"]}`).status() == 400
    expect put_log(olga, "/trays/T1/passes/2", "A").status() == 404
  })
}

// ## Images (rule 5)

test "an image can be sent again, but never replaced" {
  with_server(() => {
    (olga, cleo) = (hire("olga", "operator"), hire("cleo", "clerk"))
    pass = open_pass(olga, "T1")
    expect put_image(olga, pass, 1, "one[B+A+B]").status() == 201
    expect put_image(olga, pass, 1, "one[A+B]").json_at("barcodes") == `["A","B"]`
    expect refusal(put_image(olga, pass, 1, "two[A+B]")) == "409 position_taken"
    expect refusal(put_image(olga, pass, 1, "one[A]")) == "409 position_taken"

    fetched = cleo.get("{pass}/images/1")
    expect fetched.bytes() == png("one") and fetched.header("content-type") == "image/png"
    expect cleo.get("{pass}/images/2").status() == 404
    expect anonymous().get("{pass}/images/1").status() == 401
  })
}

test "a bad upload is refused" {
  with_server(() => {
    olga = hire("olga", "operator")
    pass = open_pass(olga, "T1")
    expect put_file(olga, pass, 1, [], "<script>alert(1)</script>").status() == 415
    expect put_image(olga, pass, 0, "one[]").status() == 404
    expect put_image(olga, pass, 2_001, "one[]").status() == 404
    expect put_image(olga, "/trays/T1/passes/2", 1, "one[]").status() == 404
    expect put_image(olga, pass, 1, "one[A+B+C+D+E+F+G+H+I]").status() == 400
    expect olga.call_with_bytes("PUT", "{pass}/images/1?barcode=a.b", png("one")).status() == 400
  })
}

test "of two images that are sent to one position at once, one is kept" {
  with_server(() => {
    olga = hire("olga", "operator")
    pass = open_pass(olga, "T1")
    statuses = simulate(only: [], () => {
      tasks.map_index(2, i => put_image(olga, pass, 1, "{i}[]").status())
    })

    expect statuses.sorted() == [201, 409]
    expect statuses.find(201) is some(winner)
      and olga.get("{pass}/images/1").bytes() == png("{winner}")
  })
}

// ## An upload's parameters

test "an upload with a misspelled parameter is refused, and can be sent again" {
  with_server(() => {
    olga = hire("olga", "operator")
    image = "{open_pass(olga, "T1")}/images/1"
    for query in ["barcodes=A", "barcode=A&x=1"] {
      expect olga.call_with_bytes("PUT", "{image}?{query}", png("one")).status() == 400
    }

    expect olga.get(image).status() == 404
    expect olga.call_with_bytes("PUT", "{image}?barcode=A", png("one")).status() == 201
    expect olga.get("{image}?x=1").status() == 200 and olga.get("/trays?x=1").status() == 200
  })
}

type Name = a | b | c

// A barcode's name may be sent with an escape. Any other parameter may have no value.
type Parameter = barcode(Name, is_escaped: Bool) | other(Text, has_value: Bool) | near_miss(Char)
type FewParameters = List<Parameter> where it.size <= 4

test "each parameter of an upload is saved as a barcode, or the upload is refused" (
  parameters: FewParameters,
) {
  var sent = List<Text>(), barcodes = Set<Text>(), unknown = List<Text>()
  for parameter in parameters {
    match parameter {
      :barcode(envelope, is_escaped) => {
        sent.push("{if is_escaped { "%62" } else { "b" }}arcode={envelope.name}")
        barcodes.add(envelope.name)
      }
      :other("barcode", _) => {}
      :other(name, has_value) => {
        sent.push("{name.percent_encode()}{if has_value or name.is_empty() { "=A" } else { "" }}")
        unknown.push(name)
      }
      :near_miss(extra) => {
        sent.push("{"barcode{extra}".percent_encode()}=A")
        unknown.push("barcode{extra}")
      }
    }
  }

  with_server(() => {
    olga = hire("olga", "operator")
    image = "{open_pass(olga, "T1")}/images/1"
    reply = olga.call_with_bytes("PUT", "{image}?{sent.join("&")}", png("one"))
    if unknown.first() is some(name) {
      expect refusal(reply) == "400 bad_request"
      expect reply.text_at("message").contains(name) and olga.get(image).status() == 404
    } else {
      expect reply.status() == 201
        and reply.json_at("barcodes") == json.encode(barcodes.keys().sorted())
    }
  })
}
