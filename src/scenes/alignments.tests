// Aligning an uploaded pass, and the images that clerks then get. review.tests has the small cases
// of which images are linked, and of each stretch's problems.
import tasks
import server/scenarios { anonymous }
import ../main { with_server }
import ../names { EnvelopeNumber }
import ../team {
  align, hire, log_in, open_pass, png, put_file, put_image, put_log, refusal, scan, status_of,
  stretches_of, upload,
}

with scenarios

// ## Links and stretches (rules 1 and 3)

test "aligning a pass links its images and reports its stretches" {
  with_server(() => {
    report = scan(hire("olga", "operator"), "A B C D E F", "[A] [] [C] [] [F]")
    expect report.text_at("images.0.linked_by") == "barcode"
    expect report.text_at("images.1.envelope") == "B"
      and report.text_at("images.1.linked_by") == "order"
    expect report.json_at("images.3.envelope") == "null"
    expect report.json_at("stretches")
      == `[{"pass":1,"problems":["skipped_picture"],"after":"C","before":"F",`
        + `"envelopes":["D","E"],"image_positions":[4]}]`
    expect hire("cleo", "clerk").get("/trays/T1/passes/1").body == report.body
  })
}

test "a lost upload isn't taken for a skipped picture" {
  with_server(() => {
    olga = hire("olga", "operator")
    pass = open_pass(olga, "T1")
    _ = put_image(olga, pass, 1, "one[A]")
    expect refusal(align(olga, pass, 1)) == "409 no_log"

    _ = put_log(olga, pass, "A B C")
    _ = put_image(olga, pass, 3, "three[]")
    for count in 0..=3 {
      expect refusal(align(olga, pass, count)) == "409 wrong_image_count"
    }

    _ = put_image(olga, pass, 2, "two[]")
    expect align(olga, pass, 3).text_at("images.2.envelope") == "C"
  })
}

test "a file that comes twice in a pass isn't linked" {
  with_server(() => {
    olga = hire("olga", "operator")
    report = scan(olga, "A B C", "[A] x[] x[]")
    expect stretches_of(report) == "1:repeated_file"
    expect report.json_at("stretches.0.image_positions") == "[2,3]"
  })
}

test "envelope numbers and tray names are compared exactly" {
  with_server(() => {
    ada = log_in("ada")
    expect stretches_of(scan(ada, "007 7 a A", "p[007] q[7] r[a] s[A]", "T")) == ""
    page = ada.get("/trays/T")
    expect status_of(page) == "ready at 1" and page.int_at("envelopes_logged") == 4
    for (envelope, file) in [("007", "p"), ("7", "q"), ("a", "r"), ("A", "s")] {
      expect ada.get("/envelopes/{envelope}/image").bytes() == png(file)
    }

    expect ada.get("/envelopes/07").status() == 404 and ada.get("/trays/t").status() == 404
  })
}

// ## Open and aligned passes

test "an open pass counts for nothing, and passes may be aligned in any order" {
  with_server(() => {
    olga = hire("olga", "operator")
    expect olga.get("/trays/T1").status() == 404
    first = upload(olga, "A B C", "[A] [C]")
    expect olga.get("/trays/T1").json_at("envelopes_logged") == "null"
    expect olga.get("/envelopes/A").status() == 404

    _ = scan(olga, "A B", "[A]")
    _ = align(olga, first, 2)
    tray = olga.get("/trays/T1")
    expect tray.int_at("envelopes_logged") == 2 and tray.json_at("found_on_rescan") == `["C"]`
    expect stretches_of(tray) == "1:skipped_picture"
  })
}

test "an open pass's log can be replaced, and only the last one counts" {
  with_server(() => {
    ada = log_in("ada")
    pass = upload(ada, "A B C", "a[A] x[]")
    expect put_log(ada, pass, "A D").status() == 204
    report = ada.get(pass)
    expect report.json_at("log") == `["A","D"]` and report.json_at("aligned_at") == "null"
    expect report.int_at("images.size") == 2 and stretches_of(report) == ""
    for i in 0..2 { expect report.json_at("images.{i}.envelope") == "null" }

    expect align(ada, pass, 2).status() == 200
    expect ada.get("/envelopes/D/image").bytes() == png("x")
    page = ada.get("/trays/T1")
    expect status_of(page) == "ready at 1" and page.int_at("envelopes_logged") == 2
    expect ada.get("/envelopes/B").status() == 404
  })
}

test "an aligned pass takes no more uploads, and aligning it again changes nothing" {
  with_server(() => {
    (olga, pass) = (hire("olga", "operator"), "/trays/T1/passes/1")
    report = scan(olga, "A B", "[A]")
    expect refusal(put_log(olga, pass, "A")) == "409 pass_aligned"
    expect refusal(put_image(olga, pass, 2, "late[B]")) == "409 pass_aligned"
    expect align(olga, pass, 1).body == report.body
    expect refusal(align(olga, pass, 2)) == "409 wrong_image_count"
  })
}

// ## Races and faults (rule 5)

test "an upload that races with aligning is either part of the result or refused" {
  with_server(() => {
    olga = hire("olga", "operator")
    pass = upload(olga, "A B", "[] []")
    [aligned, new_log, new_image] = simulate(only: [], () => tasks.map_index(3, i => match i {
      0 => align(olga, pass, 2).status()
      1 => put_log(olga, pass, "C D").status()
      else => put_image(olga, pass, 3, "late[]").status()
    })) else panic("there are three calls")

    report = olga.get(pass)
    if aligned == 200 {
      expect new_image == 409
      expect report.text_at("images.0.envelope") == if new_log == 204 { "C" } else { "A" }
    } else {
      expect aligned == 409 and report.json_at("aligned_at") == "null"
    }
  })
}

test "an upload that's still arriving when its pass is aligned is refused" {
  with_server(() => {
    olga = hire("olga", "operator")
    pass = upload(olga, "A B", "[A]")
    [late, aligned] = tasks.map_index(2, i => {
      if i == 0 {
        return put_image(olga.with_slow_body(4s), pass, 2, "late[B]")
      }

      _ = tasks.sleep(2s)
      align(olga, pass, 1)
    }) else panic("there are two calls")

    expect aligned.status() == 200 and refusal(late) == "409 pass_aligned"
    expect olga.get("{pass}/images/2").status() == 404
  })
}

test "whatever fails, an acknowledged image is kept, and a retry saves nothing twice" {
  with_server(() => {
    olga = hire("olga", "operator")
    pass = upload(olga, "A B", "[A]")
    (uploaded, aligned) = simulate(() => (put_image(olga, pass, 2, "two[]"), align(olga, pass, 2)))
    if uploaded.end is :status(201) { expect olga.get("{pass}/images/2").bytes() == png("two") }
    if aligned.end is :status(200) { expect olga.get(pass).body == aligned.body }

    // The pass is aligned whole or not at all.
    is_aligned = olga.get(pass).json_at("aligned_at") != "null"
    expect olga.get("/envelopes/B/image").status() == if is_aligned { 200 } else { 404 }

    if not is_aligned {
      expect put_image(olga, pass, 2, "two[]").status() is 200 | 201
    }

    expect align(olga, pass, 2).status() == 200
    expect olga.get("/envelopes/B/image").bytes() == png("two")
    expect olga.get("/envelopes/B").int_at("revision") == 1
    expect olga.get("/trays/T1").int_at("envelopes_logged") == 2
  })
}

// ## A clerk's image

test "a clerk fetches an image by its envelope's number" {
  with_server(() => {
    (olga, cleo) = (hire("olga", "operator"), hire("cleo", "clerk"))
    _ = scan(olga, "A B C D E", "[A] [] [C] []")
    expect cleo.get("/envelopes/B/image").bytes() == png("/trays/T1/passes/1/images/2")
    expect cleo.get("/envelopes/B").text_at("images.0.linked_by") == "order"
    expect refusal(cleo.get("/envelopes/D/image")) == "404 no_image"
    expect cleo.get("/envelopes/D").json_at("images") == "[]"
    expect cleo.get("/envelopes/X").status() == 404
    expect refusal(cleo.get("/envelopes/X/image")) == "404 not_found"
    expect anonymous().get("/envelopes/B/image").status() == 401
  })
}

test "a rescan adds to an envelope's images, and a barcode outranks a guess" {
  with_server(() => {
    olga = hire("olga", "operator")
    _ = scan(olga, "A B C", "[A] [] [C]")
    _ = scan(olga, "C B A", "[C] [B] []")
    _ = scan(olga, "C", "[C]", "T2")
    expect olga.get("/envelopes/A/image").bytes() == png("/trays/T1/passes/1/images/1")
    expect olga.get("/envelopes/B/image").bytes() == png("/trays/T1/passes/2/images/2")
    expect olga.get("/envelopes/C").int_at("images.size") == 3
    expect olga.get("/envelopes/C").json_at("trays") == `["T1","T2"]`
  })
}

test "a JPEG, a GIF and a WebP come back as they were sent" {
  jpeg_start: List<u8> = [0xff, 0xd8, 0xff, 0xe0]
  webp_size: List<u8> = [23, 0, 0, 0]
  sent: List<(EnvelopeNumber, Text, List<u8>)> = [
    ("A", "image/jpeg", concat([jpeg_start, "made-up picture"])),
    ("B", "image/gif", concat(["GIF89a", "made-up picture"])),
    ("C", "image/webp", concat(["RIFF", webp_size, "WEBPVP8 ", "made-up picture"])),
  ]

  with_server(() => {
    ada = log_in("ada")
    pass = upload(ada, "A B C", "")
    for i, (envelope, _, file) in sent {
      expect put_file(ada, pass, i + 1, [envelope], file).status() == 201
    }

    expect align(ada, pass, 3).status() == 200
    for (envelope, media_type, file) in sent {
      fetched = ada.get("/envelopes/{envelope}/image")
      expect fetched.bytes() == file and fetched.header("content-type") == media_type
    }
  })
}
