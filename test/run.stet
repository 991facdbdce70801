// Runs the built server at its largest sizes, on real sockets and files, and kills it partway.
import exec
import json { Json }
import settings
import tasks
import unix
import web

const pass_size = 2_000
const max_passes = 100
const max_image_bytes = 10 << 20

data Session is Json { token: Text }
data Opened is Json { pass: Int }
data Image is Json { envelope: Text? }
data Stretch is Json { problems: List<Text>, envelopes: List<Text> }
data Report is Json { images: List<Image>, stretches: List<Stretch> }

data Tray is Json {
  envelopes_logged: Int,
  envelopes_without_image: List<Text>,
  passes: List<Opened>,
}

data Doubts is Json { stretches: List<Stretch>, withheld: List<Text> }
data Listed is Json { status: Text }
data TrayList is Json { trays: List<Listed> }

// Starts the server, and waits until it says that it's ready.
fn start() -> exec.Child {
  program = settings.program("PROGRAM") else panic("PROGRAM isn't set")
  options = exec.Start {
    output: :pipe,
    error: :inherit,
    overrides: exec.any_environment(),
    env: [
      exec.Variable { name: "ADMIN_NAME", value: "ada" },
      exec.Variable { name: "ADMIN_PASSWORD", value: "a long password" },
    ],
  }

  :started(server) = exec.start(program, options) else panic("the server didn't start")
  if Exec.stream(server, :output)?.next() is none { panic("the server didn't start") }
  server
}

// These are as long as allowed and differ only at the end, which is the slowest to compare.
fn envelope(index: Int) -> Text { index.zero_pad(64) }

fn png(label: Str, size: Int) -> List<u8> {
  signature: List<u8> = [0x89, 'P', 'N', 'G', 0x0d, 0x0a, 0x1a, 0x0a]
  concat([signature, label.pad_end(size - signature.size)])
}

fn put_image(api: web.Client, pass: Int, position: Int, barcodes: [Text], file: [u8]) {
  var path: Url = "/trays/T1/passes/{pass}/images/{position}"
  for barcode in barcodes { path = path.add_query_param("barcode", barcode) }
  request = web.Request { method: "PUT", body: :bytes("image/png", file) }
  _ = api.request(path, request)
}

// Uploads a pass with a full log, and returns its number. `read[i]` has the barcodes on image i,
// and the second image is as large as allowed. Its files are new, or are those of pass `files_of`.
fn upload(api: web.Client, read: [List<Text>], files_of: Int? = none) -> Int {
  pass = api.post_json<Opened>("/trays/T1/passes", "\{}").pass
  log = json.object().put("envelopes", List.filled_by(pass_size, envelope)).finish()
  _ = api.request("/trays/T1/passes/{pass}/log", web.Request { method: "PUT", body: :json(log) })
  _ = tasks.map_index(read.size, max_tasks: 8, i => {
    put_image(
      api,
      pass,
      i + 1,
      read[i],
      png("{files_of else pass} {i}", if i == 1 { max_image_bytes } else { 100 }),
    )
  })

  pass
}

fn scan(api: web.Client, read: [List<Text>], files_of: Int? = none) -> Report {
  pass = upload(api, read, files_of)
  started = Clock.monotonic()
  expected = json.object().put("image_count", read.size).finish()
  report = api.post_json<Report>("/trays/T1/passes/{pass}/align", expected)
  Console.print("aligned pass {pass} in {Clock.monotonic() - started}")
  report
}

// Aligns a pass that has no images, whose log has `size` envelopes from the one at `first`.
fn scan_log(api: web.Client, tray: Str, first: Int, size: Int) {
  pass = api.post_json<Opened>("/trays/{tray}/passes", "\{}").pass
  log = json.object().put("envelopes", List.filled_by(size, i => envelope(first + i))).finish()
  _ = api.request("/trays/{tray}/passes/{pass}/log", web.Request {
    method: "PUT",
    body: :json(log),
  })

  _ = api.post_json<Report>("/trays/{tray}/passes/{pass}/align", `{"image_count":0}`)
}

// No tray has the status that's asked for, so the server looks at them all. Their envelopes aren't
// T1's, which have images.
fn list_many_trays(api: web.Client) {
  _ = tasks.map_index(250, max_tasks: 8, i => scan_log(api, "many-{i}", pass_size + i * 400, 400))
  started = Clock.monotonic()
  listed = api.get_json<TrayList>("/trays?status=ready")
  elapsed = Clock.monotonic() - started
  Console.print("searched 250 trays of 400 in {elapsed}")
  if not listed.trays.is_empty() { panic("a tray with no images is ready") }
  if elapsed > 1s { panic("the list is slow") }
}

// The tray has as many envelopes as it can, and all of them are set aside.
fn sign_off_largest_tray(api: web.Client) {
  _ = tasks.map_index(max_passes, max_tasks: 8, i => scan_log(api, "T2", i * pass_size, pass_size))
  body = json.object()
    .put("revision", max_passes)
    .put("hand_count", 0)
    .put("set_aside", List.filled_by(max_passes * pass_size, envelope))
    .put("note", "Handled by hand.")
  started = Clock.monotonic()
  request = web.Request { method: "POST", body: :json(body.finish()), max_body: 64 << 20 }
  page = json.decode<Listed>(api.request("/trays/T2/sign-offs", request).body)
  Console.print("signed off the largest tray in {Clock.monotonic() - started}")
  if page.status != "signed_off" { panic("the largest tray isn't signed off") }
}

fn main() {
  url = settings.url("URL") else panic("URL isn't set")
  var api = web.Client { site: web.site(url) }, server = start()
  token = api.post_json<Session>("/login", `{"name":"ada","password":"a long password"}`).token
  api.auth = web.bearer_from_secret(copy token, url)

  // Every tenth barcode is readable, and the camera skips envelope 1,005.
  pictured = List.filled_by(pass_size, i => i).filter(i => i != 1_005)
  first = scan(api, pictured.map(i => if i % 10 == 0 { [envelope(i)] } else { [] }))
  in_doubt = List.filled_by(9, i => envelope(1_001 + i))
  if first.stretches != [Stretch { problems: ["skipped_picture"], envelopes: in_doubt }] {
    panic("the skipped picture wasn't found")
  }

  for at, image in first.images {
    truth = envelope(pictured[at])
    if image.envelope != (if in_doubt.has(truth) { none } else { some(truth) }) {
      panic("a link is wrong")
    }
  }

  // This is the slowest pass to align, since each image has as many barcodes as allowed.
  second = scan(api, List.filled_by(pass_size, i => List.filled_by(8, k => envelope(i + k))))
  if second.images.any(image => image.envelope is not none) { panic("a double feed was linked") }

  mistake = upload(api, List.filled_by(pass_size, i => [envelope(i)]))
  _ = api.request("/trays/T1/passes/{mistake}", web.Request { method: "DELETE" })

  _ = exec.stop(server, :kill, 0s)
  server = start()
  passes: List<Opened> = [Opened { pass: 1 }, Opened { pass: 2 }]
  if api.get_json<Tray>("/trays/T1")
      != (Tray { envelopes_logged: pass_size, envelopes_without_image: in_doubt, passes }) {
    panic("the tray has changed")
  }

  if api.get("/envelopes/{envelope(1)}/image").body != png("1 1", max_image_bytes) {
    panic("the largest image is lost")
  }

  if api.get("/trays/T1/passes/{mistake}/images/2").body != png("{mistake} 1", max_image_bytes) {
    panic("a deleted pass's image is lost")
  }

  // Fed backward, every envelope is out of order.
  _ = scan(api, List.filled_by(pass_size, i => [envelope(pass_size - 1 - i)]))
  guessed = pictured.filter(i => i % 10 != 0).map(envelope).filter(it => not in_doubt.has(it))
  if api.get_json<Doubts>("/trays/T1").withheld != guessed {
    panic("the wrong images are withheld")
  }

  _ = scan(api, List.filled_by(pass_size, i => [envelope(i)]), files_of: 2)
  if api.get_json<Doubts>("/trays/T1").stretches != second.stretches {
    panic("old files cleared a double feed")
  }

  list_many_trays(api)
  sign_off_largest_tray(api)

  // On Windows, :term is a kill.
  stopped = exec.stop(server, :term, 10s)
  if stopped is not :exited(0) and Process.system() is not :windows {
    panic("the server didn't stop cleanly")
  }
}
