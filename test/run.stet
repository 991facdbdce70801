// Runs the built server at its largest sizes, on real sockets and files, and kills it partway.
import exec
import json { Json }
import settings
import tasks
import unix
import web

const pass_size = 2_000
const max_image_bytes = 10 << 20

data Session is Json { token: Text }
data Opened is Json { pass: Int }
data Image is Json { envelope: Text? }
data Stretch is Json { problems: List<Text>, envelopes: List<Text> }
data Report is Json { images: List<Image>, stretches: List<Stretch> }
data Tray is Json { envelopes_logged: Int, envelopes_without_image: List<Text> }

// Starts the server, and waits until it says that it's ready.
fn start() -> exec.Child {
  program = settings.program("PROGRAM") else panic("PROGRAM isn't set")
  options = exec.Start {
    output: :pipe,
    error: :inherit,
    overrides: exec.any_environment(),
    env: [
      exec.Variable { name: "ADMIN_NAME", value: "ada" },
      exec.Variable { name: "ADMIN_PASSWORD", value: "a long password" },
    ],
  }

  :started(server) = exec.start(program, options) else panic("the server didn't start")
  if Exec.stream(server, :output)?.next() is none { panic("the server didn't start") }
  server
}

// These are as long as allowed and differ only at the end, which is the slowest to compare.
fn envelope(index: Int) -> Text { index.zero_pad(64) }

fn png(label: Str, size: Int) -> List<u8> {
  signature: List<u8> = [0x89, 'P', 'N', 'G', 0x0d, 0x0a, 0x1a, 0x0a]
  concat([signature, label.pad_end(size - signature.size)])
}

fn put_image(api: web.Client, pass: Int, position: Int, barcodes: [Text], file: [u8]) {
  var path: Url = "/trays/T1/passes/{pass}/images/{position}"
  for barcode in barcodes { path = path.add_query_param("barcode", barcode) }
  request = web.Request { method: "PUT", body: :bytes("image/png", file) }
  _ = api.request(path, request)
}

// Uploads and aligns a pass with a full log. `read[i]` has the barcodes on image i, and the second
// image is as large as allowed.
fn scan(api: web.Client, read: [List<Text>]) -> Report {
  pass = api.post_json<Opened>("/trays/T1/passes", "\{}").pass
  log = json.object().put("envelopes", List.filled_by(pass_size, envelope)).finish()
  _ = api.request("/trays/T1/passes/{pass}/log", web.Request { method: "PUT", body: :json(log) })
  _ = tasks.map_index(read.size, max_tasks: 8, i => {
    put_image(
      api,
      pass,
      i + 1,
      read[i],
      png("{pass} {i}", if i == 1 { max_image_bytes } else { 100 }),
    )
  })

  started = Clock.monotonic()
  expected = json.object().put("image_count", read.size).finish()
  report = api.post_json<Report>("/trays/T1/passes/{pass}/align", expected)
  Console.print("aligned pass {pass} in {Clock.monotonic() - started}")
  report
}

fn main() {
  url = settings.url("URL") else panic("URL isn't set")
  var api = web.Client { site: web.site(url) }, server = start()
  token = api.post_json<Session>("/login", `{"name":"ada","password":"a long password"}`).token
  api.auth = web.bearer_from_secret(copy token, url)

  // Every tenth barcode is readable, and the camera skips envelope 1,005.
  pictured = List.filled_by(pass_size, i => i).filter(i => i != 1_005)
  first = scan(api, pictured.map(i => if i % 10 == 0 { [envelope(i)] } else { [] }))
  in_doubt = List.filled_by(9, i => envelope(1_001 + i))
  if first.stretches != [Stretch { problems: ["skipped_picture"], envelopes: in_doubt }] {
    panic("the skipped picture wasn't found")
  }

  for at, image in first.images {
    truth = envelope(pictured[at])
    if image.envelope != (if in_doubt.has(truth) { none } else { some(truth) }) {
      panic("a link is wrong")
    }
  }

  // This is the slowest pass to align, since each image has as many barcodes as allowed.
  second = scan(api, List.filled_by(pass_size, i => List.filled_by(8, k => envelope(i + k))))
  if second.images.any(image => image.envelope is not none) { panic("a double feed was linked") }

  _ = exec.stop(server, :kill, 0s)
  server = start()
  if api.get_json<Tray>("/trays/T1")
      != (Tray { envelopes_logged: pass_size, envelopes_without_image: in_doubt }) {
    panic("the tray has changed")
  }

  if api.get("/envelopes/{envelope(1)}/image").body != png("1 1", max_image_bytes) {
    panic("the largest image is lost")
  }

  // On Windows, :term is a kill.
  stopped = exec.stop(server, :term, 10s)
  if stopped is not :exited(0) and Process.system() is not :windows {
    panic("the server didn't stop cleanly")
  }
}
