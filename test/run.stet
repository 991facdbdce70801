// Runs the built server at its largest sizes, on real sockets and files. Each check gets a server
// with no data, and sends the passes that it needs.
import exec
import json { Json }
import settings
import tasks
import unix
import web

const pass_size = 2_000
const max_passes = 100
const max_image_bytes = 10 << 20

data Session is Json { token: Text }
data Opened is Json { pass: Int }
data Image is Json { envelope: Text? }
data Stretch is Json { problems: List<Text>, envelopes: List<Text> }
data Report is Json { images: List<Image>, stretches: List<Stretch> }

data Tray is Json {
  envelopes_logged: Int,
  envelopes_without_image: List<Text>,
  passes: List<Opened>,
}

data Doubts is Json { stretches: List<Stretch>, withheld: List<Text> }
data Listed is Json { status: Text }
data TrayList is Json { trays: List<Listed> }

fn main() {
  run("skip", a_skipped_picture_holds_up_only_its_stretch)
  run("doubles", double_feeds_are_never_linked)
  run("kill", a_kill_loses_no_pass_or_image)
  run("backward", a_backward_pass_withholds_every_guess)
  run("old-files", old_files_clear_no_double_feed)
  run("many-trays", many_trays_are_listed_quickly)
  run("sign-off", the_largest_tray_is_signed_off)
}

// ## The checks

fn a_skipped_picture_holds_up_only_its_stretch(edit server: Server) {
  report = scan(server.api, pass_with_skip())
  if report.stretches != [Stretch { problems: ["skipped_picture"], envelopes: in_doubt }] {
    panic("the skipped picture wasn't found")
  }

  for at, image in report.images {
    truth = envelope(pictured[at])
    if image.envelope != (if in_doubt.has(truth) { none } else { some(truth) }) {
      panic("a link is wrong")
    }
  }
}

fn double_feeds_are_never_linked(edit server: Server) {
  report = scan(server.api, pass_of_double_feeds())
  if report.images.any(image => image.envelope is not none) { panic("a double feed was linked") }
}

fn a_kill_loses_no_pass_or_image(edit server: Server) {
  _ = scan(server.api, pass_with_skip())
  _ = scan(server.api, pass_of_double_feeds())
  mistake = upload(server.api, faultless_pass())
  _ = server.api.request("/trays/T1/passes/{mistake}", web.Request { method: "DELETE" })

  server.kill_and_restart()
  api = server.api
  passes: List<Opened> = [Opened { pass: 1 }, Opened { pass: 2 }]
  if api.get_json<Tray>("/trays/T1")
      != (Tray { envelopes_logged: pass_size, envelopes_without_image: in_doubt, passes }) {
    panic("the tray has changed")
  }

  if api.get("/envelopes/{envelope(1)}/image").body != png("1 1", max_image_bytes) {
    panic("the largest image is lost")
  }

  if api.get("/trays/T1/passes/{mistake}/images/2").body != png("{mistake} 1", max_image_bytes) {
    panic("a deleted pass's image is lost")
  }
}

fn a_backward_pass_withholds_every_guess(edit server: Server) {
  _ = scan(server.api, pass_with_skip())
  _ = scan(server.api, pass_of_double_feeds())
  server.kill_and_restart()
  _ = scan(server.api, backward_pass())
  guessed = pictured.filter(i => i % 10 != 0).map(envelope).filter(it => not in_doubt.has(it))
  if server.api.get_json<Doubts>("/trays/T1").withheld != guessed {
    panic("the wrong images are withheld")
  }
}

// The old files do clear the stretches of the skip and of the backward pass, which hide nothing.
fn old_files_clear_no_double_feed(edit server: Server) {
  _ = scan(server.api, pass_with_skip())
  doubled = scan(server.api, pass_of_double_feeds())
  server.kill_and_restart()
  _ = scan(server.api, backward_pass())
  _ = scan(server.api, Pass { ..faultless_pass(), files_of: 2 })
  if server.api.get_json<Doubts>("/trays/T1").stretches != doubled.stretches {
    panic("old files cleared a double feed")
  }
}

// No tray has the status that's asked for, so the server looks at them all.
fn many_trays_are_listed_quickly(edit server: Server) {
  api = server.api
  _ = tasks.map_index(250, max_tasks: 8, i => {
    scan(api, Pass { tray: "many-{i}", first: i * 400, log_size: 400 })
  })

  started = Clock.monotonic()
  listed = api.get_json<TrayList>("/trays?status=ready")
  elapsed = Clock.monotonic() - started
  Console.print("  searched 250 trays of 400 in {elapsed}")
  if not listed.trays.is_empty() { panic("a tray with no images is ready") }
  if elapsed > 1s { panic("the list is slow") }
}

// The tray has as many envelopes as it can, and all of them are set aside.
fn the_largest_tray_is_signed_off(edit server: Server) {
  api = server.api
  _ = tasks.map_index(max_passes, max_tasks: 8, i => scan(api, Pass { first: i * pass_size }))
  body = json.object()
    .put("revision", max_passes)
    .put("hand_count", 0)
    .put("set_aside", List.filled_by(max_passes * pass_size, envelope))
    .put("note", "Handled by hand.")
  started = Clock.monotonic()
  request = web.Request { method: "POST", body: :json(body.finish()), max_body: 64 << 20 }
  page = json.decode<Listed>(api.request("/trays/T1/sign-offs", request).body)
  Console.print("  signed off the largest tray in {Clock.monotonic() - started}")
  if page.status != "signed_off" { panic("the largest tray isn't signed off") }
}

// ## Passes

// Its log has `log_size` envelopes, from the one at `first`. `read[i]` has the barcodes on image i.
// Its files are new, or are those of the pass numbered `files_of`.
data Pass {
  tray: Text = "T1",
  first: Int = 0,
  log_size: Int = pass_size,
  read: List<List<Text>> = [],
  files_of: Int? = none,
}

// In `pass_with_skip` the camera skips envelope 1,005, and every tenth barcode is readable.
const pictured: List<Int> = List.filled_by(pass_size, i => i).filter(i => i != 1_005)
const in_doubt: List<Text> = List.filled_by(9, i => envelope(1_001 + i))

fn pass_with_skip() -> Pass {
  Pass { read: pictured.map(i => if i % 10 == 0 { [envelope(i)] } else { [] }) }
}

// This is the slowest pass to align, since each image has as many barcodes as allowed.
fn pass_of_double_feeds() -> Pass {
  Pass { read: List.filled_by(pass_size, i => List.filled_by(8, k => envelope(i + k))) }
}

fn faultless_pass() -> Pass { Pass { read: List.filled_by(pass_size, i => [envelope(i)]) } }

// Every envelope is out of order.
fn backward_pass() -> Pass { Pass { read: faultless_pass().read.reversed() } }

// These are as long as allowed and differ only at the end, which is the slowest to compare.
fn envelope(index: Int) -> Text { index.zero_pad(64) }

fn png(label: Str, size: Int) -> List<u8> {
  signature: List<u8> = [0x89, 'P', 'N', 'G', 0x0d, 0x0a, 0x1a, 0x0a]
  concat([signature, label.pad_end(size - signature.size)])
}

// Returns the pass's number. Its second image is as large as allowed.
fn upload(api: web.Client, pass: Pass) -> Int {
  number = api.post_json<Opened>("/trays/{pass.tray}/passes", "\{}").pass
  entries = List.filled_by(pass.log_size, i => envelope(pass.first + i))
  log = web.Request { method: "PUT", body: :json(json.object().put("envelopes", entries).finish()) }
  _ = api.request("/trays/{pass.tray}/passes/{number}/log", log)
  _ = tasks.map_index(pass.read.size, max_tasks: 8, i => {
    var path: Url = "/trays/{pass.tray}/passes/{number}/images/{i + 1}"
    for barcode in pass.read[i] { path = path.add_query_param("barcode", barcode) }
    file = png("{pass.files_of else number} {i}", if i == 1 { max_image_bytes } else { 100 })
    _ = api.request(path, web.Request { method: "PUT", body: :bytes("image/png", file) })
  })

  number
}

// Uploads and aligns a pass.
fn scan(api: web.Client, pass: Pass) -> Report {
  number = upload(api, pass)
  started = Clock.monotonic()
  expected = json.object().put("image_count", pass.read.size).finish()
  report = api.post_json<Report>("/trays/{pass.tray}/passes/{number}/align", expected)
  if not pass.read.is_empty() {
    Console.print("  aligned pass {number} in {Clock.monotonic() - started}")
  }

  report
}

// ## The server

// `api` is signed in as the admin.
type Server { folder: Text, process: exec.Child, api: web.Client }

// Runs a check on a server whose data is in this new folder, and sees that it then stops cleanly.
fn run<E>(folder: Str, scene: fn(edit Server) fails E) {
  Console.print(folder)
  url = settings.url("URL") else panic("URL isn't set")
  process = start(folder)
  var api = web.Client { site: web.site(url) }
  token = api.post_json<Session>("/login", `{"name":"ada","password":"a long password"}`).token
  api.auth = web.bearer_from_secret(copy token, url)
  var server = Server { folder, process, api }
  scene(edit server)

  // On Windows, :term is a kill.
  stopped = exec.stop(server.process, :term, 10s)
  if stopped is not :exited(0) and Process.system() is not :windows {
    panic("the server didn't stop cleanly")
  }
}

fn Server.kill_and_restart(edit self) {
  _ = exec.stop(@process, :kill, 0s)
  @process = start(@folder)
}

// Starts the server, and waits until it says that it's ready.
fn start(folder: Str) -> exec.Child {
  program = settings.program("PROGRAM") else panic("PROGRAM isn't set")
  options = exec.Start {
    output: :pipe,
    error: :inherit,
    overrides: exec.any_environment(),
    env: [
      exec.Variable { name: "ADMIN_NAME", value: "ada" },
      exec.Variable { name: "ADMIN_PASSWORD", value: "a long password" },
      exec.Variable { name: "DATA", value: folder },
    ],
  }

  :started(server) = exec.start(program, options) else panic("the server didn't start")
  if Exec.stream(server, :output)?.next() is none { panic("the server didn't start") }
  server
}
