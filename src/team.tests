// Helpers for the tests that run the real server, on a simulated network, disk and clock.
//
// A pass is written as a log, like "A B C", and its images, like "f[A] [] [B+C]". Each image has
// its barcodes in brackets. With a name before them, its file is the `png` of that name, so that a
// test can send it again. Without one, its file is new: the `png` of the image's own path.
import json
import server/scenarios { Reply, TestClient, anonymous, as_user, checkpoint, start }
import ./names { EnvelopeNumber }
import ./shorthand
import ./state { ImageId }

pub const admin_settings: List<Text> = ["ADMIN_NAME=ada", "ADMIN_PASSWORD=ada password"]

pub fn log_in(name: Str) -> TestClient {
  as_user(name)
    .with_login(anonymous().post("/login", "name={name}&password={name}+password", :form))
}

// Has the admin add a member, and logs them in.
pub fn hire(name: Str, role: Str) -> TestClient {
  body = json.object().put("name", name).put("password", "{name} password").put("role", role)
  expect log_in("ada").post("/members", body.finish()).status() == 201
  log_in(name)
}

// The path by which a member is removed.
pub fn member_path(name: Str) -> Text {
  "/members/{anonymous().post("/login", "name={name}&password={name}+password", :form).text_at("id")}"
}

pub fn restart_with_admin(name: Str) {
  start(["ADMIN_NAME={name}", "ADMIN_PASSWORD={name} password"])
}

// Restarts the server, and returns whether it warned about ADMIN_NAME.
pub fn warns_of_admin(name: Str) -> Bool {
  since = checkpoint()
  restart_with_admin(name)
  since.was_logged("no working admin has the admin's name")
}

// The members, like "ada(admin) cy(clerk)".
pub fn members_of(admin: TestClient) -> Text {
  listed = admin.get("/members")
  List
    .filled_by(listed.int_at("members.size"), i => {
      "{listed.text_at("members.{i}.name")}({listed.text_at("members.{i}.role")})"
    })
    .join(" ")
}

// A file that passes for a PNG, and is different for each `label`.
pub fn png(label: Str) -> List<u8> {
  signature: List<u8> = [0x89, 'P', 'N', 'G', 0x0d, 0x0a, 0x1a, 0x0a]
  concat([signature, "made-up picture {label}"])
}

pub fn put_log(operator: TestClient, pass: Str, log: Str) -> Reply {
  operator.put("{pass}/log", json.object().put("envelopes", shorthand.log_of(log)).finish())
}

// The file that's sent for an image like "f[A]" or "[]" at this path.
pub fn file_of(image: Str, path: Str) -> List<u8> {
  name = image.cut('[').0
  png(if name.is_empty() { path } else { name })
}

pub fn put_image(operator: TestClient, pass: Str, position: Int, image: Str) -> Reply {
  read = image.cut('[').1 else panic("an image has its barcodes in brackets")
  barcodes = shorthand.log_of(read.trim_suffix("]").replace("+", " "))
  put_file(operator, pass, position, barcodes, file_of(image, "{pass}/images/{position}"))
}

pub fn put_file(
  operator: TestClient,
  pass: Str,
  position: Int,
  barcodes: [EnvelopeNumber],
  file: [u8],
) -> Reply {
  query = barcodes.map(barcode => "barcode={barcode}").join("&")
  operator.call_with_bytes("PUT", "{pass}/images/{position}?{query}", file)
}

// Returns the new pass's path.
pub fn open_pass(operator: TestClient, tray: Str) -> Text {
  "/trays/{tray}/passes/{operator.post("/trays/{tray}/passes", "").int_at("pass")}"
}

// Uploads a pass, leaves it open, and returns its path.
pub fn upload(operator: TestClient, log: Str, images: Str, tray: Str = "T1") -> Text {
  pass = open_pass(operator, tray)
  expect put_log(operator, pass, log).status() == 204
  for i, image in images.words().list() {
    expect put_image(operator, pass, i + 1, image).status() == 201
  }

  pass
}

pub fn align(operator: TestClient, pass: Str, image_count: Int) -> Reply {
  operator.post("{pass}/align", json.object().put("image_count", image_count).finish())
}

// Uploads and aligns a pass, and returns its report.
pub fn scan(operator: TestClient, log: Str, images: Str, tray: Str = "T1") -> Reply {
  report = align(operator, upload(operator, log, images, tray), images.words().count())
  expect report.status() == 200
  report
}

// The envelopes that have a conflict.
pub fn in_conflict(clerk: TestClient) -> List<Text> { conflicts_of(clerk.get("/conflicts")) }

// The envelopes on one page of conflicts.
pub fn conflicts_of(listed: Reply) -> List<Text> {
  List.filled_by(listed.int_at("conflicts.size"), i => listed.text_at("conflicts.{i}.envelope"))
}

// The pass and the position of each image that the envelope's conflict lists.
pub fn disputed(clerk: TestClient, envelope: Str) -> List<(Int, Int)> {
  shown = clerk.get("/envelopes/{envelope}")
  List.filled_by(shown.int_at("conflict.disputed.size"), i => {
    id = "conflict.disputed.{i}.id"
    (shown.int_at("{id}.pass"), shown.int_at("{id}.position"))
  })
}

// `keep` has the pass and the position of each image, in tray T1.
pub fn decide_at(
  supervisor: TestClient,
  envelope: Str,
  revision: Int,
  keep: [(Int, Int)],
  note: Str = "",
) -> Reply {
  ids = keep.map(((pass, position)) => ImageId { tray: "T1", pass, position })
  var body = json.object().put("revision", revision).put("keep", ids)
  if not note.is_empty() { body = body.put("note", note) }
  supervisor.post("/envelopes/{envelope}/decisions", body.finish())
}

pub fn decide(supervisor: TestClient, envelope: Str, keep: [(Int, Int)], note: Str = "") -> Reply {
  revision = supervisor.get("/envelopes/{envelope}").int_at("revision")
  decide_at(supervisor, envelope, revision, keep, note)
}

// The numbers of the passes on a tray's page.
pub fn passes_of(page: Reply) -> List<Int> {
  List.filled_by(page.int_at("passes.size"), i => page.int_at("passes.{i}.pass"))
}

// The pass and the problems of each stretch on a tray's page, like "1:double_feed 2:out_of_order".
pub fn stretches_of(page: Reply) -> Text {
  List
    .filled_by(page.int_at("stretches.size"), i => {
      problems = json.decode<List<Text>>(page.json_at("stretches.{i}.problems"))
      "{page.int_at("stretches.{i}.pass")}:{problems.join("+")}"
    })
    .join(" ")
}

// The pull list on a tray's page, like "B(2) H(null)".
pub fn pull_of(page: Reply) -> Text {
  List
    .filled_by(page.int_at("pull.size"), i => {
      "{page.text_at("pull.{i}.envelope")}({page.json_at("pull.{i}.place")})"
    })
    .join(" ")
}

pub fn sign_off_at(
  supervisor: TestClient,
  tray: Str,
  revision: Int,
  hand_count: Int,
  set_aside: Str = "",
  note: Str = "",
) -> Reply {
  var body = json.object().put("revision", revision).put("hand_count", hand_count)
  if not set_aside.is_empty() { body = body.put("set_aside", shorthand.log_of(set_aside)) }
  if not note.is_empty() { body = body.put("note", note) }
  supervisor.post("/trays/{tray}/sign-offs", body.finish())
}

// Signs off T1 at its current revision. `set_aside` is like "A B".
pub fn sign_off(
  supervisor: TestClient,
  hand_count: Int,
  set_aside: Str = "",
  note: Str = "",
) -> Reply {
  revision = supervisor.get("/trays/T1").int_at("revision")
  sign_off_at(supervisor, "T1", revision, hand_count, set_aside, note)
}

// A tray's status and revision, like "ready at 2".
pub fn status_of(page: Reply) -> Text { "{page.text_at("status")} at {page.int_at("revision")}" }

// The status and the error of a refusal, like "409 stale_revision".
pub fn refusal(reply: Reply) -> Text { "{reply.status()} {reply.text_at("error")}" }
