// Plays a random history on the server and on the model, and compares them after each step.
import json
import random
import server/scenarios { TestClient, kill, start }
import ./model {
  EnvelopeReply, Listed, ListReply, Model, PassReply, Picture, Scan, Signed, TrayReply,
}
import ./shorthand
import ./state { ImageId }
import ./team

// These are few, so that passes overlap. X is never logged.
const trays: List<Text> = ["T1", "T10"]
const envelopes: List<Text> = ["A", "B", "C", "D", "E", "X"]

// What a supervisor rules on.
data Candidates { linked: List<Picture>, disputed: List<ImageId>? }

type History {
  operator: TestClient,
  supervisor: TestClient,
  clerk: TestClient,
  rng: random.Rng,
  model: Model = Model {},
  waiting: List<(Scan, List<Picture>)> = [],   // uploaded, but not yet aligned
  abandoned: List<Picture> = [],               // of deleted passes
  seen: Map<Text, (Int, Candidates)> = Map(),  // each envelope at the last step, with its revision
  files: Map<Text, List<u8>> = Map(),          // by hash
}

pub fn play(seed: Int, steps: Int) {
  var history = History {
    operator: team.hire("olga", "operator"),
    supervisor: team.hire("sue", "supervisor"),
    clerk: team.hire("cleo", "clerk"),
    rng: random.new(seed),
  }

  for _ in 0..steps {
    match history.rng.below(22) {
      0 => {
        kill()
        start([])
      }
      1 | 2 => history.upload()  // This stays open, so passes are aligned out of order.
      3..=6 => history.decide()
      7 => history.feed_pull_list(history.any_tray())
      8..=11 => history.sign_off(history.any_tray())
      12 | 13 => history.delete()
      14 => history.feed_backward(history.any_tray())
      15 => history.resend_old_files(history.any_tray())
      else => {
        history.upload()
        history.align_any()
      }
    }

    history.compare()
  }

  for tray in trays {
    history.resend_old_files(tray)
    history.feed_pull_list(tray)
  }

  for scan in history.model.scans {
    expect json.decode<PassReply>(history.clerk.get(scan.path()).body) == history.model.pass(scan)
  }

  for picture in history.model.pictures + history.abandoned {
    ImageId { tray, pass, position } = picture.id
    expect history.clerk.get("/trays/{tray}/passes/{pass}/images/{position}").bytes()
      == history.files[picture.sha256]
  }
}

fn Scan.path(self) -> Text { "/trays/{@tray}/passes/{@pass}" }

fn History.any_tray(edit self) -> Text { trays[@rng.below(4) / 3] }

// Returns a log and its images, in shorthand. Most envelopes go through the sorter without a fault.
fn History.run_sorter(edit self) -> (Text, List<Text>) {
  var fed = copy envelopes[..5]
  @rng.shuffle(edit fed)
  fed.truncate(1 + @rng.below(4))
  if @rng.below(10) == 0 { fed.push(fed[0]) }

  var images = List<Text>()
  for envelope in fed {
    match @rng.below(20) {
      0 | 1 => {}
      2 => images.extend([envelope, "?"])
      3 => images.push("{envelope}+X")
      4 => images.push(envelopes[@rng.below(envelopes.size)])
      5..=11 => images.push(envelope)
      else => images.push("?")
    }
  }

  (fed.join(" "), images)
}

fn History.upload(edit self) {
  (log, images) = @run_sorter()
  tray = @any_tray()
  @waiting.push(@send(tray, log, images, :mostly_new))
}

type Files = all_new | mostly_new | all_old | given(List<u8>)

// Uploads a pass.
fn History.send(
  edit self,
  tray: Str,
  log: Str,
  images: [Text],
  files: Files,
) -> (Scan, List<Picture>) {
  pass = @operator.post("/trays/{tray}/passes", "").int_at("pass")
  expect pass == @model.open(tray)
  scan = Scan { tray, pass, log: shorthand.log_of(log) }
  expect team.put_log(@operator, scan.path(), log).status() == 204

  var pictures = List<Picture>()
  for i, image in images {
    file = match files {
      :given(bytes) => bytes
      :all_old => @files[@model.pictures[@rng.below(@model.pictures.size)].sha256]
      :mostly_new if @rng.below(3) == 0 => team.png("{@rng.below(3)}")
      :mostly_new | :all_new => team.png("{scan.path()} {i}")
    }

    barcodes = shorthand.barcodes_of(image)
    sha256 = team.put_file(@operator, scan.path(), i + 1, barcodes, file).text_at("sha256")
    expect @files.get_or_insert(sha256, file) == file
    id = ImageId { tray, pass, position: i + 1 }
    pictures.push(Picture { id, sha256, barcodes })
  }

  (scan, pictures)
}

// The tray's envelopes are all read, but not in the log's order.
fn History.feed_backward(edit self, tray: Text) {
  log = @model.envelopes_of(tray)
  if log.is_empty() { return }
  (scan, pictures) = @send(tray, log.join(" "), log.reversed(), :all_new)
  @align(scan, pictures)
}

fn History.align_any(edit self) {
  (scan, pictures) = @waiting.remove(@rng.below(@waiting.size))
  @align(scan, pictures)
}

fn History.align(edit self, scan: Scan, pictures: [Picture]) {
  report = team.align(@operator, scan.path(), pictures.size)
  expect report.status() == 200
  @model.align(scan, pictures)
  for gap in json.decode<PassReply>(report.body).stretches {
    if not gap.problems.has(:out_of_order) { continue }
    for envelope in gap.envelopes { @expect_no_guess(envelope) }
  }
}

// Whatever the model says, a clerk only gets a file that a barcode or a supervisor has confirmed.
fn History.expect_no_guess(self, envelope: Text) {
  image = @clerk.get("/envelopes/{envelope}/image")
  if image.status() != 200 { return }
  linked = json.decode<EnvelopeReply>(@clerk.get("/envelopes/{envelope}").body).images
  expect linked.any(it => it.linked_by != :order and @files[it.sha256] == image.bytes())
}

// The operator mostly deletes an open pass, but may try one that's aligned, deleted or missing.
fn History.delete(edit self) {
  (tray, pass) = if @waiting.is_empty() or @rng.below(3) == 0 {
    (@any_tray(), 1 + @rng.below(6))
  } else {
    scan = @waiting[@rng.below(@waiting.size)].0
    (scan.tray, scan.pass)
  }

  reply = @operator.delete("/trays/{tray}/passes/{pass}")
  match @model.delete(tray, pass) {
    none => {
      expect reply.status() == 204
      at = @waiting.find_where(((scan, _)) => scan.tray == tray and scan.pass == pass)
        else panic("an open pass is waiting")
      @abandoned.append(@waiting.remove(at).1)
    }
    some(error) => expect reply.text_at("error") == error
  }
}

// The supervisor mostly settles a conflict among its own images, but may keep any for any envelope.
fn History.decide(edit self) {
  choices = if @model.conflicts.is_empty() or @rng.below(4) == 0 {
    envelopes
  } else {
    @model.conflicts.keys()
  }

  envelope = choices[@rng.below(choices.size)]
  disputed = @model.conflicts.get(envelope) else []
  var keep = List<ImageId>()
  for picture in @model.pictures {
    is_candidate = picture.envelope == envelope or disputed.has(picture.id)
    if @rng.below(if is_candidate { 2 } else { 25 }) == 0 { keep.push(picture.id) }
  }

  shown = @supervisor.get("/envelopes/{envelope}")
  revision = if shown.status() == 200 { shown.int_at("revision") } else { 0 }
  ruling = json.object().put("revision", revision).put("keep", keep)
  reply = @supervisor.post("/envelopes/{envelope}/decisions", ruling.finish())
  match @model.decide(envelope, keep) {
    none => {
      expect reply.status() == 201
      match @rng.below(4) {
        0 | 1 => @resend_kept(envelope)
        2 => @guess_again(envelope)
        else => {}
      }
    }
    some(error) => expect reply.text_at("error") == error
  }
}

// Whatever the model says, a pass that only agrees with a supervisor never unsettles an envelope.
fn History.resend_kept(edit self, envelope: Text) {
  for kept in @model.pictures.filter(picture => picture.envelope == envelope) {
    read = if @rng.below(3) == 0 { envelope } else { "?" }
    tray = @any_tray()
    (scan, pictures) = @send(tray, envelope, [read], :given(@files[kept.sha256]))
    @align(scan, pictures)
    expect @clerk.get("/envelopes/{envelope}").json_at("conflict") == "null"
  }
}

// Whatever the model says, clerks don't get a new guess for an envelope that has had a decision.
fn History.guess_again(edit self, envelope: Text) {
  tray = @any_tray()
  (scan, pictures) = @send(tray, envelope, ["?"], :all_new)
  @align(scan, pictures)
  expect @clerk.get("/envelopes/{envelope}/image").bytes() != @files[pictures[0].sha256]
}

// Whatever the model says, files that were aligned before never rule out a hidden envelope.
fn History.resend_old_files(edit self, tray: Text) {
  reply = @clerk.get("/trays/{tray}")
  if reply.status() == 404 or @model.pictures.is_empty() { return }
  earlier = json.decode<TrayReply>(reply.body)
  if not earlier.stretches.any(gap => gap.may_hide()) { return }

  pull = earlier.pull.map(it => it.envelope)
  read: List<Text> = pull.map(envelope => if @rng.below(3) == 0 { "?" } else { envelope })
  (scan, pictures) = @send(tray, pull.join(" "), read, :all_old)
  @align(scan, pictures)
  page = json.decode<TrayReply>(@clerk.get("/trays/{tray}").body)
  expect page.status == "needs_pass" and page.stretches.any(gap => gap.may_hide())
}

// Whatever the model says, one faultless pass of the pull list leaves none of it to do again.
fn History.feed_pull_list(edit self, tray: Text) {
  reply = @clerk.get("/trays/{tray}")
  if reply.status() == 404 { return }
  pull = json.decode<TrayReply>(reply.body).pull.map(it => it.envelope)
  if not pull.is_empty() {
    (scan, pictures) = @send(tray, pull.join(" "), pull, :all_new)
    @align(scan, pictures)
  }

  page = json.decode<TrayReply>(@clerk.get("/trays/{tray}").body)
  expect page.stretches == [] and page.envelopes_without_image.all(it => not pull.has(it))
}

// The supervisor mostly sets aside what clerks can't fetch, and mostly counts right.
fn History.sign_off(edit self, tray: Text) {
  shown = @supervisor.get("/trays/{tray}")
  if shown.status() == 404 { return }

  var set_aside = List<Text>(), hand_count = 0
  for envelope in @model.envelopes_of(tray) {
    is_stuck = @model.fetch(envelope) is :refused(_)
    if is_stuck != (@rng.below(8) == 0) { set_aside.push(envelope) } else { hand_count += 1 }
  }

  var revision = shown.int_at("revision"), note = "Torn."
  match @rng.below(16) {
    0 => revision -= 1
    1 => hand_count += 1
    2 => note = ""
    3 | 4 => set_aside.push(envelopes[@rng.below(envelopes.size)])
    else => {}
  }

  @rng.shuffle(edit set_aside)
  reply = team.sign_off_at(@supervisor, tray, revision, hand_count, set_aside.join(" "), note)
  match @model.sign_off(tray, revision, Signed {
    member_name: "sue",
    hand_count,
    set_aside,
    note,
  }) {
    none => expect reply.status() == 201 and reply.body == @clerk.get("/trays/{tray}").body
    some(error) => expect reply.text_at("error") == error
  }
}

fn History.compare_trays(self) {
  var known = List<Listed>()
  for tray in trays {
    reply = @clerk.get("/trays/{tray}")
    if not @model.passes_of(tray).is_empty() {
      page = @model.tray(tray)
      expect json.decode<TrayReply>(reply.body) == page
      known.push(Listed { tray, envelopes_logged: page.envelopes_logged, status: page.status })
    } else {
      expect reply.status() == 404
    }
  }

  expect json.decode<ListReply>(@clerk.get("/trays").body).trays == known
  status = known.first()?.status else "ready"
  expect json.decode<ListReply>(@clerk.get("/trays?status={status}").body).trays
    == known.filter(it => it.status == status)
}

fn History.compare(edit self) {
  @compare_trays()

  expect team.in_conflict(@clerk) == @model.conflicts.keys().sorted()

  for envelope in envelopes {
    reply = @clerk.get("/envelopes/{envelope}")
    match @model.envelope(envelope) {
      none => expect reply.status() == 404
      some(expected) => {
        expect json.decode<EnvelopeReply>(reply.body) == expected

        // The revision goes up with any change, or a supervisor could rule on what they hadn't
        // seen.
        revision = reply.int_at("revision")
        now = Candidates { linked: expected.images, disputed: @model.conflicts.get(envelope) }
        if @seen.put(envelope, (revision, now)) is some((last_revision, earlier)) {
          expect revision > last_revision or (revision == last_revision and now == earlier)
        }
      }
    }

    image = @clerk.get("/envelopes/{envelope}/image")
    match @model.fetch(envelope) {
      :one_of(surest) => expect surest.any(picture => image.bytes() == @files[picture.sha256])
      :refused(error) => expect image.text_at("error") == error
    }
  }
}
