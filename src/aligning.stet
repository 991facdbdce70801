// The route that aligns an uploaded pass, and what that saves.
import error
import json { Json }
import server/http { Request }
import server/rules
import server/verbs { Verbs }
import ./access { Operator }
import ./alignment { max_pass_size }
import ./linking
import ./names { EnvelopeNumber, TrayName }
import ./reports { PassView }
import ./review { Reviewed }
import ./state {
  barcodes_allow, pass_allows, database, distinct, Image, ImageId, Report, Sighting, State, Tray,
}

pub fn add_routes(edit router: http.Router<Text>) {
  router.write("POST /trays/:tray/passes/:pass/align", align)
}

type ImageCount = Int where 0 <= it <= max_pass_size

// How many pictures the camera took. Without it, a lost upload would look like a skipped picture.
data Expected is Json { image_count: ImageCount }

fn align(
  operator: Operator,
  request: Request,
  tray: TrayName,
  pass: Int,
  expected: Expected,
) -> PassView {
  // The search runs outside the change, so that other writers don't wait for it.
  (log, images) =
    database.read(request, state => (state.pass(tray, pass).log, state.images_in(tray, pass)))
  check_complete(log, images, expected.image_count)
  reviewed = request.compute(() => review_uploads(log, images))

  database.change(rules.caller(operator.caller), (state, tx) => {
    current = state.pass(tray, pass)
    if current.log != reviewed.log or not state.has_barcodes(tray, pass, reviewed.images) {
      fail error.conflict("The pass changed while it was being aligned.", code: "pass_changed")
    }

    if current.report is none { save_review(edit state, tray, pass, reviewed, tx.now) }
  })

  database.read(request, state => reports.pass_view(state, tray, pass))
}

fn check_complete(log: [EnvelopeNumber], images: [(ImageId, Image)], image_count: Int) {
  if log.is_empty() {
    fail error.conflict("Upload the pass's log first.", code: "no_log")
  }

  last_position = images.last()?.0.position else 0
  if images.size != image_count or last_position != image_count {
    fail error.conflict(
      "Expected {image_count} images, but the pass has {images.size}, up to position {last_position}.",
      code: "wrong_image_count",
    )
  }
}

fn review_uploads(log: [EnvelopeNumber], images: [(ImageId, Image)]) -> Reviewed {
  var copies = Map<Text, Int>(), repeated_files = Set<Int>()
  for (_, image) in images { copies.increment(image.upload.file.sha256) }
  for i, (_, image) in images {
    if copies[image.upload.file.sha256] > 1 { repeated_files.add(i) }
  }

  Reviewed(log, images.map(((_, image)) => image.upload.barcodes), repeated_files)
}

fn save_review(edit state: State, tray: Str, number: Int, reviewed: Reviewed, now: Moment) {
  proved require state.passes.row((tray, number)) is some(pass)
    and pass.report is none
    and pass.log == reviewed.log
  proved require state.has_barcodes_spec(tray, number, reviewed.images)

  // What's saved is what the review found, and no more.
  claim if succeeds {
    state.passes.row((tray, number))?.report?.stretches == reviewed.found.stretches
      and linking.adds_only(old state, state, tray, number, reviewed.found.links)
  }

  claim if succeeds and (old state).links_only_aligned_passes() {
    linking.saves_all(state, tray, number, reviewed.found.links)
  }

  claim if succeeds {
    state.passes.row((tray, number))?.report is some(report) and every envelope: EnvelopeNumber {
      report.resent.has(envelope)
        == has_old_picture(old state, tray, number, reviewed.found.links, envelope)
    }
  }

  // The proof of `State.rules` needs these.
  claim if succeeds and (old state).trays_match_logs() { state.trays_match_logs() }
  claim if succeeds { state.adds_only_certain_links(old state) }
  claim if succeeds and (old state).links_only_aligned_passes() {
    state.adds_no_contradicted_guess(old state) and state.holds_guesses_after_decisions(old state)
  }

  claim if succeeds {
    every id: ImageId {
      if state.images.row(id) is some(image)
          and image.link is some(link)
          and (old state).images.row(id)?.link != link {
        id.tray == tray
          and id.pass == number
          and state.passes.row((tray, number)) is some(pass)
          and pass_allows(pass, id, link)
          and barcodes_allow(image.upload.barcodes, link)
      }
    }
  }

  var pass = state.pass(tray, number)
  resent = find_resent(state, tray, number, reviewed.found.links)
  round = record_round(edit state, tray, pass.log)
  pass.report = Report { round, aligned_at: now, stretches: reviewed.found.stretches, resent }
  state.passes.put((tray, number), pass)

  linking.add_links(edit state, tray, number, reviewed.found.links, now)
  linking.doubt_misplaced_guesses(edit state, reviewed.log, reviewed.found.stretches, now)
}

// Call this before the pass has its report, or all of its files would count as aligned.
fn find_resent(
  state: State,
  tray: Str,
  pass: Int,
  links: [EnvelopeNumber?],
) -> List<EnvelopeNumber> {
  claim every envelope: EnvelopeNumber {
    result.has(envelope) == has_old_picture(state, tray, pass, links, envelope)
  }

  var resent = List<EnvelopeNumber>()
  for i, link in links {
    envelope = link else continue
    image =
      state.images.get(ImageId { tray, pass, position: i + 1 }) else panic("the pass was complete")
    if state.has_aligned_copy(image) { resent.push(envelope) }
  }

  resent
}

// Records that one more of the tray's passes has logged these envelopes, and returns its round.
fn record_round(edit state: State, tray: Str, log: [EnvelopeNumber]) -> Int {
  claim result == ((old state).trays.row(tray)?.rounds else 0) + 1
  claim state.trays.differs_only_at((old state).trays, tray)
  claim state.trays.row(tray) is some(counts)
    and counts.rounds == result
    and counts.logged == ((old state).trays.row(tray)?.logged else distinct(log))
  claim adds_sightings(old state, state, tray, log, result)

  var counts = state.trays.get(tray) else Tray { logged: count_distinct(log), rounds: 0 }
  counts.rounds += 1
  round = counts.rounds
  state.trays.put(tray, counts)

  for envelope in log {
    first_round = state.sightings.get((tray, envelope))?.first_round else round
    state.sightings.put((tray, envelope), Sighting { first_round, last_round: round })
  }

  round
}

fn count_distinct(log: [EnvelopeNumber]) -> Int {
  claim result == distinct(log)

  var seen = Set<EnvelopeNumber>()
  for done, envelope in log {
    invariant every other: EnvelopeNumber { seen.has(other) == log[..done].has(other) }

    seen.add(envelope)
  }

  seen.size
}

// The picture that the pass found for the envelope is a file that an aligned pass has.
spec fn has_old_picture(
  state: State,
  tray: Text,
  pass: Int,
  links: [EnvelopeNumber?],
  envelope: EnvelopeNumber,
) -> Bool {
  any i in 0..links.size {
    links[i] == envelope
      and state.images.row(ImageId { tray, pass, position: i + 1 }) is some(image)
      and state.has_aligned_copy_spec(image.upload.file.sha256)
  }
}

// Each of these envelopes is now sighted in this round, and no other sighting has changed.
spec fn adds_sightings(
  before: State,
  after: State,
  tray: Str,
  log: [EnvelopeNumber],
  round: Int,
) -> Bool {
  every key: (Text, EnvelopeNumber) {
    if key.0 == tray and log.has(key.1) {
      after.sightings.row(key) is some(seen)
        and seen.last_round == round
        and seen.first_round == (before.sightings.row(key)?.first_round else round)
    } else {
      after.sightings.row(key) == before.sightings.row(key)
    }
  }
}
