// A slow, obvious model of the whole service, written from README.md and NOTES.md. It keeps no
// counts, rounds or indexes, and works each answer out from its lists of passes. It shares
// no code with the server, and mustn't.
import json { Json }
import ./alignment { Barcodes }
import ./names { EnvelopeNumber }
import ./plain_pass { plain_review }
import ./review { Problem }
import ./state { Basis, ImageId }

// These are the parts of the server's replies that the model predicts.
pub data Picture is Json {
  id: ImageId,
  sha256: Text,
  barcodes: Barcodes,
  envelope: Text? = none,
  linked_by: Basis? = none,
}

pub data Gap is Json {
  pass: Int,
  problems: List<Problem>,
  after: Text?,
  before: Text?,
  envelopes: List<Text>,
  image_positions: List<Int>,
}

pub data PassReply is Json { images: List<Picture>, stretches: List<Gap> }

pub data Pulled is Json { envelope: Text, place: Int? }

pub data Signed is Json { member_name: Text, hand_count: Int, set_aside: List<Text>, note: Text }

pub data Numbered is Json { pass: Int }

pub data TrayReply is Json {
  status: Text,
  revision: Int,
  envelopes_logged: Int?,
  found_on_rescan: List<Text>,
  envelopes_without_image: List<Text>,
  withheld: List<Text>,
  stretches: List<Gap>,
  needs_another_pass: Bool,
  pull: List<Pulled>,
  passes: List<Numbered>,
  sign_offs: List<Signed>,
}

pub data Listed is Json { tray: Text, envelopes_logged: Int?, status: Text }
pub data ListReply is Json { trays: List<Listed> }

pub data Dispute is Json { disputed: List<Picture> }
pub data EnvelopeReply is Json { trays: List<Text>, images: List<Picture>, conflict: Dispute? }

pub data Scan {
  tray: Text,
  pass: Int,
  log: List<EnvelopeNumber>,
  gaps: List<Gap> = [],
  with_old_picture: List<EnvelopeNumber> = [],
  sign_offs: List<Signed> = [],  // of its tray, while this was the last pass to be aligned
}

pub data Model {
  opened: List<(Text, Int)> = [],  // each is a tray and a pass's number
  deleted: List<(Text, Int)> = [],
  scans: List<Scan> = [],                       // in the order that they were aligned
  pictures: List<Picture> = [],                 // of aligned passes
  rejections: List<(Text, Text)> = [],          // each is a file and an envelope
  conflicts: Map<Text, List<ImageId>> = Map(),  // with their disputed images
  last_kept: Map<Text, List<Text>> = Map(),     // the files in each envelope's newest decision
}

// Returns the first number that the tray has never had.
pub fn Model.open(edit self, tray: Text) -> Int {
  var pass = 1
  while @opened.has((tray, pass)) { pass += 1 }
  @opened.push((tray, pass))
  pass
}

// Returns the error that the deletion is refused with, if any.
pub fn Model.delete(edit self, tray: Text, pass: Int) -> Text? {
  if not @passes_of(tray).has(pass) { return "not_found" }
  if @scans.any(scan => scan.tray == tray and scan.pass == pass) { return "pass_aligned" }
  @deleted.push((tray, pass))
  none
}

pub fn Model.passes_of(self, tray: Str) -> List<Int> {
  @opened.filter(it => it.0 == tray and not @deleted.has(it)).map(it => it.1)
}

pub fn Model.align(edit self, take scan: Scan, pictures: [Picture]) {
  repeated_files = List
    .filled_by(pictures.size, i => i)
    .filter(i => pictures.count(other => other.sha256 == pictures[i].sha256) > 1)
  found = plain_review(scan.log, pictures.map(picture => picture.barcodes), repeated_files)
  log = scan.log.map(envelope => "{envelope}")
  gaps = found.stretches.map(stretch => Gap {
    pass: scan.pass,
    problems: stretch.problems,
    after: log[..stretch.entries.start].last(),
    before: log[stretch.entries.end..].first(),
    envelopes: log[stretch.entries.start..stretch.entries.end],
    image_positions: pictures[stretch.images.start..stretch.images.end].map(it => it.id.position),
  })

  with_old_picture = scan.log.filter(envelope => {
    i = found.links.find(envelope) else return false
    @pictures.any(earlier => earlier.sha256 == pictures[i].sha256)
  })

  @scans.push(Scan { ..scan, gaps, with_old_picture })
  for envelope in log {
    is_misplaced = gaps.any(gap => gap.problems.has(:out_of_order) and gap.envelopes.has(envelope))
    linked = @linked(envelope)
    if is_misplaced and linked.size > 0 and linked.all(it => it.linked_by == :order) {
      if not @conflicts.has(envelope) { @conflicts[envelope] = [] }
    }
  }

  for i, picture in pictures { @add(picture, found.links[i].map(envelope => "{envelope}")) }
}

fn Model.add(edit self, take picture: Picture, found: Text?) {
  copies = @pictures.filter(other => other.sha256 == picture.sha256)
  is_sure = copies.any(it => it.linked_by == :barcode or it.linked_by == :supervisor)
  envelope = found else {
    for guessed in Set.of(copies.filter_map(it => it.envelope)) {
      if not is_sure and picture.shows_other_than(guessed) {
        @conflicts.get_or_insert(guessed, []).push(picture.id)
      }
    }

    return @pictures.push(picture)
  }

  rival = @rival(picture, envelope)
  is_doubted =
    picture.barcodes.is_empty() and not is_sure and copies.any(it => it.shows_other_than(envelope))
  if rival is not none or is_doubted or @rejections.has((picture.sha256, envelope)) {
    if rival is some(holder) { @conflicts.get_or_insert(holder, []).push(picture.id) }
    @conflicts.get_or_insert(envelope, []).push(picture.id)
    return @pictures.push(picture)
  }

  basis: Basis = if picture.barcodes.is_empty() { :order } else { :barcode }
  added = Picture { ..picture, envelope, linked_by: basis }
  disagrees = @linked(envelope).any(other => {
    (other.id.tray, other.id.pass) != (picture.id.tray, picture.id.pass)
      and other.sha256 != picture.sha256
      and (@is_guess(added) or @is_guess(other))
  })

  is_unapproved =
    basis is :order and @last_kept.get(envelope) is some(files) and not files.has(picture.sha256)
  if (disagrees or is_unapproved) and not @conflicts.has(envelope) { @conflicts[envelope] = [] }
  @pictures.push(added)
}

fn Picture.shows_other_than(self, envelope: Str) -> Bool { @barcodes.any(it => it != envelope) }

// It's linked by its order alone, and no supervisor has kept its file.
fn Model.is_guess(self, picture: Picture) -> Bool {
  picture.linked_by == :order
    and not @pictures.any(it => it.sha256 == picture.sha256 and it.linked_by == :supervisor)
}

// Another envelope that has this picture's file.
fn Model.rival(self, picture: Picture, envelope: Str) -> Text? {
  @pictures.first_where(other => {
    other.sha256 == picture.sha256 and other.envelope is some(holder) and holder != envelope
  })?.envelope
}

// Returns the error that the decision is refused with, if any.
pub fn Model.decide(edit self, envelope: Text, keep: [ImageId]) -> Text? {
  if @envelope(envelope) is none { return "not_found" }
  if keep.any(id => @rival(@picture(id), envelope) is not none) { return "image_taken" }

  @last_kept[envelope] = keep.map(id => @picture(id).sha256)
  disputed = @conflicts.swap_remove(envelope) else []
  for edit picture in @pictures {
    if keep.has(picture.id) {
      (picture.envelope, picture.linked_by) = (envelope, :supervisor)
    } else if picture.envelope == envelope {
      (picture.envelope, picture.linked_by) = (none, none)
      @rejections.push((picture.sha256, envelope))
    } else if disputed.has(picture.id) {
      @rejections.push((picture.sha256, envelope))
    }
  }

  // A ruling is about a file, so to keep one upload of it is to accept the file.
  for id in keep {
    file = @picture(id).sha256
    @rejections.retain(rejection => rejection != (file, envelope))
  }

  none
}

fn Model.picture(self, id: ImageId) -> Picture {
  @pictures.first_where(picture => picture.id == id) else panic("no such picture")
}

fn Model.linked(self, envelope: Str) -> List<Picture> {
  @pictures.filter(picture => picture.envelope == envelope).sorted_by(picture => picture.id)
}

fn Scan.lists(self, envelope: Str) -> Bool { @log.any(entry => entry == envelope) }

fn Scan.is_rescan_of(self, envelope: Text) -> Bool {
  if @with_old_picture.any(entry => entry == envelope) { return false }
  @lists(envelope) and not @gaps.any(gap => gap.envelopes.has(envelope) and not gap.may_hide())
}

fn Gap.touches(self, envelope: Text) -> Bool {
  @envelopes.has(envelope) or @after == envelope or @before == envelope
}

pub fn Gap.may_hide(self) -> Bool {
  @problems.any(it => it is :double_feed | :unlogged_barcode | :repeated_entry)
}

pub fn Model.pass(self, scan: Scan) -> PassReply {
  images = @pictures.filter(it => it.id.tray == scan.tray and it.id.pass == scan.pass)
  PassReply { images, stretches: scan.gaps }
}

// The tray's envelopes, sorted.
pub fn Model.envelopes_of(self, tray: Str) -> List<Text> {
  scans = @scans.filter(scan => scan.tray == tray)
  var logged = scans.flat_map(scan => scan.log.map(envelope => "{envelope}")).sorted()
  logged.dedup()
  logged
}

// Returns the error that the sign-off is refused with, if any. The tray has a pass, which may be
// open.
pub fn Model.sign_off(edit self, tray: Str, revision: Int, sent: Signed) -> Text? {
  if sent.set_aside.size > 0 and sent.note == "" { return "bad_request" }
  last = @scans.find_last_where(scan => scan.tray == tray) else return "no_aligned_pass"
  if revision != @tray(tray).revision { return "stale_revision" }
  logged = @envelopes_of(tray)
  if sent.set_aside.any(envelope => not logged.has(envelope)) { return "bad_request" }
  present = logged.filter(envelope => not sent.set_aside.has(envelope))
  if present.any(envelope => @fetch(envelope) is :refused(_)) { return "images_missing" }
  if sent.hand_count != present.size { return "count_differs" }

  set_aside = logged.filter(envelope => sent.set_aside.has(envelope))
  @scans[last].sign_offs.push(Signed { ..sent, set_aside })
  none
}

pub fn Model.tray(self, tray: Str) -> TrayReply {
  scans = @scans.filter(scan => scan.tray == tray)
  logged = @envelopes_of(tray)
  sign_offs = scans.flat_map(scan => scan.sign_offs)
  standing = scans.last()?.sign_offs.last()
  present = logged.filter(envelope => not (standing?.set_aside else []).has(envelope))
  found_on_rescan = logged.filter(envelope => not scans[0].lists(envelope))
  without_image = logged.filter(envelope => @linked(envelope).is_empty())
  missing = without_image.filter(envelope => present.has(envelope))

  var open = List<Gap>()
  for at, scan in scans {
    if scans[at..].any(it => it.sign_offs.size > 0) { continue }
    waiting = logged.filter(envelope => scans[at + 1..].all(later => not later.lists(envelope)))
    rescans = scans[at + 1..].filter(later => later.pass > scan.pass)
    not_rescanned =
      logged.filter(envelope => rescans.all(later => not later.is_rescan_of(envelope)))
    open.append(scan.gaps.filter(gap => {
      if gap.may_hide() {
        not_rescanned.any(it => gap.touches(it))
      } else {
        waiting.any(it => gap.envelopes.has(it) and without_image.has(it))
      }
    }))
  }

  var pull = List<Pulled>()
  for envelope in scans.flat_map(scan => scan.log.map(entry => "{entry}")) {
    is_wanted = missing.has(envelope) or open.any(gap => gap.touches(envelope))
    if is_wanted and pull.all(it => it.envelope != envelope) {
      place = scans[0].log.find_where(entry => entry == envelope).map(at => at + 1)
      pull.push(Pulled { envelope, place })
    }
  }

  withheld = present.filter(envelope => @fetch(envelope) == :refused("in_conflict"))
  needs_another_pass = scans.is_empty() or missing.size + open.size > 0
  statuses = [
    ("unaligned", scans.is_empty()),
    ("needs_pass", needs_another_pass),
    ("needs_decision", withheld.size > 0),
    ("signed_off", standing is not none),
  ]

  TrayReply {
    status: statuses.first_where(((_, fits)) => fits)?.0 else "ready",
    revision: scans.size + sign_offs.size,
    envelopes_logged: if scans.is_empty() { none } else { logged.size - found_on_rescan.size },
    found_on_rescan,
    envelopes_without_image: without_image,
    withheld,
    stretches: open.sorted_by(gap => gap.pass),
    needs_another_pass,
    pull,
    passes: @passes_of(tray).map(pass => Numbered { pass }),
    sign_offs,
  }
}

// This is none if no aligned pass has logged the envelope.
pub fn Model.envelope(self, number: Str) -> EnvelopeReply? {
  var trays = @scans.filter(scan => scan.lists(number)).map(scan => scan.tray).sorted()
  trays.dedup()
  if trays.is_empty() { return none }
  conflict = @conflicts.get(number).map(ids => Dispute { disputed: ids.map(id => @picture(id)) })
  EnvelopeReply { trays, images: @linked(number), conflict }
}

// NOTES.md doesn't choose among equally sure images with the same pass number, so any of them does.
pub type Fetched = one_of(List<Picture>) | refused(Text)

pub fn Model.fetch(self, number: Str) -> Fetched {
  if @envelope(number) is none { return :refused("not_found") }
  linked = @linked(number)
  if @conflicts.get(number) is some(disputed) {
    if disputed.size > 0 or linked.all(it => it.linked_by == :order) {
      return :refused("in_conflict")
    }
  }

  for basis in [Basis.supervisor, :barcode, :order] {
    equals = linked.filter(picture => picture.linked_by == basis)
    if equals.map(picture => picture.id.pass).max() is some(last) {
      return :one_of(equals.filter(picture => picture.id.pass == last))
    }
  }

  :refused("no_image")
}
