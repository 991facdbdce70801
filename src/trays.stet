// The routes that say where a tray stands after all of its passes.
import error
import json { Json }
import server/http { Request }
import server/verbs { Verbs }
import ./access { Clerk }
import ./envelopes
import ./names { EnvelopeNumber, TrayName }
import ./paging { Paging }
import ./pulling { Pull }
import ./reports { StretchView }
import ./state { database, distinct, Pass, SignOff, State }
import ./stretches { is_covered_by_sign_off, is_logged_after, shows_unresolved }

pub fn add_routes(edit router: http.Router<Text>) {
  router.read("GET /trays", list)
  router.read("GET /trays/:tray", show)
}

pub type Status = unaligned | needs_pass | needs_decision | signed_off | ready
pub Status is Json

data TraySummary { tray: Text, envelopes_logged: Int?, status: Status }
TraySummary is Json { writes_null = true }

data TrayList { trays: List<TraySummary>, next: Text? }
TrayList is Json { writes_null = true }

data Filter { status: Status? }
Filter is http.Query { null_is_none = false }

fn list(_: Clerk, request: Request, wanted: Paging, filter: Filter) -> TrayList {
  database.read(request, state => {
    page = state.passes.all().page(wanted.from, wanted.limit, ((tray, number), _) => {
      // Pass 1 keeps its row even if it's deleted, so a tray never moves between pages.
      if number != 1 or not state.has_tray(tray) { return none }
      status = status_of(state, tray)
      if filter.status is some(only) and status != only { return none }
      some(TraySummary { tray, envelopes_logged: state.trays.get(tray)?.logged, status })
    })

    TrayList { trays: page.items, next: page.next }
  })
}

pub data PassSummary { pass: Int, opened_at: Moment, aligned_at: Moment? }

// A deleted pass isn't shown.
fn pass_summary(number: Int, pass: Pass) -> PassSummary? {
  if pass.is_deleted { return none }
  PassSummary { pass: number, opened_at: pass.opened_at, aligned_at: pass.report?.aligned_at }
}

pub data SignOffView is Json {
  member_id: Text,
  member_name: Text,
  signed_at: Moment,
  hand_count: Int,
  set_aside: List<EnvelopeNumber>,
  note: Text,
}

fn sign_off_view(take signed: SignOff) -> SignOffView {
  SignOff { round: _, member_id, member_name, signed_at, hand_count, set_aside, note } = take signed
  SignOffView { member_id, member_name, signed_at, hand_count, set_aside, note }
}

pub data TrayView {
  tray: Text,
  revision: Int,
  status: Status,
  envelopes_logged: Int?,
  found_on_rescan: List<EnvelopeNumber> = [],
  envelopes_without_image: List<EnvelopeNumber> = [],
  withheld: List<EnvelopeNumber> = [],
  stretches: List<StretchView> = [],
  needs_another_pass: Bool = false,
  pull: List<Pull> = [],
  passes: List<PassSummary> = [],
  sign_offs: List<SignOffView>,
}

pub PassSummary is Json { writes_null = true }
pub TrayView is Json { writes_null = true }

fn show(_: Clerk, request: Request, tray: TrayName) -> TrayView {
  database.read(request, state => view(state, tray))
}

pub fn view(state: State, tray: Str) -> TrayView {
  // No gap is hidden: each logged envelope has an image, or is listed as having none.
  claim if succeeds and state.trays_match_logs() {
    every envelope: EnvelopeNumber {
      result.envelopes_without_image.has(envelope)
        == (is_logged_after(state, tray, 0, envelope) and not state.has_image_spec(envelope))
    }
  }

  // Nor is a stretch hidden before it's resolved or the tray is counted.
  claim if succeeds and state.trays_match_logs() {
    every key: (Text, Int) {
      if key.0 == tray
          and state.passes.row(key) is some(pass)
          and not is_covered_by_sign_off(state, tray, pass) {
        shows_unresolved(state, tray, key.1, pass, result.stretches)
      }
    }
  }

  claim if succeeds {
    result.needs_another_pass
      == (state.trays.row(tray) is none
        or result.stretches.size > 0
        or any envelope in result.envelopes_without_image {
          not is_set_aside(state, tray, envelope)
        })
  }

  claim if succeeds and state.trays_match_logs() {
    every envelope: EnvelopeNumber {
      result.withheld.has(envelope)
        == (is_logged_after(state, tray, 0, envelope)
          and envelopes.availability(state, envelope).is_withheld
          and not is_set_aside(state, tray, envelope))
    }
  }

  // The pull list has just what lacks an image and isn't set aside, or is in or beside a stretch.
  claim if succeeds and state.trays_match_logs() {
    every envelope: EnvelopeNumber {
      pulling.lists(result.pull, envelope)
        == (is_logged_after(state, tray, 0, envelope)
          and (not state.has_image_spec(envelope) and not is_set_aside(state, tray, envelope)
            or pulling.is_in_or_beside(result.stretches, envelope)))
    }
  }

  // The count is that of the first aligned log. What only rescans have logged is listed apart.
  claim if succeeds and state.trays_match_logs() {
    every key: (Text, Int) {
      if key.0 == tray and state.passes.row(key) is some(first) and first.report?.round == 1 {
        result.envelopes_logged == distinct(first.log) and every envelope: EnvelopeNumber {
          result.found_on_rescan.has(envelope)
            == (is_logged_after(state, tray, 0, envelope) and not first.log.has(envelope))
        }
      }
    }
  }

  claim fails == every key: (Text, Int) {
    if key.0 == tray and state.passes.row(key) is some(pass) { pass.is_deleted }
  }

  if not state.has_tray(tray) { fail error.not_found() }

  var shown = TrayView {
    tray,
    revision: state.tray_revision(tray),
    status: status_of(state, tray),
    envelopes_logged: state.trays.get(tray)?.logged,
    sign_offs: state.sign_offs.all().under(tray).map(row => sign_off_view(row.value())),
  }

  set_aside = Set.of(state.standing_sign_off(tray)?.set_aside else [])
  for row in state.sightings.all().under(tray) {
    invariant every number: EnvelopeNumber {
      shown.envelopes_without_image.has(number)
        == (state.sightings.row((tray, number)) is not none
          and not _rest.rows_left().has((tray, number))
          and not state.has_image_spec(number))
    }

    invariant every number: EnvelopeNumber {
      shown.found_on_rescan.has(number)
        == (state.sightings.row((tray, number)) is some(seen)
          and not _rest.rows_left().has((tray, number))
          and seen.first_round > 1)
    }

    invariant every number: EnvelopeNumber {
      shown.withheld.has(number)
        == (state.sightings.row((tray, number)) is not none
          and not _rest.rows_left().has((tray, number))
          and envelopes.availability(state, number).is_withheld
          and not set_aside.has(number))
    }

    envelope = row.key().1
    if row.value().first_round > 1 { shown.found_on_rescan.push(envelope) }
    available = envelopes.availability(state, envelope)
    if not available.has_image { shown.envelopes_without_image.push(envelope) }
    if available.is_withheld and not set_aside.has(envelope) { shown.withheld.push(envelope) }
  }

  shown.passes = state.passes.all()
    .under(tray)
    .filter_map(row => row.read(pass => pass_summary(row.key().1, pass)))
  shown.stretches = stretches.open_in_tray(state, tray)
  missing = shown.envelopes_without_image.filter(envelope => not set_aside.has(envelope))
  shown.needs_another_pass =
    not state.trays.has(tray) or not missing.is_empty() or not shown.stretches.is_empty()
  shown.pull = pulling.pull_list(state, tray, missing, shown.stretches)
  shown
}

// This is never saved, since a decision or another tray's pass may change it. A list asks it of
// many trays, so it stops as soon as it knows.
fn status_of(state: State, tray: Str) -> Status {
  // A tray is signed off only if no pass was aligned after the count, and a clerk can fetch the
  // image of each envelope that wasn't set aside.
  claim if result is :signed_off and state.trays_match_logs() {
    every key: (Text, Int) {
      if key.0 == tray and state.passes.row(key) is some(pass) and pass.report is not none {
        is_covered_by_sign_off(state, tray, pass) and every envelope in pass.log {
          is_set_aside(state, tray, envelope) or envelopes.availability(state, envelope).can_fetch()
        }
      }
    }
  }

  claim if result is :signed_off { state.standing_sign_off(tray) is not none }

  if not state.trays.has(tray) { return :unaligned }

  standing = state.standing_sign_off(tray)
  set_aside = Set.of(standing?.set_aside else [])
  var is_withheld = false
  for row in state.sightings.all().under(tray) {
    invariant every number: EnvelopeNumber {
      if state.sightings.row((tray, number)) is not none
          and not _rest.rows_left().has((tray, number)) {
        is_withheld or set_aside.has(number) or envelopes.availability(state, number).can_fetch()
      }
    }

    envelope = row.key().1
    if set_aside.has(envelope) { continue }
    available = envelopes.availability(state, envelope)
    if not available.has_image { return :needs_pass }
    if available.is_withheld { is_withheld = true }
  }

  // A sign-off that stands has closed every stretch.
  if standing is none and not stretches.open_in_tray(state, tray).is_empty() { return :needs_pass }
  if is_withheld { :needs_decision } else if standing is none { :ready } else { :signed_off }
}

// ## Terms for claims

// The tray's newest sign-off sets the envelope aside, and no pass has been aligned since.
spec fn is_set_aside(state: State, tray: Text, envelope: EnvelopeNumber) -> Bool {
  state.sign_offs.row((tray, state.sign_offs.count_under(tray))) is some(signed)
    and state.trays.row(tray)?.rounds == signed.round
    and signed.set_aside.has(envelope)
}
