// Works out which of the stretches in a tray's reports are still open. One is open if it
// `needs_rescan`, and no sign-off covers its pass.
import ./names { EnvelopeNumber }
import ./reports { StretchView }
import ./review { Stretch }
import ./state { Pass, Report, State }

// Where a pass comes among its tray's, in the order that they were opened and were aligned.
data Turn { number: Int, round: Int }

// Whether a stretch from this turn still needs another pass.
fn needs_rescan(
  state: State,
  tray: Str,
  turn: Turn,
  stretch: StretchView,
  rescans: Rescans,
) -> Bool {
  if stretch.problems.any(review.may_hide_envelope) {
    // The hidden envelope may be stuck to a neighbor.
    stretch.with_neighbors().any(envelope => {
      turns = rescans.get(envelope) else return true
      not turns.any(later => later.number > turn.number and later.round > turn.round)
    })
  } else {
    // A rescan that misses the envelope too reports a stretch of its own, in place of this one.
    stretch.envelopes.any(envelope => {
      last_round(state, tray, envelope) == turn.round and not state.has_image(envelope)
    })
  }
}

fn last_round(state: State, tray: Str, envelope: EnvelopeNumber) -> Int {
  state.sightings.get((tray, envelope))?.last_round
    else panic("an aligned log's envelopes are sighted")
}

// ## Rescans

type Rescans = Map<EnvelopeNumber, List<Turn>>

// The turns in which each of the tray's envelopes was rescanned well enough to show one that's
// hidden beside it.
fn find_rescans(state: State, tray: Str) -> Rescans {
  claim has_only_rescans(state, tray, result)

  var rescans = Rescans()
  for row in state.passes.all().under(tray) {
    invariant has_only_rescans(state, tray, rescans)

    pass = row.value()
    report = pass.report else continue
    turn = Turn { number: row.key().1, round: report.round }
    for envelope in rescanned_envelopes(pass.log, report) {
      rescans.get_or_insert(envelope, []).push(turn)
    }
  }

  rescans
}

// Only new pictures show a hidden envelope, so a pass rules none out where they're old, missing,
// repeated or misplaced. A stretch that may hide one does count, since it stays open in the earlier
// one's place.
fn rescanned_envelopes(log: [EnvelopeNumber], report: Report) -> List<EnvelopeNumber> {
  claim every envelope in result { is_rescan_of(log, report, envelope) }

  var missed = Set<Int>()
  for done, stretch in report.stretches {
    invariant every earlier in report.stretches[..done] {
      every j in earlier.entries.start..earlier.entries.end { may_hide(earlier) or missed.has(j) }
    }

    if stretch.problems.any(review.may_hide_envelope) { continue }
    for j in stretch.entries.start..stretch.entries.end { missed.add(j) }
  }

  resent = Set.of(report.resent)
  var found = List<EnvelopeNumber>()
  for j, envelope in log {
    if not missed.has(j) and not resent.has(envelope) { found.push(envelope) }
  }

  found
}

// ## The open stretches

// The stretches that need a rescan, from each of the tray's passes that no sign-off covers.
pub fn open_in_tray(state: State, tray: Str) -> List<StretchView> {
  claim if state.trays_match_logs() {
    every key: (Text, Int) {
      if key.0 == tray
          and state.passes.row(key) is some(pass)
          and not is_covered_by_sign_off(state, tray, pass) {
        shows_unresolved(state, tray, key.1, pass, result)
      }
    }
  }

  rescans = find_rescans(state, tray)
  signed_round = state.last_sign_off(tray)?.round
  var open = List<StretchView>()
  for row in state.passes.all().under(tray) {
    invariant if state.trays_match_logs() {
      every key: (Text, Int) {
        if key.0 == tray
            and not _rest.rows_left().has(key)
            and state.passes.row(key) is some(done)
            and not is_covered_by_sign_off(state, tray, done) {
          shows_unresolved(state, tray, key.1, done, open)
        }
      }
    }

    // A count shows that nothing is hidden, even after its sign-off has ended.
    pass = row.value()
    if signed_round is some(round) and pass.report is some(report) and report.round <= round {
      continue
    }

    open.append(needing_rescan_in_pass(state, tray, row.key().1, pass, rescans))
  }

  open
}

// One pass's stretches that need a rescan, whatever was signed off.
fn needing_rescan_in_pass(
  state: State,
  tray: Str,
  number: Int,
  pass: Pass,
  rescans: Rescans,
) -> List<StretchView> {
  proved require has_only_rescans(state, tray, rescans)
  claim if knows_later_logs(state, tray, pass) {
    shows_unresolved(state, tray, number, pass, result)
  }

  report = pass.report else return []
  turn = Turn { number, round: report.round }
  var open = List<StretchView>()
  for done, stretch in report.stretches {
    invariant every earlier in report.stretches[..done] {
      if knows_later_logs(state, tray, pass)
          and is_unresolved(state, tray, pass.log, turn, earlier) {
        any it in open { describes(it, number, pass.log, earlier) }
      }
    }

    shown = reports.stretch_view(number, pass.log, stretch)
    prove describes(shown, number, pass.log, stretch)
    if needs_rescan(state, tray, turn, shown, rescans) { open.push(shown) }
  }

  open
}

// ## Terms for claims

// A pass of the tray that was aligned after this round has logged the envelope. Round 0 is before
// any.
pub spec fn is_logged_after(state: State, tray: Str, round: Int, envelope: EnvelopeNumber) -> Bool {
  any key: (Text, Int) {
    key.0 == tray
      and state.passes.row(key) is some(pass)
      and pass.report is some(report)
      and report.round > round
      and pass.log.has(envelope)
  }
}

// The tray was signed off after this pass was aligned.
pub spec fn is_covered_by_sign_off(state: State, tray: Text, pass: Pass) -> Bool {
  report = pass.report else return false
  any key: (Text, Int) {
    key.0 == tray and state.sign_offs.row(key) is some(signed) and report.round <= signed.round
  }
}

// `shown` has each of this pass's stretches that's unresolved.
pub spec fn shows_unresolved(
  state: State,
  tray: Str,
  number: Int,
  pass: Pass,
  shown: [StretchView],
) -> Bool {
  report = pass.report else return true
  every stretch in report.stretches {
    if is_unresolved(state, tray, pass.log, Turn { number, round: report.round }, stretch) {
      any it in shown { describes(it, number, pass.log, stretch) }
    }
  }
}

// No later pass has logged one of the stretch's envelopes, which has no image. Or the stretch may
// hide an envelope, and no later pass has rescanned one of its envelopes or of the two beside it.
spec fn is_unresolved(
  state: State,
  tray: Str,
  log: [EnvelopeNumber],
  turn: Turn,
  stretch: Stretch,
) -> Bool {
  any j in 0..log.size {
    if may_hide(stretch) {
      stretch.entries.start - 1 <= j <= stretch.entries.end
        and not is_rescanned_after(state, tray, turn, log[j])
    } else {
      stretch.entries.start <= j < stretch.entries.end
        and not is_logged_after(state, tray, turn.round, log[j])
        and not state.has_image_spec(log[j])
    }
  }
}

spec fn may_hide(stretch: Stretch) -> Bool {
  any problem in stretch.problems {
    problem is :double_feed | :unlogged_barcode | :repeated_entry
  }
}

// A pass that has a higher number, and was aligned later, has rescanned the envelope.
spec fn is_rescanned_after(state: State, tray: Str, turn: Turn, envelope: EnvelopeNumber) -> Bool {
  any key: (Text, Int) {
    key.0 == tray
      and state.passes.row(key) is some(pass)
      and pass.report is some(report)
      and key.1 > turn.number
      and report.round > turn.round
      and is_rescan_of(pass.log, report, envelope)
  }
}

spec fn has_only_rescans(state: State, tray: Text, rescans: Rescans) -> Bool {
  every envelope: EnvelopeNumber {
    if rescans.get(envelope) is some(turns) {
      every turn in turns {
        state.passes.row((tray, turn.number)) is some(pass)
          and pass.report is some(report)
          and report.round == turn.round
          and is_rescan_of(pass.log, report, envelope)
      }
    }
  }
}

// The pass logged the envelope, and has no old picture for it. It either found nothing wrong there,
// or itself reports that an envelope may be hidden there.
spec fn is_rescan_of(log: [EnvelopeNumber], report: Report, envelope: EnvelopeNumber) -> Bool {
  not report.resent.has(envelope) and any j in 0..log.size {
    log[j] == envelope and every stretch in report.stretches {
      if stretch.entries.start <= j < stretch.entries.end { may_hide(stretch) }
    }
  }
}

spec fn describes(shown: StretchView, pass: Int, log: [EnvelopeNumber], stretch: Stretch) -> Bool {
  shown.pass == pass
    and shown.problems == stretch.problems
    and 0 <= stretch.entries.start <= stretch.entries.end <= log.size
    and shown.envelopes == log[stretch.entries.start..stretch.entries.end]
    and shown.after == log.get(stretch.entries.start - 1)
    and shown.before == log.get(stretch.entries.end)
}

// An envelope of this pass was last sighted in its round, unless a later pass has logged it.
spec fn knows_later_logs(state: State, tray: Str, pass: Pass) -> Bool {
  report = pass.report else return true
  every key: (Text, EnvelopeNumber) {
    if key.0 == tray and pass.log.has(key.1) {
      state.sightings.row(key)?.last_round == report.round
        or is_logged_after(state, tray, report.round, key.1)
    }
  }
}
