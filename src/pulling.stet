// The list of envelopes that an operator pulls from a tray for its next pass.
import json { Json }
import ./names { EnvelopeNumber }
import ./reports { StretchView }
import ./state { Pass, State }

// `place` is the envelope's first position in the tray's first aligned log, from 1.
pub data Pull { envelope: EnvelopeNumber, place: Int? }
pub Pull is Json { writes_null = true }

// Lists each of these envelopes once, as first logged, with those in and beside the stretches.
pub fn pull_list(
  state: State,
  tray: Str,
  missing: [EnvelopeNumber],
  stretches: [StretchView],
) -> List<Pull> {
  claim every envelope: EnvelopeNumber {
    lists(result, envelope)
      == ((missing.has(envelope) or is_in_or_beside(stretches, envelope)) and any key: (Text, Int) {
        key.0 == tray and state.passes.row(key) is some(pass) and has_logged(pass, envelope)
      })
  }

  // To feed an envelope twice would open a stretch of its own.
  claim has_no_repeats(result)

  var wanted = Set.of(missing)
  for done, stretch in stretches {
    invariant every envelope: EnvelopeNumber {
      wanted.has(envelope)
        == (missing.has(envelope) or is_in_or_beside(stretches[..done], envelope))
    }

    wanted.extend(stretch.with_neighbors())
  }

  if wanted.is_empty() { return [] }
  passes = state.passes.all().under(tray).values()
  as_first_logged(wanted, passes.sorted_by(pass => pass.report?.round else 0))
}

fn as_first_logged(wanted: Set<EnvelopeNumber>, passes: [Pass]) -> List<Pull> {
  claim every envelope: EnvelopeNumber {
    lists(result, envelope)
      == (wanted.has(envelope) and any pass in passes { has_logged(pass, envelope) })
  }

  claim has_no_repeats(result)

  var left = copy wanted, pull = List<Pull>()
  for done, pass in passes {
    invariant every envelope: EnvelopeNumber {
      left.has(envelope) == (wanted.has(envelope) and not lists(pull, envelope))
    }

    report = pass.report else continue
    for at, envelope in pass.log {
      invariant has_no_repeats(pull)

      invariant every other: EnvelopeNumber {
        lists(pull, other)
          == (wanted.has(other)
            and (pass.log[..at].has(other)
              or any earlier in passes[..done] { has_logged(earlier, other) }))
      }

      if left.swap_remove(envelope) {
        pull.push(Pull { envelope, place: if report.round == 1 { some(at + 1) } else { none } })
      }
    }
  }

  pull
}

// ## Terms for claims

pub spec fn lists(pull: [Pull], envelope: EnvelopeNumber) -> Bool {
  any item in pull { item.envelope == envelope }
}

pub spec fn is_in_or_beside(stretches: [StretchView], envelope: EnvelopeNumber) -> Bool {
  any stretch in stretches {
    stretch.envelopes.has(envelope) or stretch.after == envelope or stretch.before == envelope
  }
}

spec fn has_logged(pass: Pass, envelope: EnvelopeNumber) -> Bool {
  pass.report is not none and pass.log.has(envelope)
}

spec fn has_no_repeats(pull: [Pull]) -> Bool {
  every i in 0..pull.size {
    every j in 0..i { pull[i].envelope != pull[j].envelope }
  }
}
