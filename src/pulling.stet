// The list of envelopes that an operator pulls from a tray for its next pass.
import json { Json }
import ./names { EnvelopeNumber }
import ./reports { StretchView }
import ./state { State }

// `place` is the envelope's first position in the tray's first aligned log, from 1.
pub data Pull { envelope: EnvelopeNumber, place: Int? }
pub Pull is Json { writes_null = true }

// Lists each of these envelopes once, as first logged, with those in and beside the stretches.
pub fn pull_list(
  state: State,
  tray: Str,
  missing: [EnvelopeNumber],
  stretches: [StretchView],
) -> List<Pull> {
  var wanted = Set.of(missing), pull = List<Pull>()
  for stretch in stretches { wanted.extend(stretch.with_neighbors()) }
  if wanted.is_empty() { return [] }

  var passes = state.passes.all().under(tray).values()
  passes.sort_by(pass => pass.report?.round else 0)
  for pass in passes {
    report = pass.report else continue
    for at, envelope in pass.log {
      if wanted.swap_remove(envelope) {
        pull.push(Pull { envelope, place: if report.round == 1 { some(at + 1) } else { none } })
      }
    }
  }

  pull
}
