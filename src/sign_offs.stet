// The route by which a supervisor who has counted a tray declares it done.
import error
import json { Json }
import server/http { Request, Response }
import server/verbs { Verbs }
import ./access { Role, Supervisor }
import ./envelopes
import ./names { EnvelopeNumber, TrayName }
import ./notes { Note }
import ./state { database, SignOff, State }
import ./trays

pub fn add_routes(edit router: http.Router<Text>) {
  // A tray whose 100 logs are full and all different has 200,000 envelopes. Any of them may be set
  // aside, and checking them all takes about the one second that a change usually gets.
  router.with(http.Options { max_body: 16 << 20, cpu: 5s }, group => {
    group.write("POST /trays/:tray/sign-offs", sign_off)
  })
}

type HandCount = Int where it >= 0, "can't be negative"

// `set_aside` has the tray's envelopes that aren't physically there.
data Count is Json {
  revision: Int,
  hand_count: HandCount,
  set_aside: List<EnvelopeNumber> = [],
  note: Note = "",
}

// A bad body is refused before a bad name is, so `tray` isn't a TrayName yet.
fn sign_off(supervisor: Supervisor, request: Request, tray: Str, count: Count) -> Response {
  if not count.set_aside.is_empty() and count.note.is_empty() {
    fail error.with_field(error.bad_request("is needed if anything is set aside"), "note")
  }

  name = error.found(TrayName.of(tray))
  database.write(request, supervisor.caller, (state, tx) => {
    // The route has checked this, but a proof only knows of `tx`.
    if tx.role < Role.supervisor.rank { fail error.forbidden() }

    round = check_revision(state, name, count.revision)
    set_aside = sorted_once_each(count.set_aside)
    check_envelopes(state, name, count.hand_count, set_aside)
    signed = SignOff {
      round,
      member_id: tx.user_id,
      member_name: tx.members.get(tx.user_id)?.name else panic("the caller is a member"),
      signed_at: tx.now,
      hand_count: count.hand_count,
      set_aside,
      note: count.note,
    }

    state.sign_offs.insert((name, state.sign_offs.count_under(name) + 1), signed)
    http.json_of(201, trays.view(state, name))
  })
}

fn sorted_once_each(numbers: [EnvelopeNumber]) -> List<EnvelopeNumber> {
  claim every i in 1..result.size { result[i - 1] < result[i] }

  var sorted = numbers.sorted()
  sorted.dedup()
  sorted
}

// Returns the tray's last round.
fn check_revision(state: State, tray: Str, revision: Int) -> Int {
  if not state.has_tray(tray) { fail error.not_found() }
  counts = state.trays.get(tray)
    else fail error.conflict("Align one of the tray's passes first.", code: "no_aligned_pass")
  if revision != state.tray_revision(tray) {
    fail error.conflict("The tray has changed. Look at it again.", code: "stale_revision")
  }

  counts.rounds
}

// What an earlier sign-off set aside is no excuse here, since this one replaces it.
fn check_envelopes(state: State, tray: Str, hand_count: Int, set_aside: [EnvelopeNumber]) {
  // Nothing but a wrong count, a stranger's number or a missing image is refused.
  claim succeeds
    == (hand_count == state.sightings.count_under(tray) - set_aside.size
      and (every envelope in set_aside { state.sightings.row((tray, envelope)) is not none })
      and every envelope: EnvelopeNumber {
        if state.sightings.row((tray, envelope)) is not none and not set_aside.has(envelope) {
          envelopes.availability(state, envelope).can_fetch()
        }
      })

  if not set_aside.all(envelope => state.sightings.has((tray, envelope))) {
    fail error.with_field(
      error.bad_request("has a number that the tray hasn't logged"),
      "set_aside",
    )
  }

  absent = Set.of(set_aside)
  for row in state.sightings.all().under(tray) {
    envelope = row.key().1
    if absent.has(envelope) { continue }
    if not envelopes.availability(state, envelope).can_fetch() {
      fail error.conflict(
        "A clerk can't fetch the image of an envelope that isn't set aside.",
        code: "images_missing",
      )
    }
  }

  expected = state.sightings.count_under(tray) - set_aside.size
  if hand_count != expected {
    fail error.conflict(
      "The hand count is {hand_count}, but the tray should have {expected}.",
      code: "count_differs",
    )
  }
}
