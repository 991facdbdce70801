// The routes by which an operator opens a pass, sets its log or deletes it.
import error
import json { Json }
import server/http { Created, Reply, Request, Response }
import server/verbs { Verbs }
import ./access { Operator }
import ./alignment { max_pass_size }
import ./names { EnvelopeNumber, TrayName }
import ./state { database, Pass }

pub const max_passes_per_tray = 100

pub fn add_routes(edit router: http.Router<Text>) {
  router.write("POST /trays/:tray/passes", open)
  router.write("DELETE /trays/:tray/passes/:pass", delete)
  router.with(http.Options { max_body: 1 << 20 }, group => {
    group.write("PUT /trays/:tray/passes/:pass/log", put_log)
  })
}

data Opened is Json { tray: Text, pass: Int }

// This makes the tray, or brings it back. Deleted passes count toward the number and the limit.
fn open(operator: Operator, request: Request, tray: TrayName) -> Response {
  database.write(request, operator.caller, (state, tx) => {
    earlier = state.passes.count_under(tray)
    if earlier >= max_passes_per_tray {
      fail error.conflict(
        "A tray has at most {max_passes_per_tray} passes.",
        code: "too_many_passes",
      )
    }

    state.passes.insert((tray, earlier + 1), Pass { opened_by: tx.user_id, opened_at: tx.now })
    Created(Opened { tray, pass: earlier + 1 }).respond()
  })
}

// The pass's images stay, since no image is ever discarded.
fn delete(operator: Operator, request: Request, tray: TrayName, pass: Int) -> Response {
  database.write(request, operator.caller, (state, _) => {
    state.check_open(tray, pass)
    state.passes.put((tray, pass), Pass { ..state.pass(tray, pass), log: [], is_deleted: true })
    http.empty(204)
  })
}

type Entries = List<EnvelopeNumber> where 1 <= it.size <= max_pass_size

data MachineLog is Json { envelopes: Entries }

fn put_log(
  operator: Operator,
  request: Request,
  tray: TrayName,
  pass: Int,
  log: MachineLog,
) -> Response {
  database.write(request, operator.caller, (state, _) => {
    state.check_open(tray, pass)
    var row = state.pass(tray, pass)
    row.log = log.envelopes
    state.passes.put((tray, pass), row)
    http.empty(204)
  })
}
