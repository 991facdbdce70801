// The routes by which an operator uploads a pass.
import error
import json { Json }
import server/http { Created, Reply, Request, Response }
import server/verbs { Verbs }
import ./access { Operator }
import ./names { TrayName }
import ./state { database, Pass }

pub const max_passes_per_tray = 100

pub fn add_routes(edit router: http.Router<Text>) { router.write("POST /trays/:tray/passes", open) }

data Opened is Json { tray: Text, pass: Int }

// A tray exists from its first pass.
fn open(operator: Operator, request: Request, tray: TrayName) -> Response {
  database.write(request, operator.caller, (state, tx) => {
    earlier = state.passes.count_under(tray)
    if earlier >= max_passes_per_tray {
      fail error.conflict(
        "A tray has at most {max_passes_per_tray} passes.",
        code: "too_many_passes",
      )
    }

    state.passes.insert((tray, earlier + 1), Pass { opened_by: tx.user_id, opened_at: tx.now })
    Created(Opened { tray, pass: earlier + 1 }).respond()
  })
}
