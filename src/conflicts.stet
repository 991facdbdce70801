// The route that lists the conflicts.
import json { Json }
import server/http { Request }
import server/verbs { Verbs }
import ./access { Clerk }
import ./names { EnvelopeNumber }
import ./paging { Paging }
import ./state { database }

pub fn add_routes(edit router: http.Router<Text>) { router.read("GET /conflicts", list) }

data ConflictSummary is Json { envelope: EnvelopeNumber, opened_at: Moment }

data ConflictList { conflicts: List<ConflictSummary>, next: Text? }
ConflictList is Json { writes_null = true }

fn list(_: Clerk, request: Request, wanted: Paging) -> ConflictList {
  database.read(request, state => {
    page = state.conflicts.all().page(wanted.from, wanted.limit, (envelope, conflict) => {
      ConflictSummary { envelope, opened_at: conflict.opened_at }
    })

    ConflictList { conflicts: page.items, next: page.next }
  })
}
