// A customer's comparisons, and appeals against them.
import error
import json { Json }
import server/http { Request, Response, SignedIn }
import server/verbs { Verbs }
import /src/access
import /src/billing/appeals { Ruling }
import /src/billing/ids { Note }
import /src/casework
import /src/state { database }
import ./own
import ./views { ComparisonView }

pub fn add_routes(edit router: http.Router<Text>) {
  router.read("GET /me/comparisons", list_own)
  router.read("GET /me/comparisons/:id", show_own)
  router.write("POST /me/comparisons/:id/appeal", lodge)
  router.read("GET /appeals", list_pending)
  router.write("POST /cases/:id/comparisons/:customer/decision", decide)
}

data Wanted is http.Query { from: Text = "", limit: views.PageSize = 50 }

fn list_own(caller: SignedIn<Text>, request: Request, wanted: Wanted) -> own.NoticeList {
  database.read(request, state => own.list(state, caller.id, wanted.from, wanted.limit))
}

fn show_own(caller: SignedIn<Text>, request: Request, id: Str) -> ComparisonView {
  database.read(request, state => own.comparison(state, caller.id, id))
}

data Grounds is Json { reason: Note }

fn lodge(caller: SignedIn<Text>, request: Request, id: Str, body: Grounds) -> Response {
  database.write(request, caller, (state, tx) => {
    http.json_of(201, own.appeal(edit state, tx.user_id, id, body.reason, tx.now))
  })
}

data AppealLine { case: Text, customer: Text, reason: Text, at: Moment }
data AppealList is Json { appeals: List<AppealLine>, next: Text? }

fn list_pending(caller: SignedIn<Text>, request: Request, wanted: Wanted) -> AppealList {
  database.read(request, state => {
    access.require_reader(state, caller)
    rows = state.notices.all_by(it => it.pending_since)
    page = rows.page(wanted.from, wanted.limit, ((customer, id), notice) => {
      appeal = notice.appeal else panic("only appeals are in the index")
      AppealLine { case: id, customer, reason: appeal.reason, at: appeal.at }
    })

    AppealList { appeals: page.items, next: page.next }
  })
}

type Outcome = denied | upheld
data Verdict is Json { outcome: Outcome, corrected_by: Text?, note: Note }

fn Verdict.ruling(self) -> Ruling {
  match (@outcome, @corrected_by) {
    (:denied, none) => :denied
    (:upheld, some(case)) => :upheld(case)
    else => fail error.bad_request("give corrected_by if the appeal is upheld, and only then")
  }
}

fn decide(
  caller: SignedIn<Text>,
  request: Request,
  id: Str,
  customer: Str,
  body: Verdict,
) -> Response {
  database.write(request, caller, (state, tx) => {
    by = access.sign(state, tx, body.note)
    casework.decide_appeal(edit state, id, customer, body.ruling(), by)
    http.json_of(200, views.comparison_view(state, id, customer))
  })
}
