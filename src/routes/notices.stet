// A customer's comparisons, and appeals against them.
import error
import json { Json }
import server/http { Request, Response, SignedIn }
import server/verbs { Verbs }
import /src/access
import /src/billing/appeals { AppealStatus, Ruling }
import /src/billing/days { Day }
import /src/billing/ids { Note }
import /src/billing/tariffs { Money }
import /src/casework
import /src/state { State, database }
import ./views { ComparisonView }

pub fn add_routes(edit router: http.Router<Text>) {
  router.read("GET /me/comparisons", list_own)
  router.read("GET /me/comparisons/:id", show_own)
  router.write("POST /me/comparisons/:id/appeal", lodge)
  router.read("GET /appeals", list_pending)
  router.write("POST /cases/:id/comparisons/:customer/decision", decide)
}

data Wanted is http.Query { from: Text = "", limit: views.PageSize = 50 }

fn view(state: State, customer: Str, id: Str) -> ComparisonView {
  _ = error.found(state.notices.get((customer, id)))  // There's none until the case is approved.
  views.comparison_view(state, id, customer)
}

data NoticeLine { case: Text, net: Money, appeal_by: Day, appeal: AppealStatus? }
data NoticeList is Json { comparisons: List<NoticeLine>, next: Text? }

fn list_own(caller: SignedIn<Text>, request: Request, wanted: Wanted) -> NoticeList {
  database.read(request, state => {
    rows = state.notices.all().under(access.own_customer(state, caller.id))
    page = rows.page(wanted.from, wanted.limit, ((customer, id), notice) => {
      comparison = state.comparisons.get((id, customer)) else panic("a notice has a comparison")
      NoticeLine {
        case: id,
        net: comparison.net(),
        appeal_by: notice.appeal_by,
        appeal: notice.appeal?.status(),
      }
    })

    NoticeList { comparisons: page.items, next: page.next }
  })
}

fn show_own(caller: SignedIn<Text>, request: Request, id: Str) -> ComparisonView {
  database.read(request, state => view(state, access.own_customer(state, caller.id), id))
}

data Grounds is Json { reason: Note }

fn lodge(caller: SignedIn<Text>, request: Request, id: Str, body: Grounds) -> Response {
  database.write(request, caller, (state, tx) => {
    customer = access.own_customer(state, tx.user_id)
    is_found = state.notices.update((customer, id), notice => notice.lodge(body.reason, tx.now))
    if not is_found { fail error.not_found() }
    http.json_of(201, view(state, customer, id))
  })
}

data AppealLine { case: Text, customer: Text, reason: Text, at: Moment }
data AppealList is Json { appeals: List<AppealLine>, next: Text? }

fn list_pending(caller: SignedIn<Text>, request: Request, wanted: Wanted) -> AppealList {
  database.read(request, state => {
    access.require_reader(state, caller)
    rows = state.notices.all_by(it => it.pending_since)
    page = rows.page(wanted.from, wanted.limit, ((customer, id), notice) => {
      appeal = notice.appeal else panic("only appeals are in the index")
      AppealLine { case: id, customer, reason: appeal.reason, at: appeal.at }
    })

    AppealList { appeals: page.items, next: page.next }
  })
}

type Outcome = denied | upheld
data Verdict is Json { outcome: Outcome, corrected_by: Text?, note: Note }

fn Verdict.ruling(self) -> Ruling {
  match (@outcome, @corrected_by) {
    (:denied, none) => :denied
    (:upheld, some(case)) => :upheld(case)
    else => fail error.bad_request("give corrected_by if the appeal is upheld, and only then")
  }
}

fn decide(
  caller: SignedIn<Text>,
  request: Request,
  id: Str,
  customer: Str,
  body: Verdict,
) -> Response {
  database.write(request, caller, (state, tx) => {
    by = access.sign(state, tx, body.note)
    casework.decide_appeal(edit state, id, customer, body.ruling(), by)
    http.json_of(200, view(state, customer, id))
  })
}
