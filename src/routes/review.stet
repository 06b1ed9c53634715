// The staff's routes for cases.
import error
import json { Json }
import server/http { Request, Response, SignedIn }
import server/verbs { Verbs }
import /src/access
import /src/billing/cases { Proposal, Status }
import /src/billing/corrections { Correction }
import /src/billing/ids { Note }
import /src/billing/roles { Role, Signature }
import /src/billing/tariffs { Money }
import /src/casework
import /src/state { State, database }
import ./views { CaseView, ComparisonView }

pub fn add_routes(edit router: http.Router<Text>) {
  router.read("GET /cases", list)
  router.read("GET /cases/:id", show)
  router.read("GET /cases/:id/comparisons/:customer", show_comparison)
  router.write("POST /cases", open)
  router.write("POST /cases/:id/verify", verify)
  router.write("POST /cases/:id/approve", approve)
  router.write("POST /cases/:id/reject", reject)
}

data Wanted is http.Query { status: Status?, from: Text = "", limit: views.PageSize = 50 }
data CaseLine { id: Text, status: Status, size: Money, approval_level: Role, opened: Signature }
data CaseList is Json { cases: List<CaseLine>, next: Text? }

fn case_line(id: Str, case: cases.Case) -> CaseLine {
  (size, approval_level) = (case.figures.totals.size, case.figures.level)
  CaseLine { id, status: case.status(), size, approval_level, opened: case.opened }
}

fn list(caller: SignedIn<Text>, request: Request, wanted: Wanted) -> CaseList {
  database.read(request, state => {
    access.require_reader(state, caller)
    page = if wanted.status is some(status) {
      rows = state.cases.all_with_key(it => it.status, status.name)
      rows.page(wanted.from, wanted.limit, (id, case) => case_line(id, case))
    } else {
      state.cases.all().page(wanted.from, wanted.limit, (id, case) => case_line(id, case))
    }

    CaseList { cases: page.items, next: page.next }
  })
}

fn view(state: State, id: Str) -> CaseView {
  views.case_view(state, id, error.found(state.cases.get(id)))
}

fn show(caller: SignedIn<Text>, request: Request, id: Str) -> CaseView {
  database.read(request, state => {
    access.require_reader(state, caller)
    view(state, id)
  })
}

fn show_comparison(
  caller: SignedIn<Text>,
  request: Request,
  id: Str,
  customer: Str,
) -> ComparisonView {
  database.read(request, state => {
    access.require_reader(state, caller)
    views.comparison_view(state, id, customer)
  })
}

type Corrections = List<Correction> where 1 <= it.size <= 1_000, "must have 1 to 1000 corrections"
data NewCase is Json { evidence: Note, explanation: Note, corrections: Corrections }

fn open(caller: SignedIn<Text>, request: Request, new: NewCase) -> Response {
  database.write(request, caller, (state, tx) => {
    access.require_clerk(state, tx)
    proposal = Proposal {
      evidence: new.evidence,
      explanation: new.explanation,
      corrections: new.corrections,
    }

    id = tx.new_id()
    casework.open(edit state, id, proposal, access.sign(state, tx, none))
    http.json_of(201, view(state, id))
  })
}

data Remark is Json { note: Note? }
data Reason is Json { note: Note }

fn verify(caller: SignedIn<Text>, request: Request, id: Str, body: Remark) -> Response {
  database.write(request, caller, (state, tx) => {
    casework.verify(edit state, id, access.sign(state, tx, body.note))
    http.json_of(200, view(state, id))
  })
}

fn approve(caller: SignedIn<Text>, request: Request, id: Str, body: Remark) -> Response {
  database.write(request, caller, (state, tx) => {
    casework.approve(edit state, id, access.sign(state, tx, body.note))
    http.json_of(200, view(state, id))
  })
}

fn reject(caller: SignedIn<Text>, request: Request, id: Str, body: Reason) -> Response {
  database.write(request, caller, (state, tx) => {
    casework.reject(edit state, id, access.sign(state, tx, body.note))
    http.json_of(200, view(state, id))
  })
}
