// Cases and comparisons as they're sent. They have types of their own, so that a field that's added
// to a stored row isn't shown by accident.
import error
import json { Json }
import /src/billing/appeals { Appeal, AppealStatus }
import /src/billing/cases { Case, Status }
import /src/billing/comparisons { Line }
import /src/billing/corrections { Correction }
import /src/billing/days { Day, Period }
import /src/billing/limit
import /src/billing/rebuild { Reconciliation }
import /src/billing/roles { Role, Signature }
import /src/billing/tariffs { Money, PricedPart }
import /src/casework
import /src/state { State }

pub type PageSize = Int where 1 <= it <= 200

pub data CustomerLine { customer: Text, bills: Int, net: Money }

pub data CaseView is Json {
  id: Text,
  status: Status,
  evidence: Text,
  explanation: Text,
  corrections: List<Correction>,
  chargeable_from: Day,
  size: Money,
  refunds: Money,
  charges: Money,
  approval_level: Role,
  needs_approval: Bool,
  customers: List<CustomerLine>,
  usage: Reconciliation?,
  opened: Signature,
  verified: Signature?,
  approved: Signature?,
  rejected: Signature?,
}

pub fn case_view(state: State, id: Str, case: Case) -> CaseView {
  customers = state.comparisons.all().under(id).values().map(each => {
    CustomerLine { customer: each.customer, bills: each.lines.size, net: each.net() }
  })

  CaseView {
    id,
    status: case.status(),
    evidence: case.proposal.evidence,
    explanation: case.proposal.explanation,
    corrections: case.proposal.corrections,
    chargeable_from: case.figures.cutoff,
    size: case.figures.totals.size,
    refunds: case.figures.totals.refunds,
    charges: case.figures.totals.charges,
    approval_level: case.figures.level,
    needs_approval: casework.needs_approval(state, id, case),
    customers,
    usage: case.figures.reconciliation,
    opened: case.opened,
    verified: case.verified,
    approved: case.approved,
    rejected: case.rejected,
  }
}

pub data Side { usage: Int, cost: Money, written_off: Money, charged: Money }

pub data BillComparison {
  premises: Text,
  period: Period,
  before: Side,
  after: Side,
  adjustment: Money,
  calculation: List<PricedPart>,
}

pub data AppealView {
  status: AppealStatus,
  reason: Text,
  at: Moment,
  decided_at: Moment?,
  answer: Text?,
  corrected_by: Text?,
}

// It has nothing about any other customer.
pub data ComparisonView is Json {
  case: Text,
  customer: Text,
  explanation: Text,
  chargeable_from: Day,
  net: Money,
  appeal_by: Day?,
  appeal: AppealView?,
  bills: List<BillComparison>,
}

pub fn side(standing: limit.Standing) -> Side {
  limit.Standing { usage, cost, charged, .. } = standing
  Side { usage, cost, written_off: cost - charged, charged }
}

fn bill_comparison(line: Line) -> BillComparison {
  BillComparison {
    premises: line.premises,
    period: line.period,
    before: side(line.before),
    after: side(line.after),
    adjustment: line.adjustment(),
    calculation: line.parts,
  }
}

fn appeal_view(appeal: Appeal) -> AppealView {
  AppealView {
    status: appeal.status(),
    reason: appeal.reason,
    at: appeal.at,
    decided_at: appeal.decision?.by.at,
    answer: appeal.decision?.by.note,
    corrected_by: if appeal.decision?.ruling is some(:upheld(case)) { case } else { none },
  }
}

pub fn comparison_view(state: State, id: Str, customer: Str) -> ComparisonView {
  comparison = error.found(state.comparisons.get((id, customer)))
  case = state.cases.get(id) else panic("a comparison has a case")
  notice = state.notices.get((customer, id))
  ComparisonView {
    case: id,
    customer: comparison.customer,
    explanation: case.proposal.explanation,
    chargeable_from: case.figures.cutoff,
    net: comparison.net(),
    appeal_by: notice?.appeal_by,
    appeal: (notice?.appeal).map(appeal => appeal_view(appeal)),
    bills: comparison.lines.map(bill_comparison),
  }
}
