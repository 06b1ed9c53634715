// Cases and comparisons as they're sent. They have types of their own, so that a field that's added
// to a stored row isn't shown by accident.
import json { Json }
import /src/billing/cases { Case, Status }
import /src/billing/comparisons { Comparison, CorrectedBill }
import /src/billing/corrections { Correction }
import /src/billing/days { Day, Period }
import /src/billing/limit
import /src/billing/rebuild { Reconciliation }
import /src/billing/roles { Role, Signature }
import /src/billing/tariffs { Money, PricedPart }
import /src/state { State }

pub data CustomerLine { customer: Text, bills: Int, net: Money }

pub data CaseView is Json {
  id: Text,
  status: Status,
  evidence: Text,
  explanation: Text,
  corrections: List<Correction>,
  chargeable_from: Day,
  size: Money,
  refunds: Money,
  charges: Money,
  approval_level: Role,
  customers: List<CustomerLine>,
  usage: Reconciliation?,
  opened: Signature,
  verified: Signature?,
  approved: Signature?,
  rejected: Signature?,
}

pub fn case_view(state: State, id: Str, case: Case) -> CaseView {
  customers = state.comparisons.all().under(id).values().map(each => {
    CustomerLine { customer: each.customer, bills: each.bills.size, net: each.net() }
  })

  CaseView {
    id,
    status: case.status(),
    evidence: case.proposal.evidence,
    explanation: case.proposal.explanation,
    corrections: case.proposal.corrections,
    chargeable_from: case.figures.cutoff,
    size: case.figures.totals.size,
    refunds: case.figures.totals.refunds,
    charges: case.figures.totals.charges,
    approval_level: case.figures.level,
    customers,
    usage: case.figures.reconciliation,
    opened: case.opened,
    verified: case.verified,
    approved: case.approved,
    rejected: case.rejected,
  }
}

pub data Side { usage: Int, cost: Money, written_off: Money, charged: Money }

pub data BillComparison {
  premises: Text,
  period: Period,
  before: Side,
  after: Side,
  adjustment: Money,
  calculation: List<PricedPart>,
}

// It has nothing about any other customer.
pub data ComparisonView is Json {
  case: Text,
  customer: Text,
  explanation: Text,
  chargeable_from: Day,
  net: Money,
  bills: List<BillComparison>,
}

pub fn side(standing: limit.Standing) -> Side {
  limit.Standing { usage, cost, charged, .. } = standing
  Side { usage, cost, written_off: cost - charged, charged }
}

fn bill_comparison(bill: CorrectedBill) -> BillComparison {
  BillComparison {
    premises: bill.premises,
    period: bill.period,
    before: side(bill.before),
    after: side(bill.after),
    adjustment: bill.adjustment(),
    calculation: bill.parts,
  }
}

pub fn comparison_view(id: Str, case: Case, comparison: Comparison) -> ComparisonView {
  ComparisonView {
    case: id,
    customer: comparison.customer,
    explanation: case.proposal.explanation,
    chargeable_from: case.figures.cutoff,
    net: comparison.net(),
    bills: comparison.bills.map(bill_comparison),
  }
}
