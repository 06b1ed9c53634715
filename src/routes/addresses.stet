// Premises, their tenancies, and the bills that were issued for them. A tenancy or a bill is named
// by its first day.
import error
import json { Json }
import server/http { Request, Response, SignedIn }
import server/saved_state { Tx }
import server/verbs { Verbs }
import /src/access
import /src/billing/days { Day, Period, day_at }
import /src/billing/ids { Code, Label }
import /src/billing/premises { Bill, Premises, Tenancy }
import /src/billing/tariffs { Money }
import /src/state { State, database }
import ./views

pub fn add_routes(edit router: http.Router<Text>) {
  router.read("GET /premises/:id", show)
  router.write("PUT /premises/:id", save)
  router.write("POST /premises/:id/tenancies", add_tenancy)
  router.write("PUT /premises/:id/tenancies/:from", amend_tenancy)
  router.write("DELETE /premises/:id/tenancies/:from", remove_tenancy)
  router.write("POST /premises/:id/tenancies/:from/bills", add_bills)
  router.write("DELETE /premises/:id/bills/:from", remove_bill)
}

data BillView {
  period: Period,
  usage: Int,
  amount: Money,
  now: views.Side,
  corrected_by: List<Text>,
}

data TenancyView { customer: Text, tariff: Text, period: Period, bills: List<BillView> }
data VacantView { period: Period, corrected_by: List<Text> }
data ReplacedView { customer: Text, tariff: Text, bill: BillView, replaced_by: Text }

// The last two are left out until they have something in them.
data PremisesView is Json {
  address: Text,
  meters: List<Text>,
  tenancies: List<TenancyView>,
  vacant: List<VacantView>?,
  replaced: List<ReplacedView>?,
}

fn bill_view(bill: Bill) -> BillView {
  BillView {
    period: bill.period,
    usage: bill.usage,
    amount: bill.amount,
    now: views.side(bill.standing),
    corrected_by: bill.corrected_by,
  }
}

fn show(caller: SignedIn<Text>, id: Str) -> PremisesView {
  state = database.state()
  access.require_reader(state, caller)
  found = error.found(state.premises.get(id))
  tenancies = found.tenancies.map(tenancy => TenancyView {
    customer: tenancy.customer,
    tariff: tenancy.tariff,
    period: tenancy.period,
    bills: tenancy.bills.map(bill_view),
  })

  vacant =
    found.vacant.map(piece => VacantView { period: piece.period, corrected_by: piece.corrected_by })
  replaced = found.replaced.map(each => ReplacedView {
    customer: each.holder.customer,
    tariff: each.holder.tariff,
    bill: bill_view(each.bill),
    replaced_by: each.case,
  })

  PremisesView {
    address: found.address,
    meters: state.meters.all_with_key(it => it.premises, id).keys(),
    tenancies,
    vacant: if vacant.is_empty() { none } else { vacant },
    replaced: if replaced.is_empty() { none } else { replaced },
  }
}

data Address is Json { address: Label }

fn save(caller: SignedIn<Text>, request: Request, id: Code, body: Address) -> Response {
  database.write(request, caller, (state, tx) => {
    access.require_clerk(state, tx)
    site = state.premises.get(id) else Premises { address: body.address }
    state.premises.put(id, Premises { ..site, address: body.address })
    http.empty(204)
  })
}

fn change_as_clerk(
  edit state: State,
  tx: Tx,
  id: Str,
  change: fn(edit Premises) fails error.Error,
) -> Response {
  access.require_clerk(state, tx)
  access.require_other_premises(state, tx, id)
  if not state.premises.update(id, change) { fail error.not_found() }
  http.empty(204)
}

data Lease is Json { customer: Code, tariff: Code, period: Period }

fn Lease.check(self, state: State, tx: Tx) {
  access.require_clerk(state, tx)  // first, so that nobody else learns which customers exist
  access.require_other_customer(state, tx, @customer)
  _ = error.check_field("customer", state.customers.get(@customer), "isn't a customer")
  _ = error.check_field("tariff", state.tariffs.get(@tariff), "isn't a tariff")
}

fn add_tenancy(caller: SignedIn<Text>, request: Request, id: Str, lease: Lease) -> Response {
  database.write(request, caller, (state, tx) => {
    lease.check(state, tx)
    tenancy = Tenancy { customer: lease.customer, tariff: lease.tariff, period: lease.period }
    change_as_clerk(edit state, tx, id, found => found.add_tenancy(tenancy))
  })
}

fn amend_tenancy(
  caller: SignedIn<Text>,
  request: Request,
  id: Str,
  from: Day,
  lease: Lease,
) -> Response {
  database.write(request, caller, (state, tx) => {
    lease.check(state, tx)
    change_as_clerk(edit state, tx, id, found => {
      found.amend_tenancy(from, lease.customer, lease.tariff, lease.period)
    })
  })
}

fn remove_tenancy(caller: SignedIn<Text>, request: Request, id: Str, from: Day) -> Response {
  database.write(request, caller, (state, tx) => {
    change_as_clerk(edit state, tx, id, found => found.remove_tenancy(from))
  })
}

type BilledUsage = Int where -999_999_999 <= it <= 999_999_999
type BilledAmount = Money where -1_000_000_000 <= it <= 1_000_000_000
data IssuedBill { period: Period, usage: BilledUsage, amount: BilledAmount }
data IssuedBills is Json { bills: List<IssuedBill> }

fn add_bills(
  caller: SignedIn<Text>,
  request: Request,
  id: Str,
  from: Day,
  body: IssuedBills,
) -> Response {
  database.write(request, caller, (state, tx) => {
    change_as_clerk(edit state, tx, id, found => {
      is_past = body.bills.all(bill => bill.period.until <= day_at(tx.now))
      error.check(is_past, "a bill's period has to be over", code: "in_the_future")
      bills = body.bills.map(bill => premises.issued(bill.period, bill.usage, bill.amount))
      found.add_bills(from, bills)
    })
  })
}

fn remove_bill(caller: SignedIn<Text>, request: Request, id: Str, from: Day) -> Response {
  database.write(request, caller, (state, tx) => {
    change_as_clerk(edit state, tx, id, found => found.remove_bill(from))
  })
}
