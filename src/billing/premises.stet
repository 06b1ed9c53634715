// An address, who lived there when, and the bills that they were sent.
import error
import ./days { Day, Period }
import ./ids { Label }
import ./limit { Standing }
import ./tariffs { Money }

// `usage` and `amount` are as the billing system issued them, and never change. A bill that made up
// for a misreading may be negative.
pub data Bill {
  period: Period,
  usage: Int,
  amount: Money,
  standing: Standing,
  corrected_by: List<Text> = [],  // The cases that brought it to that standing, oldest first.
} where not corrected_by.is_empty() or standing == limit.as_issued(usage, amount)

pub fn issued(period: Period, usage: Int, amount: Money) -> Bill {
  Bill { period, usage, amount, standing: limit.as_issued(usage, amount) }
}

// Bills are kept inside their tenancy, so there's no way to hold one for anyone else's days.
pub data Tenancy { customer: Text, tariff: Text, period: Period, bills: List<Bill> = [] }
  where are_inside(bills, period) and are_billed_once(bills)

pub data Premises { address: Label, tenancies: List<Tenancy> = [] } where are_let_once(tenancies)

fn are_inside(bills: [Bill], period: Period) -> Bool {
  bills.all(bill => period.covers(bill.period))
}

fn are_billed_once(bills: [Bill]) -> Bool {
  every i in 1..bills.size { bills[i - 1].period.until <= bills[i].period.from }
}

fn are_let_once(tenancies: [Tenancy]) -> Bool {
  every i in 1..tenancies.size { tenancies[i - 1].period.until <= tenancies[i].period.from }
}

pub fn Premises.is_let_on(self, day: Day) -> Bool { @tenancies.any(each => each.period.has(day)) }

fn outside_tenancy() -> error.Error {
  error.conflict("a bill would cover days outside its customer's tenancy", code: "outside_tenancy")
}

fn Premises.set_tenancies(edit self, take tenancies: List<Tenancy>) {
  tenancies.sort_by(tenancy => tenancy.period.from)
  if not are_let_once(tenancies) {
    fail error.conflict("two tenancies would share a day", code: "tenancies_overlap")
  }

  @tenancies = tenancies
}

fn Premises.find_tenancy(self, from: Day) -> Int {
  error.found(@tenancies.find_where(tenancy => tenancy.period.from == from))
}

pub fn Premises.add_tenancy(edit self, take tenancy: Tenancy) {
  @set_tenancies(@tenancies + [tenancy])
}

// Changes the tenancy that begins on `from`, as when its customer moves out. It keeps its bills.
pub fn Premises.amend_tenancy(edit self, from: Day, customer: Str, tariff: Str, period: Period) {
  at = @find_tenancy(from)
  bills = @tenancies[at].bills
  changes_hands = customer != @tenancies[at].customer and not bills.is_empty()
  if changes_hands or not are_inside(bills, period) { fail outside_tenancy() }
  var tenancies = copy @tenancies
  tenancies[at] = Tenancy { customer, tariff, period, bills }
  @set_tenancies(tenancies)
}

pub fn Premises.remove_tenancy(edit self, from: Day) {
  at = @find_tenancy(from)
  if not @tenancies[at].bills.is_empty() { fail outside_tenancy() }
  _ = @tenancies.remove(at)
}

// Adds bills to the tenancy that begins on `from`.
pub fn Premises.add_bills(edit self, from: Day, new_bills: [Bill]) {
  at = @find_tenancy(from)
  bills = (@tenancies[at].bills + new_bills).sorted_by(bill => bill.period.from)
  if not are_inside(bills, @tenancies[at].period) { fail outside_tenancy() }
  if not are_billed_once(bills) {
    fail error.conflict("a day would be billed twice", code: "bills_overlap")
  }

  @tenancies[at].bills = bills
}

// Returns the positions of a tenancy, and of its bill that begins on `from`.
fn Premises.find_bill(self, from: Day) -> (Int, Int)? {
  tenancy = try @tenancies.find_where(each => each.period.has(from))
  (tenancy, try @tenancies[tenancy].bills.find_where(bill => bill.period.from == from))
}

// Takes out a bill that was recorded by mistake.
pub fn Premises.remove_bill(edit self, from: Day) {
  (tenancy, bill) = error.found(@find_bill(from))
  if not @tenancies[tenancy].bills[bill].corrected_by.is_empty() {
    fail error.conflict("a case has corrected that bill", code: "bill_corrected")
  }

  _ = @tenancies[tenancy].bills.remove(bill)
}

pub fn Premises.correct_bill(edit self, from: Day, standing: Standing, case: Str) {
  (tenancy, at) =
    @find_bill(from) else panic("a case is only approved while its bills are on record")
  edit bill = @tenancies[tenancy].bills[at]
  bill.corrected_by.push(case)
  bill.standing = standing
}

// The cases that corrected a bill after this one did.
pub fn Premises.corrections_since(self, from: Day, case: Str) -> [Text] {
  (tenancy, at) = @find_bill(from) else panic("a corrected bill is never removed")
  cases = @tenancies[tenancy].bills[at].corrected_by
  cases[(cases.find(case) else panic("that case corrected the bill")) + 1..]
}
