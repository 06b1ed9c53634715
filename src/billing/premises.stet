// An address, who lived there when, and the bills that they were sent.
part proofs/premises

import error
import ./days { Day, Period, end_of_time }
import ./ids { Label }
import ./limit { Standing }
import ./tariffs { Money }

// `usage` and `amount` are as the billing system issued them, and never change. A bill that made up
// for a misreading may be negative. Both are zero for a piece that a case cut from another bill.
pub data Bill {
  period: Period,
  usage: Int,
  amount: Money,
  standing: Standing,
  corrected_by: List<Text> = [],  // The cases that brought it to that standing, oldest first.
} where not corrected_by.is_empty() or standing == limit.as_issued(usage, amount)

pub fn issued(period: Period, usage: Int, amount: Money) -> Bill {
  Bill { period, usage, amount, standing: limit.as_issued(usage, amount) }
}

// Nothing is issued for a piece that a case cuts or moves, and that's all that marks one. So this
// is also true of a corrected bill that was issued at zero.
pub fn Bill.is_piece(self) -> Bool {
  @usage == 0 and @amount == 0 and not @corrected_by.is_empty()
}

// Bills are kept inside their tenancy, so there's no way to hold one for anyone else's days.
pub data Tenancy { customer: Text, tariff: Text, period: Period, bills: List<Bill> = [] }
  where are_inside(bills, period) and are_billed_once(bills)

// Who holds some days, and on which tariff.
pub data Holder { customer: Text, tariff: Text }

pub fn Tenancy.holder(self) -> Holder { Holder { customer: @customer, tariff: @tariff } }

pub fn Holder.tenancy(self, period: Period) -> Tenancy {
  Tenancy { customer: @customer, tariff: @tariff, period }
}

// A bill that a case cut or moved, as it stood until then, and whose it was.
pub data Replaced { holder: Holder, bill: Bill, case: Text }

pub data Premises {
  address: Label,
  tenancies: List<Tenancy> = [],
  vacant: List<Bill> = [],  // The pieces that have no tenant, and are charged to nobody.
  replaced: List<Replaced> = [],
} where are_let_once(tenancies) and are_billed_once(vacant) and are_unlet(vacant, tenancies)

// Who holds an address on which days, apart from what they were billed.
pub data Occupancy { tenancies: List<Tenancy> }
  where are_let_once(tenancies) and tenancies.all(tenancy => tenancy.bills.is_empty())

pub fn Premises.occupancy(self) -> Occupancy {
  claim result.tenancies.size == @tenancies.size and every i, tenancy in @tenancies {
    result.tenancies[i].holder() == tenancy.holder()
      and result.tenancies[i].period == tenancy.period
  }

  Occupancy { tenancies: @tenancies.map(tenancy => tenancy.holder().tenancy(tenancy.period)) }
}

// It has no holder if it's a vacant piece.
pub data HeldBill { holder: Holder?, bill: Bill }

pub spec fn Premises.holds(self, held: HeldBill) -> Bool {
  holder = held.holder else return @vacant.has(held.bill)
  any tenancy in @tenancies { tenancy.holder() == holder and tenancy.bills.has(held.bill) }
}

// Each bill and vacant piece is just as it was, with the same holder, and there are no others.
pub spec fn Premises.has_same_bills(self, was: Premises) -> Bool {
  @vacant == was.vacant
    and @replaced == was.replaced
    and every held: HeldBill { @holds(held) == was.holds(held) }
}

// The day is on a current bill or a vacant piece.
pub spec fn Premises.is_billed_on(self, day: Day) -> Bool {
  (any piece in @vacant { piece.period.has(day) }) or any tenancy in @tenancies {
    any bill in tenancy.bills { bill.period.has(day) }
  }
}

pub spec fn are_in_order(all: [HeldBill]) -> Bool {
  every j in 0..all.size {
    every i in 0..j { all[i].bill.period.until <= all[j].bill.period.from }
  }
}

fn held_by(holder: Holder?, bills: [Bill]) -> List<HeldBill> {
  proved require are_billed_once(bills)
  claim are_in_order(result)
  claim every held: HeldBill {
    result.has(held) == (held.holder == holder and bills.has(held.bill))
  }

  bills.map(bill => HeldBill { holder, bill })
}

fn Premises.tenants_bills(self) -> List<HeldBill> {
  claim are_in_order(result)
  claim every held: HeldBill {
    result.has(held) == (held.holder is not none and @holds(held))
  }

  var all = List<HeldBill>()
  for at, tenancy in @tenancies {
    invariant every held in all {
      every i in at..@tenancies.size { held.bill.period.until <= @tenancies[i].period.from }
    }

    invariant every held: HeldBill {
      all.has(held) == any i in 0..at {
        @tenancies[i].holder() == held.holder and @tenancies[i].bills.has(held.bill)
      }
    }

    all.append(held_by(tenancy.holder(), tenancy.bills))
  }

  all
}

// The current bills and the vacant pieces, in order.
pub fn Premises.all_bills(self) -> List<HeldBill> {
  claim are_in_order(result)
  claim every held: HeldBill { result.has(held) == @holds(held) }

  (billed, vacant) = (@tenants_bills(), held_by(none, @vacant))
  proof vacant_days_are_unlet(self)
  prove every a in billed {
    every b in vacant { not a.bill.period.overlaps(b.bill.period) }
  }

  (billed + vacant).sorted_by(held => held.bill.period.from)
}

fn are_inside(bills: [Bill], period: Period) -> Bool {
  bills.all(bill => period.covers(bill.period))
}

fn are_billed_once(bills: [Bill]) -> Bool {
  every i in 1..bills.size { bills[i - 1].period.until <= bills[i].period.from }
}

fn are_let_once(tenancies: [Tenancy]) -> Bool {
  every i in 1..tenancies.size { tenancies[i - 1].period.until <= tenancies[i].period.from }
}

fn are_unlet(pieces: [Bill], tenancies: [Tenancy]) -> Bool {
  pieces.all(piece => {
    next = tenancies.get(tenancies.partition_point(each => each.period.until <= piece.period.from))
    piece.period.until <= (next?.period.from else end_of_time)
  })
}

pub fn Occupancy.is_let_on(self, day: Day) -> Bool {
  claim result == any each in @tenancies { each.period.has(day) }

  next = @tenancies.get(@tenancies.partition_point(each => each.period.until <= day))
  next is some(tenancy) and tenancy.period.from <= day
}

// The tenancies that share a day with the period.
pub fn during(tenancies: [Tenancy], period: Period) -> [Tenancy] {
  proved require are_let_once(tenancies)
  claim every each in result { tenancies.has(each) }
  claim every each in tenancies {
    if each.period.overlaps(period) { result.has(each) }
  }

  claim every j in 0..result.size {
    every i in 0..j { result[i].period.until <= result[j].period.from }
  }

  rest = tenancies[tenancies.partition_point(each => each.period.until <= period.from)..]
  rest[..rest.partition_point(each => each.period.from < period.until)]
}

// One of the tenancies gives this holder all of the period.
pub spec fn lets(tenancies: [Tenancy], holder: Holder, period: Period) -> Bool {
  any tenancy in tenancies { tenancy.holder() == holder and tenancy.period.covers(period) }
}

// Every bill in `some_of` that a case has corrected is in `all`, for the same customer.
spec fn has_corrections_of(all: [Tenancy], some_of: [Tenancy]) -> Bool {
  every tenancy in some_of {
    every bill in tenancy.bills {
      bill.corrected_by.is_empty()
        or any each in all { each.customer == tenancy.customer and each.bills.has(bill) }
    }
  }
}

// No correction has been made, changed, lost or given to another customer.
pub spec fn same_corrections(was: [Tenancy], now: [Tenancy]) -> Bool {
  has_corrections_of(was, now) and has_corrections_of(now, was)
}

// Each bill's days were already let to the customer, and on the tariff, that it's now under.
pub spec fn keeps_holders(was: [Tenancy], now: [Tenancy]) -> Bool {
  every tenancy in now {
    every bill in tenancy.bills { lets(was, tenancy.holder(), bill.period) }
  }
}

fn outside_tenancy() -> error.Error {
  error.conflict("a bill would cover days outside its customer's tenancy", code: "outside_tenancy")
}

fn bill_corrected() -> error.Error {
  error.conflict("a case has corrected that bill", code: "bill_corrected")
}

fn Premises.check_may_let(self, period: Period) {
  if @vacant.any(piece => piece.period.overlaps(period)) {
    fail error.conflict("a case found some of those billed days vacant", code: "bill_corrected")
  }
}

fn Premises.set_tenancies(edit self, take tenancies: List<Tenancy>) {
  claim if succeeds {
    (every each in old tenancies { @tenancies.has(each) })
      and every each in @tenancies { (old tenancies).has(each) }
  }

  tenancies.sort_by(tenancy => tenancy.period.from)
  if not are_let_once(tenancies) {
    fail error.conflict("two tenancies would share a day", code: "tenancies_overlap")
  }

  @tenancies = tenancies
}

fn Premises.find_tenancy(self, from: Day) -> Int {
  error.found(@tenancies.find_where(tenancy => tenancy.period.from == from))
}

pub fn Premises.add_tenancy(edit self, take tenancy: Tenancy) {
  claim if succeeds and (old tenancy).bills.is_empty() {
    same_corrections(old @tenancies, @tenancies)
  }

  @check_may_let(tenancy.period)
  @set_tenancies(@tenancies + [tenancy])
}

// Changes the tenancy that begins on `from`, as when its customer moves out. It keeps its bills.
// Once it has any it keeps its tariff too, since a case would price them by the new one.
pub fn Premises.amend_tenancy(edit self, from: Day, customer: Str, tariff: Str, period: Period) {
  claim if succeeds { same_corrections(old @tenancies, @tenancies) }

  at = @find_tenancy(from)
  @check_may_let(period)
  bills = @tenancies[at].bills
  if tariff != @tenancies[at].tariff and not bills.is_empty() {
    fail error.conflict("end this tenancy, and start another on that tariff", code: "has_bills")
  }

  changes_hands = customer != @tenancies[at].customer and not bills.is_empty()
  if changes_hands or not are_inside(bills, period) { fail outside_tenancy() }
  var tenancies = copy @tenancies
  tenancies[at] = Tenancy { customer, tariff, period, bills }
  @set_tenancies(tenancies)
}

pub fn Premises.remove_tenancy(edit self, from: Day) {
  claim if succeeds { same_corrections(old @tenancies, @tenancies) }

  at = @find_tenancy(from)
  if not @tenancies[at].bills.is_empty() { fail outside_tenancy() }
  @set_tenancies(@tenancies[..at] + @tenancies[at + 1..])
}

fn Premises.set_bills(edit self, at: Int, take bills: List<Bill>) {
  proved require 0 <= at < @tenancies.size
  spec was = old @tenancies[at].bills
  claim if succeeds
      and (every bill in was { bill.corrected_by.is_empty() or (old bills).has(bill) })
      and (every bill in old bills { bill.corrected_by.is_empty() or was.has(bill) }) {
    same_corrections(old @tenancies, @tenancies)
  }

  var tenancies = copy @tenancies
  period = tenancies[at].period
  if not are_inside(bills, period) { fail outside_tenancy() }
  if not are_billed_once(bills) {
    fail error.conflict("a day would be billed twice", code: "bills_overlap")
  }

  tenancies[at] = Tenancy { ..tenancies[at], period, bills }
  @set_tenancies(tenancies)
}

// Adds bills to the tenancy that begins on `from`.
pub fn Premises.add_bills(edit self, from: Day, new_bills: [Bill]) {
  claim if succeeds and new_bills.all(bill => bill.corrected_by.is_empty()) {
    same_corrections(old @tenancies, @tenancies)
  }

  at = @find_tenancy(from)
  @set_bills(at, (@tenancies[at].bills + new_bills).sorted_by(bill => bill.period.from))
}

// Returns the positions of a tenancy, and of its bill that begins on `from`.
fn Premises.find_bill(self, from: Day) -> (Int, Int)? {
  tenancy = @tenancies.partition_point(each => each.period.until <= from)
  bills = (try @tenancies.get(tenancy)).bills
  bill = bills.partition_point(each => each.period.from < from)
  if bills.get(bill)?.period.from == from { (tenancy, bill) } else { none }
}

// Takes out a bill that was recorded by mistake.
pub fn Premises.remove_bill(edit self, from: Day) {
  claim if succeeds { same_corrections(old @tenancies, @tenancies) }

  if @vacant.any(piece => piece.period.from == from) { fail bill_corrected() }
  (tenancy, at) = error.found(@find_bill(from))
  bills = @tenancies[tenancy].bills
  if not bills[at].corrected_by.is_empty() { fail bill_corrected() }
  @set_bills(tenancy, bills[..at] + bills[at + 1..])
}

fn Bill.corrected(self, standing: Standing?, case: Str) -> Bill {
  Bill { ..self, standing: standing else return self, corrected_by: @corrected_by + [Text(case)] }
}

pub spec fn Premises.has_bill(self, customer: Str, period: Period, standing: Standing) -> Bool {
  any tenancy in @tenancies {
    tenancy.customer == customer
      and any bill in tenancy.bills { bill.period == period and bill.standing == standing }
  }
}

// The two differ at most in where their bills stand, and in which cases brought them there.
pub spec fn Premises.is_laid_out_as(self, was: Premises) -> Bool {
  @address == was.address
    and @vacant == was.vacant
    and @replaced == was.replaced
    and @tenancies.size == was.tenancies.size
    and every t, now in @tenancies {
      now.customer == was.tenancies[t].customer
        and now.tariff == was.tenancies[t].tariff
        and now.period == was.tenancies[t].period
        and now.bills.size == was.tenancies[t].bills.size
        and every b, bill in now.bills { bill.was_issued_as(was.tenancies[t].bills[b]) }
    }
}

spec fn Bill.was_issued_as(self, other: Bill) -> Bool {
  @period == other.period and @usage == other.usage and @amount == other.amount
}

// The holder has this bill, though it may have been corrected since.
pub spec fn Premises.has_issued(self, holder: Holder, issue: Bill) -> Bool {
  any tenancy in @tenancies {
    tenancy.holder() == holder and any bill in tenancy.bills { bill.was_issued_as(issue) }
  }
}

pub spec fn Premises.bill_at(self, tenancy: Int, bill: Int) -> Bill? {
  @tenancies.get(tenancy)?.bills.get(bill)
}

// Gives bills their new standings, which are listed by each bill's first day.
pub fn Premises.correct_bills(edit self, standings: Map<Day, Standing>, case: Str) {
  require standings.all((from, _) => @find_bill(from) is not none)
  claim @is_laid_out_as(old self)
  claim every t, tenancy in old @tenancies {
    every b, was in tenancy.bills {
      @bill_at(t, b) is some(now)
        and if standings.get(was.period.from) is some(standing) {
          now.standing == standing and now.corrected_by == was.corrected_by + [Text(case)]
        } else {
          now == was
        }
    }
  }

  @tenancies = @tenancies.map(tenancy => Tenancy {
    ..tenancy,
    bills: tenancy.bills.map(bill => bill.corrected(standings.get(bill.period.from), case)),
  })
}

// Whether the one case corrected some of the same days after the other. A piece has the history of
// the bill that it was cut from, so this holds wherever those days have gone since.
pub fn Premises.was_corrected_in_order(self, earlier: Str, later: Str) -> Bool {
  @all_bills().any(held => {
    cases = held.bill.corrected_by
    cases.find(earlier) is some(at) and cases[at + 1..].has(later)
  })
}
