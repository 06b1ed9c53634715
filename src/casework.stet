// What each step of a case reads from the stored records, and does to them.
import error
import server/store
import ./billing/appeals { Decision, Notice, Ruling }
import ./billing/cases { Case, Figures, Proposal }
import ./billing/comparisons { Comparison, CorrectedBill }
import ./billing/corrections { Correction }
import ./billing/days { Day, day_at }
import ./billing/meters { Assignment, Meter }
import ./billing/premises { Premises }
import ./billing/rebuild { Books }
import ./billing/refusals { blocked }
import ./billing/roles { Signature }
import ./history
import ./state { State }

// A case is worked out inside one change to the store, which gets about a second of CPU time. These
// keep the largest case inside that.
const max_meters = 100
const max_bills = 12_000

fn corrected_meters(state: State, facts: [Correction], today: Day) -> Map<Text, Meter> {
  corrections.check_consistent(facts)
  var corrected = Map<Text, Meter>()
  for fact in facts {
    id = fact.meter()
    if fact is :assignment(move) and not state.premises.has(move.premises) {
      fail blocked("unknown_premises", "premises {move.premises} aren't on record")
    }

    if fact.reading_date() is some(date) and date > today {
      fail error.bad_request("a reading can't be dated after today", code: "in_the_future")
    }

    if not corrected.has(id) {
      meter = state.meters.get(id) else fail blocked("unknown_meter", "meter {id} isn't on record")
      corrected[id] = corrections.corrected(id, meter, facts)
    }

    fact.check_plausible(corrected[id])
  }

  corrected
}

fn touched_by(state: State, facts: [Correction]) -> List<Assignment> {
  facts.flat_map(fact => fact.touches(state.meters.get(fact.meter()) else panic("it was checked")))
}

// A meter as it will be once the case is approved.
spec fn true_meter(state: State, corrected: Map<Text, Meter>, id: Text) -> Meter? {
  corrected.get(id) else state.meters.row(id)
}

// These are true meters, and the only ones left out are those that never serve touched premises.
spec fn has_every_meter(
  found: Map<Text, Meter>,
  state: State,
  corrected: Map<Text, Meter>,
  touched: [Assignment],
) -> Bool {
  (every id, meter in found { true_meter(state, corrected, id) == meter }) and every id: Text {
    if not found.has(id) and true_meter(state, corrected, id) is some(meter) {
      every each in touched { not meter.ever_serves(each.premises) }
    }
  }
}

// The books have the premises and tariffs as they're stored, and all of the touched premises.
spec fn has_every_site(books: Books, state: State, touched: [Assignment]) -> Bool {
  (every id, site in books.premises { state.premises.row(id) == site })
    and (every id, tariff in books.tariffs { state.tariffs.row(id) == tariff })
    and every each in touched { books.premises.has(each.premises) }
}

fn add_meters_of(edit found: Map<Text, Meter>, state: State, site: Text) {
  claim every id: Text {
    if (old found).has(id) { found.get(id) == (old found).get(id) }
  }

  claim every id, meter in found { (old found).has(id) or state.meters.row(id) == meter }
  claim every id: Text {
    if state.meters.row(id) is some(meter) and meter.ever_serves(site) { found.has(id) }
  }

  for id in state.meters.all_with_key(it => it.premises, site).keys() {
    _ = found.get_or_insert_by(id, () => state.meters.get(id) else panic("it's indexed"))
  }
}

fn gather_meters(
  state: State,
  corrected: Map<Text, Meter>,
  touched: [Assignment],
) -> Map<Text, Meter> {
  claim has_every_meter(result, state, corrected, touched)

  var found = copy corrected
  sites = Set.of(touched.map(each => each.premises)).keys()
  for at, site in sites {
    invariant every id, meter in found { true_meter(state, corrected, id) == meter }
    invariant every id: Text {
      if corrected.has(id) { found.has(id) }
    }

    invariant every id: Text {
      if not found.has(id) and state.meters.row(id) is some(meter) {
        every i in 0..at { not meter.ever_serves(sites[i]) }
      }
    }

    add_meters_of(edit found, state, site)
  }

  prove every each in touched { sites.has(each.premises) }
  found
}

fn gather_books(state: State, corrected: Map<Text, Meter>, touched: [Assignment]) -> Books {
  claim if succeeds { has_every_meter(result.meters, state, corrected, touched) }
  claim if succeeds { has_every_site(result, state, touched) }

  var books = Books {
    meters: gather_meters(state, corrected, touched),
    premises: Map(),
    tariffs: Map(),
  }

  if books.meters.size > max_meters {
    fail error.new(422, "a case may involve at most {max_meters} meters", code: "case_too_large")
  }

  served = books.meters.map((_, meter) => meter.timeline()).flat_map(each => each)
  spans = served + touched
  sites = Set.of(spans.map(each => each.premises)).keys()
  prove every each in touched { spans.has(each) and sites.has(each.premises) }
  for at, id in sites {
    invariant every key, site in books.premises { state.premises.row(key) == site }
    invariant every key, tariff in books.tariffs { state.tariffs.row(key) == tariff }
    invariant every i in 0..at { books.premises.has(sites[i]) }

    site = state.premises.get(id) else panic("premises are never removed")
    for tenancy in site.tenancies {
      invariant every key, tariff in books.tariffs { state.tariffs.row(key) == tariff }

      if books.tariffs.has(tenancy.tariff) { continue }
      books.tariffs[tenancy.tariff] =
        state.tariffs.get(tenancy.tariff) else panic("tariffs are never removed")
    }

    books.premises[id] = site
  }

  if books.targets(touched).size > max_bills {
    fail error.new(422, "a case may rebuild at most {max_bills} bills", code: "case_too_large")
  }

  books
}

// All that some corrections would do to the records as they are now.
data Outcome {
  meters: Map<Text, Meter>,
  comparisons: List<Comparison>,
  figures: Figures,
  books: ProofOnly<Books>,
}

// Each of the bills is on record for its customer, and starts from where it stands.
spec fn are_on_record(all: [Comparison], state: State) -> Bool {
  every comparison in all {
    every bill in comparison.bills {
      state.premises.row(bill.premises) is some(site)
        and site.has_bill(comparison.customer, bill.period, bill.before)
    }
  }
}

fn work_out(state: State, facts: [Correction], opened: Day) -> Outcome {
  // The level follows the sum of every bill's error, and so at least all the money that moves.
  claim if succeeds {
    result.figures.level == state.policy.level_for(result.figures.totals.size)
      and result.figures.totals.size.units == result.comparisons.sum(
        each => each.bills.sum(bill => comparisons.difference_of(bill).abs())
      )
  }

  claim if succeeds {
    result.figures.totals.size.units >= result.comparisons.sum(
      each => each.bills.sum(bill => comparisons.adjustment_of(bill).abs())
    )
  }

  claim if succeeds {
    result.figures.cutoff == state.policy.cutoff(opened)
      and every each in result.comparisons { each.follows_limit(result.figures.cutoff) }
  }

  claim if succeeds {
    identical(result.meters, corrected_meters(state, facts, opened))
  }

  // The usage comes from all the stored meters that served the touched premises, and adds up.
  claim if succeeds {
    has_every_meter(result.books.meters, state, result.meters, touched_by(state, facts))
      and has_every_site(result.books, state, touched_by(state, facts))
      and (every each in result.comparisons { result.books.bills_own_usage(each) })
      and if result.figures.reconciliation is some(sums) {
        result.books.adds_up(result.comparisons, sums)
      } else {
        result.comparisons.is_empty()
      }
  }

  // The comparisons have every touched bill in the store, just once, and no other.
  claim if succeeds {
    rebuild.has_no_repeats(result.comparisons) and are_on_record(result.comparisons, state)
  }

  claim if succeeds {
    every id: Text {
      if state.premises.row(id) is some(site) {
        rebuild.has_touched_bills(result.comparisons, id, site, touched_by(state, facts))
      }
    }
  }

  claim if succeeds {
    every each in result.comparisons {
      every bill in each.bills {
        rebuild.is_touched(touched_by(state, facts), bill.premises, bill.period)
      }
    }
  }

  corrected = corrected_meters(state, facts, opened)
  touched = touched_by(state, facts)
  cutoff = state.policy.cutoff(opened)
  books = gather_books(state, corrected, touched)
  rebuilt = books.rebuild(touched, cutoff)
  all = rebuilt?.comparisons else []
  totals = comparisons.totals(all)
  level = state.policy.level_for(totals.size)
  figures = Figures { cutoff, totals, level, reconciliation: rebuilt?.reconciliation }
  Outcome { meters: corrected, comparisons: all, figures, books: proof_only(books) }
}

// Nobody signs a case that changes their own bills.
fn check_disinterested(state: State, id: Str, by: Signature) {
  if state.customer_of(by.member) is some(customer) and state.comparisons.has((id, customer)) {
    fail error.forbidden("this case is about your own bills", code: "own_bills")
  }
}

pub fn open(edit state: State, id: Str, take proposal: Proposal, by: Signature) {
  claim if succeeds {
    state.cases.row(id) is some(case)
      and case.opened == by
      and case.figures.cutoff == state.policy.cutoff(day_at(by.at))
  }

  outcome = work_out(state, proposal.corrections, day_at(by.at))
  state.cases.insert(id, cases.open(proposal, outcome.figures, by))
  for each in outcome.comparisons { state.comparisons.insert((id, each.customer), each) }
  check_disinterested(state, id, by)
}

// The comparisons that are stored for the case are these, and no others.
spec fn Outcome.is_on_file(self, state: State, id: Str) -> Bool {
  (every each in @comparisons { state.comparisons.row((id, each.customer)) == each })
    and every customer: Text {
      if state.comparisons.row((id, customer)) is not none {
        any each in @comparisons { each.customer == customer }
      }
    }
}

fn Outcome.matches(self, state: State, id: Str, case: Case) -> Bool {
  claim if result { @figures == case.figures and @is_on_file(state, id) }

  customers = Set.of(@comparisons.map(each => each.customer))
  @figures == case.figures
    and state.comparisons.all().under(id).keys().all(key => customers.has(key.1))
    and @comparisons.all(each => state.comparisons.get((id, each.customer)) == each)
}

// Works the case out again. If the records or the policy have changed what it comes to, it's
// refused, since the earlier signatures were for other figures.
fn confirm(state: State, id: Str, case: Case) -> Outcome {
  claim if succeeds {
    result.figures == case.figures and result.is_on_file(state, id)
  }

  claim if succeeds {
    identical(result, work_out(state, case.proposal.corrections, day_at(case.opened.at)))
  }

  outcome = work_out(state, case.proposal.corrections, day_at(case.opened.at))
  if not outcome.matches(state, id, case) {
    fail error.conflict(
      "the records have changed, so reject this case and open a new one",
      code: "out_of_date",
    )
  }

  outcome
}

fn case_to_sign(state: State, id: Str, by: Signature) -> Case {
  check_disinterested(state, id, by)
  error.found(state.cases.get(id))
}

pub fn verify(edit state: State, id: Str, by: Signature) {
  var case = case_to_sign(state, id, by)
  case.verify(by)
  _ = confirm(state, id, case)
  state.cases.put(id, case)
}

pub fn reject(edit state: State, id: Str, by: Signature) {
  var case = case_to_sign(state, id, by)
  case.reject(by)
  state.cases.put(id, case)
}

pub fn approve(edit state: State, id: Str, by: Signature) {
  claim if succeeds { history.took_effect(old state, state, id) }

  // It was waiting for this signature, so it can't take effect twice. Its meters are corrected too.
  claim if succeeds {
    (old state).cases.row(id) is some(was)
      and was.status() is :verified
      and state.cases.row(id)?.approved == by
      and corrected_meters(
        old state,
        was.proposal.corrections,
        day_at(was.opened.at),
      ) returns corrected
      and every meter: Text {
        state.meters.row(meter) == true_meter(old state, corrected, meter)
      }
  }

  // Each comparison follows the limit that the policy gives for the day that the case was opened.
  claim if succeeds {
    state.cases.row(id) is some(case)
      and case.figures.cutoff == state.policy.cutoff(day_at(case.opened.at))
      and every customer: Text {
        if state.comparisons.row((id, customer)) is some(each) {
          each.follows_limit(case.figures.cutoff)
        }
      }
  }

  var case = case_to_sign(state, id, by)
  case.approve(by)
  outcome = confirm(state, id, case)
  notice = Notice { appeal_by: state.policy.last_day_to_appeal(day_at(by.at)) }
  put_into_effect(edit state, id, outcome, notice)
  state.cases.put(id, case)
}

fn put_into_effect(edit state: State, id: Str, outcome: Outcome, notice: Notice) {
  proved require outcome.is_on_file(state, id)
  proved require rebuild.has_no_repeats(outcome.comparisons)
    and are_on_record(outcome.comparisons, state)
  claim history.took_effect(old state, state, id)
  claim every meter: Text {
    state.meters.row(meter) == true_meter(old state, outcome.meters, meter)
  }

  claim identical(state, State {
    ..old state,
    meters: state.meters,
    premises: state.premises,
    notices: state.notices,
  })

  bills = outcome.comparisons.flat_map(each => each.bills)
  prove are_listed(outcome.comparisons, bills)
  proof each_day_is_listed_once(outcome.comparisons, bills)
  save_meters(edit state, outcome.meters)
  correct_bills(edit state.premises, id, bills)
  give_notices(edit state, id, outcome.comparisons, notice)
  proof saves_what_is_shown(old state, state, outcome.comparisons, bills)
  proof saves_nothing_else(old state, state, id, outcome, bills)
}

fn save_meters(edit state: State, corrected: Map<Text, Meter>) {
  claim every id: Text { state.meters.row(id) == true_meter(old state, corrected, id) }

  for id, meter in corrected {
    invariant every each: Text {
      state.meters.row(each)
        == if _rest.has(each) {
          (old state).meters.row(each)
        } else {
          true_meter(old state, corrected, each)
        }
    }

    state.meters.put(id, meter)
  }
}

fn give_notices(edit state: State, id: Str, all: [Comparison], notice: Notice) {
  claim every each in all { state.notices.row((each.customer, id)) == notice }

  for at, each in all {
    invariant every i in 0..at { state.notices.row((all[i].customer, id)) == notice }

    state.notices.insert((each.customer, id), notice)
  }
}

spec fn are_listed(all: [Comparison], bills: [CorrectedBill]) -> Bool {
  (every each in all {
    every bill in each.bills { bills.has(bill) }
  })
    and every bill in bills {
      any each in all { each.bills.has(bill) }
    }
}

proof fn each_day_is_listed_once(all: [Comparison], bills: [CorrectedBill]) {
  require rebuild.has_no_repeats(all) and are_listed(all, bills)
  claim have_own_days(bills)
}

proof fn saves_what_is_shown(
  before: State,
  after: State,
  all: [Comparison],
  bills: [CorrectedBill],
) {
  require are_listed(all, bills) and are_on_record(all, before)
  require every id: Text {
    is_corrected(id, before.premises.row(id), after.premises.row(id), bills)
  }

  claim every each in all { history.is_saved(each, before, after) }

  prove every each in all {
    every bill in each.bills {
      after.premises.row(bill.premises) is some(now)
        and now.has_bill(each.customer, bill.period, bill.after)
    }
  } by {
    if before.premises.row(bill.premises) is some(was) {
      saves_bill(was, after.premises.row(bill.premises), each.customer, bill, bills)
    }
  }
}

proof fn saves_bill(
  was: Premises,
  now: Premises?,
  customer: Text,
  bill: CorrectedBill,
  bills: [CorrectedBill],
) {
  require is_corrected(bill.premises, was, now, bills)
    and bills.has(bill)
    and was.has_bill(customer, bill.period, bill.before)
  claim now is some(site) and site.has_bill(customer, bill.period, bill.after)
}

proof fn saves_nothing_else(
  before: State,
  after: State,
  case: Text,
  outcome: Outcome,
  bills: [CorrectedBill],
) {
  require outcome.is_on_file(before, case) and are_listed(outcome.comparisons, bills)
  require every id: Text {
    is_corrected(id, before.premises.row(id), after.premises.row(id), bills)
  }

  claim history.changes_only_shown_bills(before, after, case)

  prove every bill in bills {
    history.is_shown(before, case, bill.premises, bill.period.from)
  }
}

spec fn have_own_days(bills: [CorrectedBill]) -> Bool {
  every a in bills {
    every b in bills {
      if a.premises == b.premises and a.period.from == b.period.from { a.after == b.after }
    }
  }
}

// Those of the site's bills that are in the list stand where it says, and the rest are as they
// were.
spec fn is_corrected(id: Text, was: Premises?, now: Premises?, bills: [CorrectedBill]) -> Bool {
  site = was else return now is none
  saved = now else return false
  saved.is_laid_out_as(site) and every t, tenancy in site.tenancies {
    every b, bill in tenancy.bills {
      saved.bill_at(t, b) is some(new)
        and (new == bill
          or any each in bills { each.premises == id and each.period.from == bill.period.from })
        and every each in bills {
          if each.premises == id and each.period.from == bill.period.from {
            new.standing == each.after
          }
        }
    }
  }
}

fn correct_bills(edit sites: store.Table<Text, Premises>, case: Str, bills: [CorrectedBill]) {
  proved require have_own_days(bills)
  claim every id: Text { is_corrected(id, (old sites).row(id), sites.row(id), bills) }

  groups = bills.group_by(bill => bill.premises).entry_list()
  for at, group in groups {
    invariant every id: Text {
      if any i in 0..at { groups[i].key == id } {
        is_corrected(id, (old sites).row(id), sites.row(id), bills)
      } else {
        sites.row(id) == (old sites).row(id)
      }
    }

    var site = sites.get(group.key) else panic("premises are never removed")
    site.correct_bills(Map.of(group.value, bill => (bill.period.from, bill.after)), case)
    prove is_corrected(group.key, (old sites).row(group.key), site, bills)
    sites.put(group.key, site)
  }
}

// Whether the remedy corrected one of the customer's bills after the appealed case did.
fn is_remedy(state: State, remedy: Str, appealed: Str, customer: Str) -> Bool {
  comparison = state.comparisons.get((appealed, customer)) else panic("a notice has a comparison")
  for site_id, bills in comparison.bills.group_by(bill => bill.premises) {
    site = state.premises.get(site_id) else panic("premises are never removed")
    if bills.any(bill => site.corrections_since(bill.period.from, appealed).has(remedy)) {
      return true
    }
  }

  false
}

pub fn decide_appeal(edit state: State, id: Str, customer: Str, ruling: Ruling, by: Signature) {
  case = case_to_sign(state, id, by)
  var notice = error.found(state.notices.get((customer, id)))
  notice.decide(case, Decision { ruling, by })
  if ruling is :upheld(remedy) and not is_remedy(state, remedy, id, customer) {
    fail error.conflict(
      "corrected_by has to be an approved case that has since corrected one of these bills",
      code: "no_remedy",
    )
  }

  state.notices.put((customer, id), notice)
}
