// Works out all that some corrections would do to the stored records.
part proofs/outcomes

import error
import ./billing/cases { Case, Figures }
import ./billing/comparisons { Comparison }
import ./billing/corrections { Correction }
import ./billing/days { Day }
import ./billing/estimates
import ./billing/fairness { follows_limit }
import ./billing/lettings
import ./billing/meters { Meter }
import ./billing/pieces { Subject }
import ./billing/premises { HeldBill, Occupancy, Premises, Tenancy }
import ./billing/rebuild { Books }
import ./billing/refusals { blocked }
import ./billing/roles { Role }
import ./billing/spans { Span }
import ./billing/supply { Supply, CaseMeters }
import ./billing/tariffs { Money }
import ./billing/totals
import ./related
import ./state { State }

// A case is worked out inside one change to the store, which gets about a second of CPU time. These
// keep the largest case inside that.
const max_meters = 100
const max_bills = 12_000

// Each of these is a stored meter that the corrections name, with its corrections made.
spec fn are_corrected(corrected: Map<Text, Meter>, state: State, facts: [Correction]) -> Bool {
  every id, now in corrected {
    (any fact in facts { fact.meter() == id })
      and state.meters.row(id) is some(was)
      and corrections.are_made(facts, id, was, now)
  }
}

fn check_names(state: State, fact: Correction) {
  if fact.premises() is some(id) and not state.premises.has(id) {
    fail blocked("unknown_premises", "premises {id} aren't on record")
  }

  :tenancy(lease) = fact else return
  if not state.customers.has(lease.customer) {
    fail blocked("unknown_customer", "the customer for premises {lease.premises} isn't on record")
  }

  if not state.tariffs.has(lease.tariff) {
    fail blocked("unknown_tariff", "tariff {lease.tariff} isn't on record")
  }
}

fn corrected_meters(state: State, facts: [Correction], today: Day) -> Map<Text, Meter> {
  claim if succeeds { corrections.are_consistent(facts) }
  claim if succeeds {
    are_corrected(result, state, facts) and every fact in facts {
      if fact.meter() is some(id) { result.has(id) }
    }
  }

  corrections.check_consistent(facts)
  var corrected = Map<Text, Meter>()
  for fact in facts {
    check_names(state, fact)
    id = fact.meter() else continue
    if fact.reading_date() is some(date) and date > today {
      fail error.bad_request("a reading can't be dated after today", code: "in_the_future")
    }

    if not corrected.has(id) {
      meter = state.meters.get(id) else fail blocked("unknown_meter", "meter {id} isn't on record")
      corrected[id] = corrections.corrected(id, meter, facts)
    }

    fact.check_plausible(corrected[id])
  }

  corrected
}

// These are the premises that the lettings name, each with its stored tenancies as they correct
// them.
pub spec fn are_relet(relet: Map<Text, Occupancy>, state: State, all: [lettings.Letting]) -> Bool {
  are_relet_so_far(relet, state, all) and every letting in all { relet.has(letting.premises) }
}

spec fn are_relet_so_far(
  relet: Map<Text, Occupancy>,
  state: State,
  all: [lettings.Letting],
) -> Bool {
  every id, now in relet {
    (any letting in all { letting.premises == id })
      and state.premises.row(id) is some(was)
      and lettings.are_made(all, id, was.tenancies, now.tenancies)
  }
}

// The true tenancies of the premises that have a `tenancy` or a `vacancy`.
fn corrected_tenancies(state: State, facts: [Correction]) -> Map<Text, Occupancy> {
  proved require corrections.are_consistent(facts)
  claim are_relet(result, state, corrections.lettings_of(facts))

  all = corrections.lettings_of(facts)
  var relet = Map<Text, Occupancy>()
  for at, letting in all {
    invariant every i in 0..at { relet.has(all[i].premises) }

    id = letting.premises
    if relet.has(id) { continue }
    relet[id] = lettings.corrected(id, state.premises.get(id) else panic("it was checked"), all)
  }

  relet
}

fn touched_by(state: State, facts: [Correction]) -> List<Span> {
  claim every fact in facts {
    if fact.meter() is some(id) {
      state.meters.row(id) is some(meter) and fact.is_within(meter, result)
    }
  }

  claim every letting in corrections.lettings_of(facts) {
    any span in result {
      span.premises == letting.premises and span.period == letting.period
    }
  }

  ids = Set.of(facts.filter_map(fact => Text(try fact.meter()))).keys()
  var touched = List<Span>()
  for at, id in ids {
    invariant every fact in facts {
      if fact.meter() is some(name) and any i in 0..at { ids[i] == name } {
        state.meters.row(name) is some(meter) and fact.is_within(meter, touched)
      }
    }

    stored = state.meters.get(id) else panic("it was checked")
    touched.extend(corrections.touches(id, stored, facts))
  }

  relet = corrections.lettings_of(facts)
  touched + relet.map(each => Span { premises: each.premises, period: each.period })
}

// The tenancies that premises will have once the case is approved.
pub spec fn true_occupancy(state: State, relet: Map<Text, Occupancy>, id: Text) -> Occupancy? {
  relet.get(id) else state.premises.row(id)?.occupancy()
}

// A meter as it will be once the case is approved.
pub spec fn true_meter(state: State, corrected: Map<Text, Meter>, id: Text) -> Meter? {
  corrected.get(id) else state.meters.row(id)
}

// These are true meters, and the only ones left out are those that never serve touched premises.
spec fn has_every_meter(
  found: Map<Text, Meter>,
  state: State,
  corrected: Map<Text, Meter>,
  touched: [Span],
) -> Bool {
  (every id, meter in found { true_meter(state, corrected, id) == meter }) and every id: Text {
    if not found.has(id) and true_meter(state, corrected, id) is some(meter) {
      every each in touched { not meter.ever_serves(each.premises) }
    }
  }
}

// The books have the premises and tariffs as they're stored, and all of the touched premises. Their
// true tenancies are the corrected ones, or else the stored ones.
spec fn has_every_site(
  books: Books,
  state: State,
  relet: Map<Text, Occupancy>,
  touched: [Span],
) -> Bool {
  (every id, site in books.premises { state.premises.row(id) == site })
    and (every id, each in books.occupancy { true_occupancy(state, relet, id) == each })
    and (every id, tariff in books.tariffs { state.tariffs.row(id) == tariff })
    and every each in touched { books.premises.has(each.premises) }
}

fn add_meters_of(edit found: Map<Text, Meter>, state: State, site: Text) {
  claim every id: Text {
    if (old found).has(id) { found.get(id) == (old found).get(id) }
  }

  claim every id, meter in found { (old found).has(id) or state.meters.row(id) == meter }
  claim every id: Text {
    if state.meters.row(id) is some(meter) and meter.ever_serves(site) { found.has(id) }
  }

  for id in state.meters.all_with_key(it => it.premises, site).keys() {
    _ = found.get_or_insert_by(id, () => state.meters.get(id) else panic("it's indexed"))
  }
}

fn gather_meters(state: State, corrected: Map<Text, Meter>, touched: [Span]) -> Map<Text, Meter> {
  claim has_every_meter(result, state, corrected, touched)

  var found = copy corrected
  sites = Set.of(touched.map(each => each.premises)).keys()
  for at, site in sites {
    invariant every id, meter in found { true_meter(state, corrected, id) == meter }
    invariant every id: Text {
      if corrected.has(id) { found.has(id) }
    }

    invariant every id: Text {
      if not found.has(id) and state.meters.row(id) is some(meter) {
        every i in 0..at { not meter.ever_serves(sites[i]) }
      }
    }

    add_meters_of(edit found, state, site)
  }

  found
}

fn tariffs_of(tenancies: [Tenancy]) -> List<Text> { tenancies.map(tenancy => tenancy.tariff) }

fn gather_books(
  state: State,
  corrected: Map<Text, Meter>,
  relet: Map<Text, Occupancy>,
  touched: [Span],
) -> Books {
  claim if succeeds { has_every_meter(result.meters, state, corrected, touched) }
  claim if succeeds { has_every_site(result, state, relet, touched) }

  var books = Books {
    meters: gather_meters(state, corrected, touched),
    premises: Map(),
    occupancy: Map(),
    tariffs: Map(),
  }

  if books.meters.size > max_meters {
    fail error.new(422, "a case may involve at most {max_meters} meters", code: "case_too_large")
  }

  served = books.meters.map((_, meter) => meter.timeline()).flat_map(each => each)
  sites = Set.of(served.map(each => each.premises) + touched.map(each => each.premises)).keys()
  for id in sites {
    invariant every key, tariff in books.tariffs { state.tariffs.row(key) == tariff }

    site = state.premises.get(id) else panic("premises are never removed")
    occupancy = relet.get(id) else site.occupancy()
    for tariff in tariffs_of(site.tenancies) + tariffs_of(occupancy.tenancies) {
      if books.tariffs.has(tariff) { continue }
      books.tariffs[tariff] = state.tariffs.get(tariff) else panic("tariffs are never removed")
    }

    books.occupancy[id] = occupancy
    books.premises[id] = site
  }

  books
}

fn as_stored(state: State, ids: [Text]) -> Supply {
  Supply(Map.of(ids, id => (id, state.meters.get(id) else panic("meters are never removed"))))
}

// All that some corrections would do to the records as they are now.
pub data Outcome {
  meters: Map<Text, Meter>,
  relet: Map<Text, Occupancy>,
  comparisons: List<Comparison>,
  figures: Figures,
  books: ProofOnly<Books>,
}

// Each of the lines comes from a bill or a vacant piece that's on record.
pub spec fn Outcome.is_on_record(self, state: State) -> Bool {
  every comparison in @comparisons {
    every line in comparison.lines {
      state.premises.row(line.premises) is some(site)
        and true_occupancy(state, @relet, line.premises) is some(occupancy)
        and any held: HeldBill {
          site.holds(held) and line.subject(comparison.customer).comes_from(held, occupancy)
        }
    }
  }
}

// Whatever has a day of one of the lettings has its lines.
pub spec fn Outcome.has_relet_bills(self, state: State, all: [lettings.Letting]) -> Bool {
  every id, relet in @relet {
    every held: HeldBill {
      if state.premises.row(id) is some(site)
          and site.holds(held)
          and lettings.is_relet(all, id, held.bill.period) {
        rebuild.has_lines_for(@comparisons, id, held, relet)
      }
    }
  }
}

// Its meters and tenancies are the stored ones, with the corrections made as stated.
pub spec fn Outcome.makes(self, state: State, facts: [Correction]) -> Bool {
  are_corrected(@meters, state, facts)
    and (every fact in facts {
      if fact.meter() is some(id) { @meters.has(id) }
    })
    and are_relet(@relet, state, corrections.lettings_of(facts))
}

// Every day whose usage the corrections change is touched.
spec fn Outcome.changes_only(self, state: State, touched: [Span]) -> Bool {
  every id, now in @meters {
    state.meters.row(id) is some(was) and corrections.has_every_change(touched, was, now)
  }
}

// The comparisons have every touched bill in the store, and every piece of it.
spec fn Outcome.has_touched_bills(self, state: State, touched: [Span]) -> Bool {
  every id: Text {
    if state.premises.row(id) is some(site)
        and true_occupancy(state, @relet, id) is some(occupancy) {
      rebuild.has_touched_bills(@comparisons, id, site, occupancy, touched)
    }
  }
}

// Any other bill is an estimate that's tied to those. It's at touched premises too, so the books
// have all of its meters.
spec fn Outcome.has_no_other_bills(self, touched: [Span], tied: [Span]) -> Bool {
  every each in @comparisons {
    every line in each.lines {
      (any span in touched { span.premises == line.premises })
        and (@books.wants(line.subject(each.customer), touched)
          or @books.wants(line.subject(each.customer), tied))
    }
  }
}

// The usage comes from all the stored meters that served the touched premises, and adds up.
spec fn Outcome.has_true_usage(self, state: State, touched: [Span]) -> Bool {
  has_every_meter(@books.meters, state, @meters, touched)
    and has_every_site(@books, state, @relet, touched)
    and (every each in @comparisons { @books.bills_own_usage(each) })
    and if @figures.reconciliation is some(sums) {
      @books.adds_up(@comparisons, sums)
    } else {
      @comparisons.is_empty()
    }
}

pub spec fn Outcome.follows_policy_limit(self, state: State, opened: Day) -> Bool {
  @figures.cutoff == state.policy.cutoff(opened)
    and every each in @comparisons { follows_limit(each, @figures.cutoff) }
}

// The size is the sum of every line's error, and so at least all the money that moves, as
// `size_covers_every_bill` shows.
spec fn Outcome.has_true_size(self) -> Bool {
  @figures.totals.size.units
    == @comparisons.sum(each => each.lines.sum(line => comparisons.difference_of(line).abs()))
}

// The level follows the case's own size plus those of its related cases.
spec fn Outcome.has_true_level(self, state: State, opened: Day) -> Bool {
  others = related.sizes(state, @comparisons, opened).values().sum(size => size)
  @figures.level == state.policy.level_for(@figures.totals.size + others)
}

fn check_bill_count(books: Books, wanted: [Span]) {
  if books.targets(wanted).size > max_bills {
    fail error.new(422, "a case may rebuild at most {max_bills} bills", code: "case_too_large")
  }
}

fn level_for(state: State, all: [Comparison], size: Money, opened: Day) -> Role {
  others = related.sizes(state, all, opened).values().sum(each => each)
  state.policy.level_for(size + others)
}

pub fn work_out(state: State, facts: [Correction], opened: Day) -> Outcome {
  // This is `touched`, for the claims and proofs. They can't use that, since it's moved into
  // `wanted`.
  spec spans = touched_by(state, facts)
  claim if succeeds { result.makes(state, facts) }
  claim if succeeds { result.changes_only(state, spans) }
  claim if succeeds { result.is_on_record(state) }
  claim if succeeds { rebuild.has_no_repeats(result.comparisons) }
  claim if succeeds { result.has_touched_bills(state, spans) }
  claim if succeeds {
    result.has_relet_bills(state, corrections.lettings_of(facts))
  }

  claim if succeeds {
    result.has_no_other_bills(spans, estimates.tied_to(spans, result.books))
  }

  claim if succeeds { result.has_true_usage(state, spans) }
  claim if succeeds { result.follows_policy_limit(state, opened) }
  claim if succeeds { result.has_true_size() }
  claim if succeeds { result.has_true_level(state, opened) }

  corrected = corrected_meters(state, facts, opened)
  relet = corrected_tenancies(state, facts)
  touched = touched_by(state, facts)
  books = gather_books(state, corrected, relet, touched)
  tied = estimates.tied_to(touched, books)
  wanted = touched + tied
  check_bill_count(books, wanted)

  cutoff = state.policy.cutoff(opened)
  case_meters = CaseMeters { stored: as_stored(state, books.meters.keys()), corrected }
  rebuilt = books.rebuild(wanted, cutoff, case_meters)
  all = rebuilt?.comparisons else []

  sums = totals.of(all)
  level = level_for(state, all, sums.size, opened)
  figures = Figures { cutoff, totals: sums, level, reconciliation: rebuilt?.reconciliation }
  outcome = Outcome {
    meters: corrected,
    relet,
    comparisons: all,
    figures,
    books: proof_only(books),
  }

  proof only_touched_days_change(outcome, state, facts, spans)
  proof rebuilds_just_whats_wanted(outcome, state, spans, estimates.tied_to(spans, books))
  outcome
}

// The comparisons that are stored for the case are these, and no others.
pub spec fn Outcome.is_on_file(self, state: State, id: Str) -> Bool {
  (every each in @comparisons { state.comparisons.row((id, each.customer)) == each })
    and every customer: Text {
      if state.comparisons.row((id, customer)) is not none {
        any each in @comparisons { each.customer == customer }
      }
    }
}

pub fn Outcome.matches(self, state: State, id: Str, case: Case) -> Bool {
  claim if result { @figures == case.figures and @is_on_file(state, id) }

  customers = Set.of(@comparisons.map(each => each.customer))
  @figures == case.figures
    and state.comparisons.all().under(id).keys().all(key => customers.has(key.1))
    and @comparisons.all(each => state.comparisons.get((id, each.customer)) == each)
}
