// Which premises, meters and cases are someone's own, and the rules that keep staff away from them.
import server/saved_state { Tx }
import ./billing/corrections { Correction }
import ./billing/lettings
import ./billing/meters { Meter }
import ./billing/premises { Premises }
import ./history
import ./state { State }

// The member's customer has a tenancy there, whatever its dates.
spec fn lives_at(state: State, member: Str, id: Text) -> Bool {
  state.premises.row(id) is some(site)
    and any tenancy in site.tenancies { state.customers.row(tenancy.customer)?.member == member }
}

spec fn has_had_meter(state: State, member: Str, meter: Meter) -> Bool {
  lives_at(state, member, meter.installed_at)
    or any move in meter.reassignments { lives_at(state, member, move.premises) }
}

fn is_tenant(state: State, member: Str, site: Premises) -> Bool {
  customer = state.customer_of(member) else return false
  site.tenancies.any(tenancy => tenancy.customer == customer)
}

pub fn is_own_premises(state: State, member: Str, id: Text) -> Bool {
  claim result == lives_at(state, member, id)

  state.premises.read(id, site => is_tenant(state, member, site)) is some(true)
}

// An assignment counts even if a later one has replaced it, so no case can make a meter cease to be
// someone's own.
pub fn is_own_meter(state: State, member: Str, meter: Meter) -> Bool {
  claim result == has_had_meter(state, member, meter)

  sites = Set.of(meter.reassignments.map(move => move.premises)).keys()
  is_own_premises(state, member, meter.installed_at)
    or sites.any(id => is_own_premises(state, member, id))
}

spec fn names_own(state: State, member: Str, facts: [Correction]) -> Bool {
  any fact in facts {
    (fact is :assignment(move) and lives_at(state, member, move.premises))
      or (fact is :vacancy(empty) and lives_at(state, member, empty.premises))
      or (fact is :tenancy(lease)
        and (lives_at(state, member, lease.premises)
          or state.customers.row(lease.customer)?.member == member))
      or (fact.meter() is some(id)
        and state.meters.row(id) is some(meter)
        and has_had_meter(state, member, meter))
  }
}

// Whether any of the corrections names the member's own premises, meter or customer.
pub fn is_own_case(state: State, member: Str, facts: [Correction]) -> Bool {
  claim result == names_own(state, member, facts)

  customer = state.customer_of(member)
  sites = Set.of(facts.filter_map(fact => Text(try fact.premises()))).keys()
  named = Set.of(facts.filter_map(fact => Text(try fact.meter()))).keys()
  facts.any(fact => fact is :tenancy(lease) and customer == lease.customer)
    or sites.any(id => is_own_premises(state, member, id))
    or named.any(id => state.meters.get(id) is some(meter) and is_own_meter(state, member, meter))
}

// No premises or meter has changed that was the member's own, or now is.
pub spec fn keeps_off(before: State, after: State, member: Str) -> Bool {
  (every id: Text {
    after.premises.row(id) == before.premises.row(id)
      or (not lives_at(before, member, id)
        and after.premises.row(id) is some(now)
        and every tenancy in now.tenancies {
          before.customers.row(tenancy.customer)?.member != member
        })
  })
    and every id: Text {
      after.meters.row(id) == before.meters.row(id)
        or (before.meters.row(id) is some(was)
          and not has_had_meter(before, member, was)
          and after.meters.row(id) is some(now)
          and not has_had_meter(before, member, now))
    }
}

// A case that's applied only changes what it names, which isn't its second clerk's own.
pub proof fn applying_keeps_off(before: State, after: State, member: Str, facts: [Correction]) {
  require history.corrects_meters(before, after, facts)
    and history.only_relets(before, after, facts)
  require not names_own(before, member, facts)
  claim keeps_off(before, after, member)

  prove every id: Text {
    if after.premises.row(id) != before.premises.row(id) and after.premises.row(id) is some(now) {
      every tenancy in now.tenancies {
        lettings.is_held(now.tenancies, tenancy.holder(), tenancy.period.from)
          and before.customers.row(tenancy.customer)?.member != member
      }
    }
  }
}

pub inline fn guard(before: State, after: State, edit tx: Tx) {
  member = copy tx.user_id
  keeps_off_premises = after.premises.all_changes(before.premises, (id, was, now) => {
    is_own =
      is_own_premises(before, member, id) or (now is some(site) and is_tenant(before, member, site))
    not is_own or was?.tenancies == now?.tenancies
  })

  keeps_off_meters = after.meters.all_changes(before.meters, (_, was, now) => {
    not (was is some(earlier) and is_own_meter(before, member, earlier))
      and not (now is some(meter) and is_own_meter(before, member, meter))
  })

  keeps_off_records = keeps_off_premises and keeps_off_meters
  tx.guard_rule("nobody changes the records of their own premises", keeps_off_records)

  // An approval is only guarded, since nothing claims which premises a case leaves alone.
  is_approval = history.approves_a_case(before, after)
  if not tx.skips_proof {
    proved require keeps_off_records or is_approval
  }

  may_sign = after.cases.all_changes(before.cases, (_, _, now) => {
    not (now is some(case) and is_own_case(before, member, case.proposal.corrections))
  })

  may_decide = after.notices.all_changes(before.notices, ((_, id), was, now) => {
    was?.appeal?.decision == now?.appeal?.decision
      or (before.cases.get(id) is some(case)
        and not is_own_case(before, member, case.proposal.corrections))
  })

  kept_out = tx.keeps_rule("nobody signs a case about their own premises", may_sign and may_decide)
  proved require kept_out
}
