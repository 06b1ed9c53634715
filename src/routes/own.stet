// All that a customer is sent about cases, as functions of the stored data and their account.
// privacy.stet proves what these don't depend on.
import error
import json { Json }
import server/store
import /src/access
import /src/billing/appeals { AppealStatus, Notice }
import /src/billing/days { Day, day_at }
import /src/billing/tariffs { Money }
import /src/history
import /src/state { NoticeIndexes, State }
import ./views { ComparisonView }

pub data NoticeLine { case: Text, net: Money, appeal_by: Day, appeal: AppealStatus? }
pub data NoticeList is Json { comparisons: List<NoticeLine>, next: Text? }

type Notices = store.Table<(Text, Text), Notice, store.InMemory, NoticeIndexes>

// The lines have no `net` yet, so that the walk is known not to read any comparison.
fn page_of(notices: Notices, customer: Str, from: Str, limit: views.PageSize) -> NoticeList {
  claim every line in result.comparisons { line.is_from(notices.row((customer, line.case))) }

  page = notices.all().under(customer).page(from, limit, ((_, id), notice) => {
    NoticeLine { case: id, net: 0, appeal_by: notice.appeal_by, appeal: notice.appeal?.status() }
  })

  NoticeList { comparisons: page.items, next: page.next }
}

spec fn NoticeLine.is_from(self, row: Notice?) -> Bool {
  row is some(notice) and @appeal_by == notice.appeal_by and @appeal == notice.appeal?.status()
}

pub fn list(state: State, member: Str, from: Str, limit: views.PageSize) -> NoticeList {
  // Each line is made from one of the customer's own notices.
  claim if succeeds {
    state.customer_of(member) is some(customer) and every line in result.comparisons {
      line.is_from(state.notices.row((customer, line.case)))
    }
  }

  customer = access.own_customer(state, member)
  page = page_of(state.notices, customer, from, limit)
  lines = page.comparisons.map(line => {
    found = state.comparisons.get((line.case, customer)) else panic("a notice has a comparison")
    NoticeLine { ..line, net: found.net() }
  })

  NoticeList { comparisons: lines, next: page.next }
}

spec fn is_in_approved_case(state: State, member: Str, id: Text) -> Bool {
  state.customer_of(member) is some(customer)
    and history.is_approved(state, id)
    and state.comparisons.row((id, customer)) is not none
}

pub fn comparison(state: State, member: Str, id: Str) -> ComparisonView {
  claim if history.notices_follow_approvals(state) {
    succeeds == is_in_approved_case(state, member, id)
  }

  customer = access.own_customer(state, member)
  _ = error.found(state.notices.get((customer, id)))  // There's none until the case is approved.
  views.comparison_view(state, id, customer)
}

pub fn appeal(edit state: State, member: Str, id: Str, reason: Str, now: Moment) -> ComparisonView {
  // A customer who's in an approved case can appeal it, once and in time, and nobody else can.
  claim if history.notices_follow_approvals(old state) {
    succeeds
      == (is_in_approved_case(old state, member, id)
        and (old state).customer_of(member) is some(customer)
        and (old state).notices.row((customer, id)) is some(notice)
        and notice.appeal is none
        and day_at(now) <= notice.appeal_by)
  }

  customer = access.own_customer(state, member)
  is_found = state.notices.update((customer, id), notice => notice.lodge(reason, now))
  if not is_found { fail error.not_found() }
  comparison(state, member, id)
}
