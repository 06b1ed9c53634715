// The stored data, and the rules that every change to it has to pass.
import server/saved_state { Tx }
import server/store
import ./billing/appeals { Notice }
import ./billing/cases { Case }
import ./billing/comparisons { Comparison }
import ./billing/ids { Label }
import ./billing/meters { Meter }
import ./billing/policy { Policy }
import ./billing/premises { Premises }
import ./billing/roles { Role }
import ./billing/tariffs { Tariff }
import ./history
import ./interests

// The account library's role for an administrator. It's apart from the jobs in `State.staff`.
pub const admin_role = 1

// `member` is the account that may see this customer's comparisons.
pub data Customer { name: Label, member: Text? }

pub data CustomerIndexes { member: store.Index<Text> }

pub CustomerIndexes is store.Indexes<Text, Customer> {
  fn add_keys(edit self, _id: Text, customer: Customer) {
    if customer.member is some(member) { @member.add_unique(member) }
  }
}

pub data MeterIndexes { premises: store.Index<Text> }

pub MeterIndexes is store.Indexes<Text, Meter> {
  fn add_keys(edit self, _id: Text, meter: Meter) {
    claim every id: Text {
      if meter.ever_serves(id) { @premises.has(id) }
    }

    for served in Set.of(meter.timeline().map(each => each.premises)) { @premises.add(served) }
  }
}

pub data CaseIndexes { status: store.Index<Text> }

pub CaseIndexes is store.Indexes<Text, Case> {
  fn add_keys(edit self, _id: Text, case: Case) { @status.add(case.status().name) }
}

pub data ComparisonIndexes { premises: store.Index<Text> }

pub ComparisonIndexes is store.Indexes<(Text, Text), Comparison> {
  fn add_keys(edit self, _id: (Text, Text), comparison: Comparison) {
    claim every id: Text {
      @premises.has(id) == ((old @premises).has(id) or comparison.has_line_at(id))
    }

    sites = comparison.premises()
    for at, site in sites {
      invariant every id: Text {
        @premises.has(id) == ((old @premises).has(id) or sites[..at].has(id))
      }

      @premises.add(site)
    }
  }
}

pub data NoticeIndexes { pending_since: store.Index<Moment> }

pub NoticeIndexes is store.Indexes<(Text, Text), Notice> {
  fn add_keys(edit self, _id: (Text, Text), notice: Notice) {
    if notice.appeal is some(appeal) and appeal.status() is :pending {
      @pending_since.add(appeal.at)
    }
  }
}

pub type State {
  pub policy: Policy = policy.initial,
  pub staff: store.Table<Text, Role> = store.Table(),  // by member
  pub tariffs: store.Table<Text, Tariff> = store.Table(),
  pub customers: store.Table<Text, Customer, store.InMemory, CustomerIndexes> = store.Table(),
  pub premises: store.Table<Text, Premises> = store.Table(),
  pub meters: store.Table<Text, Meter, store.InMemory, MeterIndexes> = store.Table(),
  pub cases: store.Table<Text, Case, store.InMemory, CaseIndexes> = store.Table(),

  // By case and customer.
  pub comparisons: store.Table<(Text, Text), Comparison, store.InMemory, ComparisonIndexes> =
    store.Table(),

  // By customer and case. A customer can see a comparison once it has one of these.
  pub notices: store.Table<(Text, Text), Notice, store.InMemory, NoticeIndexes> = store.Table(),
}

pub State is store.Tables

pub const database = saved_state.Database<State>.new()

pub fn State.is_clerk(self, member: Str) -> Bool { @staff.get(member) is some(:clerk) }

// The customer whose account this is, if any.
pub fn State.customer_of(self, member: Str) -> Text? {
  claim every id: Text { (result == id) == (@customers.row(id)?.member == member) }

  @customers.find(it => it.member, member)?.0
}

pub State is saved_state.Stored {
  keeps_members = true

  fn rules(before: State, after: State, edit tx: Tx) {
    // A new table won't compile until it's listed here.
    State {
      policy: _,
      staff,
      tariffs,
      customers,
      premises,
      meters,
      cases: _,
      comparisons: _,
      notices: _,
    } = after

    is_admin = tx.role >= admin_role
    is_clerk = before.is_clerk(tx.user_id)
    is_approval = history.approves_a_case(before, after)

    by_admin = staff.all_changes(before.staff, (_, _, _) => is_admin)
      and tariffs.all_changes(before.tariffs, (_, _, _) => is_admin)
      and (is_admin or after.policy == before.policy)
    kept_by_admin = tx.keeps_rule("only an admin changes staff and settings", by_admin)
    proved require kept_by_admin

    by_clerk = customers.all_changes(before.customers, (_, _, _) => is_clerk)
      and premises.all_changes(before.premises, (_, _, _) => is_clerk or is_approval)
      and meters.all_changes(before.meters, (_, _, _) => is_clerk or is_approval)
    kept_by_clerk = tx.keeps_rule("only a clerk keeps the records", by_clerk)
    proved require kept_by_clerk

    history.guard(before, after, edit tx)
    interests.guard(before, after, edit tx)
  }
}
