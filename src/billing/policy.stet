// The utility's limit on charging for the past, who approves how much, and the time to appeal.
import json { Json }
import time
import ./days { Day, day_of }
import ./roles { Role }
import ./tariffs { Money }

pub type Months = Int where 0 <= it <= 1_200
pub type AppealDays = Int where 1 <= it <= 3_650

// A supervisor approves a case up to and including their limit, and a manager likewise. Anything
// larger takes a director.
pub data Policy {
  back_billing_months: Months,
  supervisor_limit: Money,
  manager_limit: Money,
  appeal_days: AppealDays,
} where 0 <= supervisor_limit <= manager_limit, "needs 0 <= supervisor_limit <= manager_limit"

pub Policy is Json

pub const initial = Policy {
  back_billing_months: 12,
  supervisor_limit: 500,
  manager_limit: 5_000,
  appeal_days: 30,
}

// The oldest day that a case opened on this day may charge for.
pub fn Policy.cutoff(self, opened: Day) -> Day {
  // It's the same day of the month, that many months earlier, or a shorter month's last day.
  spec from = time.date_of_epoch_day(Int(opened))
  spec to = time.date_of_epoch_day(Int(result))
  spec month = from.year * 12 + from.month - @back_billing_months
  claim if month > 1970 * 12 {
    to.year * 12 + to.month == month
      and to.day == min(from.day, time.month_length(to.year, to.month))
  } else {
    result == Day(0)
  }

  date = opened.date().plus_months(-@back_billing_months) else panic("that's after the year 0")
  day_of(date) else Day(0)  // No bill is older than day 0.
}

pub fn Policy.last_day_to_appeal(self, approved: Day) -> Day {
  claim Int(result) - Int(approved) == @appeal_days

  approved + Day(@appeal_days)
}

pub fn Policy.level_for(self, size: Money) -> Role {
  claim result is not :clerk
  claim (size > @supervisor_limit) == (result is :manager | :director)
  claim (size > @manager_limit) == (result is :director)

  if size <= @supervisor_limit {
    :supervisor
  } else if size <= @manager_limit {
    :manager
  } else {
    :director
  }
}
