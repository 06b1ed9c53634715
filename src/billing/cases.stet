// A case, and the steps that it goes through. What it says never changes once it's opened, so
// everyone who signs it signs the same thing.
import error
import json { Json }
import time
import server/store
import ./corrections { Correction }
import ./days { Day, day_at }
import ./meters { Assignment }
import ./premises { Tenancy }
import ./rebuild { Reconciliation }
import ./roles { Role, Signature }
import ./tariffs { Units }
import ./totals { Totals }

// `evidence` is for staff, and `explanation` is shown to every customer in the case.
pub data Proposal { evidence: Text, explanation: Text, corrections: List<Correction> }

// What the corrections come to. `level` is the lowest role that may approve them.
pub data Figures { cutoff: Day, totals: Totals, level: Role, reconciliation: Reconciliation? }

// What one correction would replace. The same facts always give the same value, however they're
// divided among tenancies or assignments, so `==` says whether they've changed.
pub type Basis =
  | tenancies(List<Tenancy>)       // Who holds its days. These have no bills.
  | assignments(List<Assignment>)  // Where its meter is on them.
  | reading(Units?)                // Its date's reading, if there is one.

pub type Status = open | verified | approved | applied | rejected
pub Status is Json

pub type Case {
  pub readonly proposal: Proposal,
  pub readonly figures: Figures,
  pub readonly opened: Signature,
  pub readonly verified: Signature? = none,
  pub readonly approved: Signature? = none,
  pub readonly rejected: Signature? = none,
  pub readonly is_applied: Bool = false,  // It took effect as it was verified, with no approval.

  // What each correction would have replaced when it was opened. Earlier releases didn't keep that.
  pub readonly basis: List<Basis>? = none,
}
  claim @opened.role is :clerk
  claim if @verified is some(second) { second.role is :clerk and second.member != @opened.member }
  claim if @approved is some(third) {
    @rejected is none
      and @verified is some(second)
      and third.member != @opened.member
      and third.member != second.member
      and third.role is not :clerk
      and third.role.rank >= @figures.level.rank
  }
  claim if @is_applied {
    @verified is not none and @approved is none and @rejected is none
  }

pub Case is store.Row

pub fn Case.status(self) -> Status {
  if @rejected is not none { return :rejected }
  if @approved is not none { return :approved }
  if @is_applied { return :applied }
  if @verified is not none { :verified } else { :open }
}

pub fn Case.is_pending(self) -> Bool { @status() is :open | :verified }

// Whether this member opened, verified or approved it.
pub fn Case.is_signed_by(self, member: Str) -> Bool {
  @opened.member == member or @verified?.member == member or @approved?.member == member
}

fn not_a_clerk() -> error.Error {
  error.forbidden("only a clerk may do this", code: "not_a_clerk")
}

fn Case.wrong_status(self) -> error.Error {
  error.conflict("the case is {@status()}", code: "wrong_status")
}

// The limit on charging counts from the day of opening, so a case can't wait longer than this.
const max_days_waiting = 30

spec fn Case.is_in_time(self, now: Moment) -> Bool {
  time.epoch_day(time.date_of(now)) <= time.epoch_day(time.date_of(@opened.at)) + 30
}

fn Case.check_not_expired(self, now: Moment) {
  if @is_pending() and Int(day_at(now)) - Int(day_at(@opened.at)) > max_days_waiting {
    fail error.conflict("the case has expired, so reject it and open a new one", code: "expired")
  }
}

pub fn Case.check_independent(self, member: Str) {
  if @is_signed_by(member) {
    fail error.forbidden("this takes someone who hasn't signed the case", code: "already_signed")
  }
}

pub fn open(
  take proposal: Proposal,
  take figures: Figures,
  take basis: List<Basis>?,
  take by: Signature,
) -> Case {
  if by.role is not :clerk { fail not_a_clerk() }
  Case { proposal, figures, opened: by, basis }
}

// If this is the last signature that the case needs, it's then applied.
pub fn Case.verify(edit self, by: Signature, is_last: Bool = false) {
  claim succeeds
    == ((old self).status() is :open
      and by.role is :clerk
      and by.member != @opened.member
      and @is_in_time(by.at))
  claim self
    == if succeeds { Case { ..old self, verified: by, is_applied: is_last } } else { old self }

  if by.role is not :clerk { fail not_a_clerk() }
  @check_not_expired(by.at)
  if @status() is not :open { fail @wrong_status() }
  @check_independent(by.member)
  @verified = by
  @is_applied = is_last
}

pub fn Case.approve(edit self, by: Signature) {
  claim succeeds
    == ((old self).status() is :verified
      and not (old self).is_signed_by(by.member)
      and by.role.rank >= max(@figures.level.rank, 1)
      and @is_in_time(by.at))
  claim self == if succeeds { Case { ..old self, approved: by } } else { old self }

  if by.role is :clerk or by.role.rank < @figures.level.rank {
    fail error.forbidden("this case takes a {@figures.level}", code: "above_authority")
  }

  @check_not_expired(by.at)
  if @status() is not :verified { fail @wrong_status() }
  @check_independent(by.member)
  @approved = by
}

// Any of the staff may stop a case, including the clerk who opened it.
pub fn Case.reject(edit self, by: Signature) {
  claim succeeds == (old self).is_pending()

  if not @is_pending() { fail @wrong_status() }
  @rejected = by
}
