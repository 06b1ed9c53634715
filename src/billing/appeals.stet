// What a customer gets when a case is approved, and their appeal against it.
import error
import json { Json }
import ./cases { Case }
import ./days { Day, day_at }
import ./roles { Signature }

// An upheld appeal names the later case that put things right. So it moves no money by itself.
pub type Ruling = denied | upheld(Text)

pub data Decision { ruling: Ruling, by: Signature }

pub data Appeal { reason: Text, at: Moment, decision: Decision? = none }

// `appeal_by` is the last day for an appeal.
pub data Notice { appeal_by: Day, appeal: Appeal? = none }

pub type AppealStatus = pending | denied | upheld
pub AppealStatus is Json

pub fn Appeal.status(self) -> AppealStatus {
  decision = @decision else return :pending
  match decision.ruling {
    :denied => :denied
    :upheld(_) => :upheld
  }
}

pub fn Notice.lodge(edit self, reason: Str, now: Moment) {
  claim succeeds == (old @appeal is none and day_at(now) <= @appeal_by)
  claim if succeeds { @appeal?.status() is some(:pending) }

  if @appeal is not none {
    fail error.conflict("this comparison has already been appealed", code: "already_appealed")
  }

  if day_at(now) > @appeal_by {
    fail error.conflict("the time to appeal is over", code: "too_late")
  }

  @appeal = Appeal { reason, at: now }
}

pub fn Notice.decide(edit self, case: Case, take decision: Decision) {
  claim if succeeds {
    decision.by.role is not :clerk and not case.is_signed_by(decision.by.member)
  }

  claim if succeeds and decision.by.role is :supervisor { case.figures.level is :supervisor }

  if decision.by.role is :clerk {
    fail error.forbidden("only a manager decides an appeal", code: "above_authority")
  }

  if decision.by.role is :supervisor and case.figures.level is not :supervisor {
    fail error.forbidden("this appeal takes a manager or a director", code: "above_authority")
  }

  case.check_independent(decision.by.member)
  appeal = error.found(@appeal)
  if appeal.decision is not none {
    fail error.conflict("the appeal has already been decided", code: "already_decided")
  }

  @appeal = Appeal { ..appeal, decision }
}
