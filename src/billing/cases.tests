import ./samples { case_for, signed }

test "a case takes two clerks and then a manager" {
  var case = case_for(:manager)
  expect case.approve(signed("max", :manager)) fails error.Error { code: "wrong_status", .. }
  expect case.verify(signed("ann", :clerk)) fails error.Error { code: "already_signed", .. }
  expect case.verify(signed("max", :manager)) fails error.Error { code: "not_a_clerk", .. }
  case.verify(signed("bo", :clerk))
  expect case.approve(signed("sue", :supervisor)) fails error.Error { code: "above_authority", .. }
  case.approve(signed("max", :manager))
  expect case.status() is :approved
  expect case.approve(signed("di", :director)) fails error.Error { code: "wrong_status", .. }
  expect case.reject(signed("di", :director)) fails error.Error { code: "wrong_status", .. }
}

test "a clerk who has since been promoted can't approve what they signed" {
  var case = case_for(:supervisor)
  case.verify(signed("bo", :clerk))
  expect case.approve(signed(each("ann", "bo"), :director)) fails error.Error {
    code: "already_signed",
    ..,
  }
}

test "a rejected case goes no further" {
  var case = case_for(:supervisor)
  case.verify(signed("bo", :clerk))
  case.reject(signed("ann", :clerk))
  expect case.status() is :rejected
  expect case.approve(signed("di", :director)) fails error.Error { code: "wrong_status", .. }
}

test "an applied case is final, however old it is" {
  var case = case_for(:supervisor)
  expect case.verify(signed("ann", :clerk), is_last: true) fails error.Error {
    code: "already_signed",
    ..,
  }

  expect case.status() is :open
  case.verify(signed("bo", :clerk), is_last: true)
  expect case.status() is :applied
  at = case.opened.at + each(0, 31) * 24h
  (cy, di) = (Signature { ..signed("cy", :clerk), at }, Signature { ..signed("di", :director), at })
  expect case.verify(cy) fails error.Error { code: "wrong_status", .. }
  expect case.approve(di) fails error.Error { code: "wrong_status", .. }
  expect case.reject(di) fails error.Error { code: "wrong_status", .. }
}

test "a case that has expired can only be rejected" {
  var case = case_for(:supervisor)
  (bo, di) = (signed("bo", :clerk), signed("di", :director))
  (on_30th, on_31st) = (case.opened.at + 30 * 24h, case.opened.at + 31 * 24h)
  if each(false, true) { case.verify(Signature { ..bo, at: on_30th }) }
  expect case.verify(Signature { ..bo, at: on_31st }) fails error.Error { code: "expired", .. }
  expect case.approve(Signature { ..di, at: on_31st }) fails error.Error { code: "expired", .. }
  case.reject(Signature { ..di, at: on_31st })
  expect case.approve(Signature { ..di, at: on_31st }) fails error.Error {
    code: "wrong_status",
    ..,
  }
}

expect Role.all.sorted_by(role => role.rank).map(role => role.name)
  == ["clerk", "supervisor", "manager", "director"]
