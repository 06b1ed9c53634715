import ./roles { Role }
import ./samples { case_for, day, signed }

test "a supervisor only decides appeals of their own level, and a manager or a director any" {
  (role, level) = (each(Role.all), each(Role.supervisor, Role.manager, Role.director))
  decision = Decision { ruling: :denied, by: signed("max", role) }
  var notice = Notice { appeal_by: day("2027-03-31") }
  notice.lodge("I was away.", decision.by.at)
  if (role, level) is (:manager | :director, _) | (:supervisor, :supervisor) {
    notice.decide(case_for(level), decision)
    expect notice.appeal?.decision == decision
  } else {
    expect notice.decide(case_for(level), decision) fails error.Error {
      code: "above_authority",
      ..,
    }
  }
}
