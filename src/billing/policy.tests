import ./samples { day }

expect initial.cutoff(day("2027-03-01")) == day("2026-03-01")
expect initial.cutoff(day("2028-02-29")) == day("2027-02-28")

expect Policy { ..initial, back_billing_months: 1_200 }.cutoff(day("2027-03-01"))
  == day("1970-01-01")

expect initial.level_for(0) is :supervisor and initial.level_for(500.00) is :supervisor
expect initial.level_for(500.01) is :manager and initial.level_for(5_000.00) is :manager
expect initial.level_for(5_000.01) is :director
