// Some meters, seen from the premises that they served.
import ./days { Day, Period }
import ./meters { Meter }

pub data Service { meter: Text, period: Period }

pub spec fn are_served(all: Map<Text, Meter>, services: Map<Text, List<Service>>) -> Bool {
  every id, own in services {
    every service in own {
      all.get(service.meter) is some(meter) and every day: Day {
        if service.period.has(day) { meter.premises_on(day) == id }
      }
    }
  }
}

// By premises, the meters that served them and when.
pub fn services_of(all: Map<Text, Meter>) -> Map<Text, List<Service>> {
  claim are_served(all, result)

  var services = Map<Text, List<Service>>()
  for id, meter in all {
    invariant are_served(all, services)

    for each in meter.timeline() {
      invariant are_served(all, services)

      services.get_or_insert(each.premises, []).push(Service { meter: id, period: each.period })
    }
  }

  services
}

pub type Supply { meters: Map<Text, Meter>, services: Map<Text, List<Service>> }

pub fn Supply.new(take all: Map<Text, Meter>) -> Supply {
  services = services_of(all)
  Supply { meters: all, services }
}

// What the meters recorded for these premises.
pub fn Supply.usage(self, premises: Str, period: Period) -> Int {
  (@services.get(premises) else return 0).sum(service => {
    @meters[service.meter].recorded(service.period.shared_with(period) else return 0)
  })
}

// Whether a meter ran unread from the end of one period to the start of a later one, and served the
// premises on the earlier one's last day or the later one's first.
pub fn Supply.is_unread_between(self, premises: Str, earlier: Period, later: Period) -> Bool {
  (@services.get(premises) else return false).any(service => {
    (service.period.has(earlier.until - 1) or service.period.has(later.from))
      and @meters[service.meter].runs_unread(earlier.until, later.from)
  })
}

// Those of the premises' services that have a day of the period, cut down to it.
fn Supply.services_during(self, premises: Str, period: Period) -> List<Service> {
  (@services.get(premises) else return []).filter_map(each => Service {
    ..each,
    period: try each.period.shared_with(period),
  })
}

// Whether the readings give just this usage for the period, and reach to both of its ends.
fn Supply.accounts_for(self, premises: Str, period: Period, usage: Int) -> Bool {
  var opens = false, closes = false
  for service in @services_during(premises, period) {
    (meter, served) = (@meters[service.meter], service.period)
    if not meter.is_removed and meter.last_read() < served.until { return false }
    (from, until) = (max(served.from, meter.first_read()), min(served.until, meter.last_read()))
    if from < until and from == period.from { opens = true }
    if from < until and until == period.until { closes = true }
  }

  opens and closes and @usage(premises, period) == usage
}

// A case's meters as they were before it, and those that it corrects as they'll be afterward.
pub data CaseMeters { stored: Supply, corrected: Map<Text, Meter> = Map() }

// A bill that the stored readings don't account for is an estimate. This returns its meters as they
// would have been with the opening and closing readings that the case supplies. It's none where the
// stored meters will do.
pub fn CaseMeters.completed_for(self, premises: Str, period: Period, usage: Int) -> Supply? {
  if @corrected.is_empty() or @stored.accounts_for(premises, period, usage) { return none }
  services = @stored.services_during(premises, period)
  var completed = Map<Text, Meter>()
  for service in services {
    edit meter = completed.get_or_insert_by(service.meter, () => @stored.meters[service.meter])
    for reading in (@corrected.get(service.meter) else continue).ends_of(service.period) {
      meter.fill_in(reading)
    }
  }

  Supply { meters: completed, services: Map.of_pairs([(Text(premises), services)]) }
}
