// Some meters, seen from the premises that they served.
import ./days { Day, Period }
import ./meters { Meter }

pub data Service { meter: Text, period: Period }

pub spec fn are_served(all: Map<Text, Meter>, services: Map<Text, List<Service>>) -> Bool {
  every id, own in services {
    every service in own {
      all.get(service.meter) is some(meter) and every day: Day {
        if service.period.has(day) { meter.premises_on(day) == id }
      }
    }
  }
}

// By premises, the meters that served them and when.
pub fn services_of(all: Map<Text, Meter>) -> Map<Text, List<Service>> {
  claim are_served(all, result)

  var services = Map<Text, List<Service>>()
  for id, meter in all {
    invariant are_served(all, services)

    for each in meter.timeline() {
      invariant are_served(all, services)

      services.get_or_insert(each.premises, []).push(Service { meter: id, period: each.period })
    }
  }

  services
}

pub type Supply { meters: Map<Text, Meter>, services: Map<Text, List<Service>> }

pub fn Supply.new(take all: Map<Text, Meter>) -> Supply {
  services = services_of(all)
  Supply { meters: all, services }
}

// What the meters recorded for these premises.
pub fn Supply.usage(self, premises: Str, period: Period) -> Int {
  (@services.get(premises) else return 0).sum(service => {
    @meters[service.meter].recorded(service.period.shared_with(period) else return 0)
  })
}

// Whether a meter ran unread from the end of one period to the start of a later one, and served the
// premises on the earlier one's last day or the later one's first.
pub fn Supply.is_unread_between(self, premises: Str, earlier: Period, later: Period) -> Bool {
  (@services.get(premises) else return false).any(service => {
    (service.period.has(earlier.until - 1) or service.period.has(later.from))
      and @meters[service.meter].runs_unread(earlier.until, later.from)
  })
}
