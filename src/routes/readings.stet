// Meters and their readings, as they come in. Correcting either takes a case.
import error
import json { Json }
import server/http { Request, Response, SignedIn }
import server/saved_state { Tx }
import server/verbs { Verbs }
import /src/access
import /src/billing/days { day_at }
import /src/billing/ids { Code }
import /src/billing/meters { Assignment, Reading }
import /src/state { database }

pub fn add_routes(edit router: http.Router<Text>) {
  router.read("GET /meters/:id", show)
  router.write("POST /meters", install)
  router.write("POST /meters/:id/readings", add_readings)
}

data MeterView is Json { assignments: List<Assignment>, readings: List<Reading>, is_removed: Bool }

fn show(caller: SignedIn<Text>, id: Str) -> MeterView {
  state = database.state()
  access.require_reader(state, caller)
  meter = error.found(state.meters.get(id))
  MeterView {
    assignments: meter.timeline(),
    readings: meter.readings,
    is_removed: meter.is_removed,
  }
}

fn check_taken(readings: [Reading], tx: Tx) {
  is_past = readings.all(reading => reading.date <= day_at(tx.now))
  error.check(is_past, "a reading can't be dated after today", code: "in_the_future")
}

type FirstReadings = List<Reading> where not it.is_empty(), "can't be empty"

data NewMeter is Json {
  id: Code,
  premises: Code,
  readings: FirstReadings,
  is_removed: Bool = false,
}

fn install(caller: SignedIn<Text>, request: Request, new: NewMeter) -> Response {
  database.write(request, caller, (state, tx) => {
    access.require_clerk(state, tx)
    access.require_other_premises(state, tx, new.premises)
    check_taken(new.readings, tx)
    _ = error.check_field("premises", state.premises.get(new.premises), "isn't on record")
    if state.meters.has(new.id) {
      fail error.conflict("that meter is on record", code: "taken")
    }

    state.meters.insert(new.id, meters.install(new.premises, new.readings, new.is_removed))
    http.empty(204)
  })
}

data NewReadings is Json { readings: List<Reading>, is_removed: Bool = false }

fn add_readings(caller: SignedIn<Text>, request: Request, id: Str, new: NewReadings) -> Response {
  database.write(request, caller, (state, tx) => {
    access.require_clerk(state, tx)
    access.require_other_meter(state, tx, id)
    check_taken(new.readings, tx)
    is_found = state.meters.update(id, meter => meter.add_readings(new.readings, new.is_removed))
    if not is_found { fail error.not_found() }
    http.empty(204)
  })
}
