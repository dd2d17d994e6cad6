// The totals that `preview` and `totals_for` are each proved to give, and so to agree on. Only
// claims use any of this.

part of callflow

spec fn Runtime.has_totals(self, scripts: [Script], totals: [Total]) -> Bool {
  (library, _, visits) = @accepted_draft(scripts) else return false
  forecast = @forecast_of(visits, library) else return false
  totals_of(forecast, library.names) is some(listed) and listed == totals
}

spec fn Runtime.forecast_of(self, visits: [Visit], library: Library) -> Forecast? {
  if not @can_judge_all(visits, library) { return none }
  visit = visits.last() else return first_forecast(library)
  @with_visit(try @forecast_of(visits[..visits.size - 1], library), visit, library)
}

spec fn Runtime.can_judge_all(self, visits: [Visit], library: Library) -> Bool {
  every visit in visits {
    library.is_compared()
      and @calls.has_call_in(visit.slot)
      and is_due(@calls.slots[visit.slot], visit, library)
  }
}

// A claim can't call code that edits an argument, so these do. Their results are optional so that
// the prover takes a call that panics as giving none, and needn't rule that out.

fn Runtime.accepted_draft(self, scripts: [Script]) -> (Library, List<ScriptId>, List<Visit>)? {
  @draft(scripts) catch _ { return none }
}

fn first_forecast(library: Library) -> Forecast? { Forecast.new(library) }

fn Runtime.with_visit(self, take forecast: Forecast, visit: Visit, library: Library) -> Forecast? {
  proved require @can_judge_all([visit], library)

  call = @calls.at(visit.slot)
  _ = forecast.add_call(call, @engine.pool, visit.depth_in(call), library)
  forecast
}

fn totals_of(take forecast: Forecast, names: Names) -> List<Total>? { forecast.list_totals(names) }
