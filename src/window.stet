// The part of the night that a report covers.

// An end that's none is open, so `Window {}` is the whole log.
pub data Window { from: Moment? = none, to: Moment? = none }

// What has no time could be from any pass, so it's in every window.
pub spec fn is_within(time: Moment?, window: Window) -> Bool {
  if time is some(moment) {
    (if window.from is some(from) { from <= moment }) and if window.to is some(to) { moment < to }
  }
}

pub fn Window.has(self, time: Moment?) -> Bool {
  claim result == is_within(time, self)

  moment = time else return true
  is_early = @from is some(from) and moment < from
  is_late = @to is some(to) and moment >= to
  not is_early and not is_late
}
