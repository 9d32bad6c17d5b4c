// The part of the night that a report covers.
import ./mention { Mention, faults_among }
import ./phrases { Phrase }

// An end that's none is open, so `Window {}` is the whole log.
pub data Window { from: Moment? = none, to: Moment? = none }

// What has no time could be from any pass, so it's in every window.
pub spec fn is_within(time: Moment?, window: Window) -> Bool {
  if time is some(moment) {
    (if window.from is some(from) { from <= moment }) and if window.to is some(to) { moment < to }
  }
}

pub fn Window.has(self, time: Moment?) -> Bool {
  claim result == is_within(time, self)

  moment = time else return true
  is_early = @from is some(from) and moment < from
  is_late = @to is some(to) and moment >= to
  not is_early and not is_late
}

// Returns the window's mentions, in the order given.
pub fn Window.select(self, mentions: [Mention]) -> List<Mention> {
  claim result == mentions.filter(mention => is_within(mention.time, self))
  claim if self == Window {} { result == mentions }

  mentions.filter(mention => @has(mention.time))
}

// Returns the window's mentions that count as faults, in the order given.
pub fn Window.select_faults(self, mentions: [Mention], phrases: [Phrase]) -> List<Mention> {
  claim result == faults_among(@select(mentions), phrases)
  claim every one: Mention {
    result.count(fault => fault == one)
      == if is_within(one.time, self) {
        faults_among(mentions, phrases).count(fault => fault == one)
      } else {
        0
      }
  }

  // A fault with no time could be from any pass, so no window leaves it out.
  claim every fault in faults_among(mentions, phrases) {
    if fault.time is none { result.has(fault) }
  }

  @select(mentions).filter(mention => mention.phrase(phrases).counts_as == :fault)
}

// When one window ends where the next begins, a fault in their span is in one and not the other, as
// often as it's in the log.
pub proof fn windows_that_meet(
  mentions: [Mention],
  phrases: [Phrase],
  first: Window,
  next: Window,
  fault: Mention,
) {
  require first.to is not none and first.to == next.from
  require fault.time is not none and is_within(fault.time, Window { from: first.from, to: next.to })

  spec in_first = faults_among(first.select(mentions), phrases).count(one => one == fault)
  spec in_next = faults_among(next.select(mentions), phrases).count(one => one == fault)
  claim in_first + in_next == faults_among(mentions, phrases).count(one => one == fault)
  claim in_first == 0 or in_next == 0
}
