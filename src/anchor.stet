// Ties each fault to the pointing record just before it.
import ./mention { Mention, in_time_order, is_before }
import ./pointing { Record }

pub const max_age = 2s

// A mention of a phrase that counts as a fault.
pub type Fault = Mention

pub data Anchored { fault: Fault, record: Record }
  where fault.time is some(time) and record.time <= time

// Both lists are in order of time, and then in the order given. Faults with no time come last.
pub data Findings { anchored: List<Anchored>, unanchored: List<Fault> }

// The pointing records in order of time, so that many faults can be looked up for one sort.
pub type Track { pub readonly records: List<Record> }
  claim @records.sorted((a, b) => a.time < b.time)

pub fn Track.of(records: [Record]) -> Track {
  claim every fault: Fault {
    has_anchor(fault, result.records) == has_anchor(fault, records)
  }

  Track { records: records.sorted_by(record => record.time) }
}

// The claims spell out the two seconds, so that a slip in `max_age` can't change them too.
pub spec fn is_recent(record: Record, fault: Fault) -> Bool {
  fault.time is some(time) and record.time <= time and time - record.time <= 2s
}

pub spec fn is_anchor(record: Record, fault: Fault, records: [Record]) -> Bool {
  is_recent(record, fault)
    and (any logged in records { identical(logged, record) })
    and every other in records {
      if is_recent(other, fault) { other.time <= record.time }
    }
}

pub spec fn has_anchor(fault: Fault, records: [Record]) -> Bool {
  any record in records { is_recent(record, fault) }
}

// Neither list has to be in order of time.
pub fn tie(faults: [Fault], records: [Record]) -> Findings {
  // No fault is lost or listed twice.
  claim every fault: Fault {
    result.anchored.count(tied => tied.fault == fault)
        + result.unanchored.count(loose => loose == fault)
      == faults.count(found => found == fault)
  }

  claim result.anchored.size + result.unanchored.size == faults.size

  claim result.unanchored.size == faults.count(fault => not has_anchor(fault, records))

  claim every tied in result.anchored { is_anchor(tied.record, tied.fault, records) }
  claim every fault in result.unanchored {
    every record in records { not is_recent(record, fault) }
  }

  // Both lists are in order of time.
  claim every i in 0..result.anchored.size {
    every j in 0..i {
      not is_before(result.anchored[i].fault, result.anchored[j].fault)
    }
  }

  claim every i in 0..result.unanchored.size {
    every j in 0..i { not is_before(result.unanchored[i], result.unanchored[j]) }
  }

  track = Track.of(records).records
  var anchored = List<Anchored>(), unanchored = List<Fault>()
  in_order = in_time_order(faults)
  for done, fault in in_order {
    invariant every one: Fault {
      anchored.count(tied => tied.fault == one) + unanchored.count(loose => loose == one)
        == in_order[..done].count(found => found == one)
    }

    invariant unanchored.size == in_order[..done].count(found => not has_anchor(found, records))

    // No fault that's still to come is earlier than one that's listed, so the order holds.
    invariant every tied in anchored {
      every later in in_order[done..] { not is_before(later, tied.fault) }
    }

    match find_anchor(track, fault) {
      some(at) => anchored.push(Anchored { fault, record: track[at] })
      none => unanchored.push(fault)
    }
  }

  Findings { anchored, unanchored }
}

// Returns the record that each anchored fault is tied to, in the order of the faults.
pub fn Track.anchors(self, faults: [Fault]) -> List<Record> {
  claim result.size == faults.count(fault => has_anchor(fault, @records))
  claim every record in result {
    any fault in faults { is_anchor(record, fault, @records) }
  }

  faults.filter_map(fault => find_anchor(@records, fault)).map(at => @records[at])
}

// Returns the anchor's index. Of several records with the same time, it chooses the last.
fn find_anchor(track: [Record], fault: Fault) -> Int? {
  proved require track.sorted((a, b) => a.time < b.time)
  claim match result {
    some(at) => 0 <= at < track.size and is_anchor(track[at], fault, track)
    none => every record in track { not is_recent(record, fault) }
  }

  time = try fault.time
  latest = track.partition_point(record => record.time <= time) - 1
  if latest >= 0 and time - track[latest].time <= max_age { latest } else { none }
}
