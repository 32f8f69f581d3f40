// What one change may do to a sample's widths, and to the record of who handled them. `State.rules`
// asks these of each row that changed, with none for a row that's absent before or after. They call
// nothing that the routes use to make those changes, so that one slip can't be in both.
import ./rings { Stretch, Widths }
import ./sample { Sample }

// A new row with widths is an anchor, which nobody has to hold.
pub fn first_widths_are_holders(earlier: Sample?, later: Sample?, user: Str) -> Bool {
  if widths_of(earlier) is not none { return true }
  by = measured_by(later) else return true
  by == user and (holds(earlier, user) or (earlier is none and later?.stage is some(:accepted(_))))
}

pub fn keeps_first_technician(earlier: Sample?, later: Sample?) -> Bool {
  first = measured_by(earlier) else return true
  (measured_by(later) else first) == first
}

pub fn changes_only_stretch(earlier: Sample?, later: Sample?, user: Str) -> Bool {
  was = widths_of(earlier) else return true
  now = widths_of(later) else return true
  now == was or is_answer(earlier, was, now, user)
}

// Only an answer marks rings as reexamined. Every other mark stays with its ring, even as the
// series is accepted or withdrawn.
pub fn marks_only_answers(earlier: Sample?, later: Sample?, user: Str) -> Bool {
  now = marks_of(later) else return true
  was = marks_of(earlier) else return not now.has(true)
  now == was or is_answer(earlier, was, now, user)
}

// Whether this user is the second technician who holds the sample, and `was` and `now`, which have
// an item for each ring, differ only in the stretch that was sent back.
fn is_answer<T: Equal>(earlier: Sample?, was: [T], now: [T], user: Str) -> Bool {
  stretch = sent_back(earlier) else return false
  outer = was.size - stretch.end
  holds(earlier, user)
    and measured_by(earlier) != some(user)
    and stretch.start + outer <= now.size
    and now[..stretch.start] == was[..stretch.start]
    and now[now.size - outer..] == was[stretch.end..]
}

// A stretch stays as it is until its holder answers it, which leaves fewer rings seen only once.
// Nothing else changes the marks, so only the lead can start a sample's rounds again.
pub fn makes_progress(earlier: Sample?, later: Sample?, user: Str) -> Bool {
  some(:measured(was)) = earlier?.stage else return true
  some(:measured(now)) = later?.stage else return true
  if sent_back(earlier) is none { return now.measurement == was.measurement }
  now == was or (holds(earlier, user) and now.measurement.seen_once() < was.measurement.seen_once())
}

// The member who is named as sending rings back in this change, if anyone is.
pub fn newly_requested_by(earlier: Sample?, later: Sample?) -> Text? {
  some(:measured(now)) = later?.stage else return none
  :doubted(doubt) = now.finding else return none
  if earlier?.stage == later?.stage { none } else { doubt.requested_by }
}

pub fn discards_widths(earlier: Sample?, later: Sample?) -> Bool {
  widths_of(earlier) is not none and widths_of(later) is none
}

pub fn names_who_accepted(earlier: Sample?, later: Sample?, user: Str) -> Bool {
  some(:accepted(now)) = later?.stage else return true
  now.accepted_by == if earlier?.stage is some(:accepted(was)) { was.accepted_by } else { user }
}

fn holds(row: Sample?, user: Str) -> Bool { row?.lease is some(lease) and lease.technician == user }

fn sent_back(row: Sample?) -> Stretch? {
  some(:measured(scored)) = row?.stage else return none
  match scored.finding {
    :reexamine(found) => found.stretch
    :doubted(doubt) => doubt.stretch
    :undated(_) | :proposed(_) => none
  }
}

fn widths_of(row: Sample?) -> Widths? {
  match try row?.stage {
    :unmeasured => none
    :measured(scored) => scored.measurement.widths
    :accepted(acceptance) => acceptance.series.widths
  }
}

fn marks_of(row: Sample?) -> List<Bool>? {
  match try row?.stage {
    :unmeasured => none
    :measured(scored) => scored.measurement.reexamined
    :accepted(it) => it.reexamined else List.filled(it.series.widths.size, false)
  }
}

fn measured_by(row: Sample?) -> Text? {
  match try row?.stage {
    :unmeasured => none
    :measured(scored) => scored.measurement.by
    :accepted(acceptance) => acceptance.measured_by
  }
}
