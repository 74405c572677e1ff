// Checks the rules in NOTES.md against a day's events on the small ward. It's written from the
// spec, in whole minutes, and shares none of the worker's logic.
import ./errand { Errand }
import ./event { Entry }
import ./fixtures { at }

data Work {
  errand: Errand,
  staff: Text,
  offer: Int,
  visit: Int,
  door: Int,  // when the visit starts
  is_accepted: Bool = false,
}

type Audit {
  open: Map<Text, Errand> = Map(),
  work: List<Work> = [],
  leaves_at: Map<Text, Int> = Map(),
  passed: Set<(Text, Text)> = Set(),
  reported: Set<Text> = Set(),  // in time, and since it was last accepted
}

fn minute(moment: Moment) -> Int { (moment - at("00:00")) / 1m }

fn opens(errand: Errand) -> Int { minute(errand.from else at("00:00")) }

fn has_skill(staff: Str, errand: Errand) -> Bool {
  staff == "di" or (staff == "cy") == (errand.skill == "repair")
}

fn breaks_quiet(errand: Errand, start: Int, end: Int) -> Bool {
  errand.noise is :noisy and errand.room != "3" and start < 15 * 60 and end > 13 * 60
}

// Expects the entries to cover the day until its last errand has closed.
pub fn check_rules(entries: [Entry]) {
  var audit = Audit {}
  for index, entry in entries {
    audit.note(entry)
    if entries.get(index + 1)?.at != entry.at {
      audit.check_visits()
      audit.check_urgent(minute(entry.at))
    }
  }

  expect audit.open.size == 0 and audit.work.is_empty()
}

fn Audit.note(edit self, entry: Entry) {
  now = minute(entry.at)
  match entry.event.value {
    :started | :refused(_) => {}
    :on_duty(shift) => @leaves_at[shift.staff] = shift.until.map(until => minute(until)) else 9999
    :off_duty(person) => @leaves_at[person.staff] = now
    :received(errand) => @open[errand.id] = errand
    :offered(offer) => {
      expect entry.at < offer.answer_by <= offer.start
      for id in offer.errands {
        expect not @work.any(work => work.errand.id == id) and @open[id].room == offer.room
        door = minute(offer.start)
        @work.push(Work {
          errand: @open[id],
          staff: offer.staff,
          offer: offer.offer,
          visit: offer.visit,
          door,
        })
      }

      expect minute(offer.end) == @turn(@work.size - 1).1
    }
    :accepted(answer) => for edit work in @work {
      if work.offer != answer.offer { continue }
      work.is_accepted = true
      @reported.swap_remove(work.errand.id)
    }
    :declined(answer) | :lapsed(answer) => {
      for work in @work {
        if work.offer == answer.offer { @passed.add((work.errand.id, answer.staff)) }
      }

      @work.retain(work => work.offer != answer.offer)
    }
    :withdrawn(job) => @work.retain(work => work.errand.id != job.errand)
    :canceled(target) => expect @open.swap_remove(target.errand) is not none
    :alert(alert) => if entry.at < @open[alert.errand].by { @reported.add(alert.errand) }
    :missed(target) => {
      expect @reported.has(target.errand)
      expect @open.swap_remove(target.errand)?.by == entry.at
    }
    :visited(opening) => {
      made = @work.filter(work => work.visit == opening.visit)
      expect made.map(work => work.errand.id) == opening.errands
      for work in made {
        expect work.is_accepted and @open.swap_remove(work.errand.id) is not none
        expect opens(work.errand) <= minute(opening.start) and opening.end <= work.errand.by
      }

      @work.retain(work => work.visit != opening.visit)
    }
  }
}

// Returns when a piece of work starts and ends.
fn Audit.turn(self, index: Int) -> (Int, Int) {
  work = @work[index]
  var start = work.door
  for earlier in @work[..index] {
    if earlier.visit == work.visit and earlier.staff == work.staff {
      start += earlier.errand.minutes
    }
  }

  (start, start + work.errand.minutes)
}

fn Audit.check_visits(self) {
  turns = List.filled_by(@work.size, index => @turn(index))
  for index, work in @work {
    (start, end) = turns[index]
    expect has_skill(work.staff, work.errand) and end <= @leaves_at[work.staff]
    expect opens(work.errand) <= work.door
    for other_index, other in @work {
      (other_start, other_end) = turns[other_index]
      if other.visit == work.visit {
        expect other.door == work.door and other_end <= minute(work.errand.by)
        expect not breaks_quiet(work.errand, work.door, other_end)
      } else if other.staff == work.staff {
        expect other_end <= start or end <= other_start
      }
    }
  }
}

// Nobody could start an urgent errand sooner, even if there were no routine work at all.
fn Audit.check_urgent(self, now: Int) {
  var urgent = List<(Text, Text, (Int, Int))>()
  for index, work in @work {
    if work.errand.urgent { urgent.push((work.errand.id, work.staff, @turn(index))) }
  }

  for id, errand in @open {
    if not errand.urgent { continue }
    planned = urgent.first_where(each => each.0 == id)?.2.0 else minute(errand.by)
    for staff, leaves_at in @leaves_at {
      if not has_skill(staff, errand) or @passed.has((id, staff)) { continue }
      for start in max(now + 1, opens(errand))..planned {
        end = start + errand.minutes
        is_busy = urgent.any(((other, who, (from, to))) => {
          other != id and who == staff and from < end and start < to
        })

        expect is_busy
          or end > min(leaves_at, minute(errand.by))
          or breaks_quiet(errand, start, end)
      }
    }
  }
}
