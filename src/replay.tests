// Generated days, on which anything may happen in any order.
import random
import ./audit
import ./errand { Errand }
import ./event { Duty, ErrandId, Rota, Shift, Staff, Trouble }
import ./layout { Layout, some_margin }

type Who = ann | bo | cy | di
type Few = Int where 0 <= it <= 7
type Minutes = Int where 0 <= it <= 90

// Whole minutes make ties, and the others make near misses.
table Fraction | length: Duration {
  whole        | 0s
  instant      | 1us
  second       | 1s
  odd          | 37_123_456us
  nearly_all   | 59_999_999us
}

data Delay { minutes: Minutes, fraction: Fraction = :whole }

fn Delay.length(self) -> Duration { @minutes * 1m + @fraction.length }

data Request {
  room: Few,
  is_repair: Bool,
  is_noisy: Bool,
  is_urgent: Bool,
  opens_in: Delay,
  width: Delay,
  size: Few,
}

// A shift, which starts this long after that person's last one, or after an hour ago.
data Stint { who: Who, gap: Delay, length: Delay }

type Happening =
  | wait(Delay)
  | errand(Request)
  | arrive(Who, Delay?)
  | leave(Who)
  | accept_all
  | accept(Few)
  | decline(Few)
  | cancel(Few)
  | rota(hours: Few, List<Stint>)
  | same_rota
  | wait_for_step

fn errand_for(request: Request, id: Int, now: Moment) -> Errand {
  from = now + request.opens_in.length() - 30m
  Errand {
    id: "e{id}",
    room: "{request.room % 3 + 1}",
    task: "task",
    skill: if request.is_repair { "repair" } else { "aide" },
    noise: if request.is_noisy { :noisy } else { :quiet },
    from,
    by: max(from, now) + request.width.length() + 1m,
    minutes: u32(request.size * 3 + 1),
    urgent: request.is_urgent,
  }
}

fn rota_for(hours: Few, stints: [Stint], now: Moment) -> Rota {
  var shifts = List<Shift>()
  for stint in stints {
    last = shifts.last_where(shift => shift.staff == stint.who.name)
    from = (last?.until else (now - 1h)) + stint.gap.length()
    shifts.push(Shift { staff: stint.who.name, from, until: from + stint.length.length() })
  }

  Rota { until: now + hours * 1h, shifts: shifts.reversed() }
}

fn standing_offers(day: Replay) -> List<Answer> {
  var answers = List<Answer>()
  for visit in day.desk.board.visits {
    for job in visit.jobs {
      _ = answers.push_unique(Answer { offer: job.offer, staff: job.staff })
    }
  }

  answers
}

fn messages_for(happening: Happening, number: Int, day: Replay, now: Moment) -> List<Message> {
  match happening {
    :wait(_) | :wait_for_step => []
    :errand(request) => [:errand(errand_for(request, number, now))]
    :arrive(who, stay) => [
      :on_duty(Duty { staff: who.name, until: stay.map(delay => now + delay.length()) }),
    ]
    :leave(who) => [:off_duty(Staff { staff: who.name })]
    :accept_all => standing_offers(day).map(answer => Message.accept(answer))
    :accept(nth) => [:accept(standing_offers(day).reversed().get(nth) else return [])]
    :decline(nth) => [:decline(standing_offers(day).get(nth) else return [])]
    :cancel(nth) => [:cancel(ErrandId { errand: day.desk.board.tickets.keys().get(nth) else "?" })]
    :rota(hours, stints) => [:rota(rota_for(hours, stints, now))]
    :same_rota => [:rota((day.desk.board.rota else return []).value)]
  }
}

fn board_from(entries: [Entry]) -> Board {
  var board = Board.new()
  for line in event.to_lines(entries).lines() { board.apply(json.decode_saved<Entry>(line)) }
  board
}

fn run_day(ward: Layout, happenings: [Happening], accepts_all: Bool) -> List<Entry> {
  var now = ward.start, day = Replay.new(ward.ward(), now, accepts_all)
  day.deliver(now, [:on_duty(Duty { staff: "ann" }), :on_duty(Duty { staff: "di" })])
  for number, happening in happenings {
    if happening is :wait(delay) { now = min(now + delay.length(), ward.start + 8h) }
    if happening is :wait_for_step { now = min(day.next_step else now, ward.start + 8h) }
    day.deliver(now, messages_for(happening, number, day, now))
    expect (day.next_step else (now + 1m)) > now

    // Each step reads every open ticket, so none may keep growing while it waits.
    for _, ticket in day.desk.board.tickets {
      expect ticket.passes.size <= ward.skills.size and ticket.troubles.size <= Trouble.all.size
    }
  }

  // The journal so far rebuilds the same board, as it has to after a restart.
  expect board_from(day.entries) == day.desk.board

  day.finish()
  day.entries
}

fn check_day(ward: Layout, happenings: [Happening], accepts_all: Bool) {
  audit.check_rules(ward, run_day(ward, happenings, accepts_all))
}

test "the rules hold whatever happens" (happenings: List<Happening>, accepts_all: Bool) {
  set_time_limit(120s)
  check_day(Layout.small(), happenings, accepts_all)
}

fn delay_below(minutes: Int, is_odd: Bool, edit rng: random.Rng) -> Delay {
  fraction = Fraction.all[rng.below(if is_odd { Fraction.all.size } else { 1 })]
  Delay { minutes: rng.below(minutes), fraction }
}

fn busy_happening(is_odd: Bool, edit rng: random.Rng) -> Happening {
  who = Who.all[rng.below(4)]
  match rng.below(20) {
    0..=4 => :wait(delay_below(12, is_odd, edit rng))
    5..=11 => :errand(Request {
      room: rng.below(3),
      is_repair: rng.below(3) == 0,
      is_noisy: rng.below(3) == 0,
      is_urgent: rng.below(4) == 0,
      opens_in: delay_below(70, is_odd, edit rng),
      width: delay_below(91, is_odd, edit rng),
      size: rng.below(6),
    })
    12 | 13 =>
      :arrive(who, if rng.below(2) == 0 { none } else { delay_below(91, is_odd, edit rng) })
    14 => :leave(who)
    15 | 16 | 17 => :accept_all
    18 => :decline(rng.below(3))
    else => :cancel(rng.below(8))
  }
}

fn busy_day(is_odd: Bool, edit rng: random.Rng) -> List<Happening> {
  var happenings = List<Happening>()
  for _ in 0..80 { happenings.push(busy_happening(is_odd, edit rng)) }
  happenings
}

test "the rules hold on a long and crowded day" (seed: u64, accepts_all: Bool) {
  set_time_limit(120s)
  var rng = random.new(seed)
  check_day(Layout.small(), busy_day(is_odd: false, edit rng), accepts_all)
}

test "the rules hold on any ward, at night and as the clocks change" (
  seed: u64,
  is_odd: Bool,
  accepts_all: Bool,
) {
  set_time_limit(120s)
  var rng = random.new(seed)
  ward = Layout.generate(edit rng)
  check_day(ward, busy_day(is_odd, edit rng), accepts_all)
}

test "the rules hold when every errand is urgent, and most are in one room" (
  seed: u64,
  is_odd: Bool,
  accepts_all: Bool,
) {
  set_time_limit(120s)
  var rng = random.new(seed)
  ward = Layout.generate(edit rng)
  var happenings = busy_day(is_odd, edit rng)
  for edit happening in happenings {
    if edit happening is :errand(request) {
      request.is_urgent = true
      request.room /= 2
      request.opens_in.minutes /= 2
    }
  }

  check_day(ward, happenings, accepts_all)
}

// A day on which accepted work keeps being moved, and things happen before the answer comes.
fn restless_day(edit rng: random.Rng) -> List<Happening> {
  var happenings = List<Happening>()
  for _ in 0..100 {
    happenings.push(match rng.below(20) {
      0..=2 => :wait(delay_below(rng.between(1, 6), is_odd: true, edit rng))
      3..=6 => :errand(Request {
        room: rng.below(2),
        is_repair: rng.chance(0.2),
        is_noisy: rng.chance(0.1),
        is_urgent: rng.chance(0.6),
        opens_in: delay_below(45, is_odd: false, edit rng),
        width: delay_below(91, is_odd: false, edit rng),
        size: rng.below(6),
      })
      7 | 8 => :accept_all
      9..=13 => :accept(rng.below(3))
      14 => :arrive(Who.all[rng.below(4)], none)
      15 => :leave(Who.all[rng.below(4)])
      16 => :decline(rng.below(8))
      17 => :cancel(rng.below(4))
      else => busy_happening(is_odd: true, edit rng)
    })
  }

  happenings
}

test "the rules hold while accepted work is being moved" (seed: u64, accepts_all: Bool) {
  set_time_limit(120s)
  var rng = random.new(seed)
  ward = Layout.generate(edit rng)
  check_day(ward, restless_day(edit rng), accepts_all)
}

test "the rules hold after a crash at any event, a wait, and a new ward file" (
  seed: u64,
  is_ward_changed: Bool,
  accepts_all: Bool,
) {
  set_time_limit(120s)
  var rng = random.new(seed)
  ward = Layout.generate(edit rng)
  entries = run_day(ward, busy_day(is_odd: true, edit rng), accepts_all)
  check_crash(ward, entries, rng.between(1, entries.size), is_ward_changed, accepts_all, edit rng)
}

test "the rules hold after a crash just before a withdrawal, as when work changes hands" (
  seed: u64,
  is_ward_changed: Bool,
  accepts_all: Bool,
) {
  set_time_limit(120s)
  check_crash_before_withdrawal(seed, is_ward_changed, accepts_all)
}

test "an overtaken offer is still taken back if its time passes while the worker is stopped" {
  check_crash_before_withdrawal(34359738568, is_ward_changed: false, accepts_all: false)
}

test "someone who's free later can't spare the person who brings two errands forward" {
  check_crash_before_withdrawal(201196, is_ward_changed: false, accepts_all: false)
}

test "work can be pushed aside, and an offer to move it be accepted, with no alert between" {
  check_crash_before_withdrawal(200, is_ward_changed: false, accepts_all: true)
}

test "work doesn't come along into time that's promised to someone's second urgent offer" {
  check_crash_before_withdrawal(6731978959831366838, is_ward_changed: false, accepts_all: false)
}

test "a late withdrawal of an overtaken offer opens no door" {
  check_crash_before_withdrawal(8559762065032925600, is_ward_changed: false, accepts_all: false)
}

// Tests above name days by their seeds, so the draws here and in all that it calls mustn't change.
fn check_crash_before_withdrawal(seed: u64, is_ward_changed: Bool, accepts_all: Bool) {
  var rng = random.new(seed)
  ward = Layout.generate(edit rng)
  entries = run_day(ward, restless_day(edit rng), accepts_all: false)
  places = List.filled_by(entries.size, at => at)
  saved = rng.choice(places.filter(at => entries[at].event.value is :withdrawn(_))) else return
  check_crash(ward, entries, saved, is_ward_changed, accepts_all, edit rng)
}

// A day on which most urgent errands are passed on, and things happen as people are asked again.
fn reluctant_day(edit rng: random.Rng) -> List<Happening> {
  var happenings = List<Happening>()
  for _ in 0..100 {
    is_urgent = rng.chance(0.3)
    happenings.append(match rng.below(20) {
      0..=7 => [:wait_for_step]
      8..=11 => [
        :errand(Request {
          room: rng.below(3),
          is_repair: rng.chance(0.1),
          is_noisy: rng.chance(0.1),
          is_urgent,
          opens_in: delay_below(40, is_odd: false, edit rng),
          width: Delay { minutes: rng.between(20, if is_urgent { 90 } else { 50 }) },
          size: rng.below(8),
        }),
        if is_urgent { :wait_for_step } else { :accept_all },
      ]
      12..=14 => [:accept(rng.below(2))]
      15 => [:decline(rng.below(4))]
      16 => [:cancel(rng.below(4))]
      17 => [:wait(delay_below(1, is_odd: true, edit rng))]
      else => [busy_happening(is_odd: true, edit rng)]
    })
  }

  happenings
}

test "being asked again costs nobody their accepted work, even if the worker crashes" (seed: u64) {
  set_time_limit(120s)
  var rng = random.new(seed), ward = Layout.generate(edit rng)
  if rng.chance(0.5) { ward.margin = some_margin(edit rng) }
  entries = run_day(ward, reluctant_day(edit rng), accepts_all: false)
  audit.check_rules(ward, entries)
  for saved in 1..entries.size {
    if entries[saved - 1].event.value is :accepted(_)
        and entries[saved].event.value is :withdrawn(_) {
      check_crash(
        ward,
        entries,
        saved,
        is_ward_changed: rng.chance(0.3),
        accepts_all: false,
        edit rng,
      )
    }
  }
}

// A day on which each visit has several errands, and people keep being sent away from them.
fn interrupted_day(edit rng: random.Rng) -> List<Happening> {
  var happenings = List<Happening>()
  for _ in 0..40 {
    who = Who.all[rng.below(4)]
    is_urgent = rng.chance(0.2)
    happenings.push(match rng.below(16) {
      0..=3 => :wait(delay_below(15, is_odd: true, edit rng))
      4..=9 => :errand(Request {
        room: if is_urgent { rng.below(3) } else { 0 },
        is_repair: false,
        is_noisy: rng.chance(0.1),
        is_urgent,
        opens_in: delay_below(30, is_odd: false, edit rng),
        width: Delay { minutes: rng.between(30, 90) },
        size: rng.below(6),
      })
      10..=12 => :accept_all
      13 => :leave(who)
      else => :arrive(who, if rng.chance(0.5) { none } else { Delay { minutes: rng.below(30) } })
    })
  }

  happenings
}

test "no errand is done before its turn, whichever withdrawal a crash cuts off" (
  seed: u64,
  accepts_all: Bool,
) {
  set_time_limit(120s)
  var rng = random.new(seed)
  ward = Layout.generate(edit rng)
  entries = run_day(ward, interrupted_day(edit rng), accepts_all)
  for saved, entry in entries {
    if entry.event.value is :withdrawn(_) {
      check_crash(ward, entries, saved, is_ward_changed: rng.chance(0.3), accepts_all, edit rng)
    }
  }
}

fn new_rota(is_odd: Bool, edit rng: random.Rng) -> Happening {
  var stints = List<Stint>()
  for _ in 0..rng.below(12) {
    gap = if rng.chance(0.3) { Delay { minutes: 0 } } else { delay_below(91, is_odd, edit rng) }
    length = Delay { minutes: rng.between(1, 90) }
    stints.push(Stint { who: Who.all[rng.below(4)], gap, length })
  }

  :rota(rng.below(8), stints)
}

// A day on which few are on duty for long, and the rota keeps changing and falling through.
fn rota_day(is_odd: Bool, edit rng: random.Rng) -> List<Happening> {
  var happenings: List<Happening> = [:leave(:di), new_rota(is_odd, edit rng), :arrive(:ann, none)]
  for _ in 0..80 {
    happenings.push(match rng.below(20) {
      0 => new_rota(is_odd, edit rng)
      1 => :same_rota
      2 => :leave(Who.all[rng.below(4)])
      3..=5 => :wait(delay_below(25, is_odd, edit rng))
      else => busy_happening(is_odd, edit rng)
    })
  }

  happenings
}

test "the rules hold as shifts change and fall through" (
  seed: u64,
  is_odd: Bool,
  accepts_all: Bool,
) {
  set_time_limit(120s)
  var rng = random.new(seed)
  ward = Layout.generate(edit rng)
  check_day(ward, rota_day(is_odd, edit rng), accepts_all)
}

test "the rules hold after a crash on a day with a rota" (
  seed: u64,
  is_ward_changed: Bool,
  accepts_all: Bool,
) {
  set_time_limit(120s)
  var rng = random.new(seed)
  ward = Layout.generate(edit rng)
  entries = run_day(ward, rota_day(is_odd: true, edit rng), accepts_all)
  check_crash(ward, entries, rng.between(1, entries.size), is_ward_changed, accepts_all, edit rng)
}

fn any_day(edit rng: random.Rng) -> List<Happening> {
  match rng.below(3) {
    0 => busy_day(rng.chance(0.5), edit rng)
    1 => restless_day(edit rng)
    else => rota_day(rng.chance(0.5), edit rng)
  }
}

test "the rules hold whatever the margin" (seed: u64, accepts_all: Bool) {
  set_time_limit(120s)
  var rng = random.new(seed), ward = Layout.generate(edit rng)
  ward.margin = some_margin(edit rng)
  check_day(ward, any_day(edit rng), accepts_all)
}

test "the rules hold after a crash and a new margin, for which no offer is taken back" (
  seed: u64,
  accepts_all: Bool,
) {
  set_time_limit(120s)
  var rng = random.new(seed), ward = Layout.generate(edit rng)
  if rng.chance(0.5) { ward.margin = some_margin(edit rng) }
  entries = run_day(ward, any_day(edit rng), accepts_all)
  ward.margin = some_margin(edit rng)
  check_crash(
    ward,
    entries,
    rng.between(1, entries.size),
    is_ward_changed: false,
    accepts_all,
    edit rng,
  )
}

test "sending the same rota again changes nothing else" (seed: u64, accepts_all: Bool) {
  set_time_limit(120s)
  var rng = random.new(seed)
  ward = Layout.generate(edit rng)
  var now = ward.start, day = Replay.new(ward.ward(), now, accepts_all), resent = copy day
  for number, happening in rota_day(is_odd: true, edit rng) {
    if happening is :wait(delay) {
      resent.deliver(now + delay.length() / 2, messages_for(:same_rota, number, day, now))
      now += delay.length()
    }

    messages = messages_for(happening, number, day, now)
    day.deliver(now, messages)
    resent.deliver(now, messages)
  }

  expect resent.entries.filter(entry => entry.event.value is not :rota(_))
    == day.entries.filter(entry => entry.event.value is not :rota(_))
}

// Starts again from the first `saved` entries, a little later, and runs the day to its end.
fn check_crash(
  ward: Layout,
  entries: [Entry],
  saved: Size,
  is_ward_changed: Bool,
  accepts_all: Bool,
  edit rng: random.Rng,
) {
  var new_ward = copy ward
  if is_ward_changed { new_ward.rearrange(edit rng) }
  if is_ward_changed and rng.chance(0.5) { new_ward.rename_room("{rng.between(1, 3)}") }
  now = entries[saved - 1].at + delay_below(rng.between(1, 30), is_odd: true, edit rng).length()
  var desk = Desk.new(new_ward.ward(), board_from(entries[..saved]), now)
  dispatch.start(edit desk)

  var rest = Replay { desk, accepts_all }
  rest.deliver(now, [])
  rest.finish()
  audit.check_restart(ward, entries, saved, new_ward, rest.entries)
}

test "each errand is closed exactly once, even if the clock keeps being set back" (
  seed: u64,
  has_rota: Bool,
  accepts_all: Bool,
) {
  set_time_limit(120s)
  var rng = random.new(seed)
  ward = Layout.generate(edit rng)
  var now = ward.start, day = Replay.new(ward.ward(), now, accepts_all)
  happenings = if has_rota {
    rota_day(is_odd: true, edit rng)
  } else {
    busy_day(is_odd: true, edit rng)
  }

  for number, happening in happenings {
    if happening is :wait(delay) { now += delay.length() }
    if rng.chance(0.1) { now -= rng.below(15) * 1m }
    day.deliver(now, messages_for(happening, number, day, now))
  }

  day.finish()
  var received = List<Text>(), closed = List<Text>()
  for entry in day.entries {
    if entry.event.value is :received(errand) { received.push(errand.id) }
    if entry.event.value is :canceled(target) | :missed(target) { closed.push(target.errand) }
    if entry.event.value is :visited(opening) { closed.extend(opening.errands) }
  }

  expect closed.sorted() == received.sorted()
}
