// Generated days, on which anything may happen in any order.
import random
import ./audit
import ./errand { Errand }
import ./event { ErrandId, Shift, Staff }
import ./fixtures { at, small_ward }

type Who = ann | bo | cy | di
type Few = Int where 0 <= it <= 7
type Delay = Int where 0 <= it <= 90

data Request {
  room: Few,
  is_repair: Bool,
  is_noisy: Bool,
  is_urgent: Bool,
  opens_in: Delay,
  width: Delay,
  size: Few,
}

type Happening =
  | wait(Delay)
  | errand(Request)
  | arrive(Who, Delay?)
  | leave(Who)
  | accept_all
  | decline(Few)
  | cancel(Few)

fn errand_for(request: Request, id: Int, now: Moment) -> Errand {
  from = now + (request.opens_in - 30) * 1m
  Errand {
    id: "e{id}",
    room: "{request.room % 3 + 1}",
    task: "task",
    skill: if request.is_repair { "repair" } else { "aide" },
    noise: if request.is_noisy { :noisy } else { :quiet },
    from,
    by: max(from, now) + (request.width + 1) * 1m,
    minutes: u32(request.size * 3 + 1),
    urgent: request.is_urgent,
  }
}

fn standing_offers(day: Replay) -> List<Answer> {
  var answers = List<Answer>()
  for visit in day.desk.board.visits {
    for job in visit.jobs {
      _ = answers.push_unique(Answer { offer: job.offer, staff: job.staff })
    }
  }

  answers
}

fn messages_for(happening: Happening, number: Int, day: Replay, now: Moment) -> List<Message> {
  match happening {
    :wait(_) => []
    :errand(request) => [:errand(errand_for(request, number, now))]
    :arrive(who, stay) => [:on_duty(Shift { staff: who.name, until: stay.map(n => now + n * 1m) })]
    :leave(who) => [:off_duty(Staff { staff: who.name })]
    :accept_all => standing_offers(day).map(answer => Message.accept(answer))
    :decline(nth) => [:decline(standing_offers(day).get(nth) else return [])]
    :cancel(nth) => [:cancel(ErrandId { errand: day.desk.board.tickets.keys().get(nth) else "?" })]
  }
}

// The day starts a little before room 1's quiet period, so that much of it is near one.
fn check_day(happenings: [Happening], accepts_all: Bool) {
  var now = at("12:00"), day = Replay.new(small_ward(), now, accepts_all)
  day.deliver(now, [:on_duty(Shift { staff: "ann" }), :on_duty(Shift { staff: "di" })])
  for number, happening in happenings {
    if happening is :wait(minutes) { now = min(now + minutes * 1m, at("20:00")) }
    day.deliver(now, messages_for(happening, number, day, now))
    expect (day.next_step else (now + 1m)) > now
  }

  // The journal so far rebuilds the same board, as it has to after a restart.
  var rebuilt = Board.new()
  for line in event.to_lines(day.entries).lines() { rebuilt.apply(json.decode_saved<Entry>(line)) }
  expect rebuilt == day.desk.board

  day.finish()
  audit.check_rules(day.entries)
}

test "the rules hold whatever happens" (happenings: List<Happening>, accepts_all: Bool) {
  set_time_limit(120s)
  check_day(happenings, accepts_all)
}

fn busy_happening(edit rng: random.Rng) -> Happening {
  who = Who.all[rng.below(4)]
  match rng.below(20) {
    0..=4 => :wait(rng.below(12))
    5..=11 => :errand(Request {
      room: rng.below(3),
      is_repair: rng.below(3) == 0,
      is_noisy: rng.below(3) == 0,
      is_urgent: rng.below(4) == 0,
      opens_in: rng.below(70),
      width: rng.below(91),
      size: rng.below(6),
    })
    12 | 13 => :arrive(who, if rng.below(2) == 0 { none } else { rng.below(91) })
    14 => :leave(who)
    15 | 16 | 17 => :accept_all
    18 => :decline(rng.below(3))
    else => :cancel(rng.below(8))
  }
}

test "the rules hold on a long and crowded day" (seed: u64, accepts_all: Bool) {
  set_time_limit(120s)
  var rng = random.new(seed), happenings = List<Happening>()
  for _ in 0..80 { happenings.push(busy_happening(edit rng)) }
  check_day(happenings, accepts_all)
}
