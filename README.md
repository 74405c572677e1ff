# Fewer Door Openings

`doors` is a worker that gathers a hospital ward's errands into shared room visits. It puts routine
errands off so that they can share a visit, unless going early leaves a longer stretch of quiet, and
wakes nobody just to save a door opening. It offers each visit to staff, and reassigns what isn't
accepted. An urgent errand goes at once, and flexible ones join it. Work that someone has accepted may
be offered again, to be done sooner or to join an urgent visit, but it stays theirs until that new offer
is accepted. Someone who has passed on an urgent errand is asked again every ten minutes, but keeps the
routine work that they've accepted unless they take it.

The plan isn't perfect, and when staff are scarce it can miss an errand that another would have fitted
in. The limit is that no plan does fewer of the waiting routine errands than the plain one would: each
in a visit of its own, in order of deadline, as early as someone can go.

It can also wake a patient, or lose a margin, where another plan wouldn't. These are the limits, apart from
visits that have already been offered, and routine work that joins an urgent one:
- A plan wakes nobody if the plain one could do every waiting errand outside the quiet periods, or if one
  person has at most five and there's any way not to. With more to do and staff scarce, it can miss a way.
- With staff to spare, each visit in a quiet period has an errand that has to be there. Several such errands
  can still take more visits than they need.
- With staff to spare, one room's errands don't cost another's their margin. Around a room's own quiet period,
  its errands can still cost each other theirs, say by sharing a visit there. So can any, if staff are scarce.

Build it with `stet build`, which writes tmp/main. The examples call that program `doors`.

## Try a day
`replay` runs a script of timed messages without waiting, and prints what the worker would.

    export TZ=UTC
    doors replay examples/ward.json examples/day.jsonl --accept-all > day.log
    doors visits examples/ward.json day.log --at 2027-03-01T10:30:00Z
    doors report examples/ward.json day.log

The report shows eight errands done with three door openings, and one that nobody could do:

    2027-03-01 08:00 to 18:00

    Room  Errands done  Missed  Interruptions  Longest quiet
    101              3       1              1         7h 00m  2027-03-01 11:00 to 18:00
    102              2       0              1         5h 00m  2027-03-01 13:00 to 18:00
    103              3       0              1         6h 24m  2027-03-01 11:36 to 18:00

## Leave time in hand
Routine work is planned to end at its deadline, so one spill at the wrong moment can make it late. To aim
earlier, put `margin_minutes` in the ward file. It's a whole number from 0 to 240, and 0 if it's left out.
With `"margin_minutes": 30`, five minutes of linen due by 18:00 is done from 17:25 to 17:30, and offered at
17:05. `visits` shows the earlier time.

- A visit is planned to end at least that long before the deadline of each of its routine errands. An urgent
  errand has no margin, and nor does the end of someone's duty.
- The margin is worth another door opening, but not a missed errand or waking a patient.
- An errand that can't have all of it, say because it arrived late or was pushed aside, starts as early as it
  can, and others may still join it. There's no alert for that.
- The deadline is still `by`, in events, lists and reports, and for the timing of alerts.
- Offers that have been made stand if the margin is changed.

## Plan across the change of shift
Send a rota, and routine work can be left for people who have yet to come. It lists every shift up to its
`until`, and replaces the last one, which is also how to report sickness and swaps. It's one line:

    {"type":"rota","until":"2027-03-01T23:00:00Z","shifts":[{"staff":"ann","from":"2027-03-01T08:00:00Z","until":"2027-03-01T15:00:00Z"},{"staff":"bo","from":"2027-03-01T15:00:00Z","until":"2027-03-01T23:00:00Z"}]}

With that rota, linen that's due by 18:00 isn't done before ann leaves, but shares bo's visit for water:

    doors replay examples/ward.json examples/rota.jsonl --accept-all

- A rota puts nobody on duty, and offers only go to those who are. An `on_duty` without `until`, during a
  shift or at most an hour before it, gets that shift's end.
- Someone who hasn't come ten minutes into their shift is a `no_show`. So a shift is only left work from
  ten minutes plus `notice_minutes` after its start, and `visits` lists that as `planned`. Urgent errands
  never count on a shift.
- A routine errand that's due by the rota's `until` gets an early `no_cover` alert, if nobody who is on duty
  or expected could do it even with no other work.

## Run it live
    doors run examples/ward.json data

It reads messages on standard input and prints events on standard output, one JSON object to a line,
for a pager system or the like to relay. Each event is saved in the folder before it's printed, so the
worker can be stopped at any time and started again. The last events may then be printed twice. When
its input ends, it carries on until no errand is open. Try typing these, within a minute:

    {"type":"on_duty","staff":"ann"}
    {"type":"errand","id":"w1","room":"103","task":"water","skill":"aide","noise":"quiet","by":"2099-01-01T00:00:00Z","urgent":true}
    {"type":"accept","offer":1,"staff":"ann"}

Meanwhile, `doors visits examples/ward.json data --staff ann` prints her list, and
`doors report examples/ward.json data` reports up to now. That takes `--from` and `--to` as well.

The ward file lists the rooms, with their neighbors and daily quiet periods, and the staff, with their
skills. A visit is offered `notice_minutes` ahead (20), and staff have `answer_seconds` to answer (60).
It's planned to end `margin_minutes` (0) before its routine errands' deadlines.
Quiet periods, lists and reports use the local time zone, which `TZ` sets. Other times are RFC 3339.

| Message | Fields |
|-|-|
| `errand` | `id`, `room`, `task`, `skill`, `noise` (`quiet` or `noisy`) and `by`. Optionally `from`, `minutes` (5) and `urgent` |
| `cancel` | `errand` |
| `on_duty` | `staff`, and optionally `until` |
| `off_duty` | `staff` |
| `rota` | `until` and `shifts`, each with `staff`, `from` and `until` |
| `accept`, `decline` | `offer` and `staff` |

| Event | What it means |
|-|-|
| `offered` | Someone is asked to do these errands, in order, in a visit. They have until `answer_by` |
| `lapsed` | They didn't answer in time |
| `withdrawn` | An errand is taken out of this offer, for the `cause` given. It may be in another |
| `alert` | An errand needs attention. Its `trouble` is `no_skill`, `no_time`, `quiet_period`, `no_cover`, `nobody_free`, `not_accepted`, or for an urgent errand that has to wait, `delayed` |
| `no_show` | Someone hasn't come for this shift, so it's no longer counted on |
| `visited`, `missed` | A visit has ended, or a deadline has passed |
| `refused` | A line of input changed nothing, for the `reason` given |
| `received`, `canceled`, `on_duty`, `off_duty`, `rota`, `accepted`, `declined` | A message was taken |
| `started` | The worker has started |

The exit code is 2 for a mistake in the options, the ward file or a script, and 1 if a file or the
output fails. NOTES.md has the finer rules.

## What's proved, and what's tested
A step is one round of the worker's: it takes in messages, makes offers and raises alerts. The proofs hold
whatever the margin, for steps that finish and times from about 7000 BC to AD 11000. They take the time zone
library's word for when the clocks change.

They start from what the worker has recorded, and end at what it decides. So these are only tested: reading
the ward file, `TZ` and messages, which messages are refused, keeping track of who is on duty and who has
passed on an errand, waking on time, and saving and printing events.

**Proved**
- **Urgent errands.** After every step, nobody could start an urgent errand sooner than it's booked for, or
  start one that isn't booked, even by dropping routine work. That counts everyone who is on duty, has the
  skill, hasn't passed on it in the last ten minutes and has no other urgent work then. Urgent work that's
  being moved takes up both its times. The proof looks at the first three days of what's left of the window,
  after the time to answer. An offer counts as booked, so this doesn't say that anyone accepts. Who is
  asked, that urgent errands don't displace each other, and that there's a step when someone's ten minutes
  end, are only tested.
- **Windows.** A booked visit, from when the door opens until the last person leaves, is within the
  windows of all its errands. That `offered` and `visited` events give the booked times is checked on every
  event. The times in lists and reports are only tested.
- **Quiet periods.** The periods that count for noisy work are its room's and the neighbors', and no others.
  If the room has left the ward file, every room's count. The worker always tells correctly whether some work
  overlaps a period, even when the clocks change. A search for a clear start only finds one that is clear, and
  misses none within three days of where it begins.
- **Alerts.** After every step, each errand that has no offer has had an alert other than `no_cover`, or
  another step is due in time to raise one. For a routine errand, that's at least `notice_minutes` before a
  start that its window and the quiet periods allow, whether or not anyone is on duty then. For an urgent
  one, it's that long before its window opens. `no_skill` and `no_time` are only chosen if they're true, and
  `quiet_period` if it's true of the window's last three days. That unanswered offers lapse, that each new
  trouble gets its own alert, and that the other alerts are true, are only tested.
- **The rota.** Recording a `rota` or `no_show` changes neither who is on duty nor any offer that's been made.
  Only a routine errand that's due by the rota's `until` is judged to have no cover. It always is if it fits in
  nobody's duty or expected shift, and never if it would fit in the first three days of what's left of its
  window. Which shifts are expected, and that the `no_cover` alert is then raised, are only tested.
- **Nothing is lost or done twice.** An errand's id is taken once. The errand then stays open and
  unchanged until a `visited`, `missed` or `canceled` event names it, and is never open again. Only an
  open errand is booked, and while one is open, the next step is due by its deadline. That it's never held
  under two accepted offers at once is checked on every event, and the check is proved. That a restart
  forgets nothing, that no errand counts as done before its turn, that finished work is never taken back and
  planned again, and that work only changes hands before its holder starts it, are only tested.
- **Reports.** A report's period is what was asked for, less any time before the first event or still
  to come. Its counts and its stretches of quiet are only tested.

Nothing is proved about how good a routine plan is: that an errand is ever offered, has its margin or shares a
visit, or that quiet work keeps out of its room's quiet periods. That's only tested, within the limits at the
top of this page.

**Checked on every offer:** noisy work keeps out of quiet periods, and the person has the skill, is on duty
and isn't due in another room. An unanswered offer may overlap only the work that it would move, or if it's of
an urgent errand that the person has passed on, their accepted routine work. The worker would stop rather than
make an offer that breaks one of these rules, and it's proved that the check lets none through. That the planner
doesn't propose one, that accepting drops the work that's overlapped, and that a visit still keeps these rules
after someone leaves, work changes hands or the ward file changes, are only tested.

**Only tested**
- An independent audit (src/audit.tests) reads the events of generated days. It checks rules 1 to 7
  in NOTES.md, that each alert is true and on time, and that work is only taken back for the cause given.
  That includes that a holder keeps their work until a move is accepted, with no alert about it. It also
  checks that each `no_show` is true and on time. The days have generated wards, margins, rotas, nights,
  clock changes and odd seconds, and restarts from any event. It accepts `nobody_free` for a routine errand if
  the only person free could be wanted for another that's yet to be offered.
- That when everyone who could go is busy, urgent work takes whoever loses fewest errands, and then least time.
- That each errand is still closed exactly once if the clock is set back.
- Refusing a rota, the end that an `on_duty` gets, and that sending the same rota again changes nothing else.
- Recovery from kills, power cuts and a failing disk, also as work changes hands, and running with a
  reader that's stuck.
- With staff to spare, a routine visit only overlaps its room's quiet period if one of its errands has to.
- A plan wakes nobody if a plain one needn't, or if one person has up to five errands and any order would do.
  In the second case nor does the whole day, if its first plan does them all. Up to three errands that have to
  be in one quiet period share a visit, if one person could do them all where their windows overlap.
- For one room, short errands that arrive together and a free member of staff, the plan has the fewest
  visits in the quiet period. If the room has none, it has the fewest visits possible, and then the
  longest quiet stretch, also across shifts. Errands for two skills share a visit if both are ever there at
  once.
- On crowded days, each plan does as many errands as the plain one. So does the whole day, if they're all
  sent at once, every offer is accepted, everyone comes for their shift and the worker isn't restarted.
  Errands outside a crowded hour still share.
- Whatever the margin, each plan does as many errands as the plain one, and as a plan with no margin. If it
  does no more than that, it wakes patients no more often. A crowded day as a whole can still go either way.
- With staff to spare and no quiet periods, each routine errand has its margin if it could, and otherwise
  starts at once. If a plain plan does every errand and no room has a quiet period of its own, at least as many
  have their margin as in that plan.
- With staff to spare, errands for another room leave a room's plan with as many margins, or fewer wakings.
- That a margin of 0 is the same as none, and that offers stand when the margin is changed.
- With staff to spare, errands for tomorrow cost their own room at most one more opening today.
- Of people who are equally free, nobody is asked again until everyone has been.

A month of 15,000 errands replays in a few seconds, with or without a month's rota for sixty people. The
plan is remade at every change, which takes about 0.2 s with 2,000 errands waiting in 40 rooms. With that
rota it's up to 0.3 s, and about 0.01 s for 300 errands. A margin can make a crowded plan take three or four
times as long, and so can work that's crowded into a quiet period. The journal keeps growing, and is read at
each start. After a crash it may be copied as well, so leave room on the disk for two.
