# Fewer Door Openings

On a hospital ward, linen, water, trash and repairs each open the same door separately. `doors` is a worker
that gathers those errands into shared room visits, so that patients get longer stretches of quiet.

You send it errands, each with a room, a time window, a noise level and a skill. It puts routine errands off so
that they can share a visit, unless going early leaves a longer stretch of quiet. An urgent errand goes at once,
and flexible ones join it. The worker offers each visit to staff, reassigns what isn't accepted, and raises an
alert for what can't be staffed. It also prints each person's list of visits, and a report on each room.

## Try a day
Run these from the top of the project. `replay` runs a script of timed messages without waiting, and prints
what the worker would. With `--accept-all`, the staff accept every offer.

    stet build
    cp tmp/main tmp/doors
    export PATH="$PWD/tmp:$PATH" TZ=UTC
    doors replay examples/ward.json examples/day.jsonl --accept-all > day.log
    doors report examples/ward.json day.log

The report shows eight errands done with three door openings, and one that nobody could do:

    2027-03-01 08:00 to 18:00

    Room  Errands done  Missed  Interruptions  Longest quiet
    101              3       1              1         7h 00m  2027-03-01 11:00 to 18:00
    102              2       0              1         5h 00m  2027-03-01 13:00 to 18:00
    103              3       0              1         6h 24m  2027-03-01 11:36 to 18:00

This prints everyone's list of visits, as it stood that morning:

    doors visits examples/ward.json day.log --at 2027-03-01T10:30:00Z

## Run it live
`run` reads messages on standard input and prints events on standard output, one JSON object to a line, for a
pager system or the like to relay. Here ann comes on duty, is offered an urgent errand and accepts it:

    {
      echo '{"type":"on_duty","staff":"ann"}'
      echo '{"type":"errand","id":"w1","room":"103","task":"water","skill":"aide","noise":"quiet","by":"2099-01-01T00:00:00Z","urgent":true}'
      sleep 2
      echo '{"type":"accept","offer":1,"staff":"ann"}'
    } | doors run examples/ward.json data

When its input ends, the worker carries on until no errand is open, so this prints `visited` and stops after six
minutes. Meanwhile, `doors visits examples/ward.json data --staff ann` prints her list, and
`doors report examples/ward.json data` reports up to now. A report takes `--from` and `--to` as well.

Each event is saved in the folder, which here is data, before it's printed. So the worker can be stopped at any
time and started again, though the last events may then be printed twice.

Work that someone has accepted may be offered again, to be done sooner or to join an urgent visit, but it stays
theirs until that new offer is accepted. Someone who has passed on an urgent errand is asked again every ten
minutes, but keeps the routine work that they've accepted unless they take it.

The ward file lists the rooms, with their neighbors and daily quiet periods, and the staff, with their skills.
A visit is offered `notice_minutes` ahead, which is 20 unless the file says otherwise, and staff have
`answer_seconds` to answer, which is 60. Quiet periods, lists and reports use the local time zone, which `TZ`
sets. Other times are RFC 3339.

| Message | Fields |
|-|-|
| `errand` | `id`, `room`, `task`, `skill`, `noise` (`quiet` or `noisy`) and `by`. Optionally `from`, `minutes` (5) and `urgent` |
| `cancel` | `errand` |
| `on_duty` | `staff`, and optionally `until` |
| `off_duty` | `staff` |
| `rota` | `until` and `shifts`, each with `staff`, `from` and `until` |
| `accept`, `decline` | `offer` and `staff` |

| Event | What it means |
|-|-|
| `offered` | Someone is asked to do these errands, in order, in a visit. They have until `answer_by` |
| `lapsed` | They didn't answer in time |
| `withdrawn` | An errand is taken out of this offer, for the `cause` given. It may be in another |
| `alert` | An errand needs attention. Its `trouble` is `no_skill`, `no_time`, `quiet_period`, `no_cover`, `nobody_free`, `not_accepted`, or for an urgent errand that has to wait, `delayed` |
| `no_show` | Someone hasn't come for this shift, so it's no longer counted on |
| `visited`, `missed` | A visit has ended, or a deadline has passed |
| `refused` | A line of input changed nothing, for the `reason` given |
| `received`, `canceled`, `on_duty`, `off_duty`, `rota`, `accepted`, `declined` | A message was taken |
| `started` | The worker has started |

The exit code is 2 for a mistake in the options, the ward file or a script, and 1 if a file or the
output fails. NOTES.md has the finer rules.

## Leave time in hand
Routine work is planned to end at its deadline, so one spill at the wrong moment can make it late. To aim
earlier, put `margin_minutes` in the ward file. It's a whole number from 0 to 240, and 0 if it's left out.
With `"margin_minutes": 30`, five minutes of linen due by 18:00 is done from 17:25 to 17:30, and offered at
17:05. `visits` shows the earlier time.

- A visit is planned to end at least that long before the deadline of each of its routine errands. An urgent
  errand has no margin, and nor does the end of someone's duty.
- The margin is worth another door opening, but not a missed errand or waking a patient.
- An errand that can't have all of it, say because it arrived late or was pushed aside, starts as early as it
  can, and others may still join it. There's no alert for that.
- The deadline is still `by`, in events, lists and reports, and for the timing of alerts.

## Plan across the change of shift
Send a rota, and routine work can be left for people who have yet to come. It lists every shift up to its
`until`, and replaces the last one, so send a new one when a shift that's still to come is dropped or swapped.
A rota is one line:

    {"type":"rota","until":"2027-03-01T23:00:00Z","shifts":[{"staff":"ann","from":"2027-03-01T08:00:00Z","until":"2027-03-01T15:00:00Z"},{"staff":"bo","from":"2027-03-01T15:00:00Z","until":"2027-03-01T23:00:00Z"}]}

With that rota, linen that's due by 18:00 isn't done before ann leaves, but shares bo's visit for water:

    doors replay examples/ward.json examples/rota.jsonl --accept-all

- A rota puts nobody on duty, and offers only go to those who are. An `on_duty` without `until`, during a
  shift or at most an hour before it, gets that shift's end.
- Someone who hasn't come ten minutes into their shift is a `no_show`. So a shift is only left work from
  ten minutes plus `notice_minutes` after its start, and `visits` lists that as `planned`. Urgent errands
  never count on a shift.
- A routine errand that's due by the rota's `until` gets an early `no_cover` alert, if nobody who is on duty
  or expected could do it even with no other work.

## Limits
**Plans**
- When staff are scarce, a plan can miss an errand that another would have fitted in. But no plan does fewer
  of the waiting routine errands than the *plain plan* would. That gives each a visit of its own, in order of
  deadline, as early as someone can go.
- Urgent errands don't displace each other, so a long one can make a short one miss.
- On a crowded day, a margin can lead to a missed errand or a waking, though each single plan puts those first.

**Sleep and margins**
- Routine work of any length may join an urgent visit at night. Once offered, it still goes in if the errand
  that it joined is declined or canceled.
- A plan can wake a patient, or lose a margin, where another wouldn't. Apart from visits that have already been
  offered, and routine work that joins an urgent one, this is how far that goes:
  - A plan wakes nobody if the plain one could do every waiting errand outside the quiet periods, or if one
    person has at most five and there's any way not to. With more to do and staff scarce, it can miss a way.
  - With staff to spare, each visit in a quiet period has an errand that has to be there. Several such errands
    can still take more visits than they need.
  - With staff to spare, one room's errands don't cost another's their margin. Around a room's own quiet period,
    its errands can still cost each other theirs, say by sharing a visit there. So can any, if staff are scarce.

**Duties and the rota**
- A rota doesn't change the duty of someone who's already there. Sickness needs `off_duty` too, and a longer or
  second shift needs `on_duty` again.
- Someone who comes over an hour early without `until` stays on duty until the worker is told otherwise.
- A shift's first half hour isn't counted on, even to avoid a waking. That's with the usual 20 minutes' notice.
- Without a rota, an alert can come after everyone has gone.

**Running it**
- `visits` doesn't show that the worker has stopped.
- The last event in a file is ignored if it has no newline.
- The journal keeps growing, and is read at each start. After a crash it may be copied as well, so leave room
  on the disk for two.
- The plan is remade at every change. That takes about 0.2 s with 2,000 errands waiting in 40 rooms, and up to
  0.3 s with a month's rota for sixty people. A margin, or work that's crowded into a quiet period, can make it
  three or four times as long. A month of 15,000 errands replays in a few seconds.

## What's proved, and what's tested
A step is one round of the worker's, in which it takes in messages, makes offers and raises alerts. The proofs go
from what the worker has recorded to what it decides. They hold for steps that finish and for times from about
7000 BC to AD 11000, and they trust the time zone library. `stet prove --list-claims` lists them all.

**These are proved:**
- After every step, nobody could start an urgent errand sooner than it's offered or booked for, or start one that
  isn't, even by dropping routine work. That counts everyone who is on duty, has the skill, hasn't passed on it
  in the last ten minutes and has no other urgent work then, on offer or accepted. It covers the first three
  days of what's left of the window, after the time to answer.
- A booked visit, from when the door opens until the last person leaves, is within all its errands' windows.
- The quiet periods that count for noisy work are its room's and the neighbors', or every room's if its own has
  left the ward file. The worker tells correctly whether work overlaps one, even when the clocks change. A search
  for a clear start only finds one that is clear, and misses none within three days of where it begins.
- After every step, each errand with no offer has had an alert other than `no_cover`, or another step is due in
  time to raise one. That's `notice_minutes` before a start that its window and the quiet periods allow, or if
  it's urgent, before its window opens. `no_skill` and `no_time` are only chosen if they're true, and
  `quiet_period` if it's true of the window's last three days.
- Recording a `rota` or `no_show` changes no duty and no offer. Only a routine errand that's due by the rota's
  `until` is judged to have no cover. It always is if it fits in nobody's duty or expected shift, and never if it
  would fit in the first three days of what's left of its window.
- An errand's id is taken once. The errand then stays open and unchanged until a `visited`, `missed` or `canceled`
  event names it, and is never open again. While it's open, the next step is due by its deadline.
- A report's period is what was asked for, less any time before the first event or still to come.

**These are checked on every event,** and the worker would stop rather than break one. That it never has to is
only tested.
- An offer keeps noisy work out of quiet periods, and goes to someone who has the skill, is on duty and isn't due
  in another room. It may overlap only work that it would move, or that they keep while they're asked again.
  It's proved that this check lets no other offer through.
- No errand is held under two accepted offers, and that check is proved too.
- `offered` and `visited` events give the booked times.

**Everything else is only tested.** That includes:
- How good a routine plan is: that an errand is ever offered, shares a visit, has its margin or wakes nobody.
  Plans are compared with the plain plan, and on small days with the best possible, within the limits above.
- Who is asked or called away, that offers lapse, which shifts are expected, that the other alerts are true and
  are raised, and that a visit still keeps the rules after someone leaves or the ward file changes.
- Reading the ward file and messages, keeping track of duties and of who has passed on an errand, waking on time,
  the lists, and a report's counts and stretches of quiet.
- Saving and printing events, and recovery from kills, power cuts, a failing disk and a clock that's set back.

An independent audit, src/audit.tests, also checks rules 1 to 7 of NOTES.md against the events of generated days.
Those have generated wards, margins, rotas, clock changes and restarts from any event. It accepts `nobody_free`
for a routine errand if the only person free could be wanted for another that's yet to be offered.
