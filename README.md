# Fewer Door Openings

`doors` is a worker that gathers a hospital ward's errands into shared room visits. It puts routine
errands off for as long as their windows allow, so that they can share a visit, offers each visit to
staff, and reassigns what isn't accepted. An urgent errand goes at once, and flexible ones join it.

Build it with `stet build`, which writes tmp/main. The examples call that program `doors`.

## Try a day
`replay` runs a script of timed messages without waiting, and prints what the worker would.

    export TZ=UTC
    doors replay examples/ward.json examples/day.jsonl --accept-all > day.log
    doors visits examples/ward.json day.log --at 2027-03-01T10:30:00Z
    doors report examples/ward.json day.log

The report shows eight errands done with three door openings, and one that nobody could do:

    2027-03-01 08:00 to 18:00

    Room  Errands done  Missed  Interruptions  Longest quiet
    101              3       1              1         7h 00m  2027-03-01 11:00 to 18:00
    102              2       0              1         5h 00m  2027-03-01 13:00 to 18:00
    103              3       0              1         6h 24m  2027-03-01 11:36 to 18:00

## Run it live
    doors run examples/ward.json data

It reads messages on standard input and prints events on standard output, one JSON object to a line,
for a pager system or the like to relay. Each event is saved in the folder before it's printed, so the
worker can be stopped at any time and started again. The last events may then be printed twice. When
its input ends, it carries on until no errand is open. Try typing these, within a minute:

    {"type":"on_duty","staff":"ann"}
    {"type":"errand","id":"w1","room":"103","task":"water","skill":"aide","noise":"quiet","by":"2099-01-01T00:00:00Z","urgent":true}
    {"type":"accept","offer":1,"staff":"ann"}

Meanwhile, `doors visits examples/ward.json data --staff ann` prints her list, and
`doors report examples/ward.json data` reports up to now. That takes `--from` and `--to` as well.

The ward file lists the rooms, with their neighbors and daily quiet periods, and the staff, with their
skills. A visit is offered `notice_minutes` ahead (20), and staff have `answer_seconds` to answer (60).
Quiet periods, lists and reports use the local time zone, which `TZ` sets. Other times are RFC 3339.

| Message | Fields |
|-|-|
| `errand` | `id`, `room`, `task`, `skill`, `noise` (`quiet` or `noisy`) and `by`. Optionally `from`, `minutes` (5) and `urgent` |
| `cancel` | `errand` |
| `on_duty` | `staff`, and optionally `until` |
| `off_duty` | `staff` |
| `accept`, `decline` | `offer` and `staff` |

| Event | What it means |
|-|-|
| `offered` | Someone is asked to do these errands, in order, in a visit. They have until `answer_by` |
| `lapsed` | They didn't answer in time |
| `withdrawn` | An errand is taken off someone's list, for the `cause` given |
| `alert` | An errand needs attention. Its `trouble` is `no_skill`, `no_time`, `quiet_period`, `nobody_free`, `not_accepted`, or for an urgent errand that has to wait, `delayed` |
| `visited`, `missed` | A visit has ended, or a deadline has passed |
| `refused` | A line of input changed nothing, for the `reason` given |
| `received`, `canceled`, `on_duty`, `off_duty`, `accepted`, `declined` | A message was taken |
| `started` | The worker has started |

The exit code is 2 for a mistake in the options, the ward file or a script, and 1 if a file or the
output fails. NOTES.md has the finer rules.

## What's proved, and what's tested
**Proved**
- A booked visit starts after all its errands' windows have opened, and everyone on it finishes by all
  their deadlines. That the printed times are the booked ones is only tested.
- The test of some work against one quiet period is exact, while the clocks don't change. Choosing the
  periods that apply, and handling clock changes, are only tested.
- The search of one person's bookings finds the earliest gap, and an urgent errand gets the earliest of
  the slots that were found. That these add up to the earliest possible start is only tested.
- An errand that has no offer is either judged to need an alert, or given a time before its deadline to
  be judged again. That the worker then wakes and prints the alert is only tested.

**Checked on every offer:** quiet periods, skills, shifts, and that nobody is in two rooms at once. The
worker would stop rather than make an offer that breaks one.

**Only tested**
- The rules in NOTES.md about visits, urgency and alerts, by an independent audit of generated days.
- Recovery from kills, power cuts and a failing disk, and running with a reader that's stuck.
- For one room, short errands and a free member of staff, the plan has the fewest visits possible, and
  then the longest quiet stretch. When staff are scarce, it's a good plan and not always the best.

A month of 15,000 errands replays in a few seconds. The plan is remade at every change, which takes
about 0.2 s with 2,000 errands waiting in 40 rooms. The journal keeps growing, and is read at each start.
