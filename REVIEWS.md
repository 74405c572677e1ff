# Reviews

## 2027-01-09, at 03bb276
Three bugs, all in how routine work is planned. None loses data or breaks rules 1 to 12 of NOTES.md.

Each input is for `TZ=UTC doors replay WARD SCRIPT --accept-all`. WARD is examples/ward.json with the
`margin_minutes` given, so room 101 is quiet from 13:00 to 15:00 and from 22:00 to 06:00. The staff named
come `on_duty` at 08:00 on 2027-03-01, with no `until`. Errands are quiet, routine, for an `aide` and sent at
08:00 in the order listed, unless it says otherwise.

### 1. Errands in one room can cost an errand in another all of its margin
Margin 30, with ann, bo and cy.

| Errand | Room | From | By | Minutes | |
|-|-|-|-|-|-|
| a | 101 | 12:10 | 14:45 | 20 | |
| b | 101 | 12:50 | 14:15 | 10 | |
| u | 101 | 12:45 | 13:30 | 5 | urgent, `repair` |
| d | 103 | | 10:00 | 5 | |
| c | 101 | | 12:55 | 10 | |
| e | 103 | | 18:00 | 30 | sent at 09:10 |

- **Right:** d from 09:25 to 09:30, and e in a visit of its own, which is what happens without room 101's
  errands. The ticket says that the margin is worth another door opening. NOTES.md says that nothing joins a
  visit if that costs an errand its margin, unless it gets an errand done or saves a waking.
- **Seen:** at 09:10, e is added to d's accepted visit, which then ends at 10:00, d's very deadline. Everyone is
  free until noon, and room 103 isn't quiet until 22:00.
- **Also:** with margin 60 and just a, b, u and c, errand c should end by 11:55. Nobody does anything all
  morning, and it's offered at 12:11 for 12:12 to 12:22, alone. Six more aides only make that 12:22 to 12:32.

### 2. An errand gives up all of its margin to save a door opening, with staff to spare
Margin 30, with ann and bo. Six more aides make no difference.

| Errand | Room | From | By | Minutes |
|-|-|-|-|-|
| a | 101 | | 14:00 | 5 |
| b | 101 | 13:00 | 14:40 | 5 |
| c | 101 | 13:50 | 15:00 | 5 |

- **Right:** a before 13:00, and b with c in one visit that ends by 14:10. That wakes the patient once, and all
  three have their margin. The ticket puts the margin before fewer openings.
- **Seen:** one visit for all three, from 13:50 to 14:00. It too wakes the patient once, and it ends at a's very
  deadline, though a was known six hours before.

### 3. A patient is woken at 04:30 for two errands that an idle aide could have done the evening before
Margin 0, with ann alone.

| Errand | Room | From | By | Minutes |
|-|-|-|-|-|
| a | 101 | | 05:00 the next day | 15 |
| b | 101 | 21:40 | 06:10 the next day | 15 |

- **Right:** a from 21:25 to 21:40 and b from 21:45 to 22:00, which is what a margin of 1 gives. README.md says
  that it "wakes nobody just to save a door opening", and NOTES.md puts the room's quiet periods before fewer
  openings. Ann has no other work all day.
- **Seen:** one visit, from 04:30 to 05:00. It isn't the case at the top of NOTES.md, since no visit was booked.
  But like that one, mending it changes an answer at margin 0, which the last ticket ruled out.
- **It can happen with a margin too.** With margin 15 and ann alone, send room 101 a (11:55 to 13:10, 15
  minutes), b (12:25 to 15:10, 20) and c (12:40 to 14:10, 10). They fit at 11:55, 12:25 and 12:45, with their
  margins. Instead c and b are done from 13:25 to 13:55, in the quiet period.

### For the owner to decide
README.md or NOTES.md allows each of these. I saw each happen, and each could hurt someone.
- **A margin can cost a day an errand.** Give all three rooms the 13:00 to 15:00 quiet period, with ann alone,
  and send at 11:00: 101 (12:15 to 13:10, 15 minutes), 102 (12:20 to 13:25, 20), 101 (12:40 to 13:30, 20), 103
  (12:50 to 13:15, 10) and 102 (12:25 to 13:15, 5). Margin 0 does all five, and margin 30 misses the third. Of
  40,000 small, tight days, a margin missed more on 5, and woke patients more on 14.
- **An urgent errand with hours to spare can make another be missed.** With ann alone, 60 minutes due by 18:00
  starts at 08:01. Five minutes that's sent at 08:02 and due by 08:30 gets an alert, and is missed.
- **Routine work of any length joins an urgent visit at night.** Five urgent minutes at 02:01 became a visit
  until 02:51, for 45 minutes of work that wasn't due until noon.
- **Without a rota, an alert can come after everyone has gone.** Ann is on duty until 15:00, and an errand
  can't start until 16:00 and is due by 18:00. That's known at 08:00, and the first alert is at 17:35.
- **`visits` doesn't show that the worker has stopped.** A day later, it still lists yesterday's visit as
  `accepted`, while `report` counts it as done.
- **A file of events whose last line has no newline loses that event, without a word.** README.md's day then
  reports no missed errand. Only a comment in src/journal.stet says so.

### Tried, and found nothing else
- 56,000 days of two to four errands against a search of the possible plans, and 80,000 more against margin 0,
  half of them with staff to spare and errands that arrive through the day.
- 3,000 days of accepts, declines, lapses, cancels, urgent work and changes of duty and rota, with `visits` and
  `report` on each. No panic, broken window, noise in a quiet period, unreported miss or errand closed twice.
- Bad values of `margin_minutes`, the years -1 and 10000, a leap second, control characters, bad UTF-8, the
  largest `minutes` and an unknown `TZ`.
- 40 kills of a busy worker, after which every saved event had been printed. A journal that's replaced in use,
  is a link out of its folder or has its lines twice is refused with an error.
- Loads of up to 1,000 waiting errands, 150 urgent ones at once, and a year's rota for sixty. The slowest
  replay took 20 s for 1,000 errands with margin 30, against 3 s with none.

## 2027-01-09, at a06c072
Three more bugs. The last review was mostly of routine plans, so this one is of work that's interrupted, offers
that come to nothing, rotas that change and the live worker. The inputs have the same ward and defaults as
above, and the code hasn't changed since.

### 4. After a power cut, an errand that nobody began is recorded as done
Margin 0, with ann alone.

| Errand | Room | By | Minutes |
|-|-|-|-|
| a | 103 | 10:35 | 30 |
| b | 103 | 12:00 | 5 |

Ann accepts a from 10:00 and then b from 10:30, and goes `off_duty` at 10:20. That's saved as a `withdrawn` for
a, one for b, and then `off_duty`. Cut the journal within the second `withdrawn`, with `printed` at a point
before the first, as a power cut during that write could leave it. Then start `doors run` on the folder.

- **Right:** b is still open, so it's done later or reported. Rule 6 of NOTES.md says that no errand is lost,
  even if the power fails.
- **Seen:** the worker prints `visited` with `"errands":["b"]`, for a visit that ended ten minutes before b was
  to start. b is never offered again and has no alert, and `report` counts it as done. Sending `off_duty` again
  doesn't help. It's the same if an urgent errand in room 102 calls ann away instead.
- **To see it quickly,** replay that day, keep the events up to the first `withdrawn`, and give them to `report`.
  Room 103 has one errand done.

I cut the file by hand, with the times moved to the present for `run`. The chance of this is small, since the
cut has to fall within one write. A write that only fails for lack of room is undone, and did no harm.

### 5. An urgent errand that nobody takes opens another room's door seven times, for nothing
Margin 60, with ann alone, and without `--accept-all`. She answers each offer after ten seconds, declining those
for u and accepting the rest.

| Errand | Room | By | Minutes | |
|-|-|-|-|-|
| bath | 102 | 12:00 | 20 | |
| u | 103 | 13:00 | 5 | urgent, sent at 10:30 |

- **Right:** bath is done in one visit. Ann has accepted it, has already refused u, and never goes to room 103.
  The program is there to save door openings.
- **Seen:** every ten minutes she's offered u again, and bath is withdrawn on the spot, before she has answered.
  She declines, and is sent back to start it afresh. The report for room 102 has 0 done, 1 missed and 7
  interruptions. NOTES.md allows each single withdrawal, but no owner could want the whole.
- **Also:** it's the same if she lets the offers for u lapse, or if bo is on duty and declines u too. With margin
  0 there's one interruption, and bath is still missed.

### 6. An urgent errand throws away 58 minutes' work, when a colleague who hasn't started could go
Margin 30, with ann and bo.

| Errand | Room | By | Minutes | |
|-|-|-|-|-|
| a | 101 | 10:30 | 60 | |
| b | 102 | 10:35 | 5 | `cleaning` |
| u | 103 | 12:00 | 5 | urgent, sent at 09:58 |

Ann has been at a since 09:00. Bo has done nothing yet, and has accepted b for 10:00.

- **Right:** bo does u from 09:59 and b from 10:04, and ann finishes a at 10:00. u starts just as soon, and all
  three are done. NOTES.md puts getting errands done first, and the last ticket is about errands that urgent
  work pushes aside. If a is the one that needs `cleaning`, the person who hasn't started does go, and none is missed.
- **Seen:** ann is called away two minutes from the end, and a gets `no_time` and is missed.

### For the owner to decide
README.md or NOTES.md allows each of these. I saw each happen, and each could hurt someone.
- **A patient is woken for routine work alone, once the reason for going in at night has gone.** Linen for 101
  that's due by noon joins an urgent repair at 02:01. Cy declines the repair, and ann still goes in with the
  linen. The repair wakes the patient again at 02:11. It's the same if a repair that's booked for 02:00 is
  canceled at 01:41. NOTES.md says that an offered visit's time is fixed, but README.md says that the worker
  "wakes nobody just to save a door opening".
- **Reporting sickness by rota does nothing for someone who is already on duty.** Ann's shift is 08:00 to 20:00,
  and at noon a new rota ends it at 12:00. An errand that's due by 18:00 gets no `no_cover`, is offered to her at
  17:35 and has its first alert at 17:36. It takes an `off_duty` as well, and README.md says only that a rota is
  "how to report sickness".
- **Nor does a rota keep someone on.** If her shift is extended from 15:00 to 20:00, or she has two that meet at
  15:00, she's offered nothing after 15:00 unless she sends `on_duty` again. In the second case an urgent errand
  at 15:02 got an alert and was missed, and she was a `no_show` at 15:10.
- **Coming 61 minutes early turns off a person's no-shows.** Ann comes at 06:59 for 08:00 to 15:00, so her duty
  has no end, and she leaves without an `off_duty`. When she stays away the next day, there's no `no_show` and no
  `no_cover`, and an errand that's due by noon has its first alert at 11:36. Had she come at 07:00, both would be
  at 08:10.
- **A patient is woken five minutes before the night ends.** Ann's shift ends at 06:00 and bo's starts then. An
  errand that's sent at 23:00 and due by 06:30 is done at 05:55, since a shift's first half hour isn't counted on.

### Tried, and found nothing else
- A live worker for 150 s, with one second to answer, 10,400 messages, answers timed to race the lapse, and
  `visits` and `report` run meanwhile. Each message had one reply, the output was the journal, each errand was
  closed once, and each miss had an alert.
- Four workers started at once on a folder with unprinted events, 60 times. Just one ran each time. A folder
  reached through a link works, and the journal keeps its permissions when it's copied.
- CRLF, a byte order mark, a field given twice, a last message with no newline, a 200 MB line, a closed standard
  input, one worker piped into another, and duties and rotas in the years -1 and 10000, with a restart.
- Reports of an empty file, a pipe, a minute inside a visit and a period before the first event, and in zones
  that aren't whole hours from UTC.
- `visits` at each event of 6,000 small, tight days. On 26 it showed an errand as `UNSTAFFED` though all were
  done in the end, which README.md's "the plan isn't perfect" covers.
- A year of 180,000 errands, which replays in 17 s and is listed or reported in under a second. A plan for 5,000
  waiting errands with a rota and a margin takes under half a second.
