# Notes

## Rules that must always hold
1. An urgent errand is never delayed to save a door opening or to spare routine work, and never waits for
   a shift if someone on duty could go.
2. Every visit, from start to end, falls within the windows of all its errands.
3. No noisy work is done during a quiet period of its room or of a neighboring room.
4. An errand that can't be staffed is reported before its deadline. If it was left for a shift that falls
   through, it's offered to someone else, or reported, at least `notice_minutes` before its last possible
   start.
5. Work only goes to someone who has the skill and is on duty, whatever the rota says, and nobody is sent to
   two rooms at once.
6. No errand is lost, done twice or counted as done before its turn, even if the worker is killed or the
   power fails. Nor does a restart forget the rota, or who has turned up.
7. An offer to move accepted work leaves it with its holder, at the same time, unless that offer is
   accepted. The same goes for the accepted routine work of someone who is asked again about an urgent errand.
8. Whatever the margin, no plan does fewer errands than the plain one, which README.md describes.

## Other rules

### Planning routine work
- A plan puts getting errands done first, then keeping out of the room's own quiet periods, then the
  margin, then fewer openings, and then the longest stretch.
- Other errands still join a visit that has to be in a quiet period. One that has waited to do so is done
  in the quiet period, if no other time is left, even if that visit is canceled or a new errand changes it.
- Routine work that joins an urgent visit may keep it going into the room's quiet period.
- A visit only comes early for the sake of a longer stretch if the room's waiting errands all arrived
  since the same visit was booked. Otherwise more are likely to come, and it waits for them.
- In the plain plan, errands with the same deadline go in order of arrival, and of people who could go
  equally soon, the first in the ward file does.
- Several people may share a visit. They go in together, and it counts as one interruption.
- Routine work, in the plain plan too, is planned within people's present duty or expected shifts. Each
  person's part of a visit lies within just one of those.

### Margins
- Urgent work that takes longer than the margin can make routine work late, and it's then missed.
- An errand that can't have its margin starts as early as it can even if that takes a second person, a visit
  of its own or someone who has passed on it more often. Others only join its visit if that doesn't make it
  start later. Nor does it wait so that one that's due later can keep all of its own margin.
- Nothing joins a visit, or moves to an urgent one, if that would cost an errand its margin, unless it gets
  an errand done or saves a visit in the room's quiet period. That goes for an urgent errand too, which then
  has a visit of its own at the same time.

### Noisy work
- A visit with any noisy errand keeps out of the quiet periods from start to end. Two rooms are neighbors if
  either names the other.
- Urgent noisy work waits out a quiet period, and an alert says so at once. Someone who decides that it
  can't wait can cancel it and send it again as quiet.
- Noisy work that fits between the quiet periods nowhere in three days is taken to fit nowhere, even
  if a later change of the clocks would make room for it.

### Urgent errands
- They're booked as they arrive, and by deadline if they arrive together, even if another order would fit them
  all in. The alert lets a nurse choose.
- One moves earlier if someone becomes free. A queue of accepted ones moves up one at a time, since each
  one's old time isn't free until its new offer is accepted. That can take many offers.
- If it's the soonest way, an urgent errand takes someone off routine work, even work in hand. That
  work is planned again in full. Someone free goes instead if they could start as soon, unless they've
  passed on it more often or another urgent errand could use them then.
- Of people who are otherwise equal, it takes whoever would drop fewest errands that, each taken alone, no
  longer fit their windows after it, and then whoever has spent least time on the errand in hand that they'd
  drop. Only an errand's window counts here, and not a quiet period that would stop it.

### Offers and answers
- No visit starts until the time to answer its offer is over, so an urgent one starts that long after
  it arrives. An answer that comes later is refused.
- An offer can be declined until its visit starts, even after it was accepted. An errand can be
  canceled until work on it starts.
- An accepted visit counts as made, at its planned time, unless its staff decline it or go off duty.
- Someone who declines an errand, or lets it lapse, isn't asked about it again for ten minutes. After
  that, anyone who has passed on it less often goes first, unless it's urgent and they'd start later, or
  it would cost some of a margin.
- Work behind an offer that lapses moves up, even if the worker was stopped at the time. That's then its
  turn, for rule 6.
- Once a routine visit has been offered, its time is fixed, even if the rota or the margin changes, and later
  errands join it only if they fit. It's taken back only if its staff leave, the ward file rules it out or
  urgent work needs them. It moves only if all of it can join an urgent visit, with time for one more offer
  after that.
- Someone who is sent away from a visit drops the rest of their work in it.

### Offers that take the place of other work
- Unanswered work that's to move, or is in an urgent errand's way, is taken back at once. Work that's kept
  under rule 7 has its `withdrawn` straight after the new offer's `accepted`, with work that has changed hands
  first. Meanwhile both times are kept from other errands, and the lists show both.
- While someone is asked again about an urgent errand, no waiting errand joins either of the two visits.
- While accepted work has an offer out to move it:
  - The errand gets no alert.
  - The new offer stands if the holder declines or leaves, and a cancel withdraws both.
  - It may go to the holder, and overlap their old time. Their accepted work behind it in that visit is
    then in the same offer if it can be. Otherwise that keeps its time, as a visit that starts later,
    and that has a new number if others are still on the old one.
  - No such offer is made if the holder would start before the time to answer is over. If they move up
    so that they would, or so that the offer is no sooner or clashes, it's withdrawn with the move's cause.

### Alerts
- An errand that can never be done is reported at once. One with nobody to do it is reported
  `notice_minutes` before its last possible start, or if it's urgent, before its window opens. It's
  also reported if it has to be offered again after three offers came to nothing.
- The worker keeps trying after an alert. It reports each trouble once, unless the errand has been
  accepted since. That goes for `no_cover` even if cover is found and then lost.
- `no_cover` is only for an errand with no offer. Someone covers it if it fits within their present duty or
  one whole expected shift, even if they've declined it, and noisy work's quiet periods count. It isn't raised
  where `no_skill`, `no_time` or `quiet_period` is true, and comes before a `nobody_free` that's due at the same
  moment. If only the passing of time makes it true, it comes when the worker next wakes.

### Duties and the rota
- A rota is refused whole, for the first of these that applies to any of its shifts, even one that's
  over: an unknown person, a shift that doesn't end after it starts, or two of one person's that overlap.
  A shift may run past the rota's `until`.
- Sending the same rota again changes nothing else. It's only the same if its shifts are in the same order, and
  otherwise the plan is made afresh.
- If an `on_duty` could get the end of two shifts, it gets the later. Work beyond the end of a duty is taken
  back, whether that end was given or came from the rota.
- A shift is expected until its person has been on duty during it, even before it was listed. Duty that
  ends just as it starts doesn't count. Someone who comes early has turned up when the shift starts, and
  from then on only their duty is counted on, even if that ends sooner.
- A `no_show` waits until its shift is first listed or the worker next starts, if that's later than its ten
  minutes. An `on_duty` at that same moment is in time. There's none for a shift that's over by then.
- A shift is known by its person, start and end. It has one `no_show`, even if it's dropped and listed
  again, and one whose times change is a new shift.

### Stopping and starting
- If the worker is cut off before a `withdrawn` that has to follow, that comes before the next `started`, and
  lists and reports already allow for it. This covers work that has changed hands or been dropped, and offers
  that have been overtaken. An `off_duty` or `on_duty` that caused it wasn't taken, and has to be sent again.
- An errand whose deadline passes while the worker is stopped is reported as missed at the next start.
- A new ward file doesn't affect a visit that has already begun when the worker starts.
- If a room leaves the ward file, its open errands keep to the quiet periods of every room, since it may
  have been renamed. Someone who leaves the file while on duty can still be put off duty.
- A bad line in the journal is cut off, with all that follows it, unless the folder's file `printed`
  shows that it had been printed. So keep and restore the folder as a whole.

### What's refused
- An errand's id can be used only once in a folder, so it's safe to send an errand again.
- A message with an unknown field, room or person is refused. So is an errand that's past its deadline,
  or has a time outside about 7000 BC to AD 11000.
- A ward file is refused unless its notice is at least twice its time to answer.

### Reports
- A report covers no time before the first event, or after now, which for a file is its last event. Its
  heading gives the period that's left.
- A report counts the visits that overlap its period, and the errands of those that ended in it. A
  missed errand counts at its deadline. It makes no difference when the worker recorded them, or that
  it hasn't yet.
