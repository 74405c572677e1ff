# Notes

## Open questions about the spec
- **When choosing whom to call away, should a noisy errand count as lost if only a quiet period stops it
  being done afterward?** It doesn't, since the ticket speaks only of its window. So it can be dropped and
  missed, when someone else would only have lost time.

## Rules that must always hold
1. An urgent errand is never delayed to save a door opening, or to spare routine work.
2. Every visit, from start to end, falls within the windows of all its errands.
3. No noisy work is done during a quiet period of its room or of a neighboring room.
4. An errand that can't be staffed is reported before its deadline.
5. Work only goes to someone who is on duty and has the skill, and nobody is sent to two rooms at
   once.
6. No errand is lost, done twice or counted as done before its turn, even if the worker is killed or
   the power fails.
7. An offer to move accepted work that comes to nothing leaves its holder with that work, at the same
   time.
8. Work that's left for a shift that falls through is offered to someone else, or reported, at least
   `notice_minutes` before its last possible start.
9. Nobody is offered work just because the rota names them, and no urgent errand waits for a shift if
   someone on duty could go.
10. A restart forgets neither the rota nor who has turned up.
11. A margin of 0 is the same as leaving it out.
12. Whatever the margin, no plan does fewer errands than the plain one.
13. Being asked again about an urgent errand costs nobody their accepted routine work, unless they accept.

## Other rules
- No visit starts until the time to answer its offer is over, so an urgent one starts that long after
  it arrives. An answer that comes later is refused.
- Noisy work keeps out of its own room's quiet periods too, and a visit with any noisy errand does so
  from start to end.
- A plan puts getting errands done first, then keeping out of the room's own quiet periods, then the
  margin, then fewer openings, and then the longest stretch. So with staff to spare, a routine visit overlaps
  its room's quiet period only if one of its errands couldn't be done outside it. Other errands still join
  such a visit, or an urgent one. One that has waited to do so is done in the quiet period, if no other time
  is left, even if that visit is canceled or a new errand changes it.
- Routine work that joins an urgent visit may keep it going into the room's quiet period.
- Urgent noisy work waits out a quiet period, and an alert says so at once. Someone who decides that it
  can't wait can cancel it and send it again as quiet.
- An accepted visit counts as made, at its planned time, unless its staff decline it or go off duty.
- Routine work may be planned to end just `margin_minutes` before its deadline, so urgent work that takes
  longer than that can make it late, and it's then missed.
- An errand has its margin if the whole visit ends that long before its `by`. One that can't starts its own
  work as early as it can, even if that takes a second person, a visit of its own or someone who has passed
  on it more often. Others join its visit if that doesn't make it start later.
- An errand that's short of its margin doesn't wait so that one that's due later can keep all of its own.
  So a late arrival can cost another errand some of its margin.
- Nothing joins a visit, or moves to an urgent one, if that would cost an errand its margin, unless it gets
  an errand done or saves a visit in the room's quiet period. That goes for an urgent errand too, which then
  has a visit of its own at the same time.
- Offers stand when the margin is changed.
- Noisy work that fits between the quiet periods nowhere in three days is taken to fit nowhere, even
  if a later change of the clocks would make room for it.
- Two rooms are neighbors if either names the other.
- A visit only comes early for the sake of a longer stretch if the room's waiting errands all arrived
  since the same visit was booked. Otherwise more are likely to come, and it waits for them.
- In the plain plan, errands with the same deadline go in order of arrival, and of people who could go
  equally soon, the first in the ward file does.
- Several people may share a visit. They go in together, and it counts as one interruption.
- Urgent errands are booked as they arrive, and by deadline if they arrive together. One moves earlier
  if someone becomes free. They don't displace each other, even if both would then fit. The alert lets a
  nurse choose.
- A queue of accepted urgent errands moves up one at a time, since each one's old time isn't free until
  its new offer is accepted. That can take many offers.
- If it's the soonest way, an urgent errand takes someone off routine work, even work in hand. That
  work is planned again in full. Someone free goes instead if they could start as soon, unless they've
  passed on it more often or another urgent errand could use them then. Of people who are otherwise equal,
  it takes whoever would drop fewest errands that, each taken alone, no longer fit their windows after it,
  and then whoever has spent least time on the errand in hand that they'd drop.
- Someone who has declined an urgent errand, or let it lapse, keeps their accepted routine work when they're
  asked again. If they accept, its `withdrawn` comes straight after that `accepted`, behind any for work that
  has changed hands. Meanwhile both times are kept from other errands, no waiting errand joins either visit,
  and the lists show both. Routine offers that they haven't answered are still taken back at once.
- Once a routine visit has been offered, its time is fixed, and later errands join it only if they
  fit. It's taken back only if its staff leave, the ward file rules it out or urgent work needs them. It
  moves only if all of it can join an urgent visit, with time for one more offer after that.
- An unanswered offer that's to move is taken back at once. Accepted work stays with its holder until
  the new offer is accepted, and its `withdrawn` comes straight after that `accepted`. If the worker
  was cut off between the two, that's before the next `started`. Meanwhile:
  - Both times are kept from other errands, the lists show both, and the errand gets no alert.
  - The new offer stands if the holder declines or leaves, and a cancel withdraws both.
  - It may go to the holder, and overlap their old time. Their accepted work behind it in that visit is
    then in the same offer if it can be. Otherwise that keeps its time, as a visit that starts later,
    and that has a new number if others are still on the old one.
  - No such offer is made if the holder would start before the time to answer is over. If they move up
    so that they would, or so that the offer is no sooner or clashes, it's withdrawn with the move's cause.
    After a crash, that too is before the next `started`.
- Someone who is sent away from a visit drops the rest of their work in it. If the worker is cut off between
  those `withdrawn` events, the others come before the next `started`, and lists and reports already allow for
  them. An `off_duty` or `on_duty` that caused them wasn't taken, and has to be sent again.
- A new ward file doesn't affect a visit that has already begun when the worker starts. An errand whose
  deadline passes while the worker is stopped is reported as missed at the next start.
- If a room leaves the ward file, its open errands keep to the quiet periods of every room, since it may
  have been renamed. Someone who leaves the file while on duty can still be put off duty.
- Someone who declines an errand, or lets it lapse, isn't asked about it again for ten minutes. After
  that, anyone who has passed on it less often goes first, unless it's urgent and they'd start later, or
  it would cost some of a margin.
- Work behind an offer that lapses moves up, even if the worker was stopped at the time. That's then its
  turn, for rule 6.
- An offer can be declined until its visit starts, even after it was accepted. An errand can be
  canceled until work on it starts.
- An errand that can never be done is reported at once. One with nobody to do it is reported
  `notice_minutes` before its last possible start, or if it's urgent, before its window opens. It's
  also reported if it has to be offered again after three offers came to nothing.
- The worker keeps trying after an alert. It reports each trouble once, unless the errand has been
  accepted since.
- Staff who are on duty are planned for up to the end of their duty, if it has one. Routine work is also
  planned for expected shifts, from ten minutes plus `notice_minutes` after their start, and so is the
  plain plan. Each person's part of a visit lies within their present duty or within one shift.
- A rota is refused whole, for the first of these that applies to any of its shifts, even one that's
  over: an unknown person, a shift that doesn't end after it starts, or two of one person's that overlap.
  A shift may run past the rota's `until`. Offers stand when the rota changes. It's the same rota only if
  its shifts are in the same order. Otherwise it brings no second `no_show`, but the plan is made afresh.
- An `on_duty` without `until`, during one of that person's shifts or at most an hour before it, gets the
  latest such shift's end. Work of theirs beyond that is taken back, as if they'd given it.
- A shift is expected until its person has been on duty during it, even before it was listed. Duty that
  ends just as it starts doesn't count. Someone who comes early has turned up when the shift starts, and
  from then on only their duty is counted on, even if that ends sooner.
- A `no_show` comes ten minutes after a shift's start, or when it's first listed or the worker next starts,
  if that's later. An `on_duty` at that same moment is in time. There's none for a shift that's over by then.
- A shift is known by its person, start and end. It has one `no_show`, even if it's dropped and listed
  again, and one whose times change is a new shift.
- `no_cover` is for a routine errand with no offer that's due by the rota's `until`, if nobody with the
  skill could do it within their present duty or one whole expected shift. Other work and declined offers
  are ignored, and noisy work's quiet periods count. It isn't raised where `no_skill`, `no_time` or
  `quiet_period` is true, and comes before a `nobody_free` that's due at the same moment. If only the
  passing of time makes it true, it comes when the worker next wakes. Like other alerts, it isn't repeated
  unless the errand has been accepted since, even if cover is found and then lost.
- An errand's id can be used only once in a folder, so it's safe to send an errand again.
- A message with an unknown field, room or person is refused. So is an errand that's past its deadline,
  or has a time outside about 7000 BC to AD 11000.
- A report covers no time before the first event, or after now, which for a file is its last event. Its
  heading gives the period that's left.
- A report counts the visits that overlap its period, and the errands of those that ended in it. A
  missed errand counts at its deadline. It makes no difference when the worker recorded them, or that
  it hasn't yet.
- A bad line in the journal is cut off, with all that follows it, unless the folder's file `printed`
  shows that it had been printed. So keep and restore the folder as a whole.
- A ward file is refused unless its notice is at least twice its time to answer.
