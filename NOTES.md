# Notes

## Open questions about the spec
- **May urgent noisy work break a quiet period?** The spec gives quiet periods no exception, so it
  may not. It waits for the period to end, and an alert says so at once. Someone who decides that it
  can't wait can cancel it and send it again as quiet.
- **Who confirms that a visit took place?** The spec has offers and acceptances, and no sign-off. So
  an accepted visit counts as made, at its planned time, unless its staff decline it or go off duty.
- **Fewer openings, or a longer quiet stretch, if the two conflict?** Fewer openings come first,
  then keeping out of the room's own quiet periods, and then the longest stretch.

## Rules that must always hold
1. An urgent errand is never delayed to save a door opening.
2. Every visit, from start to end, falls within the windows of all its errands.
3. No noisy work is done during a quiet period of its room or of a neighboring room.
4. An errand that can't be staffed is reported before its deadline.
5. Work only goes to someone who is on duty and has the skill, and nobody is sent to two rooms at
   once.
6. No errand is lost or done twice, even if the worker is killed or the power fails.
