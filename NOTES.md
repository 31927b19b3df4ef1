# Notes

## Open questions
1. **Does a window's edge cut a sleep short?** Here it does: a window holds only the part of a rest
   that lies inside it. That's what "every sliding window, whatever time it starts" says, and it
   misses nothing, but it's stricter than ships that only test windows which end during work:
   - A day can hold the second half of one sleep and the first half of the next. So with no other
     long rest between them, two sleeps of 10h30m can be 45m short of a "longest rest" of 6h.
     Twelve hours on and twelve off passes with nothing to spare.
   - Six hours on and six off is 1h short of "10h in two pieces", because a day that starts in the
     middle of a rest holds 3h, 6h and 3h.
2. **What does "the number of pieces allowed" limit?** Here, the day's required rest has to be found
   in that many pieces, and more rest on top of it does no harm. Counting every piece would fail
   four hours on and eight off, and would punish someone for an extra nap.
3. **Can someone take a job during their own watch?** Here they can't, since they're busy.
4. **Does a drill count as work?** Here it does, and it breaks a rest like any other duty.
5. **Is time outside the cruise really free?** Here it is, even the part of a watch that runs past
   the end. So work from 12:00 to 20:00 and then a watch until 08:00 passes if the cruise ends at
   midnight, and is 6h short if it ends a day later. A voyage that's planned as separate legs can
   hide a shortfall in this way. A watch could run to its own end instead.
6. **Can a window start between two minutes?** Here it can't, which can hide up to 30 seconds under
   "longest rest" and "pieces". A daily sleep of 11h59m passes a "longest rest" of 6h, though a day
   that starts exactly halfway through it holds two parts of 5h59m30s. That could count as 1m short.
7. **How long can a cruise be?** Here there's no limit, but an offer can take half a minute for a
   year's cruise, and half an hour if a mistyped end makes it ten years (both for 60 people). The
   search for a later time could stop after a set number of days, or a very long cruise be refused.

## Rules that must always hold
1. A shortfall is found whatever minute its window starts at, even if each calendar day looks fine.
2. Time on a watch, at extra work or at a drill never counts as rest. Nor does a nap below the
   minimum length. All other time does.
3. The window that's reported is the person's worst, and its shortfall is exact to the minute.
4. Nobody is offered a job that would make their planned watches break the rules, before the job
   or after it, or that overlaps a duty of theirs.
5. Whoever can take a job is listed, and each of the others gets the first minute when they could.

## Other rules
- A rest is judged a nap by its whole length, so the last minutes of a long sleep count in a window.
- Windows that reach past either end of the cruise are examined too. Of equally bad windows, the
  earliest is reported.
- A shortfall that a job doesn't touch doesn't rule the person out. But they get no work inside a
  window that's already short, even in a gap that wasn't rest.
- A refusal names a duty that clashes if there is one, and otherwise the largest shortfall. Of
  several duties it names the first in the plan, taking watches, then work, then drills. Of rules
  that are equally short it names the first of day, week, longest rest and pieces.
- A later time is never before the one that was asked for, and the job has to end within the cruise.
- Duties may overlap. A watch is cut off at the ends of the cruise, and one that crosses midnight
  also covers the cruise's first morning, unless `first_day` says otherwise. For `first_day` and
  `last_day`, a watch that starts at 24:00 begins on the day that ends then.
- Extra work, a drill or a job outside the cruise is refused, since its date is probably mistyped.
  So is a watch with no day in the cruise, or one that starts and ends at the same time.
- An unknown field or name is refused. Names match whatever their case, or any spaces at their
  ends. Spaces inside a name have to be the same, so one with a no-break space is another person.
