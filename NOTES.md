# Notes

## Rules that must always hold
1. An adjustment is never counted as drift.
2. A reading passes only if its error plus its uncertainty fits within tolerance, compared in whole
   units.
3. A tool that arrived out of tolerance never has its interval lengthened, then, by a later
   calibration or by an extension, until it has earned a longer one by holding in use. A failure
   doesn't count once it's withdrawn, or while it's recalled.
4. A tool that really left out of tolerance is never shown as fit for use until a sound calibration
   of that date or later says so.
5. A customer sees only their own tools. Other customers' tools reach them only through what a
   forecast borrows, and the intervals that follow from it.
6. Only the laboratory's staff record anything, and only a manager makes or lifts a recall. A
   calibration, a withdrawal, a recall or a lift names who made it.
7. A calibration that was accepted is never lost or rewritten.
8. A tool's calibrations have no gaps, are in order of date, and use its own model's tolerances.
9. Drift that can be known is never left out.
10. A calibration withdrawn as `no_visit` makes no difference to any later certificate of that tool.
11. One manager is always enabled, even if two disable each other at once.
12. Nothing rests on a recalled calibration: no tool is shown as fit for use on its word, and no
    later forecast, for any tool, uses its readings.
13. Making or lifting a recall changes nothing on an issued certificate but `recalled` and
    `revised_wrong_period`.
14. A customer sees which of their own calibrations and tools are recalled, and never a recall
    itself or its reason.
15. A recall is never removed, and never changed except by being lifted, once.
16. An extension changes no certificate, issued or still to come.
17. Only a manager grants an extension, under their own name.
18. No shift report goes by a forecast that used a recalled or withdrawn calibration.

## Other rules
**Accounts and registering**
- Nobody signs up. A manager adds accounts. A customer is one account.
- A manager can set a customer's password, and so could log in as them, but never a member of
  staff's. Staff who forget theirs need a new account.
- Standards, models and tools can't be edited or removed. Standards' and models' names are unique,
  and are compared exactly.
- A serial number is `taken` if it differs from one of that customer and model only in the case of A
  to Z, or in spaces at either end. A tab or a no-break space isn't a space. It's kept as typed, and
  tools that an earlier release registered twice stay as two.
- A model has 1 to 50 test points, each with a tolerance that's the same on both sides. Amounts go
  up to a billion units, and intervals from 1 to 36,500 days. A request's body is at most 64 KiB.

**Calibrations**
- A calibration has one reading for each point. Its uncertainty applies both as found and as left.
- A doubtful reading, whose error is inside the tolerance while error plus uncertainty isn't, is out
  of tolerance.
- A tool's calibrations are posted in order of date, at most one a day and 1,000 in all. The date
  may be as late as tomorrow in UTC, and as early as the year 0.
- A *span* is the time between two of a tool's calibrations. `adjusted_between` says that the tool
  was or may have been adjusted elsewhere, and that span's drift is then unknown.
- A span that begins with a calibration that left the tool out of tolerance counts as
  `adjusted_between`, whatever is posted, and even if that calibration is recalled. Those that an
  earlier release saved with a drift keep it, and still count for forecasts and extensions.
- Only the latest calibration can be withdrawn, which restores the interval from before it. Other
  tools' certificates that borrowed from a withdrawn calibration stay as they are.
- A withdrawal with `no_visit` says that the tool wasn't here on that date. Any other is a
  *withdrawn visit*, and a span with one inside it counts as `adjusted_between`.
- A withdrawal's `no_visit` can't be corrected, and those from before it existed count as visits. So
  a failure that was posted to the wrong tool or date, and withdrawn without it, leaves that tool
  `do_not_use` until it has a calibration of that date or later.
- A date that's withdrawn twice, once as a visit and once as `no_visit`, counts as a visit.
- A failure that's withdrawn as `no_visit` stops keeping its tool out of use at once, even if only
  its date was wrong. So post the right date straight away.
- Customers aren't shown withdrawals. The certificate just leaves their list.
- A tool is `uncalibrated`, `in_service` through its due date in UTC, `overdue`, `recalled` or
  `do_not_use`. A blank `?status=` filters nothing.
- It's `do_not_use`, with no due date, if its latest calibration left it out of tolerance, or if a
  withdrawn visit did and is dated after every calibration that it still has, if any. Its
  `last_calibrated` and its earlier certificates, with their own due dates, don't show that visit.

**Recalls**
- A recall covers one standard `from` one date `through` another, which may be the same or in the
  future. Recalls may overlap, and have a reason like a withdrawal's.
- A calibration is *recalled* while an unlifted recall covers its standard and date, whichever was
  posted first, and even if it's withdrawn. Any other is *sound*. A span is *tainted* if either end
  is recalled, whether or not its drift is known.
- A tool is `recalled`, with no due date, if its latest calibration is, or if a withdrawn visit is
  and is dated after every calibration that it still has, if any. `do_not_use` comes first.
- If the calibration that cleared a `do_not_use` tool is recalled, the tool is `recalled`, and not
  `do_not_use` again.
- A calibration is assessed by what's recalled when it's posted, which may include itself.
- After a lift, all is as if that recall had never been made, except that certificates issued
  meanwhile stay as they are. A second lift gets `already_lifted`.
- So a lift doesn't take back an interval that was given while an earlier failure was recalled. The
  tool keeps it without having earned it, and its next calibration starts from there.
- A standard's list of calibrations shows a tainted span's `departure` as measured, like drift, even
  if it was posted during the recall. Only `/shifts` leaves it out, or makes a forecast again.

**Forecasts**
- Tainted spans, own or borrowed, are passed over like those of unknown drift, so older ones take
  their place. The rule on quick rechecks applies to what's left.
- A point's likely rate is its total drift over the total time, in the tool's latest 8 spans. The
  range around it is twice the spans' mean distance from that rate, or what their uncertainty leaves
  open if that's more.
- A tool with fewer than 3 spans borrows the latest span, up to its own date, from each of up to 50
  other tools of its model. They weigh as much as the spans that it lacks, and one span each at
  most.
- Those tools may be other customers'. A certificate shows their number and the resulting rates, but
  not which they are. One lender is enough, so a new tool's forecast can show that one tool's rate.
- Spans that README.md's rule on quick rechecks sets aside aren't replaced by older ones, or by
  other lenders'. A tool whose own are set aside borrows as if it had none.
- The range is widened to include the tool's own rate, and the wear that its latest span certainly
  had.

**Intervals**
- An interval is fixed when its calibration is posted. Other tools' later results don't change it.
- A tool's interval is that of its latest sound calibration, or else its first interval. It next
  arrives with that one, whatever an extension has added.
- The interval is the time until any point would stop passing at either end of its range, and at
  least a day.
- After a pass it may return to the tool's first interval, or grow to one and a half times the span
  just ended, but not past the model's maximum. A tool that has ever failed can only return as far
  as the interval from its latest failure, and may earn a longer one by growing from there.
- If a failure left the tool out of tolerance, the *interval from* it, here and for extensions, is
  the shorter of its own and that of the first sound calibration after it that left the tool in
  tolerance, if there is one. Otherwise it's just its own.
- A recalled failure counts no more than a withdrawn one, and a tainted span earns no growth.
- It stays as it was if there's no forecast, or if the tool left out of tolerance.

**Extensions**
- An extension is 1 to 60 days, with a reason like a withdrawal's. It belongs to the tool's latest
  calibration, which can have one. It can't be changed or taken back, and a calibration that's
  withdrawn and posted again doesn't inherit it.
- It's *in force* while that calibration is the tool's latest, the tool has a due date and rule 3
  allows it. So it comes back when a later calibration is withdrawn, or a recall is lifted.
- While it's in force, the tool's `interval_days` and `due` grow by its days, even past the model's
  maximum or 36,500, and the status goes by the new date. An overdue tool may stay overdue.
- Rule 3 allows an extended interval that's no longer than the one from the tool's latest failure.
  A longer one needs an untainted span since that failure, of known drift. One and a half times
  that span has to cover the extended interval, or else the interval that was given at its end, if
  that was longer than the failure's. So a calibration that arrived out of tolerance is never
  extended, and a quick recheck doesn't get round that. Once it has earned even a day more, it can
  have the whole 60.
- That goes by what's recalled now. So an extension lapses if a lift makes a failure count again,
  or a recall taints the span that earned it.
- A tool with no due date gets `not_extendable`, even if its calibration has an extension. Otherwise
  `already_extended` comes before the `not_extendable` of rule 3.

**When a failed tool was wrong**
- `possibly_from` is the calibration before. `likely_from` is the last day before any failed point
  would have crossed the limit that it was found beyond, had it drifted steadily. That limit is the
  tolerance less the failed reading's uncertainty, and one below zero is crossed from the start.
- Both are the calibration before if that one left out of tolerance or the span is
  `adjusted_between`. Both are null if there was none.
- Before any of that, a failure that ends a tainted span has the basis `recalled`, and both are the
  latest sound calibration before it, or null. A tool's first calibration ends no span.
- `revised_wrong_period` is what these rules give under the recalls in force now, or null if that's
  what was issued. A withdrawn certificate goes by the calibrations that it followed, even if
  they've been withdrawn since. Which of those it followed is told from the times of the
  withdrawals.

**Shifts**
- A shift is only reported to the laboratory, and by itself changes no result.
- A tool *departs* up or down if, at any point, its drift is outside the forecast from its last
  calibration by more than the two readings' uncertainty. With no such forecast, it isn't compared.
- Nor is a span that's tainted now, whenever it was posted.
- If the forecast used a span, own or borrowed, that's now tainted or withdrawn, `/shifts` makes it
  again from the spans that are untainted now and had ended by its date, whenever they were posted.
  The rule on quick rechecks then goes by the interval of the tool's latest earlier calibration
  that's sound now. If that gives no forecast, the tool isn't compared.
- Any other forecast stays as it was issued, and a calibration that had none doesn't gain one. A
  span that was set aside or passed over wasn't used.
- An earlier release didn't save which spans a forecast used. So one of those is taken to have used
  any span of its tool, if it used some of its own, or of its model, if it borrowed. That leaves out
  a span that's dated after it, or that by the saved times was posted after it, or was already
  withdrawn or recalled. One recall's spans are taken together, from their earliest date and
  posting.
- A shift is up to 90 days, beginning and ending with a departure, in which at least 5 tools
  measured against one standard departed the same way, and they're at least two thirds of those
  compared. Overlapping shifts are joined, so the period may be wider than the fault, and its share
  lower.
- Of one model's tools, only those that departed at the same test point count, taking the point that
  has the most. Different models' counts are added.
- Tools that were measured against a faulty standard can show as an opposite shift when they're next
  measured against a good one. Recalling the fault takes both out of the report.
