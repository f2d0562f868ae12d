# Notes

README.md explains the terms, and lists the limits.

## Rules that must always hold
1. An adjustment is never counted as drift, and drift that can be known is never left out.
2. A reading passes only if its error plus its uncertainty fits within its own model's tolerance,
   compared in whole units.
3. A tool that arrived out of tolerance never has its interval lengthened, then, by a later
   calibration or by an extension, until it has earned a longer one by holding in use. A failure
   doesn't count once it's withdrawn, or while it's recalled.
4. A tool that really left out of tolerance is never shown as fit for use until a sound calibration
   of that date or later says so.
5. Nothing rests on a recalled calibration: no tool is shown as fit for use on its word, and no
   later forecast, for any tool, uses its readings. No shift report goes by a forecast that used a
   recalled or withdrawn one.
6. A customer sees only their own tools, and which of those and their calibrations are recalled, but
   never a recall itself or its reason. Other customers' tools reach them only through what a
   forecast borrows, and the intervals that follow from it.
7. Only staff record anything, and only a manager makes or lifts a recall or grants an extension.
   Each of those, and each calibration and withdrawal, names who made it.
8. No calibration, recall or extension is ever lost or rewritten, except that a recall can be lifted
   once. A tool's calibrations have no gaps, and are in order of date.
9. Making or lifting a recall changes nothing on an issued certificate but `recalled` and
   `revised_wrong_period`. An extension changes no certificate, issued or still to come, and a
   calibration that's withdrawn as `no_visit` changes no later one of its tool.
10. One manager is always enabled, even if two disable each other at once.

## Other rules
**Accounts and registering**
- A customer is one account. A manager who adds an account, or sets a customer's password, could log
  in as them until it's changed. Staff who forget their password need a new account.
- Standards, models and tools can't be edited or removed. Standards' and models' names are unique,
  and are compared exactly.
- A serial number is `taken` if it differs from one of that customer and model only in the case of A
  to Z, or in spaces at either end. A tab or a no-break space isn't a space. It's kept as typed.
- A model has 1 to 50 test points, each with a tolerance that's the same on both sides. Amounts go
  up to a billion units, intervals from 1 to 36,500 days, and reasons to 1,000 characters. A
  request's body is at most 64 KiB.

**Calibrations and withdrawals**
- A tool has at most one calibration a day, and 1,000 in all. The date may be as late as tomorrow in
  UTC, and as early as the year 0.
- A span counts as `adjusted_between`, whatever is posted, if it has a withdrawn visit inside it, or
  begins with a calibration that left the tool out of tolerance, even one that's recalled.
- Customers aren't shown withdrawals. The certificate just leaves their list, and other tools'
  certificates that borrowed from it stay as they are.
- A withdrawal's `no_visit` can't be corrected. A date that's withdrawn twice, once as a visit and
  once as `no_visit`, counts as a visit.

**Where a tool stands**
- It's `do_not_use` if it left out of tolerance at its latest calibration, or at a withdrawn visit
  that's dated after every calibration that it still has. Otherwise it's `recalled` if one of those
  is recalled, even the one that had cleared it for use. Either way it has no due date.
- Any other is `uncalibrated`, `in_service` through its due date in UTC, or `overdue`. A blank
  `?status=` filters nothing.
- So a failure that was posted to the wrong tool or date, and withdrawn as a visit, bars that tool
  until it has a calibration of that date or later. Its `last_calibrated` and its certificates don't
  show that visit. One that's withdrawn as `no_visit` stops barring it at once, even if only its
  date was wrong, so post the right date straight away.
- Its interval is that of its latest sound calibration, or else its first interval. It next arrives
  with that one, whatever an extension has added.

**Forecasts**
- Spans that are tainted, or whose drift is unknown, are passed over, and older ones take their
  place.
- A point's likely rate is its total drift over the total time. The range around it is twice the
  spans' mean distance from that rate, or what their uncertainty leaves open if that's more.
- A tool borrows the latest span, up to its own date, from each of up to 50 other tools, which may
  be other customers'. They weigh as much as the spans that it lacks, and one span each at most. A
  certificate shows their number, but not which they are.
- The range is widened to include the tool's own rate, and the wear that its latest span certainly
  had.
- A tool's own spans are *set aside* if together they come to less than a quarter of the interval
  that it arrived with, and none has a drift, at any point, that's larger in size than its two
  readings' uncertainties added. The spans that it would borrow get the same test, separately.
- Spans that are set aside aren't replaced, and later forecasts test them afresh. `own_spans` or
  `borrowed_tools` is then 0, and a tool whose own are set aside borrows as if it had none.

**Intervals**
- The interval is the time until any point would stop passing at either end of its range, and at
  least a day. It stays as it was if there's no forecast, or if the tool left out of tolerance.
- After a pass it may return to the tool's first interval, though not past its cap, or grow to one
  and a half times the span just ended. It never grows past the model's maximum, and a span that's
  tainted or of unknown drift earns no growth.
- The cap is the interval that the tool's latest sound failure gave. If that left it out of
  tolerance, the cap is the shorter of that interval and the one from the first sound calibration
  after it that left the tool in tolerance, if there is one.

**Extensions**
- An extension belongs to the tool's latest calibration, which can have one. A calibration that's
  withdrawn and posted again doesn't inherit it.
- It's *in force* while that calibration is the latest, the tool has a due date and its cap allows
  it, going by what's recalled now. So it can lapse and come back. While it isn't, `extension` is
  null.
- While it's in force, the tool's `interval_days` and `due` grow by its days, even past the
  forecast, the model's maximum or 36,500. The status goes by the new date, so an overdue tool can
  be extended, and may stay overdue. The owner sees its `days`, `reason`, `by` and `at`.
- To pass the cap, it needs an untainted span of known drift since the failure. One and a half times
  that span has to cover the extended interval, or else the interval that was given at its end, if
  that was over the cap. So a failure itself is never extended, and a tool that has earned even a
  day more can have the whole 60.
- A tool with no due date gets `not_extendable`, even if its calibration has an extension. Otherwise
  `already_extended` comes before the `not_extendable` of a cap.

**Recalls**
- A recall includes both of its dates, which may be the same or in the future. Recalls may overlap.
  One covers a calibration whichever was posted first, and even if that's withdrawn.
- A calibration is assessed by what's recalled when it's posted, which may include itself.
- Certificates, drift histories and a standard's list of calibrations mark what's `recalled`. They
  show a tainted span's drift and `departure` as measured.
- After a lift, all is as if that recall had never been made, except that certificates issued
  meanwhile stay as they are. A second lift gets `already_lifted`.

**Wrong periods**
- `possibly_from` is the calibration before. `likely_from` is the last day before any failed point
  would have crossed the limit that it was found beyond, had it drifted steadily. That limit is the
  tolerance less the failed reading's uncertainty, and one below zero is crossed from the start.
- Both are the calibration before if that one left out of tolerance or the span is
  `adjusted_between`. Both are null if there was none.
- Before any of that, a failure that ends a tainted span has the basis `recalled`, and both are the
  latest sound calibration before it, or null. A tool's first calibration ends no span.
- `revised_wrong_period` is null if it would be what was issued. A withdrawn certificate's goes by
  the calibrations that it followed, even if they've been withdrawn since. Which of those it
  followed is told from the times of the withdrawals.

**Shifts**
- A shift is up to 90 days, beginning and ending with a departure, in which at least 5 tools
  measured against one standard departed the same way, and they're at least two thirds of those
  compared. Overlapping shifts are joined, so the period may be wider than the fault, and its share
  lower. By itself, a shift changes no result. A report whose `from` is after its `through` is
  empty.
- A tool departs up or down only if, at some point, its drift is outside the forecast by more than
  the two readings' uncertainty.
- Of one model's tools, only those that departed at the same test point count, taking the point that
  has the most. Different models' counts are added.
- Tools that were measured against a faulty standard can show as an opposite shift when they're next
  measured against a good one. Recalling the fault takes both out of the report.
- If a forecast used a span, own or borrowed, that's now tainted or withdrawn, `/shifts` makes it
  again from the spans that are untainted now and had ended by its date, whenever they were posted.
  Setting spans aside then goes by the interval of the tool's latest earlier calibration that's
  sound now. If that gives no forecast, the tool isn't compared.
- No other forecast is made again, and a calibration that had none doesn't gain one. A span that was
  set aside or passed over wasn't used.
- An earlier release's forecast is taken to have used any span of its tool, if it used some of its
  own, or of its model, if it borrowed. That leaves out a span that's dated after it, or that by the
  saved times was posted after it, or was already withdrawn or recalled. One recall's spans are
  taken together, from their earliest date and posting.
