# Reviews

## 2027-01-09, at 4b47ece

One bug, in shift reports. Nothing was found wrong with extensions, certificates, privacy or saving.

Below, the model has one point, tolerance 100, an interval of 365 days and a maximum of 1,095. Every
uncertainty is 10, and "10/0" means found at 10 and left at 0.

### What was tried, on the built server
- 500 random histories, with 11,559 calibrations among withdrawals, recalls, lifts and extensions,
  against a separate model of NOTES.md. Forecasts, intervals, wrong periods, statuses and refusals
  all agreed, and so did `?status=` in pages.
- Each role and a stranger on the staff's and owners' routes, another list's cursor, odd numbers,
  dates and names, and the largest amounts and texts.
- Repeats with an idempotency key, 200 races of two extensions with two failures, five kills while
  writing, a second server on the same data, linked data, and a journal cut short, which is refused.
- 200,000 and 400,000 calibrations of 50 points, all of one model and standard. At 400,000, a
  `/shifts` of all ten years took 24 s. With all of them recalled, a post took 0.9 s. Both answered.

### Bug: recalled readings still decide what `/shifts` says of a good standard
**Input.** Take five tools, and post all five for one date before any for the next.
1. 2024-01-01 at 60/60 against A, which is faulty.
2. 2025-01-01 at 0/0 against B.
3. Recall A, from 2024-01-01 through 2024-01-01.
4. 2026-01-01 at 0/0 against B, and then `GET /shifts`.

**The right answer** is no shift. B read 0 for every tool both times, and rule 12 of NOTES.md begins
"Nothing rests on a recalled calibration".

**The program** reports B as shifted `up` on 2026-01-01, with 5 tools of 5. Change only the recalled
readings, and the report follows them: it's `down` with -60/-60, and gone with 0/0. It's also gone
if step 3 comes before step 2. A manager who trusts it would recall a good standard.

**A real shift can be hidden too.** Begin with 2022-01-01 and 2023-01-01 at 0/0 against B, and make
step 4 read 70/70. Nothing is reported. If the recalled readings are 0/0, or step 3 comes before
step 2, B is reported `up` with 5 of 5.

The rules under "Shifts" in NOTES.md allow these answers as they're worded, since the last span isn't
tainted. But no limit in README.md warns of them, so those rules need settling along with the code.

### For the owner to decide
Each of these follows README.md or NOTES.md, was seen, and could hurt a user. The worst is first.
1. **Withdrawing a real failure brings back the old interval and its extension.** Post 2025-01-01 at
   0/0 and 2026-01-01 at 10/0, extend by 60 days, and post 2026-07-01 at 300/0. The tool has 44 days
   and is `overdue`. Withdraw that as a real visit, and it's `in_service` until 2027-08-31, with 607
   days. The customer no longer sees the failure. Should one at a real visit keep counting?
2. **A lift leaves a failed tool with the interval that the recall gave it.** Post 2025-01-01 at
   0/0, and 2026-06-01 at 900/0 under a mistaken recall. After the lift it's `in_service` with 365
   days, where it would have had 50. Nothing marks it out for another look.
3. **An extension ignores the forecast.** 2026-12-01 at 0/0 and 2027-01-01 at 88/88 give one day,
   as the tool is about to fail. It can be extended to 61, with no warning.
4. **Earning one day lets a failed tool have sixty more** (the second open question in NOTES.md). A
   tool registered with 30 days fails on 2026-11-01 at 200/0, and passes 21 days later at 0/0. It
   gets 31 days, and can be extended to 91.
5. **An interval that only a tainted span earned stays, and can be extended.** Post 2025-01-01 at
   0/0 against A and 2026-01-01 at 10/0 against B, and recall the first. The tool keeps 547 days,
   and can be extended to 607.
6. **`no_visit` puts an unfit tool straight back in service.** Post 2026-06-01 at 0/0 and 2026-12-01
   at 300/300, and withdraw the second as `no_visit` to correct its date. The tool is `in_service`
   until it's posted again.
7. **A repair counts as drift unless the technician says `adjusted_between`,** even when the tool
   last left out of tolerance. One that left at 300 and came back a week later at 0 has a drift of
   -300, and gets 2 days.
8. **One lender decides a new tool's interval, and shows its rate to another customer.** A lender
   that moved by 21 overnight gives it 2 days. One with 10,000 mistyped for a reading gives it 3,
   which stays after the mistake is withdrawn. One that drifted 37 in a year shows as exactly 37.
9. **Shift reports can be false or missing.** Six tools of six models, each moving at a different
   point, get their standard reported. Five that all jump by 200 at their second calibration don't.

## 2027-01-09, a second look, at 1fabdb4

One new bug, in intervals. The bug above is still there, and reaches further than it says. The model
and the notation are as above.

### What was tried, on the built server
- Data saved by five earlier releases, each both stopped and killed. It read the same after the
  upgrade and took new writes. Going back was refused, and lost nothing.
- `/shifts` against a separate model of NOTES.md, on 60 random laboratories with withdrawals, recalls
  and `?from=` to `?through=`. All 106 reports agreed, and none was missed.
- Accounts: odd names and passwords, other spellings of an id, and restarts with the first manager
  disabled or with a customer's name as `MANAGER_NAME`. Idempotency keys across callers, tools and a
  kill. Repeated and misspelled fields, a cursor across withdrawals and a restart, another time zone,
  and README.md's examples.
- Files that can't grow, and a full memory. Writes got 507, and just the accepted ones were kept.
- 100,000 tools of one customer, where `?status=recalled` took 0.3 s, or 6 s with 300 recalls of their
  standard. Posting while 20 of the longest histories were being read took at most 1 s.

### Bug: a failed tool earns a longer interval while it's `do_not_use`
**Input.** Post these for one tool.
1. 2024-01-01 at 80/80.
2. 2025-01-01 at 92/92. It fails, can't be adjusted, and is `do_not_use`, with 365 days.
3. 2027-01-01 at 88/0, when it's taken off the shelf, just passes and is adjusted.

**The right answer** is at most 365 days, and `not_extendable`. Rule 3 of NOTES.md lengthens a failed
tool's interval only once "it has earned a longer one by holding in use", and README.md says the same
of extensions. This tool was barred from use on every day since its failure.

**The program** gives it 1,095 days, the model's maximum, and it's `in_service` until 2029-12-31. An
extension of 60 days is then granted, to 1,155. With step 3 dated 2025-01-02, it gets 365 days and
`not_extendable`. So the time out of use is all that earned the rest.

The rules under "Intervals" and "Extensions" in NOTES.md allow this as they're worded, since they
count any untainted span of known drift. They need settling along with the code.

### More on the bug above: it reaches tools that never met the faulty standard
Post 2023-01-01 at 0/0 against B, and 2024-01-01 at 60/0 against A, for one tool. Post five new tools
on 2024-02-01 at 0/0 against B. Recall A for 2024-01-01, and post the five on 2025-02-01 at 0/0
against B. There should be no shift, but B is reported `down`, with 5 tools of 5. It's the same if
the 60/0 is withdrawn as `no_visit` in place of the recall. If it's never posted, nothing is reported.

### For the owner to decide
Each of these follows README.md or NOTES.md, was seen, and could hurt a user. The worst is first.
1. **A recall leaves an issued wrong period too short.** Post 2024-01-01 at 0/0 against B, 2025-01-01
   at 0/0 against A and 2026-01-01 at 150/0 against B, and then recall A for 2025-01-01. The last
   certificate isn't `recalled`, and still says that the tool was possibly wrong only from 2025-01-01,
   on the recalled pass's word. Posted after the recall, it says 2024-01-01. Rule 13 requires this,
   but the customer won't recheck a year's work, and README.md's limits don't warn of it.
2. **A recheck the next day undoes a cut for sudden wear.** Post 0/0 on each 1 January from 2019 to
   2026, and 2026-02-01 at 80/0, which gives 46 days. Post 2026-02-02 at 0/0, and it has 365.
3. **A failed tool that has to be repaired is treated better than one that's adjusted at once.** After
   those same eight years, post 2027-01-01 at 300/300, the next day at 0/0 with `adjusted_between`,
   and the day after at 0/0. Its interval goes from 117 days to 173, and can be extended to 233, since
   its failure's certificate kept the old 549. With 300/0 it stays at 117, and can't be extended.
4. **A repair on the day of the failure can erase it.** After 2026-01-01 at 0/0 and 2027-01-01 at
   300/300, that day's 0/0 gets `out_of_order`. Withdraw the failure to make room, and the 0/0 has a
   drift of 0, no wrong period and 547 days. Only posting the two as one, 300/0, gives the right 102.
5. **A mistyped year hides wear.** 2026-12-01 at 0/0 and 2027-01-01 at 80/0 give 27 days. With the
   first typed as 2016, or even 0226, they give 1,095, with no warning.

## Since those two reviews

The ticket "Five faults with repaired tools and recalled readings" mended both bugs, point 7 of the
first review, and points 1 and 3 of the second. The owner settled the other points as the program
behaves.
