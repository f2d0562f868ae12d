# Gauge Drift Histories

An HTTP service for one calibration laboratory. Technicians post each tool's errors as it arrived
and as it left. The service separates wear from adjustment, recommends when the tool should come
back, says when a failed tool was likely wrong, and reports a standard against which many tools have
shifted together. If that standard proves faulty, a manager recalls it. NOTES.md has the exact
rules.

## Running it

    stet build
    MANAGER_NAME=boss MANAGER_PASSWORD='a long password' tmp/main

The first start adds that manager. It listens on `HOST`:`PORT` (127.0.0.1:8080), and keeps its data
in `DATA` (data/). To serve it under a domain name, list that in `HOSTS`.

In another shell, with curl and jq:

```sh
url=127.0.0.1:8080
token=$(curl -s $url/login --json '{"name":"boss","password":"a long password"}' | jq -r .token)
api() { curl -s -H "Authorization: Bearer $token" "$url$1" ${2:+--json "$2"}; }

customer=$(api /accounts '{"name":"acme","password":"another password","role":"customer"}' | jq .id)
standard=$(api /standards '{"name":"Gauge blocks, set 1"}' | jq .id)
model=$(api /models '{"name":"Micrometer M25","unit":"nm","interval_days":365,
  "max_interval_days":1095,"points":[{"name":"25 mm","tolerance":2000}]}' | jq .id)
tool=$(api /tools '{"customer":'$customer',"model":'$model',"serial":"A-17"}' | jq -r .id)

api /tools/$tool/calibrations '{"date":"2025-01-01","standard":'$standard',
  "readings":[{"point":"25 mm","as_found":900,"as_left":100,"uncertainty":200}]}' | jq
api /tools/$tool/calibrations '{"date":"2026-01-01","standard":'$standard',
  "readings":[{"point":"25 mm","as_found":2500,"as_left":0,"uncertainty":200}]}' | jq
api /tools/$tool/drift | jq
```

The second certificate shows a drift of 2,400 nm and an adjustment of -2,500. The tool was likely
wrong from 2025-09-16, and its interval falls from 365 days to 234.

## Routes

Staff are technicians and managers. An owner is the customer whose tool it is.

| Route | Who | What it takes or gives |
|-|-|-|
| `POST /login` | anyone | `name`, `password`. Gives a bearer `token` |
| `POST /logout` | signed in | |
| `POST /password` | signed in | `old_password`, `new_password`. Gives a new `token` |
| `POST /accounts` | manager | `name`, `password`, `role` (`customer`, `technician` or `manager`) |
| `PUT /accounts/:id/disabled` | manager | `disabled`, for any account but their own |
| `PUT /accounts/:id/password` | manager | `password`, for a customer's account. Ends its sessions, and doesn't enable it |
| `POST /standards` | staff | `name` |
| `POST /models` | staff | `name`, `unit`, `points`, `interval_days`, `max_interval_days` |
| `GET /accounts`, `/standards`, `/models` | staff | Lists |
| `POST /tools` | staff | `customer`, `model`, `serial`, and optionally its own `interval_days` |
| `GET /tools`, `/tools/:id` | owner, staff | Interval, due date, `status` and `extension`. The list takes any one `?status=`, and staff may add `?customer=` |
| `POST /tools/:id/extension` | manager | `days` (1 to 60), `reason`. Gives the tool |
| `POST /tools/:id/calibrations` | staff | `date`, `standard`, `readings`, and optionally `adjusted_between` |
| `GET /tools/:id/calibrations` | owner, staff | Certificates, latest first, with `recommendation`, `wrong_period` and `revised_wrong_period` |
| `GET /tools/:id/drift` | owner, staff | Each point's history, with running totals of drift and adjustment |
| `POST /tools/:id/withdrawals` | staff | The latest `calibration`'s id, a `reason`, and `no_visit` if the tool wasn't here on that date |
| `GET /tools/:id/withdrawals` | staff | What was withdrawn, by whom and why, with `no_visit` |
| `GET /shifts` | staff | Suspect standards, among calibrations dated `?from=` to `?through=` |
| `GET /standards/:id/calibrations` | staff | What was measured against it, `?from=` to `?through=` |
| `POST /recalls` | manager | `standard`, `from`, `through`, `reason` |
| `GET /recalls` | staff | Recalls, newest first, with `by`, `at` and `lifted` |
| `POST /recalls/:id/lift` | manager | `reason`. Undoes a mistaken recall, once |
| `GET /healthz` | anyone | |

Errors, tolerances and uncertainties are whole numbers of the model's unit, so choose a small one.
Lists other than `/shifts` come as `items` and `next`, and take `?limit=` and `?cursor=`. A refusal
has an `error` code and a `message`. A write can be safely retried with an `idempotency-key` header.

## Recalls

A recall says that a standard was faulty `from` one date `through` another. Both are included, and
may be in the future. Until it's lifted, each calibration against that standard on those dates is
*recalled*, even one that's posted later. Any other is *sound*, and a span with a recalled
calibration at either end is *tainted*. Going on from the example above:

```sh
recall=$(api /recalls '{"standard":'$standard',"from":"2026-01-01","through":"2026-03-31",
  "reason":"Block 25 was dropped"}' | jq -r .id)
api '/tools?status=recalled' | jq
api /recalls/$recall/lift '{"reason":"It was another set"}' | jq
```

The list shows the tool as `recalled`, with no due date and its earlier interval of 365 days. After
the lift it has its 234 days and its due date again.

- **What was issued** stays, and is marked `recalled`: certificates, visits in drift histories and a
  standard's list of calibrations. Drift is still shown as measured.
- **A failure's certificate** has a `revised_wrong_period` whenever the recalls in force now would
  give it another `wrong_period`, as when the pass before it is recalled. That's the one to recheck
  work by. Otherwise it's null.
- **A tool** is `recalled` if its latest calibration is, or a withdrawn visit after that is, unless
  it's `do_not_use`. Its interval is that of its latest sound calibration, or else its first.
  Customers see which of their tools and calibrations are recalled, but never the recall or why.
- **Later calibrations** pass over tainted spans, own or borrowed, and use older ones. A tainted
  span earns no growth, and a recalled failure doesn't hold an interval back. A failure that ends a
  tainted span has the basis `recalled`, and is dated from the latest sound calibration.
- **Shift reports** leave out tainted spans, so the fault and its opposite echo both go. If a
  forecast used a calibration that's now recalled or withdrawn, even a lender's, they go by the one
  that the untainted spans up to its date give, if any. A standard's list keeps each `departure` as
  issued.
- **A lift** undoes all of that, except that certificates issued meanwhile stay as they are. Their
  wrong periods are revised in the same way.

**The limits:**
- A sound certificate from before the recall keeps its interval, even if it used tainted spans.
- A recall discounts real failures along with false ones. A tool that really wore out of tolerance,
  and was found so against the recalled standard, gets back the interval from before that.
- A lift doesn't take back an interval that was given during the recall. So if that tool is
  calibrated again before a mistaken recall is lifted, it can keep an interval that it didn't earn.

## Extensions

When a customer can't spare a tool, a manager can put its due date off by 1 to 60 days, even if it's
already overdue. Its `interval_days` and `due` grow by that much, even past the model's maximum or
what the forecast allows, and its `status` goes by the new date. Its owner sees the `extension`,
with `days`, `reason`, `by` and `at`. No certificate changes, and the next calibration is assessed
as if there had been none.

An extension belongs to the tool's latest calibration, and a second gets `already_extended`. It's in
force only while that calibration is the latest and the tool has a due date. Otherwise `extension`
is null.

A tool with no due date gets `not_extendable`. **So does one that arrived out of tolerance,** if the
extension would take it past the interval from that failure before it has earned more by holding in
use. An extension also lapses if a recall or a lift leaves it unearned. NOTES.md has the exact rule.

## Tools that left out of tolerance

The laboratory can't know what happens to a tool that it has barred from use. So the next
calibration is marked `adjusted_between`, whatever is posted. A repair isn't taken for drift, and
time on the shelf earns neither a longer interval nor an extension.

A failure that leaves its tool out of tolerance keeps the old interval on its certificate. If the
first sound calibration that leaves the tool in tolerance gives a shorter one, that counts as the
interval from the failure. Neither a recheck nor an extension gets past it until the tool has held
in use.

**The limits:** real drift while a tool is barred is lost. And such spans that an earlier release
saved stay as they are, so they still feed forecasts, and can still earn an extension.

## Quick rechecks

A few days without wear say little about a year. So the own spans that a forecast would use are set
aside if both of these hold:
- Together they come to less than a quarter of the interval that the tool arrived with.
- None has a drift, at any point, that's larger in size than its two readings' uncertainties added.

The spans that it would borrow get the same test, separately. The forecast is made as if spans set
aside weren't there, so `own_spans` or `borrowed_tools` is 0, and with neither the interval stays as
it was. Their drift still shows on certificates and in histories, and later forecasts test them
afresh.

**The limit:** spans that miss either test are all used, however little they say. With a tolerance
of 100 and uncertainties of 10, a tool that moves by 20 overnight keeps its 365 days, and one that
moves by 21 gets 2. A new tool that has only that span to borrow gets 2 as well. Spans without
wear that add up to a quarter, such as fifty lenders' two-day rechecks, can shorten an interval too.
And eight quick rechecks in a row push a tool's longer spans out of its forecast.

## Limits of shift reports

- **False reports with many models.** Nothing says which part of a standard a test point uses, so
  different models' departures are added together. A standard that serves many models, each with
  many points and few tools, can be reported through chance alone.
- **No comparison without an earlier forecast.** A tool only counts if its last calibration had one.
  So a faulty standard goes unnoticed while a model's first tools are having their second
  calibrations, or after a quick recheck that left a tool with no forecast.
- **Forecasts from earlier releases** don't say which spans they used. Each is made again if a
  calibration that it could have used is recalled or withdrawn, going by dates and the server's
  clock.

## What's proved

These hold for every input, trusting the store, sign-in and JSON libraries. None says that a request
can't panic. A *failure* is a calibration that arrived out of tolerance. The rules on intervals and
extensions don't count one that's withdrawn or recalled, even if the tool really failed.

**Of what's saved,** whichever route saves it. Each is also checked on every write.
- **Order.** A tool's calibrations are numbered without gaps and are in order of date, so the one
  that's taken as its latest really is.
- **Drift.** It's the change from how the tool last left to how it arrived. Every calibration after
  the first has it, unless it's marked `adjusted_between`. One with a withdrawn visit inside its
  span is always marked, and so is one that follows a calibration that left the tool out of
  tolerance. A withdrawal with `no_visit` isn't such a visit.
- **Intervals.** A failure never gives a longer interval than the tool had before it. A later
  calibration can only lengthen the interval as far as the one from the latest failure, or to one
  and a half times the untainted span of known drift that has just ended. If that failure needed a
  repair, the one from it is no longer than the one with which the tool went back into use.
- **Records.** Only staff record anything, and a calibration or a withdrawal names whoever made it.
  Each reading has its model's tolerance. No route edits a calibration, or removes one without
  keeping it as a withdrawal.
- **Recalls.** Only a manager makes or lifts one, under their own name. None is removed, or changed
  except by being lifted once.
- **Extensions.** Only a manager grants one, under their own name, and for the tool's latest
  calibration. None is removed or changed.
- **Serial numbers.** A new tool's serial number matches no other of its customer and model. That
  the match ignores just the case of A to Z and outer spaces is only tested.

**Of how a calibration is assessed**
- **Passing.** A reading passes exactly when its error plus its uncertainty fits within tolerance.
- **Unknown drift.** It's marked `adjusted_between` only if it was posted so, the tool last left out
  of tolerance, or its span has a withdrawn visit inside it. So a withdrawal with `no_visit` never
  costs it its drift.
- **Forecasts.** A forecast starts from the tool's latest 8 untainted spans of known drift. It
  borrows only if it uses fewer than 3 of those. It then takes one span each from up to 50 other
  tools of the model, none tainted or dated later. Either group is set aside exactly when the rule
  on quick rechecks says so, and if both are, the interval doesn't fall.
- **Rates.** If a forecast uses the tool's own spans, its range allows for the latest one's wear. If
  its spans are all the tool's own, or all borrowed, its likely rate is their drift over their time.
- **Recommendations.** If a tool left in tolerance, has a forecast and gets more than one day, it
  still passes at the end of its certificate's interval at both ends of the forecast's range. An
  extension can go past that day. An interval grows no faster than NOTES.md allows, and is only cut
  short where one more day would be too many.
- **Wrong periods.** A visit has one exactly when the tool arrived out of tolerance. Its basis and
  dates are those in NOTES.md, and under steady drift the first of the failed points to cross its
  limit sets `likely_from`.
- **Departures.** A tool departs exactly when its drift is outside its last forecast by more than
  the uncertainty. So one that wore as forecast, and was measured to within that, never does.
- **Extensions** make no difference to how any tool's calibration is assessed, and granting one
  edits no calibration.

**Of what a customer reads**
- **Certificates.** Each one that's listed shows a saved calibration of that tool: its readings,
  drift, adjustment, forecast, interval, due date and wrong period. Its two overall verdicts pass
  exactly when every point does. It's `recalled` exactly when an unlifted recall covers it. Its
  `revised_wrong_period` is the wrong period under the recalls in force, unless that was issued. So
  a failed tool's period, revised if need be, always goes back to the latest earlier calibration
  that's sound now. Making or lifting a recall changes nothing on it but those two fields.
- **Due dates.** A tool's status and due date follow from its latest calibration, and its interval
  from its latest sound one. An extension that's in force adds its days.
- **Fitness.** A tool is `do_not_use` exactly when it left out of tolerance at its latest
  calibration, or at a withdrawn visit after that. It stays so until a calibration of that date or
  later leaves it in tolerance, or the one that left it unfit is withdrawn as `no_visit`. Any other
  tool is `recalled` exactly when its latest calibration, or a withdrawn visit after that, is
  recalled. With either status it has no due date.
- **Extensions.** One is granted, and is shown, exactly when NOTES.md says. A tool that failed at
  its latest calibration is never due later than that certificate says. After that, it isn't
  extended past the interval from that failure until it has held for an untainted span of more than
  two thirds of it. Once it has earned even a day more, it can get the whole 60.
- **Drift histories.** Each point has all of the tool's calibrations that aren't withdrawn, in
  order, with the right running totals and `recalled`. Where no span's drift is unknown, the two
  totals make up the tool's whole change.
- **Privacy.** Every tool that's listed is the caller's own. What `/tools/:id` and
  `/tools/:id/drift` say, even in a refusal, depends only on the date, the models, the caller's own
  records and which of those are recalled.
- **Borrowing.** Other tools reach those records only as a calibration is posted. They can affect
  its forecast, recommendation and departure, and so the tool's interval and due date. A forecast
  that uses 3 or more of the tool's own spans borrows nothing, though the interval may still grow
  from one that did. Lenders' rates aren't hidden: with just one, a new tool's forecast shows its
  rate, even if it's another customer's.

**Where the proofs stop**
- They end at the functions that a handler calls. That it passes them the real caller and what was
  posted, and sends what they return, is only tested. So is that a tool goes to the customer who was
  named, and which code and message a refused extension gets.
- They take what's posted as true. If a tool that left in tolerance is adjusted elsewhere, that
  counts as drift unless the calibration says `adjusted_between`.
- A calibration is assessed by what's recalled when it's posted, and is never assessed again. So a
  due date can still come from readings that were recalled later, or overlook a failure whose recall
  has since been lifted. The `departure` in a standard's list goes by the issued forecast too.
- That a calibration withdrawn as `no_visit` changes nothing else on a later certificate is only
  tested, against a twin tool without the mistake.
- That a list is complete and in order is only tested. So are `?status=`, and that its pages and
  cursors say nothing of other customers or of a recall. Timing isn't checked at all.
- That the borrowed spans are the latest ones, and that none is passed over, is only tested against
  a plain search. The width of a forecast's range, how own and borrowed spans are blended, and
  whether the advice is any good are only tested too, on examples and simulated tools.
- Finding shifts, and the points at which their tools departed, is only tested, against a plain
  search. That they leave out tainted spans is only tested, against a plain model. So is that they
  go by no forecast that used a recalled or withdrawn calibration, and which one takes its place.
  Nothing limits how often chance alone makes a shift.
- The staff's lists, and that customers can't read them, are only tested. So are a withdrawn
  certificate's `revised_wrong_period`, simultaneous requests, and keeping calibrations through
  crashes and disk faults.
- Accounts are only tested, including who may disable one or set its password, and that one manager
  is always left. A record names the account that was signed in, and the manager who added that
  account knows its password until it's changed.
- The proofs about a whole history start from an empty store. Rows that an earlier release saved
  aren't checked again.
