# Gauge Drift Histories

This is an HTTP service for one laboratory that calibrates its customers' measuring tools.
Technicians post each tool's errors as it arrived and as it left. The service separates wear from
adjustment, recommends when the tool should come back, and says when a failed tool was likely wrong.
It also warns when one of the laboratory's own references seems faulty.

## How it works

**Calibrations.** Each tool is of a *model*, which has *test points*. Each point has a *tolerance*,
which is the largest error that's allowed there. A *calibration* measures a tool against a
*standard*, which is one of the laboratory's references, and gives its owner a *certificate*. It has
a *reading* for each point: the error as found, the error as left, and their uncertainty. A reading
passes only if its error plus its uncertainty fits within tolerance. A calibration is a *failure* if
the tool arrived out of tolerance. If the tool left out of tolerance, it's *barred* from use.

**Drift.** A *span* is the time from one of a tool's calibrations to the next. Its *drift*, or wear,
is the change from how the tool left to how it next arrived, so an adjustment is never part of it.
If the tool may have been adjusted elsewhere, post the calibration as `adjusted_between`, and that
span's drift is unknown. A failure's certificate has a *wrong period*, which says since when the
tool was possibly wrong, and since when it likely was.

**Intervals.** Each calibration makes a *forecast*, which is a range for the tool's rate of wear,
from its latest 8 spans. A tool with fewer than 3 *borrows* spans from other tools of its model. Its
*interval* is the number of days that it should keep passing for, which sets its due date. A failure
sets a *cap*, which the interval can't pass until the tool has *held*, or stayed within tolerance in
use, for long enough. A manager can grant an *extension*, which puts off the due date and changes no
certificate.

**Mistakes.** Staff, who are technicians and managers, can *withdraw* a tool's latest calibration.
It still counts as a *withdrawn visit*, unless `no_visit` says that the tool wasn't here that day.

**Faulty standards.** A tool *departs* if it drifts outside its last forecast. When many tools
depart the same way against one standard, that's reported as a *shift*. A manager can then *recall*
the standard for a range of dates. Until the recall is *lifted*, every calibration against it on
those dates is *recalled*, and any other is *sound*. A span with a recalled end is *tainted*, and
later forecasts and shift reports pass over it. If the recalls in force would give a failure another
wrong period, its certificate shows that as `revised_wrong_period`, which is the one to recheck work
by.

NOTES.md has the exact rules.

## Running it

    stet build
    MANAGER_NAME=boss MANAGER_PASSWORD='a long password' tmp/main

The first start adds that manager. The service listens on `HOST`:`PORT` (127.0.0.1:8080), and keeps
its data in `DATA` (data/). To serve it under a domain name, list that in `HOSTS`.

In another shell, this registers a tool and posts two calibrations. It needs curl and jq.

```sh
url=127.0.0.1:8080
token=$(curl -s $url/login --json '{"name":"boss","password":"a long password"}' | jq -r .token)
api() { curl -s -H "Authorization: Bearer $token" "$url$1" ${2:+--json "$2"}; }

customer=$(api /accounts '{"name":"acme","password":"another password","role":"customer"}' | jq .id)
standard=$(api /standards '{"name":"Gauge blocks, set 1"}' | jq .id)
model=$(api /models '{"name":"Micrometer M25","unit":"nm","interval_days":365,
  "max_interval_days":1095,"points":[{"name":"25 mm","tolerance":2000}]}' | jq .id)
tool=$(api /tools '{"customer":'$customer',"model":'$model',"serial":"A-17"}' | jq -r .id)

api /tools/$tool/calibrations '{"date":"2025-01-01","standard":'$standard',
  "readings":[{"point":"25 mm","as_found":900,"as_left":100,"uncertainty":200}]}' | jq
api /tools/$tool/calibrations '{"date":"2026-01-01","standard":'$standard',
  "readings":[{"point":"25 mm","as_found":2500,"as_left":0,"uncertainty":200}]}' | jq
api /tools/$tool/drift | jq
```

The second certificate shows a drift of 2,400 nm and an adjustment of -2,500. The tool was likely
wrong from 2025-09-16, and its interval falls from 365 days to 234.

## Routes

An owner is the customer whose tool it is.

| Route | Who | What it takes or gives |
|-|-|-|
| `POST /login` | anyone | `name`, `password`. Gives a bearer `token` |
| `POST /logout` | signed in | |
| `POST /password` | signed in | `old_password`, `new_password`. Gives a new `token` |
| `POST /accounts` | manager | `name`, `password`, `role` (`customer`, `technician` or `manager`) |
| `PUT /accounts/:id/disabled` | manager | `disabled`, for any account but their own |
| `PUT /accounts/:id/password` | manager | `password`, for a customer's account. Ends its sessions, and doesn't enable it |
| `POST /standards` | staff | `name` |
| `POST /models` | staff | `name`, `unit`, `points`, `interval_days`, `max_interval_days` |
| `GET /accounts`, `/standards`, `/models` | staff | Lists |
| `POST /tools` | staff | `customer`, `model`, `serial`, and optionally its own `interval_days` |
| `GET /tools`, `/tools/:id` | owner, staff | Interval, due date, `status` and `extension`. The list takes any one `?status=`, and staff may add `?customer=` |
| `POST /tools/:id/extension` | manager | `days` (1 to 60), `reason`. Gives the tool |
| `POST /tools/:id/calibrations` | staff | `date`, `standard`, `readings`, and optionally `adjusted_between` |
| `GET /tools/:id/calibrations` | owner, staff | Certificates, latest first, with `recommendation`, `wrong_period` and `revised_wrong_period` |
| `GET /tools/:id/drift` | owner, staff | Each point's history, with running totals of drift and adjustment |
| `POST /tools/:id/withdrawals` | staff | The latest `calibration`'s id, a `reason`, and `no_visit` if the tool wasn't here on that date |
| `GET /tools/:id/withdrawals` | staff | What was withdrawn, by whom and why, with `no_visit` |
| `GET /shifts` | staff | Suspect standards, among calibrations dated `?from=` to `?through=` |
| `GET /standards/:id/calibrations` | staff | What was measured against it, `?from=` to `?through=` |
| `POST /recalls` | manager | `standard`, `from`, `through`, `reason` |
| `GET /recalls` | staff | Recalls, newest first, with `by`, `at` and `lifted` |
| `POST /recalls/:id/lift` | manager | `reason`. Undoes a mistaken recall, once |
| `GET /healthz` | anyone | |

A tool's `status` is `uncalibrated`, `in_service`, `overdue`, `recalled` or `do_not_use`. Errors,
tolerances and uncertainties are whole numbers of the model's unit, so choose a small one. Lists
other than `/shifts` come as `items` and `next`, and take `?limit=` (1 to 200) and `?cursor=`. A
refusal has an `error` code and a `message`. To retry a write safely, send an `idempotency-key`.

## Limits

**What's posted is taken as true.**
- Damage counts as wear, and other tools of the model borrow it, unless it's posted as
  `adjusted_between`. So does an adjustment that was made elsewhere.
- A mistyped year on a first calibration, such as 2016 for 2026, is accepted, and hides wear.
- Withdrawing a real failure brings back the earlier interval and its extension. So a failure and a
  repair on one day must be posted as one calibration.
- The laboratory can't know what happens to a barred tool, so any real drift in that time is lost.

**Short spans can mislead.**
- A recheck the next day can undo a cut for sudden wear, if the tool passed.
- Short spans count as soon as one shows more wear than its uncertainty explains. With a tolerance
  of 100 and uncertainties of 10, a tool that moves by 20 overnight keeps its 365 days. One that
  moves by 21 gets 2 days, and so does a new tool that has only that span to borrow.
- Many short spans without wear can shorten an interval too, and eight in a row push a tool's longer
  spans out of its forecast.
- With just one tool to borrow from, a forecast shows that tool's rate, even to another customer.

**A calibration is never assessed again.**
- A sound certificate keeps its interval, even if that came from spans which are now tainted.
- A recall discounts real failures along with false ones, so a worn tool gets back its earlier
  interval. If it's calibrated again before the recall is lifted, it can keep an interval that it
  didn't earn.

**Shift reports can be false or missing.**
- A standard that serves many models, each with many points and few tools, can be reported by
  chance.
- A tool only counts if its last calibration had a forecast. So a faulty standard goes unnoticed
  while a model's first tools are having their second calibrations.

**Hundreds of unlifted recalls of one standard make some reads slow.** A page of 200 failures, on a
tool with 999 recalled calibrations, took 5 seconds with 300 more recalls in force, and 8 on another
machine.

**An earlier release refuses this one's data, so back it up before upgrading.** What an earlier
release saved isn't checked again. Its drift for a barred tool still feeds forecasts and can earn an
extension, its withdrawals may lack `no_visit` and so count as visits, and a tool that it registered
twice is two tools. Shift reports have to guess which spans its forecasts used, going by dates and
the server's clock.

## What's proved

These hold for every input, starting from an empty store and trusting the store, sign-in and JSON
libraries. None says that a request can't panic. The rules on intervals and extensions don't count a
failure that's withdrawn or recalled.

- **Passing.** A reading passes exactly when its error plus its uncertainty fits within its model's
  tolerance.
- **Drift.** It's the change from how the tool last left to how it arrived. After a tool's first
  calibration, it's unknown exactly when it's posted as `adjusted_between`, the tool last left out
  of tolerance, or the span has a withdrawn visit inside it.
- **Failures.** A failure never gives a longer interval than the tool had. A later calibration can
  only lengthen it as far as the cap, or to one and a half times the untainted span that has just
  ended. No extension passes the cap until the tool has held for more than two thirds of the cap.
- **Forecasts.** One uses no tainted span, borrows only if it has fewer than 3 of its own, and
  borrows nothing that's dated later. If it uses the tool's own spans, its range allows for the
  latest one's wear.
- **Recommendations.** If a tool left in tolerance, has a forecast and gets more than one day, it
  still passes at the end of its certificate's interval, at both ends of the forecast's range.
- **Wrong periods.** A calibration has one exactly when it's a failure. Revised if need be, it goes
  back to the latest earlier calibration that's sound now.
- **Departures.** A tool that wore as forecast, and was measured to within its uncertainty, never
  departs.
- **Records.** Only staff record anything, and only a manager makes or lifts a recall or grants an
  extension. Calibrations, withdrawals, recalls and extensions name who made them, and are never
  lost or rewritten, except to lift a recall. A tool's calibrations are in order of date, and a new
  tool's serial number matches no other of its customer and model.
- **What a customer reads.** Certificates and drift histories show the saved calibrations, with the
  right totals. A recall changes only `recalled` and `revised_wrong_period` on a certificate. A
  tool's status, due date and extension follow NOTES.md, so one that's barred, or whose latest
  calibration is recalled, is never shown as fit for use.
- **Privacy.** A customer's list has only their own tools. What `/tools/:id` and its drift history
  say depends only on the date, the models, their own records and which of those are recalled. Other
  tools can affect only a calibration's forecast, recommendation and departure, and so its tool's
  interval and due date.

## What's only tested

- Each handler passes the real caller and what was posted to the proved code, and sends its answer
  or refusal. A tool goes to the customer who was named.
- Lists are complete, in order and rightly filtered, their pages give nothing away, and customers
  can't read the staff's.
- The borrowed spans are the latest ones, and they're blended and given a range as NOTES.md says.
  Whether the advice is any good is only tried on examples and simulated tools.
- Shifts are found as NOTES.md says, by no forecast that used a recalled or withdrawn calibration.
- A calibration that's withdrawn as `no_visit` changes no later certificate of its tool, and a
  withdrawn certificate has the right `revised_wrong_period`.
- Accounts, and the matching of serial numbers, follow NOTES.md.
- Simultaneous requests, crashes and disk faults lose and repeat no calibration.

Nothing checks what a reply's timing gives away. To check the rest, run `stet prove --thorough` and
`stet test --thorough --scripts`.
