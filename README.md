# Gauge Drift Histories

An HTTP service for one calibration laboratory. Technicians post each tool's errors as it arrived
and as it left. The service separates wear from adjustment, recommends when the tool should come
back, says when a failed tool was likely wrong, and reports a standard against which many tools have
shifted together. NOTES.md has the exact rules.

## Running it

    stet build
    MANAGER_NAME=boss MANAGER_PASSWORD='a long password' tmp/main

The first start adds that manager. It listens on `HOST`:`PORT` (127.0.0.1:8080), and keeps its data
in `DATA` (data/). To serve it under a domain name, list that in `HOSTS`.

In another shell, with curl and jq:

```sh
url=127.0.0.1:8080
token=$(curl -s $url/login --json '{"name":"boss","password":"a long password"}' | jq -r .token)
api() { curl -s -H "Authorization: Bearer $token" "$url$1" ${2:+--json "$2"}; }

customer=$(api /accounts '{"name":"acme","password":"another password","role":"customer"}' | jq .id)
standard=$(api /standards '{"name":"Gauge blocks, set 1"}' | jq .id)
model=$(api /models '{"name":"Micrometer M25","unit":"nm","interval_days":365,
  "max_interval_days":1095,"points":[{"name":"25 mm","tolerance":2000}]}' | jq .id)
tool=$(api /tools '{"customer":'$customer',"model":'$model',"serial":"A-17"}' | jq -r .id)

api /tools/$tool/calibrations '{"date":"2025-01-01","standard":'$standard',
  "readings":[{"point":"25 mm","as_found":900,"as_left":100,"uncertainty":200}]}' | jq
api /tools/$tool/calibrations '{"date":"2026-01-01","standard":'$standard',
  "readings":[{"point":"25 mm","as_found":2500,"as_left":0,"uncertainty":200}]}' | jq
api /tools/$tool/drift | jq
```

The second certificate shows a drift of 2,400 nm and an adjustment of -2,500. The tool was likely
wrong from 2025-09-16, and its interval falls from 365 days to 234.

## Routes

Staff are technicians and managers. An owner is the customer whose tool it is.

| Route | Who | What it takes or gives |
|-|-|-|
| `POST /login` | anyone | `name`, `password`. Gives a bearer `token` |
| `POST /logout` | signed in | |
| `POST /password` | signed in | `old_password`, `new_password`. Gives a new `token` |
| `POST /accounts` | manager | `name`, `password`, `role` (`customer`, `technician` or `manager`) |
| `PUT /accounts/:id/disabled` | manager | `disabled` |
| `POST /standards` | staff | `name` |
| `POST /models` | staff | `name`, `unit`, `points`, `interval_days`, `max_interval_days` |
| `GET /accounts`, `/standards`, `/models` | staff | Lists |
| `POST /tools` | staff | `customer`, `model`, `serial`, and optionally its own `interval_days` |
| `GET /tools`, `/tools/:id` | owner, staff | Interval, due date and `status`. Staff may add `?customer=` |
| `POST /tools/:id/calibrations` | staff | `date`, `standard`, `readings`, and optionally `adjusted_between` |
| `GET /tools/:id/calibrations` | owner, staff | Certificates, latest first, with `recommendation` and `wrong_period` |
| `GET /tools/:id/drift` | owner, staff | Each point's history, with running totals of drift and adjustment |
| `POST /tools/:id/withdrawals` | staff | The latest `calibration`'s id, and a `reason` |
| `GET /tools/:id/withdrawals` | staff | What was withdrawn, by whom and why |
| `GET /shifts` | staff | Suspect standards, among calibrations dated `?from=` to `?through=` |
| `GET /standards/:id/calibrations` | staff | What was measured against it, `?from=` to `?through=` |
| `GET /healthz` | anyone | |

Errors, tolerances and uncertainties are whole numbers of the model's unit, so choose a small one.
Lists other than `/shifts` come as `items` and `next`, and take `?limit=` and `?cursor=`. A refusal
has an `error` code and a `message`. A write can be safely retried with an `idempotency-key` header.

## What's proved

These hold for every input, trusting the store and sign-in libraries.

- **Passing.** A reading passes exactly when its error plus its uncertainty fits within tolerance.
- **Drift.** Every drift that's saved is the change from how the tool last left to how it arrived,
  and none is saved across an adjustment marked as unrecorded. Marking one after a withdrawal, and
  adding up a history's totals, are only tested.
- **Intervals.** No route can save a calibration that arrived out of tolerance and leave its tool
  with a longer interval. For this rule and the last, finding a tool's latest calibration is only
  tested.
- **Recommendations.** If a tool left in tolerance, has a forecast and gets more than one day, it
  still passes at the end of its interval at both ends of the forecast's range. That range always
  allows for the tool's latest wear, whatever it borrows. Gathering the spans to forecast from is
  only tested, and so is whether the forecasts are good ones, on simulated tools.
- **Fitness.** A calibration that left out of tolerance has no due date, and its status is
  `do_not_use`.
- **Wrong periods.** A visit has one exactly when the tool arrived out of tolerance, and it begins
  between that visit and the one before. Its exact first day is proved for one test point, and
  choosing the earliest point is only tested.
- **Records.** No route edits a calibration, or removes one without keeping it as a withdrawal.
- **Privacy.** Looking a tool up succeeds only for its owner and for staff. That no route shows
  anything else to another customer is only tested, on every route.

That only staff record anything is checked on every write. Finding shifts is only tested, against a
plain search. So are accounts, simultaneous posts, and keeping calibrations through crashes and disk
faults.
