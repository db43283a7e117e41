# Deliberately unreliable endpoints

An HTTP service where leads define practice endpoints with scripted faults. A developer runs a
client against a private session with a simulated clock, and gets a grade that reports duplicate
creations, impatient retries, abandoned work and missed pages.

## Run it

    stet build
    ADMIN_NAME=admin ADMIN_PASSWORD='a long password' tmp/main

It listens on 127.0.0.1:8080 (`HOST`, `PORT`) and keeps its data in data/ (`DATA`). In another
shell, define an endpoint whose first save is reported as a failure, and retry without a key:

```sh
field() { python3 -c "import json, sys; print(json.load(sys.stdin)['$1'])"; }
TOKEN=$(curl -s 127.0.0.1:8080/login --json '{"name":"admin","password":"a long password"}' | field token)
post() { curl -s -w '\n' -H "Authorization: Bearer $TOKEN" "127.0.0.1:8080$1" --json "$2"; }

post /endpoints '{"name":"orders"}'
post /endpoints/orders/faults '{"effect":{"kind":"save_then_fail"},"when":{"calls":[1]}}'

ID=$(post /sessions '{"endpoint":"orders","seed":7}' | field id)
post /sessions/$ID/records '{"reference":"A-1"}'   # 500, though it was saved
post /sessions/$ID/records '{"reference":"A-1"}'   # 201
post /sessions/$ID/finish '{}'
```
```json
{"grade":{"verdict":"failed","score":75,"calls":2,"faults_met":1},
 "findings":[{"kind":"duplicate_creation","calls":[1,2],
   "message":"Call 2 made another record for 'A-1', which call 1 had saved despite its failure."}]}
```

## Routes
Anyone can join, as a visitor who can do nothing yet. A lead then makes them a `developer` or a
`lead`. Each role can do what those below it can. Errors are `{"error": code, "message": text}`.

| Who | Route | Body or query |
|-|-|-|
| Anyone | `POST /join`, `POST /login` | `name`, `password`. The reply has a bearer `token` |
| Signed in | `POST /logout`, `PUT /password` | `old_password`, `new_password` for the second |
| Lead | `PUT /people/:name/role` | `role`: `visitor`, `developer` or `lead` |
| Lead | `POST /endpoints` | `name`, and optionally a `contract` |
| Lead | `PUT /endpoints/:name/contract` | A whole contract |
| Lead | `POST /endpoints/:name/faults` | `effect`, `when` |
| Lead | `GET /endpoints/:name/faults`, `DELETE /endpoints/:name/faults/:id` | `?version=` for the first |
| Lead | `GET /endpoints/:name/results` | Finished sessions' grades. `?cursor=&limit=` |
| Developer | `GET /endpoints`, `GET /endpoints/:name` | `?cursor=&limit=`, and `?version=` |
| Developer | `POST /sessions` | `endpoint`, and optionally `seed` and `version` |
| Developer | `GET /sessions` | Their own. `?cursor=&limit=` |
| Its developer | `POST /sessions/:id/records` | **Practice:** a JSON object, and optionally an `Idempotency-Key` header |
| Its developer | `GET /sessions/:id/records` | **Practice:** `?cursor=`. Returns `records` and `next`, which is null at the end |
| Its developer | `POST /sessions/:id/wait` | `ms`. Call this in place of sleeping: nothing else moves the clock |
| Its developer | `POST /sessions/:id/finish`, `DELETE /sessions/:id` | |
| Its developer, and leads once it's finished | `GET /sessions/:id`, `…/calls`, `…/report` | |

A practice call's reply has its number in `x-call`, and the session's time in `x-clock-ms`.

## Endpoints
Each edit makes a new version, and a session stays on the one that it began with. To repeat a run,
start a session with the same `seed` and `version`. Developers see the contract, but not the faults.

| Contract field | Default | Meaning |
|-|-|-|
| `description` | `""` | Words for the developer |
| `reference_field` | `"reference"` | The string in each record that says which piece of work it is |
| `page_size` | 10 | Records on a page, up to 100 |
| `existing_records` | 0 | Records that each session starts with, up to 1,000 |
| `tries` | 5 | Patient tries at a record or a page before a client may give up, up to 20 |
| `retry_wait_ms` | 0 | How long to wait before retrying a failure, up to an hour |

| Effect's `kind` | Other fields | What the client meets |
|-|-|-|
| `failure` | `operation`, `status` | A failure, and nothing is saved |
| `save_then_fail` | `status` | The very same failure, but the record is saved |
| `pause` | `operation`, `seconds` | 429 with `Retry-After` and `retry_at_ms`, for every call until then |
| `repeat_records` | `count` | A page that begins with that many earlier records |
| `short_page` | `size` | A page of at most that many records, even none, though more follow |

`operation` is `create` or `list`, and `status` is 500 (the default), 502, 503 or 504. `when` is
`{"calls":[1,3]}`, for the first and third calls of that operation, or `{"percent":30}`, which the
seed decides. If several faults strike one call, the one that was attached first wins.

## Grades
| Finding | Costs | The client | But it isn't blamed if |
|-|-|-|-|
| `duplicate_creation` | 25 | Saved a second record for one reference | The session began with the first |
| `impatient_retry` | 10 | Retried a record or a page before it was allowed to | The call was for other work |
| `abandoned_work` | 20 | Never saw a record that it sent confirmed, by a 201 or on a page | It made its `tries` |
| `missed_pages` | 20 | Stopped a listing before its end | It made its `tries` at that page or at one that it asked for afterward, a later listing got as far, or it had just found a record whose create had failed and that it hadn't yet seen confirmed |

The score is 100 less the costs, and at least 0. Any finding makes the verdict `failed`. Otherwise
it's `passed`, or with no score `untested` (it met no fault) or `out_of_calls`.

## What's proved, and what isn't
Proved, trusting the store and sign-in:
- A create whose request key is on one of the session's records adds no record, and a new record
  is saved with its key. The store also checks on every change that no two share a key. Reading the
  key from the request, and indexing records by it, are only tested.
- Choosing a call's fault and its answer uses no real clock, no fresh randomness and nothing else
  from outside, and a version of an endpoint never changes. That a whole run repeats exactly, across
  restarts and beside other sessions, is tested.
- The calls that a finding cites show what it accuses the client of, as src/evidence.stet defines
  it. Only a duplicate rests on anything that the client wasn't shown, and a record is only ever
  saved by a call that's answered with success, or with a failure that says it may have taken effect.
  Work is called abandoned only before the client has made its tries. Loading the history, and
  turning findings into call numbers and words, are only tested.
- Whatever the faults, a page never starts past its cursor's place, and says that it's the last
  only if it is. Reading and writing the cursors is tested.
- A session's rows can be read only for its developer, or for a lead once it's finished. Only its
  developer can change or delete it. For its calls, records and report, that's checked on every change.
- Saved calls and a finished session's grade never change, unless the session is deleted.

Only tested: that every mistake is found, the excuses for missed pages that rest on tries or on a
found record, the roles, the limits, and what survives a crash or a full disk. Generated scripts are
run against a careful client, which must never be blamed, and test/largest.py runs the largest
sessions through the built server.
