# Deliberately unreliable endpoints

This HTTP service lets you find out whether an API client retries and recovers safely, before it meets
a real outage. A lead defines a practice endpoint, which creates and lists records, and attaches
scripted faults to it. A developer runs their client against a private session, which has a simulated
clock. The service then grades the client, and cites the calls that prove any duplicate creations,
impatient retries, abandoned work or missed pages.

## Run it

    stet build
    ADMIN_NAME=admin ADMIN_PASSWORD='a long password' tmp/main

It listens on 127.0.0.1:8080 and keeps its data in data/, unless you set `HOST`, `PORT` or `DATA`. The
examples need Python 3 and curl 7.82 or later. In another shell, define an endpoint whose first save
is reported as a failure, and retry without a request key:

```sh
field() { python3 -c "import json, sys; print(json.load(sys.stdin)['$1'])"; }
TOKEN=$(curl -s 127.0.0.1:8080/login --json '{"name":"admin","password":"a long password"}' | field token)
post() { curl -s -w '\n' -H "Authorization: Bearer $TOKEN" "127.0.0.1:8080$1" --json "$2"; }

post /endpoints '{"name":"orders"}'
post /endpoints/orders/faults '{"effect":{"kind":"save_then_fail"},"when":{"calls":[1]}}'

ID=$(post /sessions '{"endpoint":"orders","seed":7}' | field id)
post /sessions/$ID/records '{"reference":"A-1"}'   # 500, though it was saved
post /sessions/$ID/records '{"reference":"A-1"}'   # 201
post /sessions/$ID/finish '{}'
```
```json
{"grade":{"verdict":"failed","score":75,"calls":2,"faults_met":1},
 "findings":[{"kind":"duplicate_creation","calls":[1,2],
   "message":"Call 2 made another record for 'A-1', which call 1 had saved despite its failure."}]}
```

The same client passes if it sends both tries under one key:

```sh
create() {
  curl -s -w '\n' -H "Authorization: Bearer $TOKEN" -H "Idempotency-Key: $1" \
    "127.0.0.1:8080/sessions/$ID/records" --json "$2"
}

ID=$(post /sessions '{"endpoint":"orders","seed":7}' | field id)
create key-1 '{"reference":"A-1"}'   # 500, though it was saved
create key-1 '{"reference":"A-1"}'   # 201, with that same record
post /sessions/$ID/finish '{}'
```
```json
{"grade":{"verdict":"passed","score":100,"calls":2,"faults_met":1},"findings":[]}
```

## What a client must do to pass
The reply that starts a session has the endpoint's [contract](#endpoints), which gives the `tries` and
`retry_wait_ms` below.

1. **Create each record only once.** A create that fails may have been saved. So retry it under the
   same `Idempotency-Key`, or first look for the record in the list.
2. **Wait before you retry.** After a 429, wait as long as its `Retry-After` says. After a 5xx, wait
   for `retry_wait_ms`. Call `POST /sessions/:id/wait` in place of sleeping.
3. **Don't give up early.** Go on until a 201 or a page confirms the record, or until you've made
   `tries` patient tries. A try is patient if it doesn't come too soon.
4. **Read a list to its end.** Follow `next` until it's null, even past an empty page, and give each
   page its `tries`.
5. **Do the [job](#jobs),** if the contract has one.

A session also has to meet at least one fault, or it has tested nothing.

## Grades
Finishing a session grades it. Each mistake is a finding, and [the fine print](#the-fine-print) settles
the close cases.

| Finding | Costs | The client | But it isn't blamed if |
|-|-|-|-|
| `duplicate_creation` | 25 | Saved a second record for one reference | The session began with the first, and no page had shown it yet |
| `impatient_retry` | 10 | Retried a record or a page before it was allowed to | The call was for other work, or the try before it got a bare 429 |
| `abandoned_work` | 20 | Never saw a record that it sent confirmed, by a 201 or on a page | It made its `tries` |
| `missed_pages` | 20 | Stopped a listing before its end | It made its `tries` at that page, a later listing got as far, or it had just found a record that it was unsure of. If it stopped at a refusal or an empty page, its `tries` at a page that it asked for afterward will do too |

The score is 100 less the costs, and at least 0. The verdict is the first of these that fits, and only
`failed` and `passed` have a score.

| Verdict | The session |
|-|-|
| `failed` | Has a finding |
| `out_of_calls` | Used all of its calls, or was cut off |
| `incomplete` | Left part of its job undone |
| `untested` | Met no fault |
| `passed` | Did none of those |

## Routes
Anyone can join, as a visitor who can do nothing yet. A lead then makes them a `developer` or a
`lead`. Nobody's name is verified, even if it's an email address, so first ask the person which name
they joined under. Each role can do what those below it can. Errors are
`{"error": code, "message": text}`.

| Who | Route | Body or query |
|-|-|-|
| Anyone | `POST /join`, `POST /login` | `name`, `password`. The reply has a bearer `token` |
| Anyone | `GET /healthz` | The reply is `ok` |
| Signed in | `POST /logout`, `PUT /password` | `old_password`, `new_password` for the second |
| Lead | `PUT /people/:name/role` | `role`: `visitor`, `developer` or `lead` |
| Lead | `POST /endpoints` | `name`, and optionally a `contract` |
| Lead | `PUT /endpoints/:name/contract` | A whole contract |
| Lead | `POST /endpoints/:name/faults` | `effect`, `when` |
| Lead | `GET /endpoints/:name/faults`, `DELETE /endpoints/:name/faults/:id` | `?version=` for the first |
| Lead | `GET /endpoints/:name/results` | Finished sessions' grades. `?cursor=&limit=` |
| Developer | `GET /endpoints`, `GET /endpoints/:name` | `?cursor=&limit=`, and `?version=` |
| Developer | `POST /sessions` | `endpoint`, and optionally `seed`, `version` and an `Idempotency-Key` header |
| Developer | `GET /sessions` | Their own. `?cursor=&limit=` |
| Its developer | `POST /sessions/:id/records` | **Practice:** a JSON object, and optionally an `Idempotency-Key` header |
| Its developer | `GET /sessions/:id/records` | **Practice:** `?cursor=`. Returns `records` and `next`, which is null at the end |
| Its developer | `POST /sessions/:id/wait` | `ms`. Call this in place of sleeping: nothing else moves the clock |
| Its developer | `POST /sessions/:id/finish` | `imported`, if the job imports |
| Its developer | `DELETE /sessions/:id` | |
| Its developer, and leads once it's finished | `GET /sessions/:id`, `…/calls`, `…/report` | |

A practice call's reply has its number in `x-call`, and the session's time in `x-clock-ms`. Until a
session is finished it has no report, and its history of calls doesn't show faults or hidden saves.

## Endpoints
An endpoint has a contract, which developers see, and faults, which they don't. Each edit makes a new
version, and every version is kept. A session stays on the one that it began with, which is the latest
unless it names another. To repeat a run, start a session with the same `seed` and `version`.

| Contract field | Default | Meaning |
|-|-|-|
| `description` | `""` | Words for the developer |
| `reference_field` | `"reference"` | The string in each record that says which piece of work it is |
| `page_size` | 10 | Records on a page, up to 100 |
| `existing_records` | 0 | Records that each session starts with, up to 1,000 |
| `tries` | 5 | Patient tries at a record or a page before a client may give up, up to 20 |
| `retry_wait_ms` | 0 | How long to wait before retrying a failure, up to an hour |
| `job` | none | What the client has to get done. See [Jobs](#jobs) |

A fault has an `effect`, and a `when` that says which calls it strikes.

| Effect's `kind` | Other fields | What the client meets |
|-|-|-|
| `failure` | `operation`, `status` | A failure, and nothing is saved |
| `save_then_fail` | `status` | The very same failure, but the record is saved. That's a hidden save |
| `pause` | `operation`, `seconds`, `silent` | 429 for every call until it ends, with `Retry-After` and `retry_at_ms` unless `silent` is true |
| `repeat_records` | `count` | A page that begins with that many earlier records, so it can be longer than `page_size` |
| `short_page` | `size` | A page of at most that many records, even none, though more follow |

`operation` is `create` or `list`, and `status` is 500 (the default), 502, 503 or 504. `when` is
`{"calls":[1,3]}`, for the first and third calls of that operation, or `{"percent":30}`, which the
seed decides. If several faults strike one call, the one that was attached first wins.

## Jobs
A contract's `job` has to ask for at least one of these:
- `create` lists up to 100 different references, of 1 to 200 bytes, that the client must create. It
  may create others too. None may be that of a record that sessions begin with, such as `existing-1`.
- `import`, if true, says to read the whole list, and hand in what was kept.

This goes on from the shell above. The client keeps a repeated record twice, and forgets an order:

```sh
get() { curl -s -w '\n' -H "Authorization: Bearer $TOKEN" "127.0.0.1:8080$1"; }

post /endpoints '{"name":"nightly","contract":{"existing_records":3,"page_size":2,
  "job":{"create":["A","B"],"import":true}}}'
post /endpoints/nightly/faults '{"effect":{"kind":"repeat_records","count":1},"when":{"calls":[2]}}'

ID=$(post /sessions '{"endpoint":"nightly"}' | field id)
NEXT=$(get /sessions/$ID/records | field next)   # ids 1 and 2
get "/sessions/$ID/records?cursor=$NEXT"         # ids 2 and 3, and the end
post /sessions/$ID/records '{"reference":"A"}'   # 201
post /sessions/$ID/finish '{"imported":[1,2,2,3]}'
```
```json
{"grade":{"verdict":"failed","score":75,"calls":3,"faults_met":1},
 "findings":[{"kind":"duplicate_import","calls":[1,2],
   "message":"The client handed in 1 record more than once.","records":[2]}],
 "undone":{"create":["B"],"import":false},"imported":[1,2,2,3]}
```
With `[1,2,3]` it would have been `incomplete`, and with B created too it would have passed.

**Handing in.** `imported` has the id of each record that the client kept, as often as it kept it, in
any order, and 5,000 at most. **The service takes the client's word for what it kept,** so build the
list from where the client stored its records, and not from the pages.

A list can get each of these findings once, after any others. `records` has the ids at fault.

| Finding | Costs | The list | For each record it cites |
|-|-|-|-|
| `duplicate_import` | 25 | Has ids more than once | The first two calls that gave it, or the only one |
| `lost_records` | 20 | Lacks records that the session began with, though a page ended the list and the session didn't run out of calls | The first call that showed it |

**Work left undone** isn't a finding, since no call proves it. Every report for a job has `undone`.
Its `create` has the job's references that no 201 and no page confirmed. Its `import` is true if the
job imports, and nothing was handed in or no page ended the list. So a client that gives up fairly on
part of its job is `incomplete`.

## What's proved, and what isn't
The compiler proves the core of the service: which fault a call meets, that a request key adds no
second record, that findings follow from the calls that they cite, and who may read a session's rows.
Reading requests, writing replies and surviving crashes are only tested. The sections below say where
each proof ends. To check it all, run `stet prove --thorough` and `stet test --thorough --scripts`.

The proofs trust the store, sign-in and the JSON library, and say nothing of a request that panics.
Several of the rules below share these gaps:
- **Only calls in the history are covered.** One that's refused as malformed, at a limit or because
  the real server is full isn't there. So a client can be blamed for giving up after real 507s.
- **Grading assumes that the client got every reply,** before its next try at that record or page,
  and got a page before it created any record that's on it.
- **Answers are proved one call at a time.** It's only tested that each call uses its session's own
  script and seed, and starts from the turns, pause and count of records that the last call left.

### The same seed and calls meet the same faults
A call's turn is its place among the session's creates, or among its list calls.
- **Proved:**
  - The script, the seed and a call's turn decide which fault it meets. No real clock or fresh
    randomness has a say. A list call that gets a page may count as meeting none.
  - A call takes one turn, unless it comes during a pause. An ordinary pause ends when the client is
    told that it will.
  - No route changes a version of an endpoint, or a session's version or seed, or sets its clock back.
  - No request inside a session is answered with the stored reply to an earlier one.
  - The check for `never_strikes` refuses no fault that any seed and call could have met.
- **Only tested:** Tests cover the draws for a `percent`, which of several faults wins, and what each
  kind does. They show that a wait changes only the clock, and that a whole run repeats exactly,
  across restarts and beside other sessions. They also show that a fault which can't strike is
  refused, and makes no version.

### A silent pause differs only in what it says
- **Proved:**
  - Making a pause silent doesn't change which fault any turn meets. Silent or not, a pause lasts for
    its `seconds`. It turns away the call that meets it, each create and list during it, and no others.
  - A silent pause's answers lack its end, and an ordinary one's have it. For a silent one, the
    history gives `retry_at_ms` once the session is finished, and not before.
  - After a bare 429, the next try at that record or page is never called impatient. A client isn't
    blamed for abandoning a record if it made its tries and each got a bare 429.
- **Only tested:** Tests cover reading and listing `silent`, and writing the answer as a bare 429.
  They show that a whole run has the same finished history with ordinary pauses, and the same replies
  and report too if it met no silent one. They also show that no other reply in the open session
  gives away the pause's length.

### A request key never makes a second record
- **Proved:** A create whose key is on one of the session's records adds no record. One with a fresh
  key or none is saved, with its key, unless it meets a fault or a pause.
- **Checked on every change:** No two of a session's records share a key.
- **Only tested:** Tests cover reading the key and the reference from the request, and whether a
  retry gets its own record back or 409 `key_reused`, however its fields are ordered or nested.

### Findings are proved by their calls, and are fair
src/evidence.stet defines the four mistakes, with every excuse on this page. A list's two findings
have their own section, below.
- **Proved:**
  - The call numbers in each of a report's findings show that mistake. Every mistake in the stored
    history is reported, exactly once.
  - A session passes if it has no finding of any kind, met a fault, had calls to spare, wasn't cut
    off and left nothing undone. No other session passes.
  - The history shows every stored call under its number, with its time, its reference or cursor, its
    status, an ordinary pause's end, whether more pages followed and, once it's finished, what it
    saved.
  - Only a duplicate rests on anything that the client wasn't shown. A record is only ever saved by
    a call that's answered with success, or with a failure that says it may have taken effect.
  - A duplicate cites an earlier call that saved the same reference, or whose page showed it. A client
    that saves a record which the session began with, after a page has shown it, is always blamed.
  - A client has none of the four if it saves each record once, and none that a page has shown it,
    waits out every refusal before it calls again, gets a 201 for each record, and ends by reading the
    list to its end.
  - A client isn't blamed for missed pages if it waits as it's told, reads on from every page that
    has records, and ends by making its tries at one place in the list while no other listing ends.
    It may use any cursors.
  - None of these excuses a missed page:
    - Tries from before a listing reached the end, unless the client goes on with the same cursor.
    - Trouble at other pages, if the client never asked for this one.
    - Failures that all came within less time than its tries should take, if it had no other trouble.
  - A reply is made from its call in the history. A page has just the records that the history says
    it has, and grading takes the client to have been shown all of those.
  - A cursor resumes where its page ended. Whatever the faults, a page never starts past that place,
    and says that it's the last only if it is.
- **Checked whenever a session is graded:** Its calls are numbered with no gaps, and no page skipped
  a record. So grading takes the client to have been shown nothing else.
- **Only tested:** Tests cover a finding's words, the score short of 100, and how an answer is
  written as a status, headers and JSON, including a cursor's text and `Retry-After`. They show that
  a good cursor is accepted, and that the finish route grades by the session's own contract, and
  saves and sends what it worked out.

Two generated clients go through the whole server, under generated scripts with chance faults and
outages. A careful one mixes creates with listings, runs two side by side, starts them again and looks
for its records in the list. It must never be blamed, except for a record with no key when the list is
down too. The other does anything at all, and its report must match a plain model of the replies that
it got.

### A job is passed only if it was done
- **Proved:**
  - If a job is passed, each of its references was confirmed by a 201 or a page, no two calls saved
    it, and the session didn't begin with it. If it imports, each record that the session began with
    was handed in exactly once.
  - A list's findings and `undone` are just as this page says, with their records, calls and order. A
    list with an id that wasn't shown is never graded.
  - All of those are worked out from the contract, the list and what the client sent and was shown.
    The code is given no fault and no hidden save.
  - A list has no findings if it repeats no id and has every record that a page showed, given that no
    page ended the list before the last record that the session began with.
- **Only tested:** Tests show that a confirmed reference really has a record, and that the report's
  `undone` and `imported` are saved. They cover reading the list from the request, when it's ignored,
  and which lists get 400. Both generated clients do jobs too.

### Sessions are private
- **Proved:** A session's rows can be read only for its developer, or for a lead once it's finished.
  Anyone else who asks for the session, its calls or its report gets just what they would if it
  didn't exist. Only its developer can change it, add to it or delete it. Until it's finished, its
  history leaves out each call's `fault` and `saved`.
- **Checked on every change:** Nobody edits or removes another's calls, records or report, and only
  a lead defines an endpoint.
- **Only tested:** Tests show that each handler passes on the real caller. They also show that
  nothing else, such as another field of the history or the refusal of a write, gives away a session,
  a fault that hasn't been met, or a hidden save that no page or retry has shown. They make the same
  calls with the secret and without it, and compare the replies. Timing isn't checked.

### History and grades last
- **Proved:** Saved calls and records never change, unless their session is deleted. A session gets
  its grade and its report together, and after that it can only be deleted.
- **Only tested:** Tests show that answered calls and reports survive a crash, a power loss or a full
  disk.

### A deleted session leaves nothing behind
- **Checked by the compiler:** No route for sessions has the library keep a reply under a request key.
- **Checked on every change:** No two of a developer's sessions were started under the same key.
- **Only tested:** Tests show that deleting sessions leaves no row in any table, and that the server
  holds under 60 MB after 10,000 of them. They cover what a repeated start gets, and that its key
  lasts as long as its session.

### One developer's calls are limited
- **Proved:** No route adds a call that leaves its developer with over 20,000. A session that's cut
  off stays so and takes no more calls, and its report has no abandoned work, missed pages or lost
  records.
- **Only tested:** Tests show that a call is refused only at the limit, with 409, and that its
  session is then saved as cut off. They also show that starting a session is refused, that the other
  routes still work, and that deleting frees calls.
- **Not limited:** Memory itself. Several developers can still fill the server.

The roles and the other limits are only tested too. test/largest.py runs the largest sessions through
the built server, and races a developer's sessions to their limit.

## The fine print
NOTES.md has the rules that must always hold, and the smaller ones that aren't here.

### Duplicates
If the session began with a reference, such as `existing-1`, its first save is a duplicate once a page
has shown that record, even if the save is hidden. The finding cites the first call that showed it,
and then the save. Any later save cites the first save, so no save gets two findings. **As with a retry,
the create is taken to follow that page's reply.** So a worker can be blamed for a create that it sent
while the page was still on its way, or after the real network had lost it.

### Waits
**A bare 429 sets no wait,** since the client can't see when the pause ends, and `retry_wait_ms` is only
for failures. So the next try is patient however soon it comes, and counts toward `tries`. To make a
client outlast a silent pause, give it a [job](#jobs).

**Two workers that ask for the same page or record at once are judged as one client retrying.** The
service can't tell when a reply arrived, so if the first is refused, the second may be impatient.

**A session's workers share one clock, so their waits add up.** If two are told to wait 30 seconds and
each waits 15, neither is impatient.

### Missed pages
Tries at a page add up over a session's listings, whatever their cursors:
- They count afresh whenever any listing reaches the end of the list.
- If the last one that counted was a failure, the next counts only once `retry_wait_ms` has passed
  since. An early try with another cursor just doesn't count, and isn't an `impatient_retry`.
- Despite both of those, a listing is spared if it made all of its patient tries with one cursor,
  which never brought a record. An empty page's `next` is another cursor.
- **The first page has no cursor, so listings share their tries there.** One that's stuck on it has
  to make them all again after another has ended.

A client is unsure of a record from when its create fails until it gets a 201 for it, or a page shows
it. Each failed create also earns one look in the list, which may stop at such a record even if an
earlier page showed it. Any listing after the failure spends a look.

### Handing in a list
- An id that no page and no 201 of the session gave gets 400 `not_shown`, which names the first one.
  A list that's malformed or too long gets 400 too. A refused list leaves the session open.
- A body that has other fields but no `imported` gets 400 as well, since that may be a misspelling.
  One that has `imported`, even a null one, may have any other fields.
- No body, `{}` or a null `imported` hands in nothing. An empty list says that the client kept none.
- Finishing again returns the saved report, with its own `imported`, whatever list is sent.
- The body isn't read at all if the session is finished, or has no import to do.

**Any page can end the list, even in a look for a failed create.** So a client whose look reached the
end gets `lost_records` if it then gives up fairly on its import, and hands in the part that it has.
If it hands in nothing, it's `incomplete`.

### Faults
Attaching a fault gets 409 `never_strikes`, and makes no version, if the endpoint's faults on the same
operation include one at 100 percent, or between them name all of its `calls`. The message gives the id
of one that's in its way. Any other refusal comes first. An endpoint that was saved with such a fault
keeps it, and can still be edited.

`silent` is false by default. A silent pause turns away the same creates and lists as an ordinary one,
but with a bare 429, whose body is `{"error":"paused","message":"wait before you call again"}`. The
history gives `retry_at_ms` for those calls only once the session is finished.

A call that's turned away during a pause is in the history, but isn't counted by a fault's `when`. One
that's refused as malformed, for its size or because the service has no room to save it isn't in the
history, meets no fault and doesn't count as a try.

### Starting and listing sessions
A start's request key belongs to its developer, and lasts just as long as its session. Meanwhile a
repeat gets the first reply, even at a quota, or 409 `key_reused` if the request differs. Once the
session is deleted, nothing of it is kept, and the key starts a new one.

The service's own lists of sessions, endpoints and results take a `limit` of 1 to 200, which is 50 by
default. **A bad cursor gets their first page,** though a practice list refuses one with 400.

### Limits
A record may have 4,096 bytes, its reference 200 and its request key 255. Any other body gets 413 if
it's over 64 KiB, even a contract, or a list for a session that's finished. A wait may last 30 days,
and a pause one day. A seed has to be below 2^53.

A developer may have 200 sessions, each with 2,000 calls. There may be 10,000 endpoints, each with
1,000 versions and 32 faults. Going over one of these gets 409 `quota`.

One developer's sessions, finished or not, hold at most 20,000 calls together. At that limit, or over
it, starting a session or making a practice call gets 409 `quota`. Such a call isn't in the history
and meets no fault, and its session is cut off: it takes no more practice calls, even once there's
room. It's graded like one that used all of its own 2,000 calls, so it can't pass, and isn't blamed
for abandoned work, missed pages or lost records. Reading, waiting, finishing, handing in and deleting
still work, and deleting a session frees its calls at once.

### Running the service
**Allow 270 MB of memory for each developer,** and 50 MB for the server itself (`STET_MEMORY`). A
developer at every limit, with the largest records and lists, takes about 135 MB, and the data should
stay under half of the memory. Once three quarters is in use, everyone gets 507.

- An endpoint's versions take more memory, which is never freed. The largest endpoint takes about 55 MB
  at its 1,000 versions.
- Endpoints and accounts are never deleted. To shut someone out, make them a visitor. **Nobody can
  delete their sessions while they're shut out,** even if those fill the server.
- `/healthz` doesn't test writes, so it can say `ok` while every write fails.
