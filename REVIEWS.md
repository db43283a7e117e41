# Reviews
Each is as it was written. Since then, the first review's two bugs and the second's gaps 1 and 10 have
been fixed, and a fault that others would always beat (in its gap 5) is refused.

## 2027-01-08, at 0355145
Two bugs were seen. Neither is in silent pauses.

### What was tried
All of it went through the built server, and was right unless it's listed below.
- Odd records, reference fields, keys, cursors, lists, faults and names, and README.md's two examples.
- A stranger, a visitor, another developer, a lead and the admin, on each route of an open session
  and a finished one.
- Eight callers at once, with `kill -9` in the middle. Every answered call was kept, and replaying
  the history in a new session gave the same statuses and report.
- Data from 56e3732, upgraded during a pause. A second server on the same data, which is refused.
  A journal cut in half, which starts with the calls that are left and logs the torn end.
- The largest histories and lists. The slowest took 80 ms to grade.

### Bugs

**1. Deleted sessions that were started with a request key still take memory, so others get 507.**
- **Input:** Set `STET_MEMORY=590M`, which is what README.md allows for two developers. Define an
  endpoint with a 4,000-byte description and a job of 100 references of 200 bytes. One developer
  starts a session on it with a fresh `Idempotency-Key` and deletes it, 10,000 times, as a sweep of
  seeds would if its HTTP client puts a key on every POST. Then each developer in turn makes 19,900
  creates of about 4 KB on a plain endpoint, 1,990 to a session.
- **Right:** Every create gets 201. README.md says that a developer at every limit takes about
  135 MB, and both stay within every limit. Without keys on the starts, all do, in 240 MB.
- **Seen:** After the sweep, which takes seconds, the developer has no sessions and the server holds
  265 MB. The second developer's 11,505th create gets 507 `memory`, and so does their finish. The
  memory is still taken after a restart. A 1.9 KB contract gets as far, to 274 MB, in 100,000 starts.
- **It cost a grade too.** The second developer had a session whose first create had got a scripted
  500. Its four retries got 507. Once there was room to finish, it was `failed` for `abandoned_work`.

**2. A retry with the same fields in another order gets `key_reused`, if they're nested 100 deep.**
This is minor, since few real records are so deep.
- **Input:** Put `save_then_fail` on the first create. Under one key, send
  `{"reference":"A","a":[[…{"x":1,"y":2}…]]}` with 99 pairs of brackets, and then the same with
  `{"y":2,"x":1}`.
- **Right:** The retry gets 201, as it does with 98 pairs. NOTES.md says that the fields' order
  doesn't matter, and gives no limit on depth.
- **Seen:** 500, and then 409 `key_reused`. The report has `abandoned_work`.

### For the owner to decide
Each of these follows from README.md or NOTES.md, and could still hurt someone. All were seen. The
contract asks for 5 tries.

A careless client passes with 100:
1. **It never waits after a bare 429.** It tries 5 times at 0 ms in a silent pause of 30 seconds, and
   gives up. A job only makes it outlast the pause: with one, it can try 1,000 times at 0 ms, wait
   once, and pass. This is the open question in NOTES.md.
2. **It ignores `Retry-After` for other work.** It sends 50 different creates into one pause, waits,
   and sends them again. Or it makes its 5 tries at a page with 5 cursors in one pause, and gives up.
3. **It meets only some of the faults.** With a pause on creates and a failure on lists, and no job,
   it never lists. A lead sees only `faults_met: 1` in the results.

A reasonable client is blamed:

4. **The real server refused its tries.** Tries that get 507 don't count, as in bug 1, and the
   report doesn't say that there were any. A developer who's stopped by their own limit is spared.
5. **Two workers ask for the first page at once,** and meet a pause. Both wait it out, and one gets
   `impatient_retry`. SPEC.md says that a client is never blamed for what it couldn't see.
6. **It starts again 5 times, and its second page fails each time.** If one of the first pages was
   short, that try was at another place in the list, so it gets `missed_pages`.
7. **It follows 5 empty pages in a row, and gives up.** If another listing ended after the third, it
   gets `missed_pages`, though rule 7 in NOTES.md promises otherwise.
8. **It retries under its key with `1.0` where it had sent `1`,** as it might after reloading the
   record from a queue. That gets 409 `key_reused`, which doesn't count as a try.

And one about results:

9. **A developer can choose what leads see.** Deleting a finished session takes it out of the
   results. Finishing one shows the faults that it met and its silent pauses' ends, which are the
   same in the next session with that seed and those calls.

## 2027-01-08, again, at 6cdc5ea
No new bug was seen. The code hasn't changed, so the two above are still open.

### What was tried
All of it went through the built server, and was right unless it's listed below.
- Chunked, pipelined, gzipped and Latin-1 requests, doubled headers, and 16 ways to send a finish.
- Changing an equal's role or one's own, and repeating a keyed edit after losing the role.
- The service's own lists, with each other's cursors, 5,000 damaged ones, and deletes between pages.
- Races: edits of one endpoint, 230 starts, a delete among calls, and results while people join.
- The draws of 345 seeds, which match their percents. Forty were the same again on one core.
- An upgrade from 736d24b, and going back. Sixty random runs with jobs had the same replies and
  reports on the old build, on the new one, and when upgraded halfway.
- 25 `kill -9`s during 110,000 calls whose sessions were being deleted. Data behind a link. A changed
  byte in the journal, which stops the server from starting.
- A developer at every limit in 320 MB, emptied and refilled three times, which stayed at 170 MB.
  A full server, which still restarts, logs people in and deletes.

### For the owner to decide
None of these is listed above, and all were seen. The contract asks for 5 tries and pages of 10.

A careless client passes with 100:
1. **It creates again the records that it has just read.** It lists all 25 existing records, and then
   creates `existing-1` to `existing-25`. README.md excuses that, though the pages had shown them.
2. **Its workers' waits add up.** Two workers get `Retry-After: 30`, and each waits only 15,000 ms.
   That moves their one clock to 30,000, so neither is impatient.
3. **Its tries go on excusing a page after that page has come.** A look for a hidden save fails 5
   times at page 2, gets it, and finds its record on page 3 of 4. A later listing stops at page 1,
   with no trouble. Without those 5 failures it gets `missed_pages`.
4. **It drops a record that got 400 or 413,** if there's no job. That's easy to meet: Python's
   `http.client` sends the key `Peña` in Latin-1, which gets 400.
5. **The script can't catch it, and the lead isn't told.** A `short_page` of 10 at 100% changes
   nothing, but turns off every list fault that's attached after it. With only a `failure` on
   creates, a client can retry blindly, with no key or a new one each time.

A reasonable client doesn't pass:

6. **It asks for a page again after reading the whole list,** as a health check might. It gets
   `missed_pages`, even though it hands in every record exactly once.
7. **It stops looking because it no longer needs to.** Its create fails, its look in the list fails
   once, and its retry under the same key gets 201. It gets `missed_pages`.
8. **It has no key, and the list is down after a hidden save.** Giving up after 5 looks gets
   `abandoned_work`, and retrying gets `duplicate_creation`.
9. **The real network loses a 429.** It retries at once under its key, and gets `impatient_retry` for
   a `Retry-After` that it never saw.
10. **It misspells `imported`,** as `Imported`. The finish gets 200, and it's `incomplete` for good.

Running the service:

11. **Endpoints' versions aren't in README.md's memory advice, and are never freed.** One endpoint
    with the largest job and faults took 55 MB for its 1,000 versions. Putting the same contract
    again makes a version, and at the limit a fault can't even be detached.
12. **Nobody can delete the sessions of someone who's been shut out,** even if they fill the server.
    They get 403, and the admin gets 404.
13. **`/healthz` says `ok` while every write gets 503,** as after the data is replaced by a copy under
    a running server. If the whole folder is swapped, a few calls are still answered first, and are
    saved only in the old one.

And two surprises:

14. **A page can have more than `page_size` records.** With a `repeat_records` of 3, it has 13.
    Developers are shown only the 10.
15. **A bad cursor gets 200 and the first page** from `/sessions`, `/endpoints` and `…/results`, so a
    lead's script could count grades twice. A practice list gives 400.
