# Notes

## Open questions about the spec
None.

## Rules that must always hold
1. The same seed and calls always meet exactly the same faults.
2. A retry with the same request key never creates a second record.
3. Every finding cites the calls that prove it.
4. A client is never blamed for something that it had no way to see.
5. Nobody else can use my session, and no other developer can see it.
6. A call that was answered stays in the history, and a finished session's grade never changes.
7. A client that waits as it's told, and makes its tries at one place in the list, is never blamed
   for missed pages, whether it keeps its cursor or starts again. Another listing's end can make those
   tries count afresh.
8. A listing that has reached the end leaves no tries behind to excuse a later one.
9. No calls, even several at once, take a developer past 20,000, and no client is blamed for work
   that this limit kept it from doing.
10. A job is passed only if each of its references has exactly one record and, if it imports, each
    record that the session began with was handed in exactly once.
11. `duplicate_import`, `lost_records`, `undone` and the refusal of a list depend only on the contract
    and on what the client sent and was shown.
12. A silent pause turns away exactly the calls that an ordinary pause of the same length would.
13. A session that meets no silent pause gets the same replies and the same report as it would if no
    pause were silent.
14. Nothing tells a client when a silent pause ends, until its session is finished.
15. Starting and deleting sessions, with keys or without, never adds to what the service keeps.
16. A client is blamed for duplicating a record that its session began with only if it had been shown
    that record.

## Other rules
- Only its developer can use a session. Leads can read it once it's finished, and other developers
  never can.
- A duplicate is blamed even if the first save was hidden behind a failure, since the failure says
  that the record may have been saved.
- A second call for the same record or page is taken to have been sent after the reply to the first,
  even if the real network lost that reply. So is a create after a page that showed its record. Other
  calls may overlap.
- A seed gives the same faults on the same version of an endpoint, and every version is kept. A
  session that names no version gets the latest.
- Mishandling a repeated record isn't a finding, unless it makes the client stop early, create
  something twice or hand in an id twice.
- A finish that has `imported`, even a null one, ignores its other fields. Its body isn't read at all
  if the session is finished, or has no import to do.
- A body over 64 KiB gets 413, even if it's a contract, or a list for a session that's finished.
- A job's references are compared byte for byte, so `existing-01` isn't that of an existing record.
- A report has `undone` whatever its verdict, even if the session ran out of calls.
- A client may give up after the number of tries that the endpoint publishes. One that starts again
  after a refusal or an empty page may also give up after its tries at an earlier page.
- A client with no request key that gives up because the list is down too has abandoned its work.
- A client may look up a record that a page has already shown it, once for each create that failed.
  A careless listing that stops on the same page is spared too.
- When tries count afresh, the first new one needn't wait for an old failure with another cursor.
- Tries with one cursor that outlast another listing's end spare only the listing whose last call
  used that cursor.
- A listing that follows empty pages' cursors loses its tries when another listing ends, and they
  don't count during the wait after another's failure at that page. It's safe if it keeps its cursor.
- A pause doesn't hold back tries with other cursors, so a client that has five cursors for a page
  can make its five tries during one pause.
- A call that's refused as malformed, or for its size, isn't in the history and meets no fault.
  The same goes for one that the service has no room to save. None of those counts as a try.
- A call that's turned away during a pause is in the history, but isn't counted by a fault's `when`.
- A pause that was attached with `"silent":false` is listed with it. A null there is the same as
  leaving it out. On another kind of fault, `silent` gets 400 whatever its value.
- A create's key belongs to one session, never expires, and is taken only once a record is saved. A
  retry under it can meet faults. With other fields it gets 409 `key_reused`, though their order and
  spacing don't matter at any depth. An empty key is no key.
- Inside a session, only a create reads its key, so a wait moves the clock each time that it's sent.
- Editing an endpoint or giving a role under a key that one of those used in the last day gets the
  first reply again, or 409 `key_reused` if the request differs. A start's key never clashes with them.
- A repeat of a start, an edit or a role has to match its path, query and body byte for byte. An empty
  key on any of them gets 400 `odd_key`, and a request that's refused doesn't take its key.
- An impatient try, or one that gets `key_reused`, doesn't count toward `tries`. An empty page does.
- A cursor names a call of the session that it's sent to, and works only if that call gave one. New
  records go at the end of the list.
- A fault that changes nothing, such as a repeat on the first page, doesn't count as met. It still
  wins over any that were attached after it.
- Until a session is finished it has no report, and its history hides faults and hidden saves.
- A session takes 2,000 calls. If it uses them all, it isn't blamed for abandoned work or missed
  pages, since it couldn't go on.
- The developer's limit is checked before a call's reference or cursor, so even a call with a bad one
  cuts its session off. A refusal to start a session cuts none off.
- Deleting a session deletes its grade. Endpoints and accounts are never deleted: to shut someone
  out, make them a visitor.
- Any lead can edit any endpoint. Only the admin can change a lead's role. An admin can also give the
  role `admin`, which nobody can take away.
- Sizes: 4,096 bytes for a record, 200 for its reference and 255 for a key, 30 days for one wait, a
  day for a pause, and seeds below 2^53.
- Quotas: 200 sessions for each developer, 10,000 endpoints, and for each endpoint 1,000 versions
  and 32 faults. Going over one gets 409 `quota`.
