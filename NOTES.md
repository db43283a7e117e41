# Notes

## Rules that must always hold
1. The same seed and calls always meet exactly the same faults.
2. A retry with the same request key never creates a second record.
3. Every finding cites the calls that prove it.
4. A client is never blamed for something that it had no way to see. So it's blamed for duplicating a
   record that its session began with only if it had been shown that record. `duplicate_import`,
   `lost_records`, `undone` and the refusal of a list depend only on the contract and on what the
   client sent and was shown.
5. Nobody else can use a developer's session, and no other developer can see it.
6. A call that was answered stays in the history, and a finished session's grade never changes.
7. A client that waits as it's told, and makes its tries at one place in the list, is never blamed
   for missed pages, whether it keeps its cursor or starts again. Another listing's end can make those
   tries count afresh, and a listing that has reached the end leaves no tries to excuse a later one.
8. No calls, even several at once, take a developer past 20,000, and no client is blamed for work
   that this limit kept it from doing.
9. A job is passed only if each of its references has exactly one record and, if it imports, each
   record that the session began with was handed in exactly once.
10. A silent pause turns away exactly the calls that an ordinary pause of the same length would, and a
    session that meets none gets the same replies and the same report as it would if no pause were
    silent.
11. Nothing tells a client when a silent pause ends, until its session is finished.
12. Starting and deleting sessions, with keys or without, never adds to what the service keeps.

## Other rules
### Grading
- Mishandling a repeated record isn't a finding, unless it makes the client stop early, create
  something twice or hand in an id twice.
- References are compared byte for byte, so `existing-01` isn't that of an existing record.
- A client with no request key that gives up because the list is down too has abandoned its work.
- A try that gets `key_reused` doesn't count toward `tries`. An empty page does.
- A careless listing is spared if it stops on the page where a look for a failed create could have.
- When tries count afresh, the first new one needn't wait for an old failure with another cursor.
- Tries with one cursor that outlast another listing's end spare only the listing whose last call
  used that cursor.
- Rule 7 has limits for a listing that follows empty pages' cursors. It loses its tries when another
  listing ends, and they don't count during the wait after another's failure at that page. It's safe
  if it keeps its cursor.
- A pause doesn't hold back tries with other cursors, so a client that has five cursors for a page
  can make its five tries during one pause.

### Request keys
- A create's key belongs to one session, never expires, and is taken only once a record is saved. A
  retry under it can meet faults. With other fields it gets 409 `key_reused`, though their order and
  spacing don't matter at any depth. An empty key is no key.
- Inside a session, only a create reads its key, so a wait moves the clock each time that it's sent.
- Editing an endpoint or giving a role under a key that one of those used in the last day gets the
  first reply again, or 409 `key_reused` if the request differs. A start's key never clashes with them.
- A repeat of a start, an edit or a role has to match its path, query and body byte for byte. An empty
  key on any of them gets 400 `odd_key`, and a request that's refused doesn't take its key.

### Calls and faults
- A cursor names a call of the session that it's sent to, and works only if that call gave one. New
  records go at the end of the list.
- A fault that changes nothing, such as a repeat on the first page, doesn't count as met. It still
  wins over any that were attached after it.
- A pause that was attached with `"silent":false` is listed with it. A null there is the same as
  leaving it out. On another kind of fault, `silent` gets 400 whatever its value.
- The developer's limit is checked before a call's reference or cursor, so even a call with a bad one
  cuts its session off. A refusal to start a session cuts none off.

### Roles
- Any lead can edit any endpoint. Only the admin can change a lead's role. An admin can also give the
  role `admin`, which nobody can take away.
- Deleting a session deletes its grade, so a developer can take it out of a lead's results.
