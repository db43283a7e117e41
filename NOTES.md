# Notes

## Open questions about the spec
- **How private is a session?** Only its developer can use it. Leads can read it once it's
  finished, since otherwise nobody but the developer would see a grade. Other developers never can.
- **Is it fair to blame a duplicate when the first save was hidden behind a failure?** We say yes.
  The failure says that the record may have been saved, and a request key or a look at the list
  would have been safe.
- **What has a client seen?** The service can't tell when a reply arrives, or whether the real
  network lost it. It assumes that a second call for the same record or page was sent after the
  reply to the first. It assumes nothing about calls for different ones, which may overlap. So if
  two workers ask for the first page at once and meet a pause, one is called impatient. To be sure,
  the service would need each client to say which replies it had.
- **Does a seed outlast an edit?** It gives the same faults on the same version of an endpoint, and
  every version is kept. A session that names no version gets the latest.
- **Should mishandling a repeated record be a finding?** It isn't one. The service can't see what a
  client does with a page, unless that makes it stop early or create something twice.
- **When may a client give up?** After the number of tries that the endpoint publishes. Otherwise
  an endpoint that always fails would blame every client. A client that starts a listing again may
  also give up after its tries at an earlier page. It could have kept its cursor, but it had no way
  to see that the earlier page would stop coming.
- **May a client with no request key give up when the list is down too?** We say no: that's
  abandoned work, since with a key it could have gone on safely.
- **May a client look up a record that a page has already shown it?** Yes, with one look for each
  create that failed. The service can't tell such a look from a careless listing that stops on the
  same page, so that one is spared too.

## Rules that must always hold
1. The same seed and calls always meet exactly the same faults.
2. A retry with the same request key never creates a second record.
3. Every finding cites the calls that prove it.
4. A client is never blamed for something that it had no way to see.
5. Nobody else can use my session, and no other developer can see it.
6. A call that was answered stays in the history, and a finished session's grade never changes.
7. A client that waits as it's told, and makes its tries, is never blamed for missed pages, whether
   it keeps its cursor or starts again.
8. A listing that has reached the end leaves no tries behind to excuse a later one.
9. No calls, even several at once, take a developer past 20,000, and no client is blamed for work
   that this limit kept it from doing.

## Other rules
- A call that's refused as malformed, or for its size, isn't in the history and meets no fault.
  The same goes for one that the service has no room to save. None of those counts as a try.
- A call that's turned away during a pause is in the history, but isn't counted by a fault's `when`.
- A request key belongs to one session, never expires, and is taken only once a record is saved. A
  retry under it can meet faults. With other fields it gets 409 `key_reused`, though their order and
  spacing don't matter. An empty key is no key.
- Inside a session, only a create reads its key, so a wait moves the clock each time that it's sent.
  Starting a session, editing an endpoint or giving a role under a key that was used in the last day
  gets the first reply again, or 409 `key_reused` if the request differs.
- An impatient try, or one that gets `key_reused`, doesn't count toward `tries`. An empty page does.
- A cursor names a call of the session that it's sent to, and works only if that call gave one. New
  records go at the end of the list.
- A fault that changes nothing, such as a repeat on the first page, doesn't count as met. It still
  wins over any that were attached after it.
- Until a session is finished it has no report, and its history hides faults and hidden saves.
- A session takes 2,000 calls. If it uses them all, it isn't blamed for abandoned work or missed
  pages, since it couldn't go on.
- The developer's limit is checked before a call's reference or cursor, so even a call with a bad one
  cuts its session off. A refusal to start a session cuts none off.
- Deleting a session deletes its grade. Endpoints and accounts are never deleted: to shut someone
  out, make them a visitor.
- Any lead can edit any endpoint. Only the admin can change a lead's role. An admin can also give the
  role `admin`, which nobody can take away.
- Sizes: 4,096 bytes for a record, 200 for its reference and 255 for a key, 30 days for one wait, a
  day for a pause, and seeds below 2^53.
- Quotas: 200 sessions for each developer, 10,000 endpoints, and for each endpoint 1,000 versions
  and 32 faults. Going over one gets 409 `quota`.
