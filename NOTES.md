# Notes

## Open questions about the spec
- **How private is a session?** Only its developer can use it. Leads can read it once it's
  finished, since otherwise nobody but the developer would see a grade. Other developers never can.
- **Is it fair to blame a duplicate when the first save was hidden behind a failure?** We say yes.
  The failure says that the record may have been saved, and a request key or a look at the list
  would have been safe.
- **What has a client seen?** The service can't tell when a reply arrives, or whether the real
  network lost it. It assumes that a second call for the same record or page was sent after the
  reply to the first. It assumes nothing about calls for different ones, which may overlap.
- **When may a client give up?** After the number of tries that the endpoint publishes. Otherwise
  an endpoint that always fails would blame every client.

## Rules that must always hold
1. The same seed and calls always meet exactly the same faults.
2. A retry with the same request key never creates a second record.
3. Every finding cites the calls that prove it.
4. A client is never blamed for something that it had no way to see.
5. Nobody else can use my session, and no other developer can see it.
6. A call that was answered stays in the history, and a finished session's grade never changes.
