# Notes

## Open questions
- **What are the track limits?** SPEC.md says only that they're fixed. Here a request is simple if it has at most 100 pages and at most 1 office to consult.
- **When does a request count as not finished?** Here it's when its caseworker hands it back, when their connection ends, or when the server restarts. There's no time limit on a caseworker who stays connected.
- **Who may do what?** SPEC.md names three roles, but no sign-in. Here anyone who can connect may send any command.
- **Can a clerk correct a mistake?** SPEC.md has no corrections, so dates and estimates can't be changed, a request can't be withdrawn, and expediting can't be undone.

## Rules that must always hold
1. Nobody jumps the queue. A caseworker gets the first request of the track that they named: expedited ones first, then the earliest perfected date, then the lowest number.
2. Two caseworkers never hold the same request, and a finished request is never handed out again.
3. A request that isn't finished goes back to the place that it had in its queue.
4. A request's track depends only on its estimated pages and its offices to consult.
5. A request is never perfected before it was received, and isn't queued until it's perfected.
6. Nothing that the server has confirmed is lost, even in a crash.
7. A supervisor's report gives the true length of a queue and its truly oldest request, even when an expedited one is ahead of that.
