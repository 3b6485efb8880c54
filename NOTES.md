# Notes

## Open questions
- **What are the track limits?** SPEC.md says only that they're fixed. Here a request is simple if it has at most 100 pages and at most 1 office to consult.
- **When does a request count as not finished?** Here it's when its caseworker hands it back, when their connection ends, or when the server restarts. There's no time limit on a caseworker who stays connected.
- **Should a caseworker be able to get their request back after losing their connection?** Here they can't. A blank line, a mistyped command or a few minutes off the network ends the connection, and the request may go to someone else while they're still working on it.
- **Who may do what?** SPEC.md names three roles, but no sign-in. Here anyone who can connect may send any command.
- **Can a clerk correct a mistake?** SPEC.md has no corrections, so dates and estimates can't be changed, a request can't be withdrawn, and expediting can't be undone. So a request whose dates are mistyped as 0226 goes ahead of the others, and is reported as the oldest until it's taken.
- **How long are finished requests kept?** Here it's for good, and in memory, which holds about 2,500 short requests for each megabyte. Once it's full, `ENTER` is refused until the server is given more.
- **Should `PERFECT` be refused too when memory is nearly full?** Here it isn't, though queueing a request takes a little memory. If nearly all of the requests are incomplete then, and all are perfected, memory can run out and clients be disconnected.

## Rules that must always hold
1. Nobody jumps the queue. A caseworker gets the first request of the track that they named: expedited ones first, then the earliest perfected date, then the lowest number.
2. Two caseworkers never hold the same request, and a finished request is never handed out again.
3. A request that isn't finished goes back to the place that it had in its queue. Once the server knows that its holder has gone, no later request is handed out ahead of it.
4. A request's track depends only on its estimated pages and its offices to consult.
5. A request is never perfected before it was received, and isn't queued until it's perfected.
6. Nothing that the server has confirmed is lost, even in a crash.
7. A supervisor's report gives the true length of a queue and its truly oldest request, even when an expedited one is ahead of that.

## Other rules
- A report leaves out requests that are incomplete, held or finished. The age is in calendar days since the perfected date. It's negative if the server's clock has been set back before that date.
- If a track's oldest requests share a date, the report names the one that would be taken first.
- A request can be expedited at any time until it's finished, and doing so twice is harmless. If it's held, its caseworker keeps it, and it's expedited if it goes back.
- Expedited requests are ordered among themselves by perfected date and number, and not by when they were expedited.
- A caseworker who returns a request gets it again at their next `TAKE`, if it's still first.
- A request needs a subject, which is UTF-8 with no control characters, and no marks that change the direction of text. Each run of spaces, tabs, carriage returns or form feeds in it becomes one space.
- Commands are in capitals, and a blank line isn't a command.
- Sending the same `ENTER` twice makes two requests.
- Finished requests are kept, so `SHOW` still finds them. When memory is nearly full, `ENTER` is refused, and the other commands go on. But a client that has sent thousands of lines ahead of its replies may then be disconnected.
- On a slow disk, a `TAKE` can last longer than its seconds.
- Lines that are sent behind a `TAKE` run after its wait ends. A client that closes its sending side counts as gone.
- A client that neither holds nor waits for a request is disconnected after 30 minutes of silence. Any client is disconnected after a minute of silence partway through a line.
- An abandoned request goes back only once that has been saved. Until then it still shows as held, and a `TAKE` in either track waits for it. If it can't be saved, as on a full disk, the `TAKE` is refused as `unavailable`, even if its queue is empty. A waiting caseworker who is refused loses their place in line.
