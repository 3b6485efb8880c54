# Notes

## Open questions
- **When does a request count as not finished?** Here it's when its caseworker hands it back, when their connection ends, or when the server restarts. There's no time limit on a caseworker who stays connected.
- **Should a caseworker be able to get their request back after losing their connection?** Here they can't. A line that's too long, a minute's silence partway through a line, or a few minutes off the network ends the connection, and the request may go to someone else while they're still working on it.
- **Can a clerk correct a mistake?** SPEC.md has no corrections, so dates and estimates can't be changed, a request can't be withdrawn, and expediting can't be undone. So a request whose year is mistyped as 1926 goes ahead of the others, and is reported as the oldest until it's taken.
- **Should the server refuse to start on data that already overfills its memory?** Here it starts. Room is kept as requests come in, so rule 10 can fail if the limit is later lowered, or if a build that kept no such room filled it. Give the server more memory in either case.

## Rules that must always hold
1. Nobody jumps the queue. A caseworker gets the first request of the track that they named: expedited ones first, then the earliest perfected date, then the lowest number.
2. Two caseworkers never hold the same request, and a finished request is never handed out again.
3. A request that isn't finished goes back to the place that it had in its queue. Once the server knows that its holder has gone, no later request is handed out ahead of it.
4. A request's track depends only on its estimated pages and its offices to consult.
5. A request is never perfected before it was received, and isn't queued until it's perfected.
6. Nothing that the server has confirmed is lost, even in a crash.
7. A supervisor's report gives the true length of a queue and its truly oldest request, even when an expedited one is ahead of that.
8. A line that isn't a command never takes a request from its holder, and never changes any request. A line of over 4,096 bytes is the one exception to the first part, since `ERR long` closes any connection.
9. No date before 1900 or after today is newly recorded.
10. Full memory may get a command refused, but never disconnects a client that sends one line at a time.

## Other rules
- The track limits are 100 pages and 1 office.
- Anyone who can connect may send any command, since the server runs on the office's own network.
- A report leaves out requests that are incomplete, held or finished. The age is in calendar days since the perfected date. It's negative if the server's clock has been set back before that date.
- If a track's oldest requests share a date, the report names the one that would be taken first.
- A request can be expedited at any time until it's finished, and doing so twice is harmless. If it's held, its caseworker keeps it, and it's expedited if it goes back.
- Expedited requests are ordered among themselves by perfected date and number, and not by when they were expedited.
- A caseworker who returns a request gets it again at their next `TAKE`, if it's still first.
- A request needs a subject, which is UTF-8 with no control characters, and no marks that change the direction of text. Each run of spaces, tabs, carriage returns or form feeds in it becomes one space.
- Commands are in capitals. A line isn't a command if it's blank, or if its first word is anything else, even bytes that aren't UTF-8. A command with such bytes in an argument gets `ERR syntax`.
- A line's arguments are checked from left to right, so where both dates are bad, the received date decides. `past` and `future` come before `early`, `missing` and `perfected`.
- A request that was saved with a date before 1900 keeps its dates and its place.
- Sending the same `ENTER` twice makes two requests.
- Finished requests are kept for good, so `SHOW` still finds them, and full memory is cured by giving the server more.
- When memory is nearly full, `ENTER` and `PERFECT` are refused, even where they would have got `early`, `missing` or `perfected`, and the other commands go on. A client that has sent thousands of lines ahead of its replies may then be disconnected.
- Memory counts as full once there's only room left to expedite all that's queued. It holds about 2,500 short queued requests for each megabyte.
- On a slow disk, a `TAKE` can last longer than its seconds.
- Lines that are sent behind a `TAKE` run after its wait ends. A client that closes its sending side counts as gone.
- A client that neither holds nor waits for a request is disconnected after 30 minutes of silence. Any client is disconnected after a minute of silence partway through a line.
- An abandoned request goes back only once that has been saved. Until then it still shows as held, and a `TAKE` in either track waits for it. While it can't be saved, as on a full disk, a `TAKE` may be refused as `unavailable`, even if its queue is empty. A waiting caseworker who is refused loses their place in line.
