# Notes

## Open questions
There are none.

## Rules that must always hold
1. Nobody jumps the queue. A caseworker gets the first request of the track that they named: expedited ones first, then the earliest perfected date, then the lowest number. When a request was expedited makes no difference.
2. A request's place depends only on what it now is. So one that's returned, released or abandoned goes back to its place, and a corrected one has just the place that it would have had if the right date had been typed at first. Once the server knows that an unnamed holder has gone, no later request is handed out ahead of theirs.
3. Two caseworkers never hold the same request. Only its present holder can finish it, and it's then never handed out again.
4. No named caseworker holds more than ten requests, over both tracks together, and no unnamed one holds more than one.
5. A request that's taken under a name stays with that caseworker until they finish it, they return it or it's released, whatever happens to their connection or the server.
6. A request's track depends only on its estimated pages and its offices to consult.
7. A request is never perfected before it was received, and isn't queued until it's perfected.
8. No date before 1900 or after today is newly recorded. An earlier one that's already saved stays, and sets its request's place, until it's corrected.
9. A correction changes that one date and nothing else. The request keeps its number, its track, its priority and its holder.
10. Nothing that the server has confirmed is lost, even in a crash.
11. A line that isn't a command never changes any request, and never takes one from its holder. The exception is a line of over 4,096 bytes, which closes any connection, so that an unnamed holder's request goes back.
12. There's no time limit on holding a request, and a holder whose machine is alive is never disconnected for silence, even partway through a line. But a client who leaves about 100 KB of replies unread counts as dead. A caseworker may then be disconnected after three minutes, or after 22 seconds while they wait.
13. A dead machine is given no request after 30 seconds, and keeps an unnamed caseworker's for four minutes at most. A named holder who's also waiting has the wait's 30-second limit, and keeps their requests.
14. Full memory may get a command refused, but never disconnects a client that sends one line at a time. One that has sent thousands of lines ahead of its replies may be disconnected. The exception is a server that's started on data that overfills its memory, which may disconnect anyone until it's given more.
15. A server that says it's listening can answer.

## Other rules
**Lines**
- A line's arguments are checked from left to right, so where both dates are bad, the received date decides. `syntax`, `past` and `future` come before any refusal that depends on the requests or the caseworker, such as `missing`, `named` or `holding`, and `early` comes last.
- Bytes that aren't UTF-8 get `ERR unknown` in a line's first word, and `ERR syntax` in an argument.
- A request needs a subject, which has no control characters, and no marks that change the direction of text. Each run of spaces, tabs, carriage returns or form feeds in it becomes one space.
- A client is disconnected after 30 minutes in which it's silent, and neither holds nor waits for a request. A named one holds all that's held under its name. Partway through a line, a client that holds nothing gets a minute. If a holder's last request is taken from them during such a pause, they're disconnected within a minute.

**Requests**
- Estimates and subjects can't be changed.
- A request can be expedited at any time until it's finished. That can't be undone, and doing it twice is harmless. If it's held, its caseworker keeps it, and it's expedited if it goes back.
- A correction may give the date that the request already has, or a perfected date after the day that it was taken.
- A request's `taken` date is the day that it was last handed out, even if the wait began earlier. A build from before names saved no such date, so `HELD` shows `-` for its holds until they've gone back.
- A report leaves out requests that are incomplete, held or finished. If the oldest share a date, it names the one that would be taken first. The age is in calendar days since the perfected date, and is negative if the server's clock has been set back before that date.
- Finished requests are kept for good, so `SHOW` still finds them, and they go on taking up memory.

**Waiting**
- If a caseworker reaches ten requests while another of their connections waits, that one waits on. It gets `ERR holding` if they still have ten when its turn comes, and the request goes to the next waiter.
- On a slow disk, a `TAKE` can last longer than its seconds.
- A `TAKE` that has sat behind other lines for over three seconds begins, and takes its place among the waiters, only once the client's machine has acknowledged their replies.
- Lines that are sent behind a `TAKE` run after its wait ends. A client that closes its sending side counts as gone.
- An abandoned request goes back only once that has been saved. Until then it still shows as held, and a `TAKE` in either track waits for it. While it can't be saved, as on a full disk, a `TAKE` may be refused as `unavailable`, even if its queue is empty. A waiter who's refused loses their place.

**Memory**
- Memory counts as full once there's only enough left to hold 1,000 requests, to return all that's held and to expedite or correct all that's queued or held. That's at about 2,500 short queued requests for each megabyte.
- On full memory, `ENTER` and `PERFECT` get `unavailable` even where they would have got `early`, `missing` or `perfected`.
- The server starts on data that overfills its memory, so long as about a sixteenth of the limit and a megabyte more are free. It refuses every change but `FINISH` once only enough is left to answer about ten clients.
