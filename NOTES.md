# Notes

## Open questions
- **Should a named caseworker who holds requests, and waits for another, keep their connection through a minute's outage?** The ticket on dead machines says that a holder does, but also that a wait ends within 30 seconds. The server only learns of an outage when the connection breaks, so the wait's limit wins. They keep their requests, and have to connect again.

## Rules that must always hold
1. Nobody jumps the queue. A caseworker gets the first request of the track that they named: expedited ones first, then the earliest perfected date, then the lowest number.
2. Two caseworkers never hold the same request, and a finished request is never handed out again.
3. A request that isn't finished goes back to the place that it had in its queue, or to its corrected place. Once the server knows that its unnamed holder has gone, no later request is handed out ahead of it.
4. A request's track depends only on its estimated pages and its offices to consult.
5. A request is never perfected before it was received, and isn't queued until it's perfected.
6. Nothing that the server has confirmed is lost, even in a crash.
7. A supervisor's report gives the true length of a queue and its truly oldest request, even when an expedited one is ahead of that.
8. A line that isn't a command never takes a request from its holder, and never changes any request. A line of over 4,096 bytes is the one exception to the first part, since `ERR long` closes any connection.
9. No date before 1900 or after today is newly recorded.
10. Full memory may get a command refused, but never disconnects a client that sends one line at a time.
11. A request that's taken under a name stays with that caseworker until they finish it, they return it or it's released, whatever happens to their connection or the server.
12. No named caseworker holds more than ten requests, over both tracks together, and no unnamed one holds more than one.
13. A released request goes back to the place that it had, or to its corrected place, and its former holder can't finish it unless they take it again.
14. A corrected request has just the place in its queue that it would have had if the right date had been typed at first.
15. A correction changes that one date and nothing else. The request keeps its number, its track, its priority and its holder.
16. A dead machine is given no request after 30 seconds, and keeps an unnamed caseworker's for four minutes at most.
17. A server that says it's listening can answer.
18. A holder whose machine is alive is never disconnected for silence, even partway through a line.

## Other rules
- The track limits are 100 pages and 1 office.
- Anyone who can connect may send any command, since the server runs on the office's own network.
- Only a request's received and perfected dates can be corrected. Estimates and subjects can't be changed, a request can't be withdrawn, and expediting can't be undone.
- A correction that gives the date that the request already has is harmless.
- A held request's perfected date may be corrected to after the day that it was taken.
- A report leaves out requests that are incomplete, held or finished. The age is in calendar days since the perfected date. It's negative if the server's clock has been set back before that date.
- If a track's oldest requests share a date, the report names the one that would be taken first.
- A request can be expedited at any time until it's finished, and doing so twice is harmless. If it's held, its caseworker keeps it, and it's expedited if it goes back.
- Expedited requests are ordered among themselves by perfected date and number, and not by when they were expedited.
- A caseworker who returns a request, or has it released, gets it again at their next `TAKE`, if it's still first.
- There's no time limit on holding a request, with or without a name.
- A named `TAKE` that gets no reply may still have taken a request, which `NAME` then lists.
- If a caseworker reaches ten requests while another of their connections waits, that one waits on. It gets `ERR holding` if they still have ten when its turn comes, and the request goes to the next waiter.
- A request's `taken` date is the day that it was last handed out, even if the wait began earlier. A build from before names saved no such date, so `HELD` shows `-` for its holds until they've gone back.
- A malformed name gets `ERR syntax`, even where it would have got `named`, `holding` or `missing`.
- A request needs a subject, which is UTF-8 with no control characters, and no marks that change the direction of text. Each run of spaces, tabs, carriage returns or form feeds in it becomes one space.
- Commands are in capitals. A line isn't a command if it's blank, or if its first word is anything else, even bytes that aren't UTF-8. A command with such bytes in an argument gets `ERR syntax`.
- A line's arguments are checked from left to right, so where both dates are bad, the received date decides. `past` and `future` come before `missing`, `perfected`, `finished` and `incomplete`, and `early` comes last.
- A request that was saved with a date before 1900 keeps its dates and its place until it's corrected.
- Finished requests are kept for good, so `SHOW` still finds them, and full memory is cured by giving the server more.
- When memory is nearly full, `ENTER` and `PERFECT` are refused, even where they would have got `early`, `missing` or `perfected`, and a named `TAKE` is refused if at least 1,000 requests are held. The other commands go on. A client that has sent thousands of lines ahead of its replies may then be disconnected.
- Memory counts as full once there's only room left to hold 1,000 requests, to return all that's held and to expedite or correct all that's queued or held. It holds about 2,500 short queued requests for each megabyte.
- The server starts on data that overfills its memory, so long as about a sixteenth of the limit and a megabyte more are free. Room is kept as requests come in, so rule 10 can then fail until it's given more. Once only enough is left to answer about ten clients, it refuses every change but `FINISH`.
- On a slow disk, a `TAKE` can last longer than its seconds.
- A `TAKE` that has sat behind other lines for over three seconds begins, and takes its place in line, only once the client's machine has acknowledged their replies.
- Lines that are sent behind a `TAKE` run after its wait ends. A client that closes its sending side counts as gone.
- A client is disconnected after 30 minutes in which it's silent, and neither holds nor waits for a request. A named one holds all that's held under its name. Partway through a line, a client that holds nothing gets a minute. If a holder's last request is taken from them during such a pause, they're disconnected within a minute.
- A client that lets so many replies go unread that its machine takes no more (about 100 KB) looks like a dead one. A caseworker may then be disconnected after three minutes, or after 22 seconds while they wait.
- A request is abandoned when its unnamed holder's connection ends, or the server restarts. It goes back only once that has been saved. Until then it still shows as held, and a `TAKE` in either track waits for it. While it can't be saved, as on a full disk, a `TAKE` may be refused as `unavailable`, even if its queue is empty. A waiting caseworker who is refused loses their place in line.
