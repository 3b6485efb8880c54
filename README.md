# Multitrack caseworker queue

A line-protocol server for a public records office. Clerks enter requests, caseworkers wait to take the next one from the simple or the complex track, and supervisors see how long each queue is and who holds what. Expedited requests come first, then earlier perfected dates, then lower numbers. A request is simple if it has at most 100 pages and at most 1 office to consult.

## Running it

    stet build
    tmp/main --listen 127.0.0.1:9000 --data data

The requests are saved in the folder that `--data` names. Today's date is the server's own, which `TZ` can change. There's no sign-in and no encryption, so listen only where just the office's staff can connect. Stop the server with SIGTERM before you replace it with another build. If an earlier build was killed instead, start this one once with `DATA_NEW_RULES=1`. Builds from before names can't read what this one saves, and those from before `CORRECT` can read a correction only once this one has been stopped with SIGTERM.

All of the requests are kept in memory too. The server takes one connection for each megabyte that it may use, which is all of the machine's or the container's memory unless you set a limit such as `STET_MEMORY=2G`. It always starts under the limit that its data was entered with. If the limit has been lowered so far that it couldn't answer, it exits with 1 and says to give it more, and nothing is lost. Just above that point it starts, but may refuse changes or disconnect people, so give it more then too.

## The protocol

Each command is one line, and gets one line in reply. Here `>` marks what a client sends, and the date is 2027-01-07.

    > ENTER 2026-12-01 2026-12-04 40 1 Harbor permits
    OK 1 simple standard queued received=2026-12-01 perfected=2026-12-04 pages=40 offices=1 subject=Harbor permits
    > ENTER 2026-12-10 - 5 0 Flood maps
    OK 2 simple standard incomplete received=2026-12-10 perfected=- pages=5 offices=0 subject=Flood maps
    > PERFECT 2 2026-12-15
    OK 2 simple standard queued received=2026-12-10 perfected=2026-12-15 pages=5 offices=0 subject=Flood maps
    > CORRECT 2 received 2026-12-09
    OK 2 simple standard queued received=2026-12-09 perfected=2026-12-15 pages=5 offices=0 subject=Flood maps
    > EXPEDITE 2
    OK 2 simple expedited queued received=2026-12-09 perfected=2026-12-15 pages=5 offices=0 subject=Flood maps
    > REPORT simple
    OK length=2 oldest=1 age_days=34
    > NAME ann
    OK name=ann holds=-
    > TAKE simple
    OK 2 simple expedited held received=2026-12-09 perfected=2026-12-15 pages=5 offices=0 holder=ann taken=2027-01-07 subject=Flood maps
    > HELD simple
    OK count=1 2:ann:2027-01-07
    > FINISH 2
    OK 2 simple expedited finished received=2026-12-09 perfected=2026-12-15 pages=5 offices=0 subject=Flood maps

| Command | What it does |
|-|-|
| `ENTER received perfected pages offices subject` | Enters a request. Write `-` for `perfected` if the requester hasn't supplied everything yet |
| `PERFECT number date` | Records when they did, which queues the request |
| `CORRECT number received date`, `CORRECT number perfected date` | Replaces that date of a request that isn't finished, and changes nothing else |
| `EXPEDITE number` | Puts a request ahead of all that aren't expedited |
| `NAME name` | Says who is on this connection, and lists their requests, as in `holds=2,3`. Send it again for the current list |
| `TAKE track [seconds]` | Waits for the next request of `simple` or `complex`, and holds it. Without `seconds`, there's no time limit |
| `FINISH number` | Finishes a request that this caseworker holds |
| `RETURN number` | Puts such a request back at its place in the queue |
| `SHOW number` | Shows a request |
| `REPORT track` | Gives the queue's length, and the number and age of its oldest request, or `-` if it's empty |
| `HELD track [after]` | Counts the track's held requests, and lists the first 50 in number order as `number:name:taken`, leaving out numbers up to and including `after`. An unnamed holder is `-` |
| `RELEASE number name` | Puts a request back at its place in the queue, if `name` holds it. Write `-` for an unnamed holder. The holder stays connected, and isn't told |

**Careful: sending `RELEASE number -` twice can take the request from the next caseworker,** since `-` fits any unnamed holder. **A second `RELEASE 1 ann` also takes the request again if Ann has retaken it,** as she will at her next `TAKE` if it's still first.

A corrected request moves at once to the place that the right date would have given it. If it's held, it stays with its holder, who isn't told, and takes that place if it goes back. A correction that would leave a request perfected before it was received gets `ERR early`. So to move both dates later, correct `perfected` first, and to move both earlier, correct `received` first.

A name is 1 to 32 characters from `a`–`z`, digits, `.`, `_` and `-`, and begins with a letter. There's no password. All connections with the same name are one caseworker, who may hold ten requests over both tracks. **Those stay theirs until they're finished, returned or released,** whatever happens to a connection or the server. Meanwhile each shows its `holder`, and the day that it was `taken`.

An unnamed caseworker is one connection, and holds one request at a time. **If the connection ends or the server restarts, that request goes back to its place.** From when the server notices, nobody is given a later request ahead of it.

Anyone who holds a request may be silent for as long as they like, even partway through a line.

Waiting caseworkers, named or not, are served in the order that the server read their `TAKE`s. A wait ends with its connection.

A machine is *dead* when it has dropped off the network without closing its connection, as when a laptop is shut. A waiter's connection is ended within 30 seconds of that, but outlasts an outage of ten. The server can't know at once, so **a request that's handed out under a name in those 30 seconds still stays theirs,** though they were never told. `NAME` and `HELD` list it. An unnamed holder's request goes back within four minutes, and a holder who's off the network for only a minute keeps their connection. These times are Linux's, and need clients to connect directly, since a proxy would answer for a dead machine.

A refusal is `ERR` and a word. These change nothing, and leave the connection open:

| Word | Why |
|-|-|
| `unknown` | The line isn't a command, as when it's blank or in lower case |
| `syntax` | An argument is missing, extra or malformed |
| `future` | A date is after today |
| `past` | A date is before 1900-01-01 |
| `early` | The request would be perfected before it was received |
| `missing` | There's no such request |
| `perfected`, `finished` | The request already is |
| `incomplete` | The request has no perfected date to correct. `PERFECT` gives it one |
| `empty` | No request came in the time that `TAKE` gave |
| `holding` | For `TAKE`, this caseworker holds as many requests as they may. For `NAME`, this connection holds one without a name |
| `named` | This connection has already given a different name |
| `unheld` | This caseworker, or the one that `RELEASE` names, doesn't hold that request |
| `unavailable` | The disk is full or failing, so try again later. Or the memory is too full for `ENTER` and `PERFECT`, or for a named `TAKE` while at least 1,000 requests are held, or after its limit was lowered, for any change but `FINISH`. They work again once the server is given more |

But `unknown` closes a connection that hasn't yet had an `OK`, and none of its later lines run, since it may be speaking another protocol.

Any connection is closed after `long` (the line is over 4,096 bytes), `busy` (there are too many connections), `stopping` (the server is shutting down) and `unconfirmed` (the disk failed). After `unconfirmed`, or no reply, a change may or may not have been saved, so look before you send it again.

**Sending an `ENTER` twice makes two requests, and neither can be withdrawn.** To look for one that got no answer, start from the last number that you were given, or 0, and `SHOW` each higher number in turn until you get `ERR missing`. Requests are numbered in order with no gaps, so if none of those has your dates and subject, it wasn't saved.

At a shutdown, each line that was saved gets its `OK`. Then comes `ERR stopping`, and neither that line nor any later one has changed anything, so they can be sent again. A shutdown can give `unconfirmed` or `unavailable` only where a single save takes seconds.

## What's proved

**The office's rules,** for every command and query on the saved state (src/state.stet, src/office.stet, src/queue.stet, src/caseloads.stet, src/roster.stet and src/request.stet). They cover what a command does once it reaches the requests. Turning a line into the right command, getting it there and wording its reply are only tested, except as "Lines and dates" says below.

- Each command that changes a request does what the table says, and changes no other. It's refused exactly when these rules call for that, with the right word, and then changes no request. `NAME`'s refusals are only tested.
- No named caseworker holds more than ten requests, and no unnamed one more than one.
- When their turn comes, a caseworker with room gets the first request in their track, if it has any. The order has no ties. That their turn comes is only tested, and so is a `TAKE` that ends without one, in `empty` or `holding`.
- A request has one holder at most, and never passes from one caseworker to another without going back to the queue. It keeps its holder and its `taken` date until that holder finishes or returns it, or it's released from them. The server returns it for an unnamed holder who has gone. Nobody else can finish or return it, not even a former holder, and a finished request stays finished.
- A returned or released request is queued again with the track, priority, date and number that it had. No command removes a request, and a new one gets a higher number than all the others.
- A correction changes the one date that it names, and nothing else about that request. No other command changes a date that's been recorded as received or perfected. A queued request's place depends only on its track, priority, perfected date and number as they now are, so a corrected one stands just where the right date would have put it.
- The track depends only on the pages and the offices, by the limits above, and never changes.
- A request is never perfected before it was received, and is never queued, held or finished without a perfected date.
- A report's length is the number of requests queued in that track, and none of them was perfected before the one that it calls oldest. Of those that share its date, it's the one that would be taken first.
- `NAME` lists just the requests that are held under that name, in order. `HELD` gives the true count, and the right 50 with their holders and dates.
- While it has memory left to answer, the commands that the server picks to refuse on full memory are just `ENTER`, `PERFECT`, and a named `TAKE` if it last counted at least 1,000 held requests (src/engine.stet). That those are then refused, and that the others go on working, is only tested.

**Lines and dates** (src/talk.stet and src/protocol.stet).

- No line records a received or perfected date that's before 1900, or after today. A `taken` date is the day that the server last read from its clock before handing the request out. Working out today's date is only tested, and so is that good dates are accepted.
- `TAKE`, `FINISH` and `RETURN` act only for the caseworker who sent them. No line changes a name that a connection has given, and a refused line gives it none. That `NAME` gives the connection that name, so that its requests outlast it, is only tested.
- No request is taken if the server's latest look at a connection found it broken. That it looks at the right one in time, and that a dead machine's connection breaks, is only tested.
- No line begins a change unless the server, when it last looked, wasn't stopping. That it looks often enough, and that a change which had begun gets its reply, is only tested.
- A line that can't be parsed is refused with the parser's reason, and neither reads nor changes any request. Which lines those are is only tested.
- Once a connection has had an `OK`, a typo or an ordinary refusal doesn't end it. That's only partly proved: the server never closes it in the normal way, except after `unconfirmed`. The server can also drop it with an error, as for `long`, `stopping` or a timeout, and that a typo never causes such an error is only tested.

**Snapshots** (src/proofs/snapshot.stet). A *snapshot* is a saved copy of all the requests. Loading one gives back the same requests, holders, caseloads, queues and next number. Each saved request and command reads back from its bytes as it was written. Getting those bytes to the disk and back is server/state_machine's job, which is only tested here.

**Abandoned requests** (src/lobby.stet, src/engine.stet, src/talk.stet and src/main.stet). A request is *abandoned* when its unnamed holder has gone, and a *sweep* returns such requests to their queues. Each of these steps is proved by itself. That together they let no later request go ahead, however connections and sweeps overlap, is only tested. So is that a sweep ever succeeds.

- A sweep is owed at a start, and whenever the server notes that someone has left who tried to take a request without a name. It stays owed until one that began after that has succeeded.
- Before each try to take a request, the server looks, and goes on only if no sweep is owed.
- A sweep succeeds only if it has handed back each request whose unnamed holder it found gone, with no failure to save. It hands back no other, so never a named caseworker's, and a caseworker never counts as gone because someone else left.
- The server tries a sweep before it listens.
- The queue lengths that wake the waiting caseworkers are never replaced by earlier ones.

## What's only tested

Everything else:

- The rest of parsing lines, turning each into its command, wording replies, and the age in days.
- That `unknown` closes a connection that hasn't yet had an `OK`.
- That a holder is sent nothing when their request is corrected.
- Waiting, its order and its timeouts, and when a silent client is disconnected.
- Giving each connection its own identity, and noticing that it has ended.
- The limits on dead machines and short outages. The tests for holders take five minutes, so `stet test` leaves them out. Run slow/dead_holders.py by hand.
- That confirmed changes, such as a named caseworker's holds, survive a crash, a power failure or a bad disk, even during a snapshot.
- That an older build's data opens.
- That full memory disconnects nobody who sends one line at a time, and that enough room is kept for `EXPEDITE`, `CORRECT`, `RETURN`, `RELEASE` and the first 1,000 holds.
- That the server starts only with enough memory to answer, and keeps that much.
- `ERR unavailable`, `unconfirmed`, `busy`, `long` and `stopping`.

The tests compare both the saved state and the whole server with a plain model of the office. They also use scripted clients, simulated faults, and the built server with 200 clients at once, with its memory and its connections full, and with each kind of command sent in bulk on full memory.

## What's checked at run time

A snapshot that's read from the disk is refused if a request in it has its dates in the wrong order, or if a caseworker holds more than they may. The server also checks that each of the engine's replies is the kind that it asked for.
