# Multitrack caseworker queue

A line-protocol server for a public records office. Clerks enter requests, caseworkers wait to take the next one from the simple or the complex track, and supervisors see how long each queue is. Expedited requests come first, then earlier perfected dates, then lower numbers. A request is simple if it has at most 100 pages and at most 1 office to consult.

## Running it

    stet build
    tmp/main --listen 127.0.0.1:9000 --data data

The requests are saved in the folder that `--data` names. Today's date is the server's own, which `TZ` can change. There's no sign-in and no encryption, so listen only where just the office's staff can connect. Stop the server with SIGTERM before you replace it with another build.

## The protocol

Each command is one line, and gets one line in reply. Here `>` marks what a client sends, and the date is 2027-01-07.

    > ENTER 2026-12-01 2026-12-04 40 1 Harbor permits
    OK 1 simple standard queued received=2026-12-01 perfected=2026-12-04 pages=40 offices=1 subject=Harbor permits
    > ENTER 2026-12-10 - 5 0 Flood maps
    OK 2 simple standard incomplete received=2026-12-10 perfected=- pages=5 offices=0 subject=Flood maps
    > PERFECT 2 2026-12-15
    OK 2 simple standard queued received=2026-12-10 perfected=2026-12-15 pages=5 offices=0 subject=Flood maps
    > EXPEDITE 2
    OK 2 simple expedited queued received=2026-12-10 perfected=2026-12-15 pages=5 offices=0 subject=Flood maps
    > REPORT simple
    OK length=2 oldest=1 age_days=34
    > TAKE simple
    OK 2 simple expedited held received=2026-12-10 perfected=2026-12-15 pages=5 offices=0 subject=Flood maps
    > FINISH 2
    OK 2 simple expedited finished received=2026-12-10 perfected=2026-12-15 pages=5 offices=0 subject=Flood maps

| Command | What it does |
|-|-|
| `ENTER received perfected pages offices subject` | Enters a request. Write `-` for `perfected` if the requester hasn't supplied everything yet |
| `PERFECT number date` | Records when they did, which queues the request |
| `EXPEDITE number` | Puts a request ahead of all that aren't expedited |
| `TAKE track [seconds]` | Waits for the next request of `simple` or `complex`, and holds it. Without `seconds`, there's no time limit |
| `FINISH number` | Finishes the request that this connection holds |
| `RETURN number` | Puts that request back at its place in the queue |
| `SHOW number` | Shows a request |
| `REPORT track` | Gives the queue's length, and the number and age of its oldest request, or `-` if it's empty |

A caseworker is one connection, and holds one request at a time. **If the connection ends or the server restarts, that request goes back to its place.** Waiting caseworkers are served in the order that they asked.

A refusal is `ERR` and a word. These change nothing, and leave the connection open:

| Word | Why |
|-|-|
| `syntax` | An argument is missing, extra or malformed |
| `future` | A date is after today |
| `early` | The request would be perfected before it was received |
| `missing` | There's no such request |
| `perfected`, `finished` | The request already is |
| `empty` | No request came in the time that `TAKE` gave |
| `holding` | This connection already holds a request |
| `unheld` | This connection doesn't hold that request |
| `unavailable` | The disk or the memory is full, or the disk is failing. Try again later |

The connection is closed after `unknown` (the line isn't a command), `long` (it's over 4,096 bytes), `busy` (there are too many connections), `stopping` (the server is shutting down) and `unconfirmed` (the disk failed). After `unconfirmed`, or no reply, a change may or may not have been saved, so look before you send it again.

## What's proved

These are about the office's rules, in src/office.stet, src/queue.stet and src/request.stet.

- A caseworker who holds nothing gets a request whenever their track has one queued, and it's ahead of every other there. The order has no ties.
- A request has one holder at most, and never passes from one caseworker to another without going back to the queue. Only its holder can finish or return it, and a finished request stays finished.
- A returned request is queued again with the track, priority, date and number that it had. No command removes a request or uses its number again.
- The track depends only on the pages and the offices, by the limits above, and never changes.
- A request is never perfected before it was received, and is never queued, held or finished without a perfected date.
- A report's length is the number of requests queued in that track, and none of them was perfected before the one that it calls oldest.

## What's only tested

Everything else: parsing lines and wording replies, the age in days, that each command reaches the right rule, waiting and its order, returning a request after a disconnect or a restart, and that confirmed changes survive a crash, a power failure or a bad disk. The tests use a plain model of the office, scripted clients, simulated faults, and the built server with 200 clients at once.
