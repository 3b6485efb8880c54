# Multitrack caseworker queue

This server keeps a public records office's requests in order, and hands them to caseworkers. Clerks enter requests, caseworkers wait to take the next one, and supervisors see how long each queue is and who holds what. They all connect over TCP, and send one command on each line.

A request joins a queue once it's *perfected*, which is when the requester has supplied everything needed. It goes in the *simple* track if it has at most 100 pages and at most 1 office to consult, and otherwise in the *complex* track. In each track, expedited requests come first, then earlier perfected dates, then lower request numbers.

## Try it

Build the server and start it. It saves the requests in the folder that `--data` names, which it creates if it has to.

```sh
stet build
tmp/main --listen 127.0.0.1:9000 --data data
```

Once it prints `listening on 127.0.0.1:9000`, run this in bash, in a second terminal. It connects, enters two requests and expedites the newer one, which it then takes and finishes.

```bash
exec 3<>/dev/tcp/127.0.0.1/9000
ask() { echo "$1" >&3; head -n 1 <&3; }

ask 'ENTER 2026-12-01 2026-12-04 40 1 Harbor permits'
ask 'ENTER 2026-12-10 2026-12-15 5 0 Flood maps'
ask 'EXPEDITE 2'
ask 'TAKE simple'
ask 'FINISH 2'
```

On a new folder, these are the replies:

```text
OK 1 simple standard queued received=2026-12-01 perfected=2026-12-04 pages=40 offices=1 subject=Harbor permits
OK 2 simple standard queued received=2026-12-10 perfected=2026-12-15 pages=5 offices=0 subject=Flood maps
OK 2 simple expedited queued received=2026-12-10 perfected=2026-12-15 pages=5 offices=0 subject=Flood maps
OK 2 simple expedited held received=2026-12-10 perfected=2026-12-15 pages=5 offices=0 subject=Flood maps
OK 2 simple expedited finished received=2026-12-10 perfected=2026-12-15 pages=5 offices=0 subject=Flood maps
```

You can also connect with `nc 127.0.0.1 9000` and type the commands. Stop the server with Ctrl-C or SIGTERM.

There's no sign-in and no encryption, and anyone who can connect may send any command. So listen only where just the office's staff can connect.

## The protocol

Each command gets one line in reply, in which `-` means none.

| Command | What it does |
|-|-|
| `ENTER received perfected pages offices subject` | Enters a request. Write `-` for `perfected` if the requester hasn't supplied everything yet |
| `PERFECT number date` | Records when they did, which queues the request |
| `CORRECT number received date`, `CORRECT number perfected date` | Replaces that date of a request that isn't finished, and changes nothing else |
| `EXPEDITE number` | Puts a request ahead of all that aren't expedited |
| `NAME name` | Says who is on this connection, and lists their requests, as in `OK name=ann holds=2,3`. Send it again for the current list |
| `TAKE track [seconds]` | Waits for the next request of `simple` or `complex`, and holds it. Without `seconds`, there's no time limit |
| `FINISH number` | Finishes a request that this caseworker holds |
| `RETURN number` | Puts such a request back at its place in the queue |
| `SHOW number` | Shows a request |
| `REPORT track` | Gives the queue's length, and the number and age of its oldest request, as in `OK length=2 oldest=1 age_days=34` |
| `HELD track [after]` | Counts the track's held requests, and lists the first 50 in number order with their holders and the days they were taken, as in `OK count=1 2:ann:2027-01-07`. With `after`, it lists only higher numbers |
| `RELEASE number name` | Puts a request back at its place in the queue, if `name` holds it. Write `-` for an unnamed holder. The holder stays connected, and isn't told |

### Holding requests

A name is 1 to 32 characters from `a`–`z`, digits, `.`, `_` and `-`, and begins with a letter. All connections with the same name are one caseworker, who may hold ten requests over both tracks. **Those stay theirs until they're finished, returned or released,** whatever happens to a connection or the server. Meanwhile each shows who took it and when, as in `holder=ann taken=2027-01-07`.

An unnamed caseworker is one connection, and holds one request at a time. If the connection ends or the server restarts, that request is *abandoned*, and **goes back to its place.** From when the server notices, nobody is given a later request ahead of it.

Anyone who holds a request may be silent for as long as they like, even partway through a line.

**Careful: sending `RELEASE number -` twice can take the request from the next caseworker,** since `-` fits any unnamed holder. **A second `RELEASE 1 ann` also takes the request again if Ann has retaken it,** as she will at her next `TAKE` if it's still first.

### Waiting, and losing a connection

Waiting caseworkers, named or not, are served in the order that the server read their `TAKE`s. A wait ends with its connection.

A machine is *dead* when it has dropped off the network without closing its connection, as when a laptop is shut. A waiter's connection is ended within 30 seconds of that, but outlasts an outage of ten. The server can't know at once, so **a request that's handed out under a name in those 30 seconds still stays theirs,** though they were never told. `NAME` and `HELD` list it. An unnamed holder's request goes back within four minutes, and a holder who's off the network for only a minute keeps their connection. These times are Linux's, and need clients to connect directly, since a proxy would answer for a dead machine.

### Correcting dates

A corrected request moves at once to the place that the right date would have given it. If it's held, it stays with its holder, who isn't told, and takes that place if it goes back. A correction that would leave a request perfected before it was received gets `ERR early`. So to move both dates later, correct `perfected` first, and to move both earlier, correct `received` first.

### Refusals

A refusal is `ERR` and a word. These change nothing, and leave the connection open:

| Word | Why |
|-|-|
| `unknown` | The line isn't a command, as when it's blank or in lower case |
| `syntax` | An argument is missing, extra or malformed |
| `future` | A date is after today |
| `past` | A date is before 1900-01-01 |
| `early` | The request would be perfected before it was received |
| `missing` | There's no such request |
| `perfected`, `finished` | The request already is |
| `incomplete` | The request has no perfected date to correct. `PERFECT` gives it one |
| `empty` | No request came in the time that `TAKE` gave |
| `holding` | For `TAKE`, this caseworker holds as many requests as they may. For `NAME`, this connection holds one without a name |
| `named` | This connection has already given a different name |
| `unheld` | This caseworker, or the one that `RELEASE` names, doesn't hold that request |
| `unavailable` | The disk is full or failing, so try again later. Or the memory is short, as [Memory](#memory) explains |

But `unknown` closes a connection that hasn't yet had an `OK`, and none of its later lines run, since it may be speaking another protocol.

Any connection is closed after `long` (the line is over 4,096 bytes), `busy` (there are too many connections), `stopping` (the server is shutting down) and `unconfirmed` (the disk failed). After `unconfirmed`, or no reply, a change may or may not have been saved, so look before you send it again.

**Sending an `ENTER` twice makes two requests, and neither can be withdrawn.** To look for one that got no answer, start from the last number that you were given, or 0, and `SHOW` each higher number in turn until you get `ERR missing`. Requests are numbered in order with no gaps, so if none of those has your dates and subject, it wasn't saved.

At a shutdown, each line that was saved gets its `OK`. Then comes `ERR stopping`, and neither that line nor any later one has changed anything, so they can be sent again. A shutdown can give `unconfirmed` or `unavailable` only where a single save takes seconds.

## What's proved

`stet prove` checks these for every input. They're about the saved requests, and single steps on the way to them. How the steps work together is [only tested](#whats-only-tested).

**Once a command reaches the requests** (src/state.stet and src/office.stet):

- It changes its request as the table says, and changes no other. It's refused exactly when the office's rules call for that, with the right reason, and then changes no request.
- A caseworker who's under their limit gets the first request in their track, if it has any. The order has no ties, and a returned, released or corrected request stands just where its priority, perfected date and number now put it.
- A request has one holder at most, and nobody holds more than ten, or more than one without a name. It keeps its holder and its `taken` date until it's finished or returned for that holder, or released from them.
- No request is ever removed, a finished one stays finished, and a new one gets the highest number.
- The track depends only on the pages and the offices, and never changes.
- A request is never perfected before it was received, or queued before it's perfected. Only a correction changes a received or perfected date, and it changes nothing else.
- `REPORT` finds the true length and the oldest request, and `NAME` and `HELD` find just the requests that they should list.

**Before it gets there** (src/commands.stet, src/talk.stet, src/taking.stet and src/memory.stet):

- A line that the parser rejects is refused for the parser's reason, and never reaches the requests.
- No line records a received or perfected date that's before 1900, or after the server's date.
- `TAKE`, `FINISH` and `RETURN` act only for the caseworker who sent them, and a `taken` date is the last one read from the clock. A connection's name never changes, and a refused line gives it none.
- No line begins a change if the server last found that it was stopping. None takes a request if it last found the connection broken.
- After an `OK`, the server closes a connection in the normal way only for `unconfirmed`. It may still drop one with an error, as for `long`, `stopping` or a timeout.
- The rule that picks which commands to refuse on short memory picks just those under [Memory](#memory).

**Sweeps,** which return abandoned requests to their queues (src/sweeps.stet and src/lobby.stet):

- The server tries a sweep before it listens. One is owed at a start, and whenever it notes that someone has left who tried to take a request without a name.
- That stays owed until a sweep that began afterward succeeds, and a `TAKE` goes ahead only if none was owed when it last looked.
- A sweep succeeds only if it hands back each request whose unnamed holder it found gone, with no failure to save. It hands back no other.

**Snapshots,** which are saved copies of all the requests (src/proofs/snapshot.stet):

- Loading one gives back the same requests, holders, queues and next number. Each saved request and command reads back from its bytes as it was written.

## What's only tested

Everything else is only tested, including these:

- Parsing a line into the right command, wording its reply, and working out today's date and a request's age.
- That `NAME` gives a connection its name or is refused, and when a typo closes a connection.
- Waiting: that a caseworker's turn comes, in the right order, and that a `TAKE` can end without one.
- Telling connections apart, and noticing that one has ended, gone silent or died.
- That no later request passes an abandoned one, however connections and sweeps overlap, and that a sweep ever succeeds.
- That confirmed changes survive a crash, a power failure or a bad disk, and that an older build's data opens.
- That a shutdown answers each line that it saved.
- That short memory really refuses those commands, lets the others work, and disconnects nobody who sends one line at a time.
- That the server starts only with enough memory to answer, and the limits on connections and on a line's length.

`stet test --scripts` runs the tests. Those in src/scenes/ run the whole server on a simulated network and disk, with faults, and compare it with a plain model of the office. The scripts in test/ run the built server under load, and with its memory full. Run slow/dead_holders.py by hand, since it takes five minutes.

Two things are checked as the server runs. A snapshot is refused if a request in it has its dates in the wrong order, or a caseworker holds too many. And each answer from the saved state has to be the kind that was asked for.

## Looking after the server

Today's date is the server's own, which `TZ` can change. Only the user who runs the server can read its data, and only one server can use a folder at a time.

### Memory

All of the requests are kept in memory too. The server may use all of the machine's or the container's memory, unless you set a limit such as `STET_MEMORY=2G`, and it takes one connection for each megabyte.

When memory is full, it refuses `ENTER` and `PERFECT`, and a named `TAKE` if it last counted at least 1,000 held requests. They work again once the server is given more.

It always starts under the limit that its data was entered with. If the limit has been lowered so far that it couldn't answer, it exits with 1 and says to give it more, and nothing is lost. Just above that point it starts, but may refuse any change but `FINISH`, or disconnect people, so give it more then too.

### Changing builds

Stop the server with SIGTERM before you replace it with another build. If an earlier build was killed instead, start this one once with `DATA_NEW_RULES=1`. Builds from before names can't read what this one saves, and those from before `CORRECT` can read a correction only once this one has been stopped with SIGTERM.

## The code

Start with src/office.stet, which has the rules. A line reaches them through these files in src/:

| File | Its job |
|-|-|
| talk.stet | Runs a connection. lines.stet gathers its lines, and silence.stet times the pauses |
| commands.stet | Carries out a line, which protocol.stet parses |
| taking.stet | Runs a `TAKE`'s wait. lobby.stet knows who is connected and who is waiting |
| engine.stet | Saves each command, unless memory.stet refuses it |
| state.stet | Passes it to the office |
