# Reviews

## 2027-01-07, of 4a8746f

**No bug found.**

### What I tried
All of this ran on the built server, except where it says simulated.

- The edges of the track limits, dates, numbers, timeouts and line length. Odd subjects, some like a reply or like HTTP. Half a line and then a close, an HTTP stranger, and several time zones.
- 48,000 random commands of every kind from named and unnamed callers, with kills and restarts. Each reply matched a model that I wrote separately.
- 60 callers taking, correcting, returning, releasing and dropping out at once: each of 20,000 requests was finished once. 900 waiters were served in order. `TAKE … 0` never got a false `empty` beside other waiters, even ones who held ten, or on a simulated slow disk.
- SIGTERM and SIGKILL while busy, a file size limit that stood in for a full disk, a second server on the same folder, a linked folder, and data that was damaged, removed or replaced while in use. The one loss to note: a log that I cut in half after a kill starts without its lost half, with a warning.
- Full memory at about 30 limits from 16M to 128M, with restarts. At nine settings I also sent corrections, expedites and takes in bulk. Nobody was cut off. A million requests took 13 s to enter, 10 s to correct and 2 s to load.

Not tried: an older build's data, a real power failure, a peer that dies silently, and the 30-minute timeout.

### Gaps for the owner to decide
README.md or NOTES.md names each of these. I saw each, and it could hurt a user.

1. **On data that far overfills its memory, the server answers nobody.** I filled it at `STET_MEMORY=64M` (186,625 requests), and restarted it at 36M, 32M and 24M. It printed `listening on …`, but even `REPORT simple` got no reply in 30 s. Its log gives the reason, and nothing was lost. At 40M it worked. README.md says only that it "may then disconnect people". Should it refuse to start when it can't serve anyone?
2. **A repeated `ENTER` can't be found or undone easily.** I killed the server under eight clerks, and seven requests had been saved with no reply. README.md says to look before sending again, but the only way is to `SHOW` numbers one by one. Sending again makes a second request, which can't be withdrawn.
3. **A named caseworker can be given a request after they've disconnected,** and it then stays theirs until someone notices. Ann sent `TAKE simple` and closed her connection, and `HELD simple` later listed `1:ann`. I saw that on a simulated slow disk, and with a megabyte of lines sent behind the `TAKE`. With 100 KB behind it, the wait ended as it should.
4. **A repeated `RELEASE` takes a request that has been handed out again.** With `RELEASE 1 -`, the next unnamed caseworker's `FINISH 1` got `ERR unheld`. That's settled, and README.md warns of it. It doesn't warn that `RELEASE 1 ann` does the same if Ann has taken the request again, as she will if it's still first.
5. **An unnamed holder who pauses partway through a line loses their request.** One sent `FINI` and then nothing. They were disconnected with no message, and the request went back. NOTES.md gives them a minute. That matters only for a client that sends each key as it's typed.
6. **Correcting two mistyped dates works in one order only.** After `ENTER 2016-12-01 2016-12-04 …`, `CORRECT n received 2026-12-01` gets `ERR early` until `perfected` has been corrected. This is the open question in NOTES.md. SPEC.md supports the refusal.

## 2027-01-07, second review, of 623f7bb

**One small bug, which delays a request and loses nothing.** I looked where the review above didn't.

### Bug: a dead machine can keep a request for 16 minutes, and not three
**Input.** On a fresh server:
1. An unnamed caseworker sends `TAKE complex`, and waits. Bo sends `NAME bo` and `TAKE complex`, and waits behind them.
2. The first one's machine drops off the network without closing its connection, as when a laptop is shut. To stand in for that, I gave the client's socket a filter that drops every packet (`SO_ATTACH_FILTER`, with the one instruction `ret 0`).
3. Two minutes later, a clerk sends `ENTER 2026-01-01 2026-01-02 500 0 Big`.

**Right answer.** The request should go back, and on to Bo, within about three minutes. README.md says: "If an unnamed holder's machine silently dies, their request stays held until TCP keepalive ends the connection, after about three minutes."

**What it did.** `HELD complex` listed the request under the dead caseworker, and `REPORT complex` gave `length=0`. Bo got it 938 s after it was entered, which was 1,058 s after the machine died. A run with a 20 s gap in step 3 also took 938 s.

An unnamed holder whose machine died just as they sent `SHOW`, so that the reply never arrived, kept theirs for 941 s. Only a holder with no reply on its way lost theirs on time, in 193 s. All of this was on Linux, with its default `tcp_retries2` of 15.

### What else I tried
All of this ran on the built server, and found no bug.

- **Older builds' data.** I built 6de34ca, 6d6cf7a, 7eba8dc and cc00bd5, and moved the data of 1,500 random commands from each to this build, and from this build to each, after SIGTERM and after SIGKILL. Each start kept every request, or refused as README.md says and harmed nothing.
- **Timeouts, in real time.** Silent clerks and caseworkers who held nothing were dropped at 30 minutes, or up to a minute sooner after a release. Holders, a holder's namesake and waiters were still there at 35. Half a line was dropped after a minute. I also waited across midnight, and gave misspelled time zones, which stop the start.
- **A failing or slow disk,** by injecting errors and delays into its system calls. Each `OK` outlasted a kill, and no `ERR unavailable` was saved. SIGTERM during a piped import saved just the lines that got `OK` or `unconfirmed`. With 40 caseworkers taking and dropping out on a slow disk, another's `TAKE` took 0.35 s at most.
- **Full memory,** in about 270 settings from 16M to 138M, chosen around the points where it grows in a jump, with subjects of 4 to 4,000 bytes. I also tried it with a file size limit for a full disk, with 60,000 short connections and with 100,000 names. Nobody was cut off.
- **Crowds and text.** 14,000 waiters each got a different request, and all went back after disconnects and a kill. Limits of 64 to 1,024 open files lost no save. About 13,000 different characters in a subject were kept or refused as NOTES.md says.

Not tried: a real power failure, a container's own memory limit, and a handoff by `stet deploy`.

### Gaps for the owner to decide
The six above are still open. These add to them.

7. **A named caseworker whose machine dies while they wait is still given a request, and keeps it.** This is gap 3, but it needs no slow disk or long input. Ann sent `TAKE simple` and dropped off the network, and a request came 20 s later. `HELD simple` still listed `1:ann` after 21 minutes, when I stopped. She was never told of it, and `REPORT` leaves it out, so even an expedited request would sit until she or a supervisor looks. A request that came four minutes after she dropped off stayed in the queue.
8. **A shutdown can be reported as a disk failure.** With 20 ms syncs, I piped in 300 `ENTER`s and sent SIGTERM. The clerk got 200 `OK`s and then `ERR unconfirmed`, and 201 were saved. With 3 s syncs, a `TAKE` got `ERR unavailable`. README.md blames the disk or the memory for those words. Its advice to look before sending again still holds, and leads to gap 2.
