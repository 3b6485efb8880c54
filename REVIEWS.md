# Reviews

## 2027-01-07, of 4a8746f

**No bug found.**

### What I tried
All of this ran on the built server, except where it says simulated.

- The edges of the track limits, dates, numbers, timeouts and line length. Odd subjects, some like a reply or like HTTP. Half a line and then a close, an HTTP stranger, and several time zones.
- 48,000 random commands of every kind from named and unnamed callers, with kills and restarts. Each reply matched a model that I wrote separately.
- 60 callers taking, correcting, returning, releasing and dropping out at once: each of 20,000 requests was finished once. 900 waiters were served in order. `TAKE … 0` never got a false `empty` beside other waiters, even ones who held ten, or on a simulated slow disk.
- SIGTERM and SIGKILL while busy, a file size limit that stood in for a full disk, a second server on the same folder, a linked folder, and data that was damaged, removed or replaced while in use. The one loss to note: a log that I cut in half after a kill starts without its lost half, with a warning.
- Full memory at about 30 limits from 16M to 128M, with restarts. At nine settings I also sent corrections, expedites and takes in bulk. Nobody was cut off. A million requests took 13 s to enter, 10 s to correct and 2 s to load.

Not tried: an older build's data, a real power failure, a peer that dies silently, and the 30-minute timeout.

### Gaps for the owner to decide
README.md or NOTES.md names each of these. I saw each, and it could hurt a user.

1. **On data that far overfills its memory, the server answers nobody.** I filled it at `STET_MEMORY=64M` (186,625 requests), and restarted it at 36M, 32M and 24M. It printed `listening on …`, but even `REPORT simple` got no reply in 30 s. Its log gives the reason, and nothing was lost. At 40M it worked. README.md says only that it "may then disconnect people". Should it refuse to start when it can't serve anyone?
2. **A repeated `ENTER` can't be found or undone easily.** I killed the server under eight clerks, and seven requests had been saved with no reply. README.md says to look before sending again, but the only way is to `SHOW` numbers one by one. Sending again makes a second request, which can't be withdrawn.
3. **A named caseworker can be given a request after they've disconnected,** and it then stays theirs until someone notices. Ann sent `TAKE simple` and closed her connection, and `HELD simple` later listed `1:ann`. I saw that on a simulated slow disk, and with a megabyte of lines sent behind the `TAKE`. With 100 KB behind it, the wait ended as it should.
4. **A repeated `RELEASE` takes a request that has been handed out again.** With `RELEASE 1 -`, the next unnamed caseworker's `FINISH 1` got `ERR unheld`. That's settled, and README.md warns of it. It doesn't warn that `RELEASE 1 ann` does the same if Ann has taken the request again, as she will if it's still first.
5. **An unnamed holder who pauses partway through a line loses their request.** One sent `FINI` and then nothing. They were disconnected with no message, and the request went back. NOTES.md gives them a minute. That matters only for a client that sends each key as it's typed.
6. **Correcting two mistyped dates works in one order only.** After `ENTER 2016-12-01 2016-12-04 …`, `CORRECT n received 2026-12-01` gets `ERR early` until `perfected` has been corrected. This is the open question in NOTES.md. SPEC.md supports the refusal.
