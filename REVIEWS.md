# Reviews

## 2027-01-07, at 5042301
I found one bug, a small one. All of this was tried on the built server:

- About 13,000 drawn fleets against a new model, written apart from the one in the tests, with `--silent-after` off, 1 and 2. They had lost, repeated, reordered and conflicting datagrams, changes of role, waivers, fast clocks and kills. Every reply matched, `since` included.
- Odd names, values, times (years 0 and 9999, offsets, a leap second), commands, tokens and DAYS, and the README's example.
- Strangers, another host's key, eight administrators at once, and a second server on the same data, also through a link.
- The data's files cut short, altered or removed. The server answered as before, gave `try-later` or exited with code 4.
- Snapshots of 1,000 parts and 790,000 settings, and a year of 1,000 hosts. Reports were acknowledged within about 10 ms while four slow questions ran.

Below, D1 is 2025-01-01T00:00:00Z, D2 is the next day, and so on.

### Bug: a datagram whose lines all end with CR LF is dropped, with no reply
**Input.** Host k saves snapshot 1 in role k, dated D1, with `set x 1`. It then sends this, where SIGNATURE is right for all that follows its line:

    SIGNATURE\r\nreport k 2 1/1 2025-01-02T00:00:00Z change\r\nset x 2\r\n

**Right answer.** `saved k 2 1`, and then `settings k` has `set x "2"`. NOTES.md says "A line of a datagram may end with CR LF", and README.md shows the signature as the first of those lines.

**What it did.** It gave no reply and kept no trace, so `settings k at D3` still gave `k k certain` and `set x "1"`. A host that always writes CR LF never appears in `hosts`. The same bytes without the first `\r` are saved.

### For the owner to decide
README.md or NOTES.md allows each of these, but each could mislead or hurt a user. The first three have `--silent-after 7`.

1. **Peers falling silent can restart a difference's `since`.** t, u and v send snapshots on D1, and only t has `root` on. t reports every five days, and u and v next on D21. No value ever changes. `unusual t` gives `since D1 joined` at D6, but `since D21 vote-changed` at D21. In between, t is the only voter, so `normal` shows `root` on as normal.
2. **A host that's outvoted while silent is dated from its return.** p, q and r have `ssl` 1 on D1. p and q upgrade on D11 and keep reporting, and r next reports on D21. It gets `since D21 vote-changed`, though the vote turned ten days earlier. This is NOTES.md's first open question.
3. **A host with a fast clock stays silent after it reports.** With a change dated 200 s ahead and saved, `settings` still gives `silent last D1`. This is the second open question.
4. **`unusual` slows as silences pile up, and history is kept forever.** README.md's slow case, with `--silent-after 1`, took 2 s after a month, 12 s after six and 31 s after a year, against 4 s without the option. Four such questions at once took 111 s each.
5. **A reinstalled host can be certain of settings that it never had, though its snapshot arrived.** Host a saves snapshot 1 with `old` 1. Once reinstalled, it sends another snapshot 1 with `new` 1 and a blank line, which is `malformed` and raises no conflict. Its change 2 sets `x`, and it's then `certain` with `old` and `x`. README.md's table of replies can be read as promising `conflict` here.
6. **A conflict from an unset clock spoils the past, and not the present.** Host b saves snapshots 1 and 2 on D1 and D2. Once reinstalled, it sends snapshot 1 dated 1970, and gets `conflict`. It stays `certain` with its old settings, and D1 becomes uncertain for good.
7. **One bad number can end a host's name.** After a `malformed` report numbered 10^18, the host is `uncertain missing 3-1000000000000000000` despite a good snapshot 2. No command undoes that.
