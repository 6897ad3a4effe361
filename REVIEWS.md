# Reviews

## 2027-01-07, at 5042301
I found one bug, a small one. All of this was tried on the built server:

- About 13,000 drawn fleets against a new model, written apart from the one in the tests, with `--silent-after` off, 1 and 2. They had lost, repeated, reordered and conflicting datagrams, changes of role, waivers, fast clocks and kills. Every reply matched, `since` included.
- Odd names, values, times (years 0 and 9999, offsets, a leap second), commands, tokens and DAYS, and the README's example.
- Strangers, another host's key, eight administrators at once, and a second server on the same data, also through a link.
- The data's files cut short, altered or removed. The server answered as before, gave `try-later` or exited with code 4.
- Snapshots of 1,000 parts and 790,000 settings, and a year of 1,000 hosts. Reports were acknowledged within about 10 ms while four slow questions ran.

Below, D1 is 2025-01-01T00:00:00Z, D2 is the next day, and so on.

### Bug: a datagram whose lines all end with CR LF is dropped, with no reply
**Input.** Host k saves snapshot 1 in role k, dated D1, with `set x 1`. It then sends this, where SIGNATURE is right for all that follows its line:

    SIGNATURE\r\nreport k 2 1/1 2025-01-02T00:00:00Z change\r\nset x 2\r\n

**Right answer.** `saved k 2 1`, and then `settings k` has `set x "2"`. NOTES.md says "A line of a datagram may end with CR LF", and README.md shows the signature as the first of those lines.

**What it did.** It gave no reply and kept no trace, so `settings k at D3` still gave `k k certain` and `set x "1"`. A host that always writes CR LF never appears in `hosts`. The same bytes without the first `\r` are saved.

### For the owner to decide
README.md or NOTES.md allows each of these, but each could mislead or hurt a user. The first three have `--silent-after 7`.

1. **Peers falling silent can restart a difference's `since`.** t, u and v send snapshots on D1, and only t has `root` on. t reports every five days, and u and v next on D21. No value ever changes. `unusual t` gives `since D1 joined` at D6, but `since D21 vote-changed` at D21. In between, t is the only voter, so `normal` shows `root` on as normal.
2. **A host that's outvoted while silent is dated from its return.** p, q and r have `ssl` 1 on D1. p and q upgrade on D11 and keep reporting, and r next reports on D21. It gets `since D21 vote-changed`, though the vote turned ten days earlier. This is NOTES.md's first open question.
3. **A host with a fast clock stays silent after it reports.** With a change dated 200 s ahead and saved, `settings` still gives `silent last D1`. This is the second open question.
4. **`unusual` slows as silences pile up, and history is kept forever.** README.md's slow case, with `--silent-after 1`, took 2 s after a month, 12 s after six and 31 s after a year, against 4 s without the option. Four such questions at once took 111 s each.
5. **A reinstalled host can be certain of settings that it never had, though its snapshot arrived.** Host a saves snapshot 1 with `old` 1. Once reinstalled, it sends another snapshot 1 with `new` 1 and a blank line, which is `malformed` and raises no conflict. Its change 2 sets `x`, and it's then `certain` with `old` and `x`. README.md's table of replies can be read as promising `conflict` here.
6. **A conflict from an unset clock spoils the past, and not the present.** Host b saves snapshots 1 and 2 on D1 and D2. Once reinstalled, it sends snapshot 1 dated 1970, and gets `conflict`. It stays `certain` with its old settings, and D1 becomes uncertain for good.
7. **One bad number can end a host's name.** After a `malformed` report numbered 10^18, the host is `uncertain missing 3-1000000000000000000` despite a good snapshot 2. No command undoes that.

## 2027-01-07, at 8b329b8
I found two bugs. The code is the same as in the review above, so I looked where it didn't. All of this was tried on the built server:

- Long runs of changes between snapshots, up to 8.6 million reports, and questions that are abandoned or short of memory.
- Data written by three earlier versions (a9693cf, 3ebc9cb and d24246b), each stopped and killed. After the upgrade, 369 answers matched those of a new register with the same reports. Going back either worked or was refused, and lost nothing.
- Writes that fail at a limit on file size, and then work again. SIGTERM and SIGINT with eight senders busy. No acknowledged report was lost.
- A data folder that holds other files, or that's moved, replaced or removed while in use. Ports that are taken, and IPv6.
- 50,000 questions sent at once, half-closed connections, commands cut short, lines that look like HTTP or TLS, empty and 65 KB datagrams, and odd tokens and secrets.

D1 is 2025-01-01T00:00:00Z, D2 is the next day, and so on.

### Bug 1: a month of empty changes makes `drift` take over two minutes
**Input.** 1,000 hosts in role web each send a snapshot of 2,000 packages on D1. Only h0 differs, in one package. Each then sends a change with no edits every five minutes for 30 days, and none is lost. There are no waivers, and no `--silent-after`.

**Right answer.** The same lines, within seconds. SPEC.md has snapshots only occasionally, and README.md and NOTES.md both suggest empty changes. README.md gives about 2 s for this many hosts and packages with daily snapshots, and doesn't say that rarer ones cost more. `hosts` shows that those reports can be gone through in under 3 s.

**What it did.** The answers were right, but slow:

| Asked | `hosts` | `normal web` | `drift web` | `unusual h0` |
|-|-|-|-|-|
| After 7 days | 0.6 s | 10 s | 20 s | 19 s |
| After 30 days | 2.4 s | 68 s | 133 s | 132 s |
| Once each host had sent the same snapshot again | 0.1 s | 0.4 s | 0.7 s | 44 s |

`drift web` took 1 s before the changes. It took 11 s after a month of hourly ones, and 99 s for 60 hosts after a year of one every five minutes.

### Bug 2: a FLEET_SECRET that isn't UTF-8 is accepted, but isn't the secret that's used
**Input.** Start the server with `FLEET_SECRET=$'caf\xe9-0123456789abcdef'`, and send a snapshot with README.md's `send`. Raw random bytes would seldom be UTF-8 either. Then start it with `FLEET_SECRET=$'\xff\xff\xff\xff'`.

**Right answer.** README.md asks only for 16 bytes, and says that a host's key is the HMAC of its name under FLEET_SECRET. So the first should give `saved`, or else the server should refuse to start, as it does for such a token. The second has 4 bytes, so the server should exit with code 2.

**What it did.** It started both times, and logged nothing about the secret. Correctly signed reports got no reply, and `hosts` stayed empty. With `e` in place of `\xe9`, the snapshot is saved.

### For the owner to decide
README.md or NOTES.md allows each of these, or doesn't speak of it, but each could mislead or hurt a user.

1. **A reinstalled host can stay certain of its old settings, though its snapshot arrived and was well formed.** Host a's report 1 was lost, and it saved snapshot 2 and change 3 on D1 and D2. Once reinstalled, it sends snapshot 1 dated D10, and gets `out-of-order`. It's still `certain`, with the old settings. The same happens if number 1 was saved and the new clock is an hour fast, which gives `in-future`.
2. **One datagram that a peer loses can restart a difference's `since`.** t, u and v send snapshots on D1, and only t has `root` on, so it has `since D1 joined`. u's report 2 is lost, and its snapshot 3 on D20 has the same value. t now has `since D20 vote-changed`, and D1 to D20 has become a split. This needs no `--silent-after`.
3. **Two clones make all the other hosts outliers.** Of 60 hosts, m0 and m1 share a `machine-id`, and the rest each have their own. The shared one is `normal` with `votes 2/60`. `drift` lists the other 58, and `unusual m0` finds nothing.
4. **A host that's broken into can hide a difference, even in the past.** One whose latest report is a D1 snapshot with `root` on can later send a change, also dated D1, that turns it off. Then neither `history` nor `unusual at D5` shows that it was ever on. Any host can also join any role with a backdated snapshot: one turned another host's 1-to-2 difference into a split from D1 on.
5. **Retired hosts fill the register for good.** With 100,000 hosts in role `retired`, a new one gets `too-many-hosts`, and no command frees a name. A fleet that replaces 300 machines a day under new names would get there within a year.
6. **A question goes on after its asker hangs up.** With the month of hourly changes above, I gave up on `drift web` five times, each after a second, as README.md's `ask` does. The next one took 68 s instead of 11 s.
7. **A question that runs out of memory gets no `error` line.** With `STET_MEMORY=128M`, `unusual` for a host that differs in 2,000 packages among 1,000 hosts had its connection reset. The server logged why and carried on. 256M was enough.
