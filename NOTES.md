# Notes

## Rules that must always hold
1. If I'm told that a host is certain at some time, those are the settings that it had then, in whatever order and however often its reports arrived. That takes three things of the host, which the server can't check:
   - It reports every change, with its true time.
   - It never gives one number to two different reports that could be saved, even after it's reinstalled. A host that has lost count sends no change until a snapshot is saved under a number above all that it has used.
   - The last report that it had made by that time, or a later one, has been saved, if only in part, or refused. A `try-later` doesn't count.
2. After a missing change, a host stays uncertain until the gap is filled or a newer snapshot arrives. After a conflict, it's uncertain from the refused report's time until that of the first whole snapshot that has a higher number and is dated at that time or later. Each conflict is judged by itself.
3. A host that's uncertain or silent never votes on what is normal, and is never called an outlier. Every other host in the role votes.
4. A tied vote is reported as a split, with no outliers. Otherwise the outliers are exactly the voters that don't have the prevailing value.
5. The time that I'm given for when a difference began agrees with what I'm told if I ask about earlier times.
6. A report, a waiver or a withdrawal that was acknowledged is never lost or changed, even by a power loss. Nor is a conflict, once its refusal has been sent.
7. A datagram is saved or answered only if it's signed with the key for the name in it. Nobody can read the register, or make or withdraw a waiver, without a token.
8. A host is silent at a time exactly when the server has `--silent-after DAYS`, and the host's latest saved report, of those dated then or earlier, is at least DAYS times 24 hours old. That's judged at a question's `at`, or else by the server's clock. A report that's saved only in part counts, and a refused one doesn't. A host with no such report isn't silent.
9. A refused datagram never changes a saved report, and one that's refused as `bad-name` changes no answer at all. Repeating a refused datagram never changes an answer, unless it was refused as `in-future` or `out-of-order`. Those refusals aren't remembered, and a repeat is judged afresh. So the first is saved, or raises a conflict, once its time has come, and the second raises a conflict once another report has been saved under its number.
10. The server never runs with a token of under 16 bytes, or with a FLEET_SECRET that's that short or isn't UTF-8.
11. Something is hidden exactly when a waiver in force covers it, and all that's hidden is counted in that answer, once, for the lowest waiver that covers it.
    - A waiver is in force from its `from` up to, but not including, its `until` or its withdrawal, whichever is first. That's judged at a question's `at`, or else by the server's clock.
    - A withdrawn waiver stays withdrawn for a question with no `at`, even if the clock is set back. One with an `at` goes by the time that was recorded.
    - It applies only in its role, and only to `normal`, `drift` and `unusual` without `all`.
    - `ignore` covers the matching settings' normal values, splits and differences. `accept` covers only a matching host's difference on its setting, while the host has exactly that value.
12. Neither a waiver nor silence ever changes a host's role, settings, certainty or `history`. Nor does a waiver change a vote, or when and how a difference began.
13. A correctly signed datagram is treated alike whether its lines end with LF or CR LF, except that each byte counts toward its 8,192.

## Other rules

### Datagrams
- A datagram gets no reply, even if it's signed, unless its host's name is 1 to 253 printable ASCII characters and its number is from 1 to 10^18.
- Datagrams don't expire. Someone who has captured a signed one can send it again and get its reply, which isn't signed, and for most refusals has that host's highest number.
- If a report names a setting twice, the later part or line wins.
- Times are cut to whole microseconds.

### Gaps and conflicts
- A missing report may have been made at any time after the one before it, so the host is uncertain from that earlier report's time. A newer snapshot makes it certain from the snapshot's time on, and leaves the gap uncertain.
- A missing snapshot is a gap too, since it may have shown something that no change did.
- A signed report that's refused still uses up its number, so it leaves a gap until it's sent again correctly. But `too-many-hosts` uses none.
- A conflict counts from its own date, even if that's before the report that was saved under its number. If it's before all of the host's reports, `history` begins there, with `- uncertain`.
- A number far ahead is believed, even in a refused report. So one slip, such as sending a timestamp as the number, leaves a host uncertain until it sends a snapshot above that number. After 10^18, the highest, it can only carry on under a new name.
- The loss of a host's latest reports can't be seen until another arrives. A change with no edits serves to show that nothing was lost.
- An uncertain host's `settings` are a best guess from the whole reports that did arrive. `unusual` gives only its status.

### Questions
- Reports with the same time take effect together, and a question about that time includes them. With no `at`, a question covers every report, even from a clock that's a little fast.
- A late report can change the answers about the past. So can a restart with another `--silent-after`, which isn't saved.
- `drift` lists the largest group first, and groups of one size in the order of their first hosts' names.
- A bad token or an overlong line closes an administrator's connection, as do ten idle minutes. A mistyped question doesn't. The first line may have only 1,024 bytes.
- Empty changes add to `normal`, `drift` or `unusual` at most about five times what `hosts` takes after them, before the next snapshot. Those that an older server saved may add more if they came in over two parts each.

### When a difference began
- A difference begins when the host is outvoted, and not when it got its value. That can be the moment when a peer falls silent, though no report has that date, and it's then `vote-changed`.
- A host that was outvoted while it was silent differs from the report that ends its silence. The cause is `host-changed` if the value changed at that date, and otherwise `vote-changed`, though the vote turned earlier.
- A difference lasts as long as the host is an outlier on that setting, even if its value changes or it's uncertain or silent for a while. It ends when the host leaves the role, or the vote is split, has no voters or goes the host's way, even if that's because other hosts were uncertain or silent. While the host itself is uncertain or silent, that's judged by what `settings` gives.
- `since` doesn't say that it spans a gap. A host that differed before a gap, and seemed to all through it, has one difference, though the missing reports may have mended it for a while.

### Silence
- Only a report's date counts, so sending it again doesn't end a silence. A fast clock's report ends one only when its date comes, which takes up to five minutes. Until then, a question with no `at` covers that report, and still finds the host silent.
- To take a silent host out of its role, send a snapshot for it in another role, such as `retired`.

### Waivers
- Only a final `*` makes a prefix, so a setting whose name ends in `*` can be ignored only by a prefix, such as `a**`.
- In a command with no `from`, an `until` that has already come is a `bad-question`. That error comes before `unknown-role`.
- Half a surrogate pair in a VALUE or a REASON is read as U+FFFD.
- Each `ignore` or `accept` makes a new waiver, even if there's one just like it. One that got `try-later` or no reply may have been saved, which `waivers` shows.
- A pending waiver can be withdrawn, and is then never in force.
- A waiver with an earlier `from` changes the answers about the past, and withdrawing it doesn't change them back.
- `unusual` uses the waivers of the role that the host had at the time asked about.

### Saved data
- History is kept forever.
- Data from an older server still opens, but once a report with no edits has been saved, the older server refuses that data.
