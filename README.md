# Fleet Drift Register
Hosts send snapshots of their packages and settings over UDP, with numbered changes in between. The server keeps them all, and an administrator asks over TCP what any host had at any time, what's normal in a role, which hosts deviate, and since when. Differences that are expected can be waived, and hosts that have gone quiet can be left out of the vote.

## Try it
Build it with `stet build`, and then in bash:

```bash
export FLEET_SECRET=$(openssl rand -hex 16) token=$(openssl rand -hex 16)
ADMIN_TOKENS=ann:$token tmp/main --reports 127.0.0.1:7400 --admin 127.0.0.1:7400 --data data &
sleep 1

mac() { openssl dgst -sha256 -hmac "$1" -r | cut -c1-64; }
send() {  # HOST NUMBER TIME KIND EDIT...
  key=$(printf %s "$1" | mac "$FLEET_SECRET")
  body=$(printf '%s\n' "report $1 $2 1/1 $3 $4" "${@:5}")
  { cat <<< "$(mac "$key" <<< "$body")"$'\n'"$body" >&3; timeout 2 head -n 1 <&3; } 3<> /dev/udp/127.0.0.1/7400
}
ask() {
  { printf 'auth %s\n%s\n' "$token" "$*" >&3; timeout 1 cat <&3 | tail -n +2; } 3<> /dev/tcp/127.0.0.1/7400
}

for host in web1 web2 web3; do
  send $host 1 2027-01-01T09:00:00Z 'snapshot web' 'set package/openssl 3.0.1' 'set ssh/port 22'
done
send web3 2 2027-01-02T09:00:00Z change 'set ssh/port 2222'
send web1 2 2027-01-03T09:00:00Z change 'set package/openssl 3.0.2'
send web2 2 2027-01-04T09:00:00Z change 'set package/openssl 3.0.2'
ask unusual web3

send web1 4 2027-01-05T09:00:00Z change 'set motd hello'  # Change 3 is missing.
ask drift web

ask 'ignore web ssh/* "each host has its own port"'
ask drift web
kill $!
```

The answers are:

```
ok 4
web3 web certain
role web voters 3 uncertain 0
differs package/openssl "3.0.1" votes 1/3 normal "3.0.2" votes 2/3 since 2027-01-04T09:00:00Z vote-changed
differs ssh/port "2222" votes 1/3 normal "22" votes 2/3 since 2027-01-02T09:00:00Z host-changed

ok 4
role web voters 2 uncertain 1
abstains web1 web uncertain missing 3
split package/openssl "3.0.1" "3.0.2" votes 1/2
split ssh/port "22" "2222" votes 1/2

ok 1
waiver 1

ok 4
role web voters 2 uncertain 1
abstains web1 web uncertain missing 3
split package/openssl "3.0.1" "3.0.2" votes 1/2
waiver 1 hides 1
```

ADMIN_TOKENS is a list of `name:token`, separated by commas. FLEET_SECRET and each token need at least 16 bytes of UTF-8, or the server exits with code 2. Nothing is encrypted, so use a private network or a tunnel.

## Sending reports
A datagram is UTF-8 text of up to 8,192 bytes, though one of up to 1,200 is less likely to be lost:

    SIGNATURE
    report HOST NUMBER PART/PARTS TIME snapshot ROLE      or: … TIME change
    set SETTING VALUE
    unset SETTING

- Any line may end with LF or CR LF.
- SIGNATURE is the HMAC-SHA-256, in hex, of exactly the bytes after its line's line feed. The key is the host's own: the HMAC-SHA-256 of HOST under FLEET_SECRET, as 64 lower-case hex digits. Give a host only its key.
- A host numbers its snapshots and changes in one sequence, from 1. A snapshot replaces all of its settings, and a change edits them.
- A report may be cut into as many as 1,000 parts, which repeat its number, time and kind. It counts as missing until they've all arrived.
- TIME is RFC 3339. It mustn't go back as the numbers go up, or be over five minutes ahead of the server's clock.
- HOST and ROLE have up to 253 of `a-z 0-9 . _ -`, and SETTING up to 512 printable ASCII characters with no spaces. VALUE is the rest of the line. A package is a setting whose value is its version.

Send each datagram until it's saved or refused. Repeats and any order of arrival are fine. One without a good signature gets no reply.

A host must never reuse a number. One that's refused with `conflict` is uncertain from the refused report's time, until the time of the first whole snapshot that has a higher number and is dated at that time or later. No change ends that, nor does filling a gap. A refused snapshot that's sent again under a new number, with the same time, leaves no uncertain stretch.

The register can't know of a reused number if no conflicting datagram reaches it, and it has to trust that datagram's time. So after a reinstall, a host sends no change until a snapshot is saved under a new number, or it may be called certain with that change on top of its old settings. Conflicts from before the server began to record them have no effect.

| Reply | Meaning |
|-|-|
| `saved HOST NUMBER PART` | It's on disk. |
| `try-later HOST NUMBER` | It couldn't be saved just now. |
| `refused HOST NUMBER WHY highest N` | WHY is `malformed`, `in-future`, `out-of-order`, or `conflict` if something else was saved under that number and it isn't `in-future`. Only `conflict` raises a conflict. The refusal's effect is on disk. N is the highest number that the host has used, so a host that has lost count carries on with snapshot N + 1. |
| `refused HOST NUMBER too-many-hosts` | The register already has 100,000 hosts. |
| `refused HOST NUMBER bad-name` | HOST is 1 to 253 printable ASCII characters, but isn't a valid name, as with `Win1`. It still takes a signature under the key for HOST as it's written. Nothing is saved, and no number is used up. |

## Asking questions
Send `auth TOKEN`, and then a question or a command on each line, of up to 65,536 bytes. Add `at TIME` to any question to ask about the past. Each reply is `ok N` followed by N lines, or `error` and one of `denied`, `bad-question`, `unknown-host`, `unknown-role`, `unknown-waiver` and `try-later`. A value is shown as a JSON string, or as `absent`.

| Question | Answer |
|-|-|
| `hosts` | Each host's role, whether it's certain, which reports are missing, and the numbers whose conflicts hold, as in `web1 web uncertain missing 7 conflict 1-3,5` |
| `settings HOST` | That line for one host, and its settings |
| `history HOST SETTING` | Each time that the value, the host's role or its certainty changed |
| `normal ROLE` | Each setting's prevailing value, or the values that are tied |
| `drift ROLE` | The uncertain and silent hosts, the splits, and each group of hosts that deviate in the same way |
| `unusual HOST` | Each setting for which the host is an outlier, and since when |
| `waivers ROLE` | Every waiver that was ever made for the role |

After its `since`, a difference says how it began: `host-changed`, `vote-changed` if the host kept its value and was outvoted, `joined` if it differed when it was first seen in the role, or `after-gap-from TIME` if it may have begun as early as TIME, while the host was uncertain.

With 1,000 hosts in a role, 2,000 packages on each and a month of daily snapshots, a question takes up to about 2 s, and the data takes 700 MB of disk. `unusual` reads the role's whole history, and takes longer the more gaps it has: about 6 s for a host that differs in every package, if each host lost a change every five days. Reports are still received meanwhile.

Changes add to that. `hosts`, `normal` and `drift` read those since each host's latest snapshot, and `unusual` reads all that the role's hosts have ever sent:

- A million empty changes add about 0.3 s to `hosts` or `normal`, and about twice that to `drift` or `unusual`. A thousand hosts that send one hourly take six weeks to send so many. They cost up to twice as much if they lie closely among changes with edits, or were saved by an older server, which didn't mark them as empty.
- A million changes with one edit each add about 1.5 s to `drift` or `unusual`. Each further edit costs about what a setting in a snapshot does.

So have each host send a snapshot daily, or at least once in every thousand changes. That keeps `normal` and `drift` quick, but doesn't shorten the history that `unusual` reads, so send empty changes no more often than you need them. A few a day are enough to keep a vote.

## Leaving out hosts that have gone quiet
    tmp/main --reports 127.0.0.1:7400 --admin 127.0.0.1:7400 --silent-after 7

With `--silent-after DAYS`, a host is silent once its latest saved report is DAYS times 24 hours old. That's judged at a question's `at`, or else by the server's clock, from the reports dated then or earlier. A report that's saved only in part counts, and a refused one doesn't. DAYS is a whole number from 1 to 3650, or the server exits with code 2. Without the option, no host is silent.

A silent host doesn't vote and is never an outlier, but keeps its role, settings, certainty and `history`. Its status ends with the date of that report, and `unusual` gives only that. `drift lab` might answer:

    role lab voters 3 uncertain 0 silent 2
    abstains lab4 lab certain silent last 2026-01-01T00:00:00Z
    abstains lab5 lab certain silent last 2026-01-01T00:00:00Z
    group lab3
      differs ssl "1" votes 1/3 normal "2" votes 2/3

The `role` line has `silent N` only if N isn't 0, and counts a host that's both uncertain and silent only as uncertain. A host with nothing to report can keep its vote by sending a change with no edits.

The option usually adds little or nothing to a question's time. The exception is `unusual`, for which each silence costs what a gap does, so choose more days than your hosts leave between reports. If 1,000 hosts each fell silent daily for a month, it takes about 5.5 s instead of 2.5 s for a host that differs in 2,000 packages, no two with the same history.

## Waiving what's expected
    ignore ROLE SETTINGS [from TIME] [until TIME] REASON
    accept ROLE HOSTS SETTING VALUE [from TIME] [until TIME] REASON
    withdraw N

SETTINGS and HOSTS are each a name, or a prefix with a final `*`, and needn't match anything yet. SETTING is exact. VALUE is a JSON string or `absent`, and REASON is a JSON string that isn't empty:

    ignore edge net/* "per host"
    accept edge eu* ntp "eu" "local time server"
    accept edge us3 root "yes" until 2030-01-08T00:00:00Z "repair"

The answer is `waiver N` or `withdrawn N`, once it's on disk. Waivers are numbered from 1 across the register. A command can't have an `at`, and its `until` has to be after its `from`.

A waiver is in force from its `from`, which by default is when it's made, up to but not including its `until` or its withdrawal. Withdrawing one that has ended changes nothing. A question uses the waivers that are in force at its `at`, or else by the server's clock.

A waiver applies only in its role, and only to `normal`, `drift` and `unusual`:

- `ignore` hides the matching settings' normal values, splits and differences.
- `accept` hides a matching host's difference on that setting, while it has exactly that value. It never hides a split or a normal value.
- `drift` groups hosts by the differences that remain.
- The answer ends with `waiver N hides COUNT` for each waiver that hid something. A normal value, a split or one host's one difference counts once, for the lowest waiver that covers it.
- With `all` after the role or host, as in `drift web all at TIME`, nothing is hidden.

`waivers ROLE` has a line for each, in number order. STATE is `pending`, `active` or `ended` at the time asked about, and the TIME after a NAME is the server's:

    waiver N STATE COMMAND by NAME TIME [withdrawn by NAME TIME]

A thousand waivers usually add under a tenth to a question's time. The worst case that we've found doubles it, with names of 500 bytes and a prefix of every length.

## Limits
- A `malformed`, `in-future` or `out-of-order` refusal raises no conflict. So a reinstalled host may stay certain of its old settings until it sends a number above its highest.
- A peer's gap or silence can restart a `since`. After `vote-changed`, `history` shows how long the host has had its value.
- A host's dates are trusted, so one that's broken into can backdate reports.
- Retired hosts still count toward the 100,000.
- A question goes on after its asker hangs up, and one that runs out of memory loses its connection.

## What's proved, and what isn't
The proofs cover what's saved, and what an answer should say. They trust the store for what its tables hold, and the libraries for HMAC and tokens. These steps on either side of them are only tested:

- Reading datagrams, questions, commands and `--silent-after`, and handing what was read, and the server's clock, to the proved code.
- Writing replies and answers as text, and making the lists that `hosts`, `settings`, `history` and `waivers` give.

Nor is it proved that a question never panics.

### Proved
- **Saving reports** (`Register.receive`, src/register_rules.stet, src/intake.stet).
  - A part that fits with what's saved is saved as it was read, unless its host is new and the register is full.
  - A part that's refused for any other reason only uses up its number. It also records a conflict exactly when something else was saved under that number, unless the part is `malformed` or over five minutes ahead.
  - No saved report or conflict is ever altered or removed, and a host's highest number never falls.
  - The register stays consistent, as the proofs below need: each report's parts are counted right, a report that's marked empty has no edits, each role lists all its hosts, and each host's times are in order.
  - `saved`, and any refusal but `bad-name`, is only sent after the store has said that the change is on disk.
- **One host** (`Register.view_at`, src/register_truth.stet). Its role, certainty and settings at any time are those that its saved reports and conflicts give.
  - A missing report or part leaves it uncertain, once that number or a later one has been heard of. That lasts until the gap is filled, or until a newer whole snapshot.
  - A conflict leaves it uncertain from the conflict's own time, until a whole snapshot that has a higher number and isn't dated earlier.
  - It's certain if it has no gap since a snapshot that ended all of its conflicts.
- **A certain host really had those settings** (src/register_truth.stet), whatever was lost or refused. That takes three things which the server can't check: the host reports every change with its true time, it never reuses a number, and the server has heard of the last report that it had made by the time asked about, or of a later one.
- **Silence** (`Register.view_at`, src/register_truth.stet). A host is silent exactly when there's a limit, and its latest saved report by then, whole or not, is at least that old. Its status has that report's date, and the same role, certainty and settings as with no limit.
- **The vote** (src/peers.stet, `Survey.new`). Each host in the role that's certain and not silent votes exactly once on each setting, for its own value, and no other host votes. A value prevails exactly when it has more votes than any other. A tie is a split with no outliers, and otherwise the outliers are exactly the voters that have another value.
- **`normal`, `drift` and `unusual`** (src/findings.stet). Their hosts, values and counts agree with that vote, whatever is waived, and a split names just the values that are tied for the most. Which numbers are missing or in conflict is only tested. Apart from what's hidden:
  - `normal` leaves out only what's normally absent.
  - `drift` leaves out no uncertain or silent host, split or outlier, and each host in a group has exactly that group's differences.
  - `unusual` has just the settings for which the host is an outlier.
- **Part of `history` and `since`** (`Register.follow`, src/register_shortcuts.stet, src/running_tally.stet). Each past state of a host that they work from has the role, certainty and value that `settings` gives for that time, and `since` finds the right winner from the votes that it's given. That they miss no change, and when and why a difference began, are only tested.
- **What's hidden** (src/waived.stet, src/hidden.stet, src/findings.stet). A normal value, a split or a difference is hidden exactly when a saved waiver of that role is in force and covers it. Each is counted once, for the lowest such waiver, and nothing else is counted.
- **Saving waivers** (src/register_waivers.stet, src/register_rules.stet, src/talk.stet).
  - A waiver that's made is saved under a new number, with the terms that it was given, and one that's withdrawn has ended. That no other waiver is made or ended with it, and the name and time that a withdrawal records, are only tested.
  - A command changes nothing but the waivers, and no report changes those.
  - No saved waiver or withdrawal is ever altered or removed.
  - `ok` is only sent after the store has said that the change is on disk.
- **Strangers** (src/main.stet, src/intake.stet, src/talk.stet).
  - The register is read for a connection only after its token was accepted, and until then it's sent only fixed refusals.
  - A waiver is made or withdrawn only for such a connection, and is made in the name of that token's owner.
  - A datagram is saved or answered only if it passes the check of its own host's signature. It gets at most one reply, which is shorter than it. Once it has been read and has passed that check, a reply is always sent, unless the work is stopped first.
  - A report is only saved under the very name that signed it, so nothing is saved for a name that isn't valid.

### Checked as it runs
- Each save is also checked before it's kept. It mustn't alter or remove a report, conflict, waiver or withdrawal, lower a host's highest number, leave a host out of a role's list or miscount the parts that it adds. Nor may it alter a shortcut, which is a stored summary of what a snapshot changed.
- A proof can't see into the index of times, so each of its answers is checked against the reports. A wrong one would end the question, or slow it, and not change the answer.
- Nor can it see where a walk through the saved parts starts and ends, so each part is checked to be the one that's due. A wrong one would end the question or the save.

### Only tested
- Against a plain model, line for line, while datagrams are lost, repeated, reordered and refused, both in memory and through the server with power losses: when a difference began and why, that `history` skips no time, which numbers are missing or in conflict, that repeating a conflict changes no answer, that `hosts` lists everyone, that hosts which deviate alike share one group, that no waiver changes a `since`, how waivers are numbered, the order and wording of lines, and which refusal or error is given.
- Against the same model, in memory only: all of that while hosts fall silent and come back, and `unusual` while the server's clock is behind the reports.
- Against what a host really had: that it's never certain of anything else, however it reuses numbers, if its reports all arrive in order and each has its own time.
- With drawn lists of tokens: that the server starts exactly when none is short, and logs no token.
- With drawn secrets: that it starts exactly when the secret is UTF-8 and isn't short, then saves a report that's signed under it, and never logs it.
- With drawn datagrams: that they're read alike with LF and CR LF, which names and numbers get a reply, and which get `bad-name`.
- Against the register's own answers: that at each time from a `since` onward, `settings` and `normal` show the host in its role and outvoted.
- By examples: reading datagrams, questions, commands and `--silent-after`, which time silence is judged at, what `waivers` lists, that the signature is the one described above, that a signed datagram counts whatever follows its number, the time and memory that `unusual` takes, the time that waivers add to `drift` and that silence and empty changes add to questions, and that a stranger gets the same from an empty register as from a full one. How long a reply takes isn't compared.
- By simulation: that acknowledged reports, waivers and withdrawals, and refused conflicts, survive a crash, a power loss or a failing disk, and reports or commands that arrive at once.

## The code
- **intake** receives datagrams, **datagram** checks and reads them into the types in **report**, and **register** saves them.
- The register's parts have its **rules**, its **shortcuts**, its **waivers**, when its **conflicts** hold, the **reading** of a host's reports, and the **timeline** that follows a host through its history. For proofs, **meaning** defines what the saved rows say, and **truth** compares that with the host itself.
- **view** rebuilds one host from its reports, and **silence** says when it has been quiet for too long.
- **vote** decides what's normal, **survey** holds that vote for a role, and **onset** replays it, with a **running_tally**, to find when a difference began. For proofs, **peers** defines what the vote should be.
- **waiver** has a waiver's terms and when it's in force, **cover** finds the lowest that covers something, and **hidden** counts what each hid. For proofs, **waived** defines what should be hidden.
- **talk** handles an administrator's connection, with **command**, **question** and **answers**. **findings** decides what to say about a role, and **wording** how to write it.
- src/model.tests has the plain model, test/run.py tries the built server, test/growth.py checks how the cost of `unusual` grows, test/waivers.py tries the largest waivers and a thousand of them, test/silence.py times questions with `--silent-after`, test/empty_changes.py and slow/many_empty_changes.py check what empty changes cost, and slow/large_fleet.py times questions about a large fleet.
