# Fleet Drift Register
Machines that were set up alike slowly stop being alike. This server finds the ones that have drifted, and says when each difference began.

Each host sends it an occasional snapshot of its packages and settings over UDP, with numbered changes in between. The hosts in a role, such as `web`, then vote on each setting. The value with the most votes is normal, even without a majority, and a host with another value is an outlier. Lacking a setting counts as a value, so a package that few hosts have is unusual. A tied vote is a split, which has no outliers. If one of a host's reports is missing, the host is uncertain and doesn't vote, until that report or a newer snapshot arrives.

An administrator asks over TCP what's unusual about a host or a role, now or at any past time.

## Try it
Run `stet build`, and then run this in bash, from the project's folder. It needs `openssl`. It starts a server on a new, temporary data folder, reports for three hosts, and asks about them.

```bash
export FLEET_SECRET=$(openssl rand -hex 16)
token=$(openssl rand -hex 16) folder=$(mktemp -d)
ADMIN_TOKENS=ann:$token tmp/main --reports 127.0.0.1:7400 --admin 127.0.0.1:7400 \
  --data "$folder/data" > "$folder/log" 2>&1 &
server=$!
until grep -qs '^listening' "$folder/log"; do
  kill -0 $server || { cat "$folder/log"; break; }
  sleep 0.1
done

mac() { openssl dgst -sha256 -hmac "$1" -r | cut -c1-64; }
send() {  # HOST NUMBER TIME KIND EDIT...
  key=$(printf %s "$1" | mac "$FLEET_SECRET")
  body=$(printf '%s\n' "report $1 $2 1/1 $3 $4" "${@:5}")
  signature=$(mac "$key" <<< "$body")
  { cat <<< "$signature"$'\n'"$body" >&3; timeout 30 head -n 1 <&3; } 3<> /dev/udp/127.0.0.1/7400
}
ask() {
  echo "> $1"
  {
    printf 'auth %s\n%s\n' "$token" "$1" >&3
    read -r _ <&3; read -r status count <&3
    if [ "$status" = ok ]; then head -n "$count" <&3; else echo "$status $count"; fi
  } 3<> /dev/tcp/127.0.0.1/7400
}

for host in web1 web2 web3; do
  send $host 1 2027-01-01T09:00:00Z 'snapshot web' 'set package/openssl 3.0.1' 'set ssh/port 22'
done
send web3 2 2027-01-02T09:00:00Z change 'set ssh/port 2222'
send web1 2 2027-01-03T09:00:00Z change 'set package/openssl 3.0.2'
send web2 2 2027-01-04T09:00:00Z change 'set package/openssl 3.0.2'
ask 'unusual web3'

send web1 4 2027-01-05T09:00:00Z change 'set motd hello'  # Change 3 is missing.
ask 'drift web'

ask 'ignore web ssh/* "each host has its own port"'
ask 'drift web'

kill $server; wait $server; rm -r "$folder"
```

It prints this, each time that you run it:

```text
saved web1 1 1
saved web2 1 1
saved web3 1 1
saved web3 2 1
saved web1 2 1
saved web2 2 1
> unusual web3
web3 web certain
role web voters 3 uncertain 0
differs package/openssl "3.0.1" votes 1/3 normal "3.0.2" votes 2/3 since 2027-01-04T09:00:00Z vote-changed
differs ssh/port "2222" votes 1/3 normal "22" votes 2/3 since 2027-01-02T09:00:00Z host-changed
saved web1 4 1
> drift web
role web voters 2 uncertain 1
abstains web1 web uncertain missing 3
split package/openssl "3.0.1" "3.0.2" votes 1/2
split ssh/port "22" "2222" votes 1/2
> ignore web ssh/* "each host has its own port"
waiver 1
> drift web
role web voters 2 uncertain 1
abstains web1 web uncertain missing 3
split package/openssl "3.0.1" "3.0.2" votes 1/2
waiver 1 hides 1
```

Each `saved` line acknowledges a report. web3 changed its own port, and missed an upgrade that the others made. Once one of web1's changes is missing, web1 stops voting, and the other two are tied. The last answer leaves out the port, which a waiver has marked as expected.

## What is proved, and what is only tested
`stet prove` checks these for every input. The proofs trust the store for what its tables hold, and the libraries for signatures and tokens.

- **Reports are kept.** A report that fits with what's saved is saved as it was read, unless its host is new and the register is full. No saved report, conflict, waiver or withdrawal is ever altered or removed, and none is acknowledged until the store has said that it's on disk.
- **A host is shown as its saved reports give it.** That covers its role, its settings, whether it's certain and whether it's silent, at any time. Once a report is known to be missing, the host is uncertain until the gap is filled or it has a newer whole snapshot. A conflict, which is a number that's seen to be reused, also lasts until a newer whole snapshot. A host with a snapshot and neither of those is certain.
- **A certain host really had those settings,** whatever was lost or refused. That takes three things which the server can't check. The host has to report every change with its true time, and never reuse a number. The server also has to have heard of the last report that it had made by then, or of a later one.
- **The vote is fair.** Each host in the role that's certain and not silent votes once on each setting, and no other host votes. A tie has no outliers, and otherwise the outliers are exactly the voters that lack the normal value.
- **`normal`, `drift` and `unusual` agree with that vote** in their hosts, values and counts. Apart from what a waiver hides, `normal` leaves out only what's normally absent, `drift` leaves out no split, outlier or host that can't vote, and `unusual` has just the settings for which the host is an outlier.
- **Waivers hide exactly what they cover** while they're in force, and each thing that's hidden is counted once.
- **Strangers are kept out.** A datagram is saved or answered only if it passes the check of its own host's signature, and it gets at most one reply, which is shorter than it. Nobody reads the register, or makes or withdraws a waiver, until their token has been accepted.

These are only tested:

- The proofs don't cover reading datagrams, questions, commands and settings, handing those and the clock to the proved code, or writing the answers as text. Nor do they cover the lists that `hosts`, `settings`, `history` and `waivers` give. Those are tested with examples and with generated input.
- When and why a difference began is only tested, and so is that `history` skips no change, though each past state that they work from is proved to agree with `settings`. Both are compared with a slow, plain model while datagrams are lost, repeated, reordered and refused. The model also checks which numbers are missing or in conflict, which refusal is given, how waivers are numbered, and that hosts which deviate alike share one group.
- Simulations test that what was acknowledged survives a crash, a power loss or a failing disk, and that reports or commands can arrive at once.
- Examples test that a withdrawal ends only its own waiver, and records the right name and time.
- Scripts test how the time for a question grows. It isn't proved that a question never panics.

A proof can't see into the store's index of times, or where a walk through its rows starts and ends. So those are checked on every call, and a wrong one would end the question or the save, and not change an answer.

## Running the server
    tmp/main --reports HOST:PORT --admin HOST:PORT [--data FOLDER] [--silent-after DAYS]

Hosts send their reports to the first address, and administrators connect to the second. Nothing is encrypted, so use a private network or a tunnel. The register is kept in FOLDER, which by default is `data` in the current folder, and the server carries on from whatever it finds there.

It needs two environment variables. FLEET_SECRET is the secret from which each host's key is made. ADMIN_TOKENS lists the administrators, either as `name:token` pairs with commas between them, or as a JSON object from tokens to names, such as `{"0123456789abcdef": "ann"}`. The secret and each token need at least 16 bytes of UTF-8.

The server prints `listening on` and its address when it's ready. It also logs warnings, which the example sent to a file. One says that it's starting with no data, if the folder is new. Set `DATA_THERE=1` on later starts, and it will refuse to run if its data is missing. Another says that it knows of no backup, which `stet doc BACKUPS` explains, and `BACKUP_SENT=none` turns off.

| Exit code | Meaning |
|-|-|
| 0 | It was told to stop, as by SIGTERM. |
| 1 | Something else failed, such as listening on an address. |
| 2 | An option or an environment variable is missing or wrong. |
| 3 | Another server is using the data. |
| 4 | The data is damaged. |

## Sending reports
A datagram is UTF-8 text of up to 8,192 bytes, though one of up to 1,200 is less likely to be lost:

    SIGNATURE
    report HOST NUMBER PART/PARTS TIME snapshot ROLE      or: … TIME change
    set SETTING VALUE
    unset SETTING

- Any line may end with LF or CR LF. Carriage returns count toward the 8,192 bytes.
- SIGNATURE is the HMAC-SHA-256, in hex, of exactly the bytes after its line's line feed. The key is the host's own: the HMAC-SHA-256 of HOST under FLEET_SECRET, as 64 lower-case hex digits. Give a host only its key.
- A host numbers its snapshots and changes in one sequence, from 1. A snapshot replaces all of its settings, and a change edits them.
- A report may be cut into as many as 1,000 parts, which repeat its number, time and kind. It counts as missing until they've all arrived.
- TIME is RFC 3339. It mustn't go back as the numbers go up, or be over five minutes ahead of the server's clock.
- HOST and ROLE have up to 253 of `a-z 0-9 . _ -`, and SETTING up to 512 printable ASCII characters with no spaces. VALUE is the rest of the line. A package is a setting whose value is its version.

Send each datagram until it's saved or refused. Datagrams may be repeated, and may arrive in any order. One without a good signature gets no reply.

| Reply | Meaning |
|-|-|
| `saved HOST NUMBER PART` | The part is on disk. |
| `try-later HOST NUMBER` | It couldn't be saved just now. |
| `refused HOST NUMBER WHY highest N` | WHY is `malformed`, `in-future`, `out-of-order` or `conflict`, and the refusal's effect is on disk. N is the highest number that the host has used, so a host that has lost count carries on with snapshot N + 1. |
| `refused HOST NUMBER too-many-hosts` | The register already has 100,000 hosts. |
| `refused HOST NUMBER bad-name` | HOST is printable ASCII, but isn't a valid name, as with `Win1`. It was signed with the key for HOST as it's written. Nothing is saved, and no number is used up. |

A host must never reuse a number. If something else was saved under that number, a well-formed report that isn't `in-future` is refused with `conflict`, and what was saved first stands. The host is then uncertain from the refused report's time, until the time of the first whole snapshot that has a higher number and is dated at that time or later. So sending a refused snapshot again under a new number, with the same time, leaves no uncertain stretch.

The register can't know of a reused number if no conflicting datagram reaches it. So after a reinstall, a host should send no change until a snapshot is saved under a new number, or it may be called certain with that change on top of its old settings.

## Asking questions
Send `auth TOKEN`, which gets `ok 0`, and then a question or a command on each line, of up to 65,536 bytes. Add `at TIME` to any question to ask about the past. Each reply is `ok N` followed by N lines, or `error` and one of `denied`, `bad-question`, `unknown-host`, `unknown-role`, `unknown-waiver` and `try-later`. A value is shown as a JSON string, or as `absent`.

| Question | Answer |
|-|-|
| `hosts` | Each host's role, whether it's certain, which reports are missing, and the numbers whose conflicts hold, as in `web1 web uncertain missing 7 conflict 1-3,5` |
| `settings HOST` | That line for one host, and its settings |
| `history HOST SETTING` | Each time that the value, the host's role or its certainty changed |
| `normal ROLE` | Each setting's normal value or the values that are tied, unless it's normally absent |
| `drift ROLE` | The uncertain and silent hosts, the splits, and each group of hosts that have exactly the same differences |
| `unusual HOST` | Each setting for which the host is an outlier, and since when |
| `waivers ROLE` | Every waiver that was ever made for the role |

After its `since`, a difference says how it began:

- `host-changed` means that the host's value changed.
- `vote-changed` means that the host kept its value, and was outvoted.
- `joined` means that it differed when it was first seen in the role.
- `after-gap-from TIME` means that it may have begun as early as TIME, while the host was uncertain.

## Leaving out hosts that have gone quiet
With `--silent-after DAYS`, a host is silent once its latest saved report is DAYS times 24 hours old. That's judged at a question's `at`, or else by the server's clock. DAYS is a whole number from 1 to 3650. Without the option, no host is silent. A host with nothing to report can keep its vote by sending a change with no edits.

A silent host doesn't vote and is never an outlier, but keeps its role, settings, certainty and `history`. Its status ends with the date of that report, and `unusual` gives only that. `drift lab` might answer:

    role lab voters 3 uncertain 0 silent 2
    abstains lab4 lab certain silent last 2026-01-01T00:00:00Z
    abstains lab5 lab certain silent last 2026-01-01T00:00:00Z
    group lab3
      differs ssl "1" votes 1/3 normal "2" votes 2/3

The `role` line has `silent N` only if N isn't 0, and counts a host that's both uncertain and silent only as uncertain.

## Waiving what's expected
A waiver hides differences that are expected. An administrator makes and withdraws them with these commands:

    ignore ROLE SETTINGS [from TIME] [until TIME] REASON
    accept ROLE HOSTS SETTING VALUE [from TIME] [until TIME] REASON
    withdraw N

SETTINGS and HOSTS are each a name, or a prefix with a final `*`, and needn't match anything yet. SETTING is exact. VALUE is a JSON string or `absent`, and REASON is a JSON string that isn't empty:

    ignore edge net/* "per host"
    accept edge eu* ntp "eu" "local time server"
    accept edge us3 root "yes" until 2030-01-08T00:00:00Z "repair"

The answer is `waiver N` or `withdrawn N`, once it's on disk. Waivers are numbered from 1 across the register. A command can't have an `at`, and its `until` has to be after its `from`.

A waiver is in force from its `from`, which by default is when it's made, up to but not including its `until` or its withdrawal. Withdrawing one that has ended changes nothing. A question uses the waivers that are in force at its `at`, or else by the server's clock.

A waiver applies only in its role, and only to `normal`, `drift` and `unusual`:

- `ignore` hides the matching settings' normal values, splits and differences.
- `accept` hides a matching host's difference on that setting, while it has exactly that value. It never hides a split or a normal value.
- `drift` groups hosts by the differences that remain.
- The answer ends with `waiver N hides COUNT` for each waiver that hid something. A normal value, a split or one host's one difference counts once, for the lowest waiver that covers it.
- With `all` after the role or host, as in `drift web all at TIME`, nothing is hidden.

`waivers ROLE` has a line for each, in number order. STATE is `pending`, `active` or `ended` at the time asked about, and the TIME after a NAME is the server's:

    waiver N STATE COMMAND by NAME TIME [withdrawn by NAME TIME]

## Limits
- A `malformed`, `in-future` or `out-of-order` refusal raises no conflict. So a reinstalled host may stay certain of its old settings until it sends a number above its highest.
- A peer's gap or silence can restart a `since`. After `vote-changed`, `history` shows how long the host has had its value.
- A host's dates are trusted, so one that's broken into can backdate reports.
- Retired hosts still count toward the 100,000.
- Conflicts from before the server began to record them have no effect.
- A question goes on after its asker hangs up, and one that runs out of memory loses its connection.

With 1,000 hosts in a role, 2,000 packages on each and a month of daily snapshots, a question takes up to about 2 seconds, and the data takes 700 MB of disk. Reports are still received meanwhile. Waivers and `--silent-after` usually add little.

`hosts`, `normal` and `drift` read the changes since each host's latest snapshot, so have each host send one daily, or at least once in every thousand changes. `unusual` reads all that the role's hosts have ever sent, even old empty changes, and a million of those add about a second. Each gap or silence slows it too, so choose more DAYS than your hosts leave between reports.

## The code
The modules are in src, and NOTES.md has the rules that they must keep.

- **intake** receives datagrams, **datagram** checks and reads them into the types in **report**, and **register** saves them. The register's parts hold its **rules**, its **waivers**, its **conflicts**, and the **shortcuts** that sum up what a snapshot changed.
- The register's **reading** part fetches a host's reports, and **replay** adds them up. Its **views** part adds conflicts and **silence** to make a **view** of the host at one time, and its **timeline** follows a host through its history.
- **vote** decides what's normal, and **survey** holds that vote for a role. **onset** runs it again from the start, with a **running_tally**, to find when a difference began.
- **waiver** has a waiver's terms, **cover** finds the lowest waiver that covers something, and **hidden** counts what each one hid.
- **talk** handles an administrator's connection, with **command**, **question** and **answers**. A question's times are in **as_of**. **findings** decides what to say about a role, and **wording** how to write it.
- **peers**, **waived** and the register's **meaning** and **truth** are only for proofs. They define what the answers should be, apart from the code that gives them.

`stet test` runs the tests beside each module, the plain model in src/model.tests, and the scenes in src/scenes, which play the whole server. With `--scripts` it also tries the built server, by the scripts in test. Those in slow try larger fleets, and are run by hand.
