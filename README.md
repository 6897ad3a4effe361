# Fleet Drift Register
Hosts send snapshots of their packages and settings over UDP, with numbered changes in between. The server keeps them all, and an administrator asks over TCP what any host had at any time, what's normal in a role, which hosts deviate, and since when.

## Try it
Build it with `stet build`, and then in bash:

```bash
export FLEET_SECRET=$(openssl rand -hex 16) token=$(openssl rand -hex 16)
ADMIN_TOKENS=ann:$token tmp/main --reports 127.0.0.1:7400 --admin 127.0.0.1:7400 --data data &
sleep 1

mac() { openssl dgst -sha256 -hmac "$1" -r | cut -c1-64; }
send() {  # HOST NUMBER TIME KIND EDIT...
  key=$(printf %s "$1" | mac "$FLEET_SECRET")
  body=$(printf '%s\n' "report $1 $2 1/1 $3 $4" "${@:5}")
  { cat <<< "$(mac "$key" <<< "$body")"$'\n'"$body" >&3; timeout 2 head -n 1 <&3; } 3<> /dev/udp/127.0.0.1/7400
}
ask() {
  { printf 'auth %s\n%s\n' "$token" "$*" >&3; timeout 1 cat <&3 | tail -n +2; } 3<> /dev/tcp/127.0.0.1/7400
}

for host in web1 web2 web3; do
  send $host 1 2027-01-01T09:00:00Z 'snapshot web' 'set package/openssl 3.0.1' 'set ssh/port 22'
done
send web3 2 2027-01-02T09:00:00Z change 'set ssh/port 2222'
send web1 2 2027-01-03T09:00:00Z change 'set package/openssl 3.0.2'
send web2 2 2027-01-04T09:00:00Z change 'set package/openssl 3.0.2'
ask unusual web3

send web1 4 2027-01-05T09:00:00Z change 'set motd hello'  # Change 3 is missing.
ask drift web
kill $!
```

The two answers are:

```
ok 4
web3 web certain
role web voters 3 uncertain 0
differs package/openssl "3.0.1" votes 1/3 normal "3.0.2" votes 2/3 since 2027-01-04T09:00:00Z vote-changed
differs ssh/port "2222" votes 1/3 normal "22" votes 2/3 since 2027-01-02T09:00:00Z host-changed

ok 4
role web voters 2 uncertain 1
abstains web1 web uncertain missing 3
split package/openssl "3.0.1" "3.0.2" votes 1/2
split ssh/port "22" "2222" votes 1/2
```

FLEET_SECRET needs at least 16 characters, and ADMIN_TOKENS is a list of `name:token`, separated by commas. Nothing is encrypted, so use a private network or a tunnel.

## Sending reports
A datagram is UTF-8 text of up to 8,192 bytes, though one of up to 1,200 is less likely to be lost:

    SIGNATURE
    report HOST NUMBER PART/PARTS TIME snapshot ROLE      or: … TIME change
    set SETTING VALUE
    unset SETTING

- SIGNATURE is the HMAC-SHA-256, in hex, of all that follows its line. The key is the host's own: the HMAC-SHA-256 of HOST under FLEET_SECRET, as 64 lower-case hex digits. Give a host only its key.
- A host numbers its snapshots and changes in one sequence, from 1. A snapshot replaces all of its settings, and a change edits them.
- A report may be cut into as many as 1,000 parts, which repeat its number, time and kind. It counts as missing until they've all arrived.
- TIME is RFC 3339. It mustn't go back as the numbers go up, or be over five minutes ahead of the server's clock.
- HOST and ROLE have up to 253 of `a-z 0-9 . _ -`, and SETTING up to 512 printable ASCII characters with no spaces. VALUE is the rest of the line. A package is a setting whose value is its version.

Send each datagram until it's saved or refused. Repeats and any order of arrival are fine. One without a good signature gets no reply.

| Reply | Meaning |
|-|-|
| `saved HOST NUMBER PART` | It's on disk. |
| `try-later HOST NUMBER` | It couldn't be saved just now. |
| `refused HOST NUMBER WHY highest N` | WHY is `malformed`, `in-future`, `out-of-order`, or `conflict` if something else was saved under that number. N is the highest number that the host has used, so a host that has lost count carries on with snapshot N + 1. |
| `refused HOST NUMBER too-many-hosts` | The register already has 100,000 hosts. |

## Asking questions
Send `auth TOKEN`, and then a question on each line. Add `at TIME` to any question to ask about the past. Each reply is `ok N` followed by N lines, or `error` and one of `denied`, `bad-question`, `unknown-host`, `unknown-role` and `try-later`. A value is shown as a JSON string, or as `absent`.

| Question | Answer |
|-|-|
| `hosts` | Each host's role, whether it's certain, and which reports are missing |
| `settings HOST` | That line for one host, and its settings |
| `history HOST SETTING` | Each time that the value, the host's role or its certainty changed |
| `normal ROLE` | Each setting's prevailing value, or the values that are tied |
| `drift ROLE` | The uncertain hosts, the splits, and each group of hosts that deviate in the same way |
| `unusual HOST` | Each setting for which the host is an outlier, and since when |

After its `since`, a difference says how it began: `host-changed`, `vote-changed` if the host kept its value and was outvoted, `joined` if it differed when it was first seen in the role, or `after-gap-from TIME` if it may have begun as early as TIME, while the host was uncertain.

With 1,000 hosts in a role, 2,000 packages on each and a month of daily snapshots, a question takes up to about 2 s, and the data takes 700 MB of disk. Reports are still received meanwhile.

## What's proved, and what isn't
Proved, about the rebuilding in src/view.stet and the vote in src/vote.stet:
- A rebuilt host is certain exactly when its reports have a snapshot and every number after it, each in full. Its settings are then what its own full log gives, whichever other reports were lost.
- Adding an uncertain host to a vote changes nothing, and a certain one adds one vote on each setting, for its own value.
- A value prevails exactly when it has more votes than any other. A tie is a split, with no outliers, and otherwise the outliers are exactly the certain hosts that have another value.

Checked on every save: a saved report is never changed or removed.

The rest is only tested. That includes finding the stored reports for a time and the hosts in a role, grouping, when a difference began, and the wording of answers, which are compared with a plain model while datagrams are lost, repeated and reordered. It also includes signatures and tokens, and that acknowledged reports survive a crash, a power loss or a failing disk.

## The code
- **intake** receives datagrams, **datagram** checks and reads them into the types in **report**, and **register** saves them.
- **view** rebuilds one host, and **timeline** follows it through its history.
- **vote** decides what's normal, **survey** holds that vote for a role, and **onset** replays it to find when a difference began.
- **talk** handles an administrator's connection, with **question**, **answers** and **wording**.
- test/run.py tries the built server, and slow/large_fleet.py times it on a large fleet.
