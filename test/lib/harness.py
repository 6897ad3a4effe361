"""Runs the built server, and plays its hosts and its administrator."""
import contextlib
import ctypes
import datetime
import hmac
import os
import socket
import statistics
import subprocess
import time

SECRET = "a secret for the whole fleet"
TOKEN = "0123456789abcdef"
PORT = int(os.environ["PORT"])
ADDRESS = ("127.0.0.1", PORT)


class Server:
    def __init__(self, *options):
        self.first_options = options

    def __enter__(self):
        self.start(*self.first_options)
        return self

    def __exit__(self, *_):
        self.kill()

    def start(self, *options):
        address = f"127.0.0.1:{PORT}"
        self.process = subprocess.Popen(
            [os.environ["PROGRAM"], "--reports", address, "--admin", address, *options],
            env={**os.environ, "FLEET_SECRET": SECRET, "ADMIN_TOKENS": f"ann:{TOKEN}"},
            stdout=subprocess.PIPE,
        )
        assert self.process.stdout.readline().startswith(b"listening on"), "it didn't start"

    def kill(self):
        self.process.kill()
        self.process.wait()

    def processor_seconds(self):
        clock = ctypes.c_int()
        assert ctypes.CDLL(None).clock_getcpuclockid(self.process.pid, ctypes.byref(clock)) == 0
        return time.clock_gettime(clock.value)

    def stop(self):
        self.process.terminate()
        assert self.process.wait(30) == 0, "it didn't stop cleanly"


def day(n):
    return f"{datetime.date(2025, 1, 1) + datetime.timedelta(n)}T00:00:00Z"


def sign(host, body):
    key = hmac.new(SECRET.encode(), host.encode(), "sha256").hexdigest()
    return hmac.new(key.encode(), body.encode(), "sha256").hexdigest().encode() + b"\n" + body.encode()


def report(host, number, when, kind, parts):
    """Yields each part's acknowledgment and its datagram. `parts` has their lines of edits."""
    for position, lines in enumerate(parts, 1):
        body = f"report {host} {number} {position}/{len(parts)} {when} {kind}\n{lines}"
        yield f"saved {host} {number} {position}\n".encode(), sign(host, body)


def reuse(host, number, when, highest):
    """Yields the refusal and the datagram of a change whose number is taken."""
    body = f"report {host} {number} 1/1 {when} change\nset reused 1\n"
    yield f"refused {host} {number} conflict highest {highest}\n".encode(), sign(host, body)


def deliver(datagrams, window=48):
    """Sends each datagram until it gets the reply that's expected, with a few in flight at once."""
    waiting, refusals = {}, set()
    with socket.socket(socket.AF_INET, socket.SOCK_DGRAM) as udp:
        udp.connect(ADDRESS)
        udp.settimeout(0.5)

        def wait_until_at_most(count):
            deadline = time.monotonic() + 60
            while len(waiting) > count:
                assert time.monotonic() < deadline, "reports aren't being acknowledged"
                try:
                    reply = udp.recv(512)
                    assert reply.startswith(b"saved ") or reply in refusals, reply
                    waiting.pop(reply, None)
                except socket.timeout:
                    for datagram in waiting.values():
                        udp.send(datagram)

        for acknowledgment, datagram in datagrams:
            waiting[acknowledgment] = datagram
            if acknowledgment.startswith(b"refused "):
                refusals.add(acknowledgment)
            udp.send(datagram)
            wait_until_at_most(window)
        wait_until_at_most(0)


def ask(question):
    began = time.monotonic()
    with socket.create_connection(ADDRESS, timeout=300) as tcp:
        tcp.sendall(f"auth {TOKEN}\n{question}\n".encode())
        replies = tcp.makefile(encoding="utf-8", newline="\n")
        assert replies.readline() == "ok 0\n"
        head = replies.readline()
        assert head.startswith("ok "), f"{question}: {head!r}"
        lines = [replies.readline().rstrip("\n") for _ in range(int(head[3:]))]
    print(f"{time.monotonic() - began:6.2f} s  {question}", flush=True)
    return lines


def waive(commands):
    """Makes each waiver in turn, and returns their numbers."""
    numbers = []
    with socket.create_connection(ADDRESS, timeout=300) as tcp:
        tcp.sendall(f"auth {TOKEN}\n".encode())
        replies = tcp.makefile(encoding="utf-8", newline="\n")
        assert replies.readline() == "ok 0\n"
        for command in commands:
            tcp.sendall(f"{command}\n".encode())
            head = replies.readline()
            assert head == "ok 1\n", f"{command[:80]}: {head!r}"
            numbers.append(int(replies.readline().removeprefix("waiver ")))
    return numbers


def package_parts(count, ssl):
    lines = [f"set package/library-{i} 1.{i % 20}.3-4build1\n" for i in range(count - 1)]
    lines.append(f"set package/openssl {ssl}\n")
    return ["".join(lines[at:at + 150]) for at in range(0, count, 150)]


def try_fleet(hosts, packages, days):
    """Every host sends a snapshot and a change each day, and all but web0 upgrade on day 1."""
    before, after = package_parts(packages, "3.0.1"), package_parts(packages, "3.0.2")

    def history():
        for today in range(days):
            for index in range(hosts):
                host = f"web{index}"
                parts = after if index > 0 and today > 0 else before
                yield from report(host, 2 * today + 1, day(today), "snapshot web", parts)
                yield from report(host, 2 * today + 2, day(today), "change", [f"set backup {today}\n"])

    began = time.monotonic()
    deliver(history())
    print(f"{time.monotonic() - began:6.2f} s  {hosts} hosts, {packages} packages, {days} days")

    differs = f'differs package/openssl "3.0.1" votes 1/{hosts} normal "3.0.2" votes {hosts - 1}/{hosts}'
    assert ask("drift web")[1:] == ["group web0", f"  {differs}"]
    assert ask(f"drift web at {day(0)}") == [f"role web voters {hosts} uncertain 0"]
    assert ask("unusual web0")[2:] == [f"{differs} since {day(1)} vote-changed"]
    assert len(ask("normal web")) == packages + 2
    assert len(ask("history web1 backup")) == days
    assert sum(line.endswith(" web certain") for line in ask("hosts")) == hosts


def minute(n):
    return f"{(datetime.datetime(2026, 1, 1) + datetime.timedelta(minutes=n)).isoformat()}Z"


def cost_of(server, question):
    began = server.processor_seconds()
    with contextlib.redirect_stdout(None):
        ask(question)
    return server.processor_seconds() - began


def multiple_added(server, question, baseline, unit):
    """How much more processor time `question` takes than `baseline`, in multiples of what `unit` takes.

    A shared machine's speed can halve from one second to the next. So only times that were taken
    together are compared, and this is the median of those comparisons.
    """
    def compare():
        return (cost_of(server, question) - cost_of(server, baseline)) / cost_of(server, unit)

    return round(statistics.median(compare() for _ in range(15)), 1)


def try_empty_changes(server, minutes_apart):
    """For 30 days, 60 hosts send only empty changes. The server needs --silent-after 7."""
    d1, d31, d32, d33, d39 = (minute((n - 1) * 1440) for n in (1, 31, 32, 33, 39))
    last = 1 + 30 * 1440 // minutes_apart

    def history():
        for index in range(60):
            lines = [f"set package/p{n} {2 if (index, n) == (0, 7) else 1}\n" for n in range(2000)]
            parts = ["".join(lines[at:at + 250]) for at in range(0, 2000, 250)]
            yield from report(f"beat{index}", 1, d1, "snapshot beat", parts)
        for number in range(2, last + 1):
            when = minute((number - 1) * minutes_apart)
            for index in range(60):
                yield from report(f"beat{index}", number, when, "change", [""])

    deliver(history())
    differs = 'differs package/p7 "2" votes 1/60 normal "1" votes 59/60'
    assert ask(f"drift beat at {d31}") == ["role beat voters 60 uncertain 0", "group beat0", f"  {differs}"]
    assert ask(f"unusual beat0 at {d31}")[2:] == [f"{differs} since {d1} joined"]

    added = {
        topic: multiple_added(server, f"{topic} at {d31}", f"{topic} at {d1}", f"hosts at {d31}")
        for topic in ["normal beat", "drift beat", "unusual beat0"]
    }
    print(f"empty changes add these multiples of what hosts takes: {added}")
    assert max(added.values()) <= 5, added

    deliver(report("beat1", last + 2, d33, "change", [""]))
    assert ask(f"drift beat at {d33}")[:2] == [
        "role beat voters 59 uncertain 1",
        f"abstains beat1 beat uncertain missing {last + 1}",
    ]

    deliver(report("beat1", last + 1, d32, "change", ["set package/p7 2\n"]))
    differs = 'differs package/p7 "2" votes 2/60 normal "1" votes 58/60'
    assert ask(f"unusual beat1 at {d33}")[-1] == f"{differs} since {d32} host-changed"
    assert ask(f"normal beat at {d39}")[0] == "role beat voters 1 uncertain 0 silent 59"
