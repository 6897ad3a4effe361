"""Runs the built server, and plays its hosts and its administrator."""
import contextlib
import ctypes
import datetime
import hmac
import os
import socket
import statistics
import subprocess
import time

SECRET = "a secret for the whole fleet"
TOKEN = "0123456789abcdef"
PORT = int(os.environ["PORT"])
ADDRESS = ("127.0.0.1", PORT)


class Server:
    def __init__(self, *options):
        self.first_options = options

    def __enter__(self):
        self.start(*self.first_options)
        return self

    def __exit__(self, *_):
        self.kill()

    def start(self, *options):
        address = f"127.0.0.1:{PORT}"
        self.process = subprocess.Popen(
            [os.environ["PROGRAM"], "--reports", address, "--admin", address, *options],
            env={**os.environ, "FLEET_SECRET": SECRET, "ADMIN_TOKENS": f"ann:{TOKEN}"},
            stdout=subprocess.PIPE,
        )
        assert self.process.stdout.readline().startswith(b"listening on"), "it didn't start"

    def kill(self):
        self.process.kill()
        self.process.wait()

    def processor_seconds(self):
        clock = ctypes.c_int()
        assert ctypes.CDLL(None).clock_getcpuclockid(self.process.pid, ctypes.byref(clock)) == 0
        return time.clock_gettime(clock.value)

    def stop(self):
        self.process.terminate()
        assert self.process.wait(30) == 0, "it didn't stop cleanly"


def date(days=0, minutes=0, seconds=0):
    """The time that's this long after the start of 2025."""
    elapsed = datetime.timedelta(days=days, minutes=minutes, seconds=seconds)
    return f"{(datetime.datetime(2025, 1, 1) + elapsed).isoformat()}Z"


def in_parts(values, per_part):
    """Returns the lines that set these values, cut into parts for `report`."""
    lines = [f"set {setting} {value}\n" for setting, value in values.items()]
    return ["".join(lines[at:at + per_part]) for at in range(0, len(lines), per_part)]


def sign(host, body):
    key = hmac.new(SECRET.encode(), host.encode(), "sha256").hexdigest()
    return hmac.new(key.encode(), body.encode(), "sha256").hexdigest().encode() + b"\n" + body.encode()


def report(host, number, when, kind, parts):
    """Yields each part's acknowledgment and its datagram. `parts` has their lines of edits."""
    for position, lines in enumerate(parts, 1):
        body = f"report {host} {number} {position}/{len(parts)} {when} {kind}\n{lines}"
        yield f"saved {host} {number} {position}\n".encode(), sign(host, body)


def reuse(host, number, when, highest):
    """Yields the refusal and the datagram of a change whose number is taken."""
    body = f"report {host} {number} 1/1 {when} change\nset reused 1\n"
    yield f"refused {host} {number} conflict highest {highest}\n".encode(), sign(host, body)


def deliver(datagrams, window=48):
    """Sends each datagram until it gets the reply that's expected, with a few in flight at once."""
    waiting, refusals = {}, set()
    with socket.socket(socket.AF_INET, socket.SOCK_DGRAM) as udp:
        udp.connect(ADDRESS)
        udp.settimeout(0.5)

        def wait_until_at_most(count):
            deadline = time.monotonic() + 60
            while len(waiting) > count:
                assert time.monotonic() < deadline, "reports aren't being acknowledged"
                try:
                    reply = udp.recv(512)
                    assert reply.startswith(b"saved ") or reply in refusals, reply
                    waiting.pop(reply, None)
                except socket.timeout:
                    for datagram in waiting.values():
                        udp.send(datagram)

        for acknowledgment, datagram in datagrams:
            waiting[acknowledgment] = datagram
            if acknowledgment.startswith(b"refused "):
                refusals.add(acknowledgment)
            udp.send(datagram)
            wait_until_at_most(window)
        wait_until_at_most(0)


def ask(question):
    began = time.monotonic()
    with socket.create_connection(ADDRESS, timeout=300) as tcp:
        tcp.sendall(f"auth {TOKEN}\n{question}\n".encode())
        replies = tcp.makefile(encoding="utf-8", newline="\n")
        assert replies.readline() == "ok 0\n"
        head = replies.readline()
        assert head.startswith("ok "), f"{question}: {head!r}"
        lines = [replies.readline().rstrip("\n") for _ in range(int(head[3:]))]
    print(f"{time.monotonic() - began:6.2f} s  {question}", flush=True)
    return lines


def waive(commands):
    """Makes each waiver in turn, and returns their numbers."""
    numbers = []
    with socket.create_connection(ADDRESS, timeout=300) as tcp:
        tcp.sendall(f"auth {TOKEN}\n".encode())
        replies = tcp.makefile(encoding="utf-8", newline="\n")
        assert replies.readline() == "ok 0\n"
        for command in commands:
            tcp.sendall(f"{command}\n".encode())
            head = replies.readline()
            assert head == "ok 1\n", f"{command[:80]}: {head!r}"
            numbers.append(int(replies.readline().removeprefix("waiver ")))
    return numbers


def cost_of(server, question):
    began = server.processor_seconds()
    with contextlib.redirect_stdout(None):
        ask(question)
    return server.processor_seconds() - began


def multiple_added(server, question, baseline, unit):
    """How much more processor time `question` takes than `baseline`, in multiples of what `unit` takes.

    A shared machine's speed can halve from one second to the next. So only times that were taken
    together are compared, and this is the median of those comparisons.
    """
    def compare():
        return (cost_of(server, question) - cost_of(server, baseline)) / cost_of(server, unit)

    return round(statistics.median(compare() for _ in range(15)), 1)
