"""Runs the built server, and plays its hosts and its administrator."""
import ctypes
import datetime
import hmac
import os
import socket
import subprocess
import time

SECRET = "a secret for the whole fleet"
TOKEN = "0123456789abcdef"
ENVIRONMENT = {**os.environ, "FLEET_SECRET": SECRET, "ADMIN_TOKENS": f"ann:{TOKEN}"}
PORT = int(os.environ["PORT"])


class Server:
    """Servers that run side by side each need their own `port` and `data`."""

    def __init__(self, *options, port=PORT, data="data"):
        self.address = ("127.0.0.1", port)
        both = f"127.0.0.1:{port}"
        self.command = [os.environ["PROGRAM"], "--reports", both, "--admin", both, "--data", data, *options]

    def __enter__(self):
        self.start()
        return self

    def __exit__(self, *_):
        self.kill()

    def start(self):
        self.process = subprocess.Popen(self.command, env=ENVIRONMENT, stdout=subprocess.PIPE)
        assert self.process.stdout.readline().startswith(b"listening on"), "it didn't start"

    def kill(self):
        self.process.kill()
        self.process.wait()

    def processor_seconds(self):
        clock = ctypes.c_int()
        assert ctypes.CDLL(None).clock_getcpuclockid(self.process.pid, ctypes.byref(clock)) == 0
        return time.clock_gettime(clock.value)

    def stop(self):
        self.process.terminate()
        assert self.process.wait(30) == 0, "it didn't stop cleanly"

    def deliver(self, datagrams, window=48):
        """Sends each datagram until it gets the reply that's expected, with a few in flight at once."""
        waiting, refusals = {}, set()
        with socket.socket(socket.AF_INET, socket.SOCK_DGRAM) as udp:
            udp.connect(self.address)
            udp.settimeout(0.5)

            def wait_until_at_most(count):
                deadline = time.monotonic() + 60
                while len(waiting) > count:
                    assert time.monotonic() < deadline, "reports aren't being acknowledged"
                    try:
                        reply = udp.recv(512)
                        assert reply.startswith(b"saved ") or reply in refusals, reply
                        waiting.pop(reply, None)
                    except socket.timeout:
                        for datagram in waiting.values():
                            udp.send(datagram)

            for acknowledgment, datagram in datagrams:
                waiting[acknowledgment] = datagram
                if acknowledgment.startswith(b"refused "):
                    refusals.add(acknowledgment)
                udp.send(datagram)
                wait_until_at_most(window)
            wait_until_at_most(0)

    def ask_each(self, questions):
        """Sends each question or command in turn on one connection, and returns their answers."""
        answers = []
        with socket.create_connection(self.address, timeout=300) as tcp:
            tcp.sendall(f"auth {TOKEN}\n".encode())
            replies = tcp.makefile(encoding="utf-8", newline="\n")
            assert replies.readline() == "ok 0\n"
            for question in questions:
                tcp.sendall(f"{question}\n".encode())
                head = replies.readline()
                assert head.startswith("ok "), f"{question[:80]}: {head!r}"
                answers.append([replies.readline().rstrip("\n") for _ in range(int(head[3:]))])
        return answers

    def ask(self, question):
        return self.ask_each([question])[0]

    def waive(self, commands):
        """Makes each waiver in turn, and returns their numbers."""
        return [int(line.removeprefix("waiver ")) for [line] in self.ask_each(commands)]


def date(days=0, minutes=0, seconds=0):
    """The time that's this long after the start of 2025."""
    elapsed = datetime.timedelta(days=days, minutes=minutes, seconds=seconds)
    return f"{(datetime.datetime(2025, 1, 1) + elapsed).isoformat()}Z"


def in_parts(values, per_part):
    """Returns the lines that set these values, cut into parts for `report`."""
    lines = [f"set {setting} {value}\n" for setting, value in values.items()]
    return ["".join(lines[at:at + per_part]) for at in range(0, len(lines), per_part)]


def sign(host, body):
    key = hmac.new(SECRET.encode(), host.encode(), "sha256").hexdigest()
    return hmac.new(key.encode(), body.encode(), "sha256").hexdigest().encode() + b"\n" + body.encode()


def report(host, number, when, kind, parts):
    """Yields each part's acknowledgment and its datagram. `parts` has their lines of edits."""
    for position, lines in enumerate(parts, 1):
        body = f"report {host} {number} {position}/{len(parts)} {when} {kind}\n{lines}"
        yield f"saved {host} {number} {position}\n".encode(), sign(host, body)


def reuse(host, number, when, highest):
    """Yields the refusal and the datagram of a change whose number is taken."""
    body = f"report {host} {number} 1/1 {when} change\nset reused 1\n"
    yield f"refused {host} {number} conflict highest {highest}\n".encode(), sign(host, body)
