"""Starts the built server, and talks to it as a manager and as its gauges."""
import contextlib
import datetime
import hmac
import os
import socket
import subprocess

TOKEN = "manager-token-0123456789"
ADDRESS = ("127.0.0.1", int(os.environ["PORT"]))
READINGS_PER_DATAGRAM = 40
DATAGRAMS_IN_FLIGHT = 64


@contextlib.contextmanager
def server(*flags):
    address = "%s:%d" % ADDRESS
    process = subprocess.Popen(
        [os.environ["PROGRAM"], "--listen", address, "--gauges", address, *flags],
        env={**os.environ, "MANAGER_TOKENS": f"ann:{TOKEN}"},
        stdout=subprocess.PIPE,
    )
    try:
        assert process.stdout.readline().startswith(b"listening")
        yield process
        process.terminate()
        assert process.wait(30) == 0
    finally:
        process.kill()


class Manager:
    def __init__(self):
        self.file = socket.create_connection(ADDRESS, timeout=300).makefile("rw", encoding="utf-8")
        self.run(f"LOGIN {TOKEN}")

    def ask(self, request):
        print(request, file=self.file, flush=True)
        return self.file.readline()

    def run(self, request):
        """Returns what follows OK in the reply."""
        reply = self.ask(request)
        assert reply.startswith("OK"), f"{request[:80]} gave {reply!r}"
        return reply[2:].strip()

    def list(self, request):
        return [self.file.readline().strip() for _ in range(int(self.run(request)))]


def stamp(moment):
    return moment.astimezone(datetime.timezone.utc).strftime("%Y-%m-%dT%H:%M:%SZ")


def send_readings(site, key, readings):
    """Sends pairs of a timestamp and a value, repeating each datagram until it's acknowledged."""
    waiting = {}
    for at in range(0, len(readings), READINGS_PER_DATAGRAM):
        batch = readings[at : at + READINGS_PER_DATAGRAM]
        message = " ".join([site] + [f"{time} {value:.3f}" for time, value in batch])
        signature = hmac.new(key.encode(), message.encode(), "sha256").hexdigest()
        waiting[f"OK {site} {batch[0][0]}\n"] = f"{message} {signature}".encode()

    with socket.socket(type=socket.SOCK_DGRAM) as gauge:
        gauge.connect(ADDRESS)
        gauge.settimeout(2)
        timeouts = 0
        while waiting:
            in_flight = list(waiting.values())[:DATAGRAMS_IN_FLIGHT]
            for datagram in in_flight:
                gauge.send(datagram)
            try:
                for _ in in_flight:
                    reply = gauge.recv(1400).decode()
                    assert reply.startswith("OK"), reply
                    waiting.pop(reply, None)
            except TimeoutError:
                timeouts += 1
                assert timeouts < 30, "the server doesn't answer"


def numbers_in(line):
    """Returns the numeric NAME=VALUE fields of a report's line."""
    fields = dict(word.split("=") for word in line.split() if "=" in word)
    return {name: float(value) for name, value in fields.items() if name != "from"}
