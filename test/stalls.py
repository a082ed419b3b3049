#!/usr/bin/env python3
# Has a service stop at each point of a call from the built program, over real sockets.
import concurrent.futures
import contextlib
import socket
import sys
import threading
import time

sys.dont_write_bytecode = True
from harness import Site, application, check, plain_policy

ANSWER = b'HTTP/1.1 200 OK\r\nContent-Length: 19\r\n\r\n{"result":"passed"}'
TIMEOUT = ("3", "0", ["the id service timed out on a call about ann"] * 3)


def stalling(sent):
    def serve(connection):
        connection.sendall(sent)
        while connection.recv(4096):
            pass

    return serve


def trickling(connection):
    connection.sendall(ANSWER.replace(b"19", b"1900"))
    while True:
        connection.sendall(b" ")
        time.sleep(0.1)


def outcome(serve, scheme="http"):
    """Returns the report's timeouts and errors, and the lines about them, after one rider's three tries."""
    def accept():
        for _ in range(3):
            with listener.accept()[0] as connection, contextlib.suppress(OSError):
                connection.recv(4096)
                serve(connection)

    with socket.create_server(("127.0.0.1", 0)) as listener:
        threading.Thread(target=accept, daemon=True).start()
        url = f"{scheme}://127.0.0.1:{listener.getsockname()[1]}"
        site = Site(plain_policy({"id": check(url, [], 1, timeout_seconds=2)}, [[["id"]]], promise=1))
        worker = site.attempt(site.command("run"), [application("ann", "bicycle", {})])

    assert worker.returncode == 3, worker
    record = site.record("id")
    return record["timeouts"], record["errors"], [line for line in worker.stderr.splitlines() if "about ann" in line]


stalls = [ANSWER[:size] for size in range(0, len(ANSWER), 3)] + [
    ANSWER[:-1].replace(b"200 OK", b"504 Gateway Timeout"),
    ANSWER[:-1].replace(b"200 OK", b"409 Conflict"),
    ANSWER.replace(b"Content-Length: 19\r\n", b""),
    b"HTTP/1.1 200 OK\r\nTransfer-Encoding: chunked\r\n\r\n1\r\n{\r\n",
]

with concurrent.futures.ThreadPoolExecutor(32) as pool:
    timeouts = {sent: pool.submit(outcome, stalling(sent)) for sent in stalls}
    timeouts["a trickle"] = pool.submit(outcome, trickling)
    timeouts["no handshake"] = pool.submit(outcome, stalling(b""), "https")
    broken_off = pool.submit(outcome, lambda connection: connection.sendall(ANSWER[:-1]))

for name, result in timeouts.items():
    assert result.result() == TIMEOUT, (name, result.result())
assert broken_off.result()[:2] == ("0", "3"), broken_off.result()
