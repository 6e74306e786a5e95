"""Starts the built server for a script, and talks to it."""
import os
import socket
import subprocess
from contextlib import contextmanager
from datetime import datetime, timedelta

TOKEN = "a-token-for-the-tests"
PORT = int(os.environ["PORT"])


@contextmanager
def running_server():
    server = subprocess.Popen(
        [os.environ["PROGRAM"], "--listen", f"127.0.0.1:{PORT}"],
        env={**os.environ, "TOKENS": f"rig:{TOKEN}", "DATA": "data"},
        stdout=subprocess.PIPE,
    )
    try:
        assert server.stdout.readline().startswith(b"listening")
        yield server
    finally:
        server.kill()
        server.wait()


class Client:
    def __init__(self):
        self.socket = socket.create_connection(("127.0.0.1", PORT), timeout=120)
        self.replies = self.socket.makefile()
        assert self.send(f"AUTH {TOKEN}") == "OK"

    def send(self, request):
        self.socket.sendall(f"{request}\n".encode())
        return self.replies.readline().rstrip()

    def listing(self, request):
        count = int(self.send(request).removeprefix("OK lines="))
        return [self.replies.readline().rstrip() for _ in range(count)]

    def strike(self, serial, string, days, peaks):
        words = " ".join(f"{hz:.4f}" for hz in peaks)
        return self.send(f"STRIKE {serial} {string} {time_after(days)} {words}")

    def withdraw(self, serial, string, days):
        return self.send(f"WITHDRAW {serial} {string} {time_after(days)}")


def time_after(days):
    return (datetime(2020, 1, 1, 23, 45) + timedelta(days=days)).isoformat() + "Z"
