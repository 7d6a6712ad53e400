#!/usr/bin/env python3
"""Plays the built server over real sockets, on the longest line that it allows."""
import os
import socket
import subprocess

STATIONS = 19
PORT = int(os.environ["PORT"])


class Client:
    def __init__(self):
        self.socket = socket.create_connection(("127.0.0.1", PORT), timeout=30)
        self.lines = self.socket.makefile()

    def ask(self, command):
        """Returns all that arrives up to the end of the reply, which a bad command marks."""
        self.socket.sendall(f"{command}\nover\n".encode())
        reply = ""
        for line in self.lines:
            if line.startswith("? That isn't a command."):
                return reply
            reply += line
        raise AssertionError(f"the server hung up after: {reply}")


def play():
    packers = [Client() for _ in range(STATIONS)]
    for number, packer in enumerate(packers, 1):
        assert f"p{number} steps up to station {number}." in packer.ask(f"join p{number}")
    assert "Every station is taken" in Client().ask("join late")


arguments = ["--listen", f"127.0.0.1:{PORT}", "--stations", str(STATIONS)]
server = subprocess.Popen([os.environ["PROGRAM"], *arguments], stdout=subprocess.PIPE)
try:
    assert server.stdout.readline().startswith(b"listening on")
    play()
    server.terminate()
    assert server.wait(10) == 0
finally:
    server.kill()
