#!/usr/bin/env python3
"""Latecomers make the standings longer than an outbox, and everyone still gets them."""
import itertools
import re
import time

from harness import Client, server

CALLERS = 100


def play():
    packers = [Client() for _ in range(6)]
    for number, packer in enumerate(packers, 1):
        packer.ask(f"join p{number} {3 * number}")
    assert "6 rounds of 200 steps." in packers[0].ask("shift 200")

    callers = [Client() for _ in range(CALLERS)]
    names, deadline = itertools.count(), time.monotonic() + 180
    while len(packers[0].ask("score").partition("SHIFT: ")[2]) < 80_000:
        assert time.monotonic() < deadline, "the latecomers find nothing to snatch"
        boards = [packer.ask("board") for packer in packers]
        if hope := re.search(r"! (#\d\d).*passing station (\d+)", boards[-1]):
            # A connection plays a shift under one name, so each latecomer needs a new one.
            for caller in callers:
                caller.hang_up()
            callers = [Client() for _ in range(CALLERS)]
            for caller in callers:
                caller.ask(f"join latecomer{next(names):07} {hope[2]}\ntake {hope[1]}\nreturn\nleave")

    everyone = packers + callers
    for client in everyone:
        client.ask("help")
    for packer in packers[1:]:
        packer.ask("leave")
    standings = packers[0].ask("leave").partition("SHIFT OVER\n")[2]
    assert len(standings) > 64 << 10, standings
    for client in everyone[1:]:
        assert client.ask("score").endswith(f"SHIFT OVER\n{standings}" * 2)


# With this seed, an only hope soon passes a free station.
with server(stations=19, seed=3):
    play()
