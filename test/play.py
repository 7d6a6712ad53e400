#!/usr/bin/env python3
"""Plays the built server over real sockets, on the longest line that it allows."""
import itertools
import re
import time
from concurrent.futures import ThreadPoolExecutor

from harness import Client, server

STATIONS = 19
ONLOOKERS = 200


def meets(row, order):
    """Judges a row of pieces by the order's own words."""
    for rule in order.split(", "):
        match rule.split():
            case [size, "pieces"]:
                is_met = len(row) == int(size) and all(row)
            case ["no", "matching", aspect, "side", "by", "side"]:
                at = ["coats", "fillings", "shapes"].index(aspect)
                is_met = all(left[at] != right[at] for left, right in zip(row, row[1:]))
            case ["no", quality]:
                is_met = not any(quality in piece for piece in row)
            case [count, quality]:
                is_met = sum(quality in piece for piece in row) >= int(count.rstrip("+"))
            case _:
                raise AssertionError(f"an unknown requirement: {rule}")
        if not is_met:
            return False
    return True


def take_turn(packer):
    """Makes one move that the board suggests, and returns whether a box shipped."""
    sight = packer.ask("look")
    order = re.search(r"Order: (.*)", sight)[1]
    row = [slot.split() for slot in re.findall(r"\d\[(.*?)\]", sight)]
    has_shipped = "? Your box doesn't meet" not in packer.ask("ship")
    assert has_shipped == meets(row, order), sight
    if has_shipped:
        return True

    if unwanted := re.search(r"give up the (\w+ \w+ \w+)", sight):
        packer.ask(f"eat {row.index(unwanted[1].split()) + 1}")
    elif tray := re.search(r"(#\d\d).*gone in \d  <- for you", sight):
        assert "? Your" not in packer.ask(f"pack {tray[1]}")
    elif "Suggested: arrange" in sight:
        goal = next(way for way in itertools.permutations(row) if meets(way, order))
        slot = next(slot for slot, piece in enumerate(row) if piece != goal[slot])
        packer.ask(f"swap {slot + 1} {row.index(goal[slot], slot) + 1}")
    return False


def fill(packer):
    """Fills an empty box, and returns the trays that were packed."""
    reply = packer.ask("fill")
    if "? There's nothing to pack." in reply:
        return []
    trays = re.search(r"Packed (.*)\.", reply)[1].split()
    slots = re.findall(r"(\d)\[\w", reply)
    assert list(map(int, slots)) == list(range(1, len(trays) + 1)), reply
    return trays


def check_board(board):
    suggested = re.findall(r"#\d\d", " ".join(re.findall(r"Suggested: .*", board)))
    assert len(suggested) == len(set(suggested)), board
    made, *places = map(int, re.findall(r"\d+", re.search(r"\d+ made = .*", board)[0]))
    assert made == sum(places), board


def come_back(packers, onlookers):
    """In a shift, those who have begun a box leave, and rejoin at once on other connections."""
    boxes = {n: re.search(r"Box: .*", packer.ask("look"))[0] for n, packer in enumerate(packers, 1)}
    away = [n for n, box in boxes.items() if n > 1 and re.search(r"\[\w", box)]
    packers[0].ask("shift 200")
    for n in away:
        packers[n - 1].ask("leave")
        assert f"? You're p{n} until this shift ends." in packers[n - 1].ask("join rival")
        assert f"? That station is kept for p{n}." in onlookers[0].ask(f"join rival {n}")
        packers[n - 1], onlookers[n] = onlookers[n], packers[n - 1]
    assert away and "Every station is taken" in onlookers[0].ask("join rival")

    with ThreadPoolExecutor(STATIONS) as pool:
        for n, sight in zip(away, pool.map(lambda n: packers[n - 1].ask(f"join p{n}"), away)):
            assert f"STATION {n}: p{n}\n" in sight and boxes[n] in sight, sight


def play():
    packers = [Client() for _ in range(STATIONS)]
    for number, packer in enumerate(packers, 1):
        assert f"p{number} steps up to station {number}." in packer.ask(f"join p{number}")
    onlookers = [Client() for _ in range(ONLOOKERS)]
    assert "Every station is taken" in onlookers[0].ask("join late")

    with ThreadPoolExecutor(STATIONS) as pool:
        packed = [tray for trays in pool.map(fill, packers) for tray in trays]
    assert len(packed) == len(set(packed)) >= STATIONS, packed
    assert f" 0 held + {len(packed)} boxed " in onlookers[0].ask("board")
    come_back(packers, onlookers)

    boxes, deadline = 0, time.monotonic() + 180
    while boxes < 2:
        assert time.monotonic() < deadline, "the packers are getting nowhere"
        boxes += sum(take_turn(packer) for packer in packers)
        check_board(onlookers[0].ask("board"))
        time.sleep(0.2)
    for onlooker in onlookers:
        assert f"THE BOARD: {boxes} boxes shipped" in onlooker.ask("board")


with server(STATIONS, seed=1):
    play()
