#!/usr/bin/env python3
# Tests --lost-time against the built server, since it turns on what real TCP acknowledges. It's in
# Python because a line is killed with a socket filter, which Stet can't attach.
import ctypes
import os
import socket
import struct
import subprocess
import sys
import time
from concurrent.futures import ThreadPoolExecutor

PORT = int(os.environ["PORT"])
LOST_TIME = 2
SO_ATTACH_FILTER = 26
UNDER_WAY = "Sorry: a game is under way in that park. Try another, with join NAME PARK.\n"
ANN_IS_GONE = "ann has gone home. A stand-in takes the bus.\n"


class Client:
    def __init__(self):
        self.socket = socket.socket()
        self.socket.settimeout(10)
        self.socket.setsockopt(socket.IPPROTO_TCP, socket.TCP_NODELAY, 1)
        self.socket.connect(("127.0.0.1", PORT))
        self.unread = ""
        self.read_until("for the rules.\n")

    def send(self, line):
        self.socket.sendall(f"{line}\n".encode())

    def read_until(self, ending):
        while ending not in self.unread:
            more = self.socket.recv(1 << 16)
            assert more, f"the server hung up before {ending!r}"
            self.unread += more.decode()
        text, _, self.unread = self.unread.partition(ending)
        return text + ending

    def ask(self, line, ending="\n"):
        self.send(line)
        return self.read_until(ending)

    def go_dead(self):
        """From now on, every packet to this socket is dropped, and nothing closes."""
        drop_all = ctypes.create_string_buffer(struct.pack("HBBI", 0x06, 0, 0, 0))
        program = struct.pack("HP", 1, ctypes.addressof(drop_all))
        self.socket.setsockopt(socket.SOL_SOCKET, SO_ATTACH_FILTER, program)


def gather(park):
    players = [Client(), Client(), Client()]
    for name, player in zip(["ann", "bob", "cy"], players):
        player.ask(f"join {name} {park}", f"{name} pulls in.")
    for player in players:
        player.read_until("Anyone may type start.\n")
    return players


def start_game(players):
    players[0].send("start")
    for player in players:
        player.read_until("or rest round 1.\n")
    return players


def expect_lost_on_time(since):
    waited = time.monotonic() - since
    assert LOST_TIME <= waited <= LOST_TIME + 2, f"she left after {waited:.2f}s"


def a_dead_line_frees_its_bus(park):
    ann, bob, cy = start_game(gather(park))
    ann.go_dead()
    since = time.monotonic()
    bob.send("rest round 1")
    cy.send("rest round 1")
    time.sleep(1)
    again = Client()
    assert again.ask(f"join ann {park}") == UNDER_WAY

    for rival in [bob, cy]:
        rival.read_until(ANN_IS_GONE)
        expect_lost_on_time(since)
        assert "  ann is silent.\n" in rival.read_until("=== Round 2")
    welcome = again.ask(f"join ann {park}", "You've made your move.\n")
    assert welcome.startswith("ann takes the bus back.\nNo call to report.\n\n=== Round 2")


def a_quiet_player_keeps_her_bus(park):
    ann, bob, cy = start_game(gather(park))
    bob.send("rest round 1")
    cy.send("rest round 1")
    visitor = Client()
    for _ in range(24):
        time.sleep(0.25)
        assert visitor.ask(f"join ann {park}") == UNDER_WAY
    ann.ask("rest round 1", "ann is ready.\n\n--- What happened in round 1")


CASES = [(a_dead_line_frees_its_bus,), (a_quiet_player_keeps_her_bus,)]


def main():
    options = ["--seed", "7", "--pause", "0s", "--lost-time", f"{LOST_TIME}s"]
    command = [os.environ["PROGRAM"], "--listen", f"127.0.0.1:{PORT}", *options]
    with subprocess.Popen(command, stdout=subprocess.PIPE) as server:
        try:
            assert server.stdout.readline(), "the server didn't start"
            with ThreadPoolExecutor(len(CASES)) as pool:
                runs = [pool.submit(case, f"p{at}", *rest) for at, (case, *rest) in enumerate(CASES)]
        finally:
            server.terminate()

    for (case, *rest), run in zip(CASES, runs):
        if run.exception():
            print(f"{case.__name__}{rest}: {run.exception()!r}")
    return 1 if any(run.exception() for run in runs) else 0


if sys.platform != "linux":
    with open(os.environ["SKIP_FILE"], "w") as reason:
        reason.write("only Linux has socket filters")
else:
    sys.exit(main())
