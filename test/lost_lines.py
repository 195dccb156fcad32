#!/usr/bin/env python3
# Tests dead and broken lines against the built server, since they turn on what real TCP does. It's
# in Python because a line is killed with a socket filter, which Stet can't attach.
import contextlib
import ctypes
import itertools
import os
import select
import socket
import struct
import subprocess
import sys
import time
from concurrent.futures import ThreadPoolExecutor

PORT = int(os.environ["PORT"])
LOST_TIME = 2
SO_ATTACH_FILTER = 26
UNDER_WAY = "Sorry: a game is under way in that park. Try another, with join NAME PARK.\n"
ANN_IS_GONE = "ann has gone home. A stand-in takes the bus.\n"


class Client:
    def __init__(self, receive_buffer=None):
        self.socket = socket.socket()
        if receive_buffer:
            self.socket.setsockopt(socket.SOL_SOCKET, socket.SO_RCVBUF, receive_buffer)
        self.socket.settimeout(10)
        self.socket.setsockopt(socket.IPPROTO_TCP, socket.TCP_NODELAY, 1)
        self.socket.connect(("127.0.0.1", PORT))
        self.unread = ""
        self.read_until("for the rules.\n")

    def send(self, line):
        self.socket.sendall(f"{line}\n".encode())

    def read_until(self, ending):
        while ending not in self.unread:
            more = self.socket.recv(1 << 16)
            assert more, f"the server hung up before {ending!r}"
            self.unread += more.decode()
        text, _, self.unread = self.unread.partition(ending)
        return text + ending

    def ask(self, line, ending="\n"):
        self.send(line)
        return self.read_until(ending)

    def hears_within(self, seconds, text):
        if select.select([self.socket], [], [], seconds)[0]:
            self.unread += self.socket.recv(1 << 16).decode()
        return text in self.unread

    def go_dead(self):
        """From now on, every packet to this socket is dropped, and nothing closes."""
        drop_all = ctypes.create_string_buffer(struct.pack("HBBI", 0x06, 0, 0, 0))
        program = struct.pack("HP", 1, ctypes.addressof(drop_all))
        self.socket.setsockopt(socket.SOL_SOCKET, SO_ATTACH_FILTER, program)


def gather(park, anns_buffer=None):
    players = [Client(anns_buffer), Client(), Client()]
    for name, player in zip(["ann", "bob", "cy"], players):
        player.ask(f"join {name} {park}", f"{name} pulls in.")
    for player in players:
        player.read_until("Anyone may type start.\n")
    return players


def start_game(players):
    players[0].send("start")
    for player in players:
        player.read_until("or rest round 1.\n")
    return players


def expect_lost_on_time(since):
    waited = time.monotonic() - since
    assert LOST_TIME <= waited <= LOST_TIME + 2, f"she left after {waited:.2f}s"


def a_dead_line_frees_its_bus(park):
    ann, bob, cy = start_game(gather(park))
    ann.go_dead()
    since = time.monotonic()
    bob.send("rest round 1")
    cy.send("rest round 1")
    time.sleep(1)
    again = Client()
    assert again.ask(f"join ann {park}") == UNDER_WAY

    for rival in [bob, cy]:
        rival.read_until(ANN_IS_GONE)
        expect_lost_on_time(since)
        assert "  ann is silent.\n" in rival.read_until("=== Round 2")
    welcome = again.ask(f"join ann {park}", "You've made your move.\n")
    assert welcome.startswith("ann takes the bus back.\nNo call to report.\n\n=== Round 2")


def a_quiet_player_keeps_her_bus(park):
    ann, bob, cy = start_game(gather(park))
    bob.send("rest round 1")
    cy.send("rest round 1")
    visitor = Client()
    for _ in range(24):
        time.sleep(0.25)
        assert visitor.ask(f"join ann {park}") == UNDER_WAY
    ann.ask("rest round 1", "ann is ready.\n\n--- What happened in round 1")


def whoever_receives_nothing_leaves_on_time(park, fault, is_playing, typing):
    players = gather(park, anns_buffer=4096)
    ann, bob, cy = start_game(players) if is_playing else players
    if fault == "dead":
        ann.go_dead()
        time.sleep(LOST_TIME + 1)  # This doesn't count, since nothing is waiting.

    since = time.monotonic()
    if fault == "dead":
        bob.send("rest round 1" if is_playing else "hire kato")
    else:
        ann.send("help\n" * 10)  # It's more than her machine holds, and less than the server's.

    while not bob.hears_within(0.1, "ann has gone home.") and time.monotonic() - since < 10:
        with contextlib.suppress(ConnectionError):
            ann.socket.sendall(typing)
    expect_lost_on_time(since)


def a_slow_reader_stays_and_loses_nothing(park, help_count):
    ann, bob, cy = gather(park, anns_buffer=4096)
    help = ann.ask("help\nlook", "Here: ").removesuffix("Here: ")
    ann.read_until("\n")
    ann.send("help\n" * help_count + "look")
    for _ in range(12 * LOST_TIME):
        time.sleep(0.25)
        ann.unread += ann.socket.recv(2048).decode()
    assert not bob.hears_within(0, "ann has gone home."), "she was dropped"
    assert ann.read_until("Here: ") == help * help_count + "Here: ", "she missed something"


def a_last_call_is_played_just_if_announced(park, waits):
    for game in range(200):
        ann, bob, cy = gather(f"{park}g{game}")
        bob.send("start")
        for rival in [bob, cy]:
            rival.read_until("or rest round 1.\n")
        bob.send("rest round 1")
        ann.send("call mukono 4 5 round 1")
        if waits:
            ann.read_until("ann is ready.")
        ann.send("quit")
        ann.socket.close()  # If the board is still unread, this resets the connection.

        story = cy.ask("rest round 1", "=== Round 2")
        is_played = "ann calls mukono for 4 at loudness 5" in story
        assert is_played == ("ann is ready." in story), story
        assert is_played or not waits, story


CASES = [
    (a_dead_line_frees_its_bus,),
    (a_quiet_player_keeps_her_bus,),
    *itertools.product(
        [whoever_receives_nothing_leaves_on_time],
        ["dead", "unread"],
        [False, True],
        [b"", b"look\n", b"l"],  # nothing, whole lines, or one line that never ends
    ),
    (a_slow_reader_stays_and_loses_nothing, 30),
    (a_slow_reader_stays_and_loses_nothing, 2000),  # The server's writes have to wait.
    (a_last_call_is_played_just_if_announced, False),
    (a_last_call_is_played_just_if_announced, True),
]


def main():
    options = ["--seed", "7", "--pause", "0s", "--lost-time", f"{LOST_TIME}s"]
    command = [os.environ["PROGRAM"], "--listen", f"127.0.0.1:{PORT}", *options]
    with subprocess.Popen(command, stdout=subprocess.PIPE) as server:
        try:
            assert server.stdout.readline(), "the server didn't start"
            with ThreadPoolExecutor(len(CASES)) as pool:
                runs = [
                    pool.submit(case, f"p{at}", *rest) for at, (case, *rest) in enumerate(CASES)
                ]
        finally:
            server.terminate()

    for (case, *rest), run in zip(CASES, runs):
        if run.exception():
            print(f"{case.__name__}{rest}: {run.exception()!r}")
    return 1 if any(run.exception() for run in runs) else 0


if sys.platform != "linux":
    with open(os.environ["SKIP_FILE"], "w") as reason:
        reason.write("only Linux has socket filters")
else:
    sys.exit(main())
