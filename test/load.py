#!/usr/bin/env python3
"""Plays the built server over real sockets: many full rooms at once, each with the longest round
that there can be, as many rooms of sharp bots, and then many rounds on one connection."""
import os
import socket
import subprocess
import time
from concurrent.futures import ThreadPoolExecutor

PORT = int(os.environ["PORT"])
ROOMS, SEATS = 30, 6
PROMPTS = ("Your turn.", "Waiting for", "Type start")


class Player:
    def __init__(self, name, room):
        self.name = name
        self.socket = socket.create_connection(("127.0.0.1", PORT), timeout=30)
        self.lines = self.socket.makefile(encoding="utf-8")
        self.send(f"join {name} {room}")
        self.read_through(*PROMPTS)

    def send(self, line):
        self.socket.sendall(line.encode() + b"\n")

    def read_through(self, *starts):
        """Returns the lines up to and including one that begins with any of `starts`."""
        lines = []
        for line in self.lines:
            lines.append(line.rstrip("\n"))
            if line.startswith(starts):
                return lines
        raise AssertionError(f"{self.name} was cut off after {lines}")

    def close(self):
        self.lines.close()
        self.socket.close()


def drawings(lines):
    """Maps the title of each picture to its ten rows."""
    return {
        lines[at - 1][left : left + 21].strip(): [
            row[left : left + 21].ljust(21) for row in lines[at + 1 : at + 11]
        ]
        for at, line in enumerate(lines)
        for left in (3, 30, 57)
        if line[left:].startswith(" A  B  C")
    }


def read_score(player, is_in_round=False):
    """Maps each name to its five numbers."""
    player.send("score\nwho")
    heading, *rows, _ = player.read_through("In room")
    if is_in_round:
        assert rows.pop() == "This round's faces may not be counted until it's over."
    assert heading.startswith("Player") and all(len(row) == len(heading) <= 80 for row in rows)
    return {row.split()[0]: [int(word) for word in row.split()[1:]] for row in rows}


def spot_name(spot):
    return f"{'ABCDEFG'[spot % 7]}{spot // 7 + 1}"


def play_longest_round(players):
    players[0].send("start")
    dealt = [drawings(player.read_through(*PROMPTS)) for player in players]
    assert all(len(pictures) == 9 for pictures in dealt)

    for spot in range(70):
        players[spot % SEATS].send(f"wipe {spot_name(spot)}")
        screens = [player.read_through(*PROMPTS) for player in players]
        assert all(len(line) <= 80 for screen in screens for line in screen), screens

    # The bare wall is one face, which is on every list and is the only one left.
    wall = drawings(screens[0])["THE WALL"]
    [name] = [title for title, rows in dealt[0].items() if rows == wall]
    for pictures, screen in zip(dealt, screens):
        assert list(pictures.values()).count(wall) == 1
        assert drawings(screen) == {name: wall, "THE WALL": wall}

    wipes = [len(range(seat, 70, SEATS)) for seat in range(SEATS)]
    score = read_score(players[0], is_in_round=True)
    assert list(score.values()) == [[1, 0, count, 0, 0] for count in wipes]

    players[-1].send(f"name {name}")
    for player in players:
        ending = player.read_through(*PROMPTS)
        assert f"{players[-1].name} named {name}, and wins!" in ending
        assert sum(line.count("x") for line in ending if line.endswith(" left")) == 7 * SEATS

    score = read_score(players[0])
    assert [score[player.name][2] for player in players] == wipes
    assert sum(row[3] + row[4] for row in score.values()) == 7 * SEATS


def watch_bots(host):
    """Starts a round against five sharp bots, and leaves it to them after one wipe."""
    for _ in range(SEATS - 1):
        host.send("bot sharp")
    host.send("start")
    host.read_through(*PROMPTS)
    began = time.monotonic()
    host.send("wipe a1")
    host.read_through(*PROMPTS)

    # A bot may win before the last one's turn, but not before the second's.
    for seat in (1, 2):
        host.read_through(f"bot{seat} uncovered")
        assert 3 * seat <= time.monotonic() - began <= 4 * seat
    while host.read_through("Your turn.", "Type start")[-1].startswith("Your turn."):
        for spot in range(70):  # The first that's legal ends the turn, and the rest are refused.
            host.send(f"wipe {spot_name(spot)}")
    host.send("review bot5")
    assert len(drawings(host.read_through("Left at the end"))) == 8


def time_replies(player, until):
    delays = []
    while not until():
        began = time.monotonic()
        player.send("who")
        player.read_through("In room")
        delays.append(time.monotonic() - began)
        time.sleep(0.002)
    return sorted(delays)


def play_many_rounds(player):
    wins = 0
    for _ in range(3000):
        player.send("start")
        player.send("name " + next(iter(drawings(player.read_through(*PROMPTS)))))
        ending = player.read_through("Type start")
        assert "REVIEW" in ending
        wins += any(line.endswith("and wins!") for line in ending)
    assert read_score(player) == {player.name: [3000, wins, 0, 0, 0]}


command = [os.environ["PROGRAM"], "--listen", f"127.0.0.1:{PORT}"]
server = subprocess.Popen(command, stdout=subprocess.PIPE)
try:
    assert server.stdout.readline().startswith(b"listening")
    rooms = [[Player(f"p{seat}", f"r{room}") for seat in range(SEATS)] for room in range(ROOMS)]
    with ThreadPoolExecutor(ROOMS) as pool:
        list(pool.map(play_longest_round, rooms))
    for players in rooms:
        for player in players:
            player.close()

    loner = Player("loner", "attic")
    hosts = [Player("host", f"b{room}") for room in range(ROOMS)]
    with ThreadPoolExecutor(ROOMS) as pool:
        rounds = [pool.submit(watch_bots, host) for host in hosts]
        delays = time_replies(loner, until=lambda: all(each.done() for each in rounds))
    for each, host in zip(rounds, hosts):
        each.result()
        host.close()
    print(f"among bots, the slowest of {len(delays)} replies took {delays[-1] * 1000:.1f} ms")
    assert delays[len(delays) * 99 // 100] < 0.1 and delays[-1] < 0.5

    play_many_rounds(loner)
    server.terminate()
    loner.read_through("The server is shutting down.")
    loner.close()
    assert server.wait(10) == 0
finally:
    server.kill()
