#!/usr/bin/env python3
"""Fills many rooms of the built server over real sockets."""
import os
import socket
import subprocess

PORT = int(os.environ["PORT"])
ROOMS, SEATS = 30, 6


class Player:
    def __init__(self, name, room):
        self.name = name
        self.socket = socket.create_connection(("127.0.0.1", PORT), timeout=30)
        self.lines = self.socket.makefile(encoding="utf-8")
        self.send(f"join {name} {room}")
        self.read_through("Welcome")

    def send(self, line):
        self.socket.sendall(line.encode() + b"\n")

    def read_through(self, *starts):
        """Returns the lines up to and including one that begins with any of `starts`."""
        lines = []
        for line in self.lines:
            lines.append(line.rstrip("\n"))
            if line.startswith(starts):
                return lines
        raise AssertionError(f"{self.name} was cut off after {lines}")

    def close(self):
        self.lines.close()
        self.socket.close()


command = [os.environ["PROGRAM"], "--listen", f"127.0.0.1:{PORT}"]
server = subprocess.Popen(command, stdout=subprocess.PIPE)
try:
    assert server.stdout.readline().startswith(b"listening")
    rooms = [[Player(f"p{seat}", f"r{room}") for seat in range(SEATS)] for room in range(ROOMS)]
    for players in rooms:
        players[0].read_through("p5 joined.")
        for player in players:
            player.close()
    server.terminate()
    assert server.wait(10) == 0
finally:
    server.kill()
