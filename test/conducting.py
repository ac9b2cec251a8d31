"""Conducts real actors by hand, in the player's place."""
import json
import socket
import subprocess

from support import PROGRAM, labeled


def listen(path):
    listener = socket.socket(socket.AF_UNIX)
    listener.settimeout(30)
    listener.bind(path)
    listener.listen()
    return listener


def send(line, cue):
    line.sendall(json.dumps(cue).encode() + b"\n")


def obey(line, cue):
    """Returns once the actor has answered."""
    send(line, cue)
    assert line.recv(1) == b"\n"


class Actor:
    """An actor that has connected to `listener`, which has to be at ./cues."""

    def __init__(self, listener, tick_ms, **options):
        self.process = subprocess.Popen(
            [PROGRAM, "act", f"--tick-ms={tick_ms}", "--folder=."], **options)
        self.pid = self.process.pid
        self.line = listener.accept()[0]

    def send(self, **cue):
        send(self.line, cue)

    def obey(self, **cue):
        obey(self.line, cue)

    def held_bytes(self):
        return labeled(self.pid, "smaps_rollup", "Anonymous:") * 1024

    def dismiss(self):
        self.line.close()
        assert self.process.wait(30) == 0
