#!/usr/bin/env python3
"""Plays README.md's example on the built relay, and expects just the lines that it shows."""
import os
import re
import socket
import subprocess
from pathlib import Path

PORT = int(os.environ["PORT"])
PROJECT = Path(__file__).resolve().parent.parent
README = (PROJECT / "README.md").read_text()


def play(steps):
    connections, values = {}, {}
    for device, direction, shown in steps:
        if device not in connections:
            connections[device] = socket.create_connection(("127.0.0.1", PORT), 20).makefile("rw")
        connection = connections[device]

        # A word in angle brackets matches anything the first time, and the same after that.
        line = re.sub(r"<(\w+)>", lambda word: values.get(word[1], rf"(?P{word[0]}\w+)"), shown)
        if direction == ">":
            print(line, file=connection, flush=True)
        else:
            heard = connection.readline()
            match = re.fullmatch(f"{line}\n", heard)
            assert match, (device, shown, heard)
            values.update(match.groupdict())


def main():
    steps = re.findall(r"^    (\w+) +([<>]) (.*)$", README, re.MULTILINE)
    tokens = dict(re.findall(r"^    export (\w+)=(.*)$", README, re.MULTILINE))
    assert steps and tokens

    plan = PROJECT / "example" / "building.json"
    flags = [f"--listen=127.0.0.1:{PORT}", f"--building={plan}", "--data=example-data"]
    command = [os.environ["PROGRAM"], *flags]
    server = subprocess.Popen(command, env={**os.environ, **tokens}, stdout=subprocess.PIPE)
    try:
        assert server.stdout.readline().startswith(b"listening")
        play(steps)
    finally:
        server.kill()


if __name__ == "__main__":
    main()
