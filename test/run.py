#!/usr/bin/env python3
"""Runs the built relay with real sockets, on a tower of 2,000 apartments and 202 panels."""
import json
import os
import resource
import shutil
import socket
import subprocess
import time
from concurrent.futures import ThreadPoolExecutor

PORT = int(os.environ["PORT"])
FLOORS = [f"floor-{number}" for number in range(50)]
WINGS = {f"{floor}-{side}": floor for floor in FLOORS for side in "nesw"}
APARTMENTS = {f"{wing}-{number}": wing for wing in WINGS for number in range(10)}
PANELS = ["gate", "elevator"] + [f"to-{wing}" for wing in WINGS]


def tower():
    def door(name, source, target, panel):
        return {"name": name, "from": source, "to": target, "step_free": True, "panel": panel}

    return {
        "areas": ["street", "lobby", *FLOORS, *WINGS],
        "front_desk": "lobby",
        "apartments": APARTMENTS,
        "doors": [door("gate", "street", "lobby", "gate")]
        + [door(f"to-{floor}", "lobby", floor, "elevator") for floor in FLOORS]
        + [door(f"to-{wing}", floor, wing, f"to-{wing}") for wing, floor in WINGS.items()],
    }


def token(device):
    return f"secret-token-of-{device}"


def start(plan, panels=PANELS, desk_token=token("desk")):
    with open("building.json", "w") as file:
        json.dump(plan, file)
    flags = [f"--listen=127.0.0.1:{PORT}", "--building=building.json", "--data=data"]
    tokens = {
        "DESK_TOKENS": f"desk:{desk_token}",
        "PANEL_TOKENS": ",".join(f"{panel}:{token(panel)}" for panel in panels),
    }
    command = [os.environ["PROGRAM"], *flags]
    return subprocess.Popen(command, env={**os.environ, **tokens}, stdout=subprocess.PIPE)


class Device:
    def __init__(self, greeting):
        self.socket = socket.create_connection(("127.0.0.1", PORT), timeout=60)
        self.lines = self.socket.makefile("r")
        self.greeting = greeting
        self.welcome = self.ask(greeting)

    def send(self, line):
        self.socket.sendall(f"{line}\n".encode())

    def wait_for(self, verb):
        """Returns the words that follow the verb, and skips the notices before it."""
        while True:
            first, *rest = self.lines.readline().split()
            if first == verb:
                return rest
            assert first in ("RING", "QUIET", "ANSWERED", "ENDED", "ARRIVED"), (verb, first, rest)

    def ask(self, line, reply="OK"):
        self.send(line)
        return self.wait_for(reply)


def check_refuses_to_start(server):
    try:
        assert server.wait(30) == 2
    finally:
        server.kill()


def fill_tower(desk):
    for apartment in APARTMENTS:
        [guest_token] = desk.ask(f"CHECKIN {apartment} 9999-01-01T00:00:00Z")
        yield apartment, Device(f"GUEST {guest_token}")


def get_passes(panel, guest, apartment):
    [call] = panel.ask(f"CALL {apartment}")
    assert guest.wait_for("RING")[0] == call
    guest.ask(f"ANSWER {call}")
    longest = "x" * (2048 - len(f"SAY {call} "))
    for _ in range(20):
        panel.ask(f"SAY {call} {longest}")
        assert guest.wait_for("HEAR") == [call, longest]
    guest.ask(f"APPROVE {call}")
    return [word.split("=") for word in panel.wait_for("PASSES")[1:]]


def check_busy_tower():
    desk = Device(f"DESK {token('desk')}")
    panels = {name: Device(f"PANEL {token(name)}") for name in PANELS}
    guests = dict(fill_tower(desk))
    assert len(desk.ask("STAYS")) == len(APARTMENTS)

    def visit(first_panel, apartment):
        passes = get_passes(panels[first_panel], guests[apartment], apartment)
        for door, code in passes:
            panel = panels.get(door, panels["elevator"])
            assert panel.ask(f"PASS {code}", "OPEN") == [door]
            assert panel.ask(f"PASS {code}", "ERR") == ["denied"]
        return [door for door, _ in passes]

    def visit_whole_wing(wing):
        for number in range(10):
            assert visit(f"to-{wing}", f"{wing}-{number}") == [f"to-{wing}"]

    assert visit("gate", "floor-49-w-9") == ["gate", "to-floor-49", "to-floor-49-w"]
    began = time.monotonic()
    with ThreadPoolExecutor(len(WINGS)) as pool:
        list(pool.map(visit_whole_wing, WINGS))
    print(f"{len(APARTMENTS)} visits took {time.monotonic() - began:.1f} s")
    return panels, guests


def invite_to_the_limit(guest):
    line = "INVITE 0000-01-01T00:00:00Z 9999-12-31T23:59:59Z 100 step-free"
    invitations = [guest.ask(line) for _ in range(20)]
    assert guest.ask(line, "ERR") == ["too_many"]
    return invitations


def enter_until_denied(panel, code):
    """Returns the first pass of each visit."""
    passes = []
    while True:
        panel.send(f"ENTER {code}")
        reply = panel.lines.readline().split()
        if reply == ["ERR", "denied"]:
            return passes
        assert reply[0] == "OK", reply
        passes.append(reply[2].split("=")[1])


def check_invitations(panels, guests, restart):
    """Every stay has all the invitations that it may, and six panels race for one of them."""
    with ThreadPoolExecutor(100) as pool:
        invitations = dict(zip(guests, pool.map(invite_to_the_limit, guests.values())))
    (used_id, code), *others = invitations["floor-49-w-9"]

    racers = ["gate", "elevator"] + [f"to-floor-49-{side}" for side in "nesw"]
    with ThreadPoolExecutor(len(racers)) as pool:
        passes = list(pool.map(lambda name: enter_until_denied(panels[name], code), racers))
    assert sum(map(len, passes)) == 100

    restart()
    guest = Device(guests["floor-49-w-9"].greeting)
    assert [word.split("=")[0] for word in guest.ask("INVITES")] == [id for id, _ in others]
    assert guest.ask(f"UNINVITE {used_id}") == []
    for name, codes in zip(racers, passes):
        panel = Device(panels[name].greeting)
        assert panel.ask(f"ENTER {code}", "ERR") == ["denied"]
        assert all(panel.ask(f"PASS {canceled}", "ERR") == ["denied"] for canceled in codes)


def check_moves(greetings, restart):
    """One guest leaves, and each of the others is moved next door, with all their invitations."""
    desk = Device(f"DESK {token('desk')}")
    names = list(APARTMENTS)
    desk.ask(f"CHECKOUT {names[0]}")
    guests = {to: Device(greetings[source]) for to, source in zip(names, names[1:])}
    listed = {to: guest.ask("INVITES") for to, guest in guests.items()}

    began = time.monotonic()
    for to, source in zip(names, names[1:]):
        desk.ask(f"MOVE {source} {to}")
        assert guests[to].wait_for("MOVED") == [to]
    print(f"{len(guests)} moves took {time.monotonic() - began:.1f} s")

    restart()
    desk = Device(desk.greeting)
    assert [word.split("=")[0] for word in desk.ask("STAYS")] == sorted(guests)
    for to, guest in guests.items():
        handset = Device(guest.greeting)
        assert handset.welcome == [to] and handset.ask("INVITES") == listed[to]


def check_replacements(greeting, limit):
    """Devices sign in as fast as they can, and each one past the limit replaces the oldest."""
    devices = [Device(greeting) for _ in range(10 * limit)]
    for device in devices[:-limit]:
        assert device.wait_for("BYE") == ["replaced"]
    for device in devices[-limit:]:
        assert device.ask("PING") == []


def check_restored_backup(greeting, apartment, restart):
    """As README.md warns, older data brings a former guest back until they're checked out again."""

    def restore():
        shutil.rmtree("data")
        os.rename("backup", "data")

    restart(while_stopped=lambda: shutil.copytree("data", "backup"))
    Device(f"DESK {token('desk')}").ask(f"CHECKOUT {apartment}")
    restart(while_stopped=restore)

    former_guest = Device(greeting)
    assert former_guest.welcome == [apartment]
    Device(f"DESK {token('desk')}").ask(f"CHECKOUT {apartment}")
    assert former_guest.wait_for("BYE") == ["checked_out"]


def main():
    _, most_files = resource.getrlimit(resource.RLIMIT_NOFILE)
    resource.setrlimit(resource.RLIMIT_NOFILE, (most_files, most_files))

    check_refuses_to_start(start({**tower(), "front_desk": "attic"}))
    check_refuses_to_start(start({**tower(), "misspelled": []}))
    check_refuses_to_start(start(tower(), panels=["back-door"]))
    check_refuses_to_start(start(tower(), desk_token=token("gate")))

    server = start(tower())

    def restart(while_stopped=lambda: None):
        nonlocal server
        server.kill()
        server.wait(30)
        while_stopped()
        server = start(tower())
        assert server.stdout.readline().startswith(b"listening")

    try:
        assert server.stdout.readline().startswith(b"listening")
        panels, guests = check_busy_tower()
        check_invitations(panels, guests, restart)
        check_moves({name: guest.greeting for name, guest in guests.items()}, restart)
        check_replacements(guests["floor-49-w-9"].greeting, 8)
        check_replacements(f"DESK {token('desk')}", 32)
        check_restored_backup(guests["floor-49-w-9"].greeting, "floor-49-w-8", restart)
        server.terminate()
        assert server.wait(30) == 0
    finally:
        server.kill()


if __name__ == "__main__":
    main()
