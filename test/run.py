#!/usr/bin/env python3
"""Runs the built server over real sockets: several trucks at once, a kill, long listings and the
largest truck. The test runner sets PROGRAM and PORT."""
import os
import socket
import subprocess
import time
from concurrent.futures import ThreadPoolExecutor

PORT = int(os.environ["PORT"])
TOKEN = os.urandom(16).hex()
START = 1_767_225_600  # 2026-01-01


def start_server():
    server = subprocess.Popen(
        [os.environ["PROGRAM"], "--listen", f"127.0.0.1:{PORT}", "--data", "data"],
        env={**os.environ, "TOKENS": f"office:{TOKEN}"},
        stdout=subprocess.PIPE,
    )
    assert server.stdout.readline().startswith(b"listening"), "the server didn't start"
    return server


class Client:
    def __init__(self):
        self.stream = socket.create_connection(("127.0.0.1", PORT), timeout=60).makefile("rw")
        self.ask(f"AUTH {TOKEN}")

    def ask(self, request):
        self.stream.write(request + "\n")
        self.stream.flush()
        status = self.stream.readline()
        assert status.startswith("OK "), f"{request[:80]} gave {status}"
        return [self.stream.readline().rstrip() for _ in range(int(status[3:]))]

    def all_pages(self, request):
        found = self.ask(request)
        while found and found[-1].startswith("more from="):
            found = found[:-1] + self.ask(f"{request} {found[-1][len('more from='):]}")
        return found


def stamp(second):
    return time.strftime("%Y-%m-%dT%H:%M:%SZ", time.gmtime(START + second))


def drain_slowly(truck):
    """Loses 60 liters in a level yard, over 20 minutes of readings that are a second apart."""
    client = Client()
    client.ask(f"TRUCK {truck} 2.5 35")
    client.ask(f"TANK {truck} main 0:0 6000:600")
    for second in range(2100):
        height = 4000 - min(max(second - 200, 0), 1200) // 2
        client.ask(f"READ {truck} {stamp(second)} 0 off {height} level")
    return client.ask(f"EVENTS {truck}")


def drive_largest_truck():
    """Has eight tanks with the longest tables, on a road so rough that no level ever settles."""
    client = Client()
    client.ask("TRUCK largest 500 500")
    points = " ".join(f"{i}:{i * 125}" for i in range(801))
    for tank in range(8):
        client.ask(f"TANK largest tank{tank} {points}")
    for second in range(3700):
        heights = ",".join([str(800 * (second % 2))] * 8)
        assert client.ask(f"READ largest {stamp(second)} 250 on {heights}") == []


server = start_server()
try:
    trucks = [f"truck{i}" for i in range(8)]
    began = time.time()
    with ThreadPoolExecutor(len(trucks)) as pool:
        events = list(pool.map(drain_slowly, trucks))
    print(f"{len(trucks) * 2100} readings took {time.time() - began:.1f} s")

    server.kill()
    server.wait()
    server = start_server()
    client = Client()
    for truck, before_kill in zip(trucks, events):
        assert client.ask(f"EVENTS {truck}") == before_kill
        assert len(before_kill) == 1 and " kind=drop " in before_kill[0], before_kill

    times = [line.split()[1] for line in client.all_pages("READINGS truck0")]
    assert times == [f"time={stamp(second)}" for second in range(2100)]

    event = dict(field.split("=") for field in events[0][0].split()[1:])
    evidence = [line.split()[1] for line in client.all_pages("EVIDENCE truck0 1") if line.startswith("reading")]
    during = [each for each in times if f"time={event['from']}" <= each <= f"time={event['to']}"]
    assert len(during) > 1000 and evidence[: len(during)] == during
    assert evidence[-1] == f"time={event['checked']}" and evidence == sorted(set(evidence))

    began = time.time()
    drive_largest_truck()
    print(f"the largest truck took {time.time() - began:.1f} s")

    server.terminate()
    assert server.wait(10) == 0, "the server didn't stop cleanly"
finally:
    server.kill()
