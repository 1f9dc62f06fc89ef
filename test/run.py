#!/usr/bin/env python3
"""Runs the built server over real sockets: several trucks at once, a kill, long listings, the
largest truck, a lean before a fill and the most receipts. The test runner sets PROGRAM and PORT."""
import os
import socket
import subprocess
import time
from concurrent.futures import ThreadPoolExecutor

PORT = int(os.environ["PORT"])
TOKEN = os.urandom(16).hex()
START = 1_767_225_600  # 2026-01-01
MAX_RECEIPTS = 100_000


def start_server():
    server = subprocess.Popen(
        [os.environ["PROGRAM"], "--listen", f"127.0.0.1:{PORT}", "--data", "data"],
        env={**os.environ, "TOKENS": f"office:{TOKEN}"},
        stdout=subprocess.PIPE,
    )
    assert server.stdout.readline().startswith(b"listening"), "the server didn't start"
    return server


class Client:
    def __init__(self):
        self.stream = socket.create_connection(("127.0.0.1", PORT), timeout=60).makefile("rw")
        self.ask(f"AUTH {TOKEN}")

    def status(self, request):
        self.stream.write(request + "\n")
        self.stream.flush()
        return self.stream.readline()

    def ask(self, request):
        status = self.status(request)
        assert status.startswith("OK "), f"{request[:80]} gave {status}"
        return [self.stream.readline().rstrip() for _ in range(int(status[3:]))]

    def all_pages(self, request):
        found = self.ask(request)
        while found and found[-1].startswith("more from="):
            found = found[:-1] + self.ask(f"{request} {found[-1][len('more from='):]}")
        return found


def stamp(second):
    return time.strftime("%Y-%m-%dT%H:%M:%SZ", time.gmtime(START + second))


def drain_slowly(truck):
    """Loses 60 liters in a level yard, over 20 minutes of readings that are a second apart."""
    client = Client()
    client.ask(f"TRUCK {truck} 2.5 35")
    client.ask(f"TANK {truck} main 0:0 6000:600")
    for second in range(2100):
        height = 4000 - min(max(second - 200, 0), 1200) // 2
        client.ask(f"READ {truck} {stamp(second)} 0 off {height} level")
    return client.ask(f"EVENTS {truck}")


def drive_largest_truck():
    """Has eight tanks with the longest tables, on a road so rough that no level ever settles."""
    client = Client()
    client.ask("TRUCK largest 500 500")
    points = " ".join(f"{i}:{i * 125}" for i in range(801))
    for tank in range(8):
        client.ask(f"TANK largest tank{tank} {points}")
    for second in range(3700):
        heights = ",".join([str(800 * (second % 2))] * 8)
        assert client.ask(f"READ largest {stamp(second)} 250 on {heights}") == []


def lean_and_fill():
    """Leans in eight tanks, is back for under 5 minutes on the way to a pump, and fills them all. The
    readings are a second apart."""
    client = Client()
    client.ask("TRUCK leaner 2.5 0")
    for tank in range(8):
        client.ask(f"TANK leaner tank{tank} 0:0 6000:600")
    stretches = [(900, 0, 3000), (3600, 0, 2500), (280, 20, 3000), (1200, 0, 5000)]
    readings = [each[1:] for each in stretches for _ in range(each[0])]
    for second, (speed, height) in enumerate(readings):
        motion = f"{speed} {'on' if speed else 'off'}"
        mark = "slope" if height == 2500 else "level"
        client.ask(f"READ leaner {stamp(second)} {motion} {','.join([str(height)] * 8)} {mark}")
    found = [line.split()[3:5] for line in client.ask("EVENTS leaner")]
    assert found == [["kind=refill", "liters=200.00"]] * 8, found


def check_most_receipts():
    """Half of them are at one time, and each of the rest is a purchase of its own."""
    numbers = [f"{i:032}" for i in range(MAX_RECEIPTS)]
    half = MAX_RECEIPTS // 2
    requests = [
        f"RECEIPT buyer {number} {stamp((max(i, half - 1) - MAX_RECEIPTS) * 1801)} 100000"
        for i, number in enumerate(numbers)
    ]

    def send_share(first):
        sender = Client()
        for request in requests[first::20]:
            sender.ask(request)

    client = Client()
    client.ask("TRUCK buyer 2.5 35")
    with ThreadPoolExecutor(20) as pool:
        list(pool.map(send_share, range(20)))
    client.ask(requests[0])
    client.ask(f"VOID buyer {numbers[0]}")
    assert client.status(f"RECEIPT buyer another {stamp(0)} 1").startswith("ERR full")

    listed = [line.split()[1] for line in client.all_pages("RECEIPTS buyer")]
    assert listed == [f"number={number}" for number in numbers]
    bought = [line.split()[3] for line in client.all_pages("PURCHASES buyer")]
    assert bought == [f"receipts={each}" for each in [",".join(numbers[1:half])] + numbers[half:]]
    assert client.ask("SPENDING buyer")[0].startswith("spending paid=9999900000.00 seen=0.00 waiting=9999900000.00 ")

    # Its books open before them all and never close. A day of readings is enough for all but the last.
    client.ask("TANK buyer main 0:0 6000:600")
    for minute in range(4):
        client.ask(f"READ buyer {stamp(-MAX_RECEIPTS * 1801 + 60 * minute)} 0 off 4000")
    client.ask(f"READ buyer {stamp(24 * 3600 - 1802)} 0 off 4000")
    assert " waiting=100000.00 matched=0.00 unclear=9999800000.00 short=0.00 " in client.ask("SPENDING buyer")[0]


server = start_server()
try:
    trucks = [f"truck{i}" for i in range(8)]
    began = time.time()
    with ThreadPoolExecutor(len(trucks)) as pool:
        events = list(pool.map(drain_slowly, trucks))
    print(f"{len(trucks) * 2100} readings took {time.time() - began:.1f} s")

    server.kill()
    server.wait()
    server = start_server()
    client = Client()
    for truck, before_kill in zip(trucks, events):
        assert client.ask(f"EVENTS {truck}") == before_kill
        assert len(before_kill) == 1 and " kind=drop " in before_kill[0], before_kill

    times = [line.split()[1] for line in client.all_pages("READINGS truck0")]
    assert times == [f"time={stamp(second)}" for second in range(2100)]

    event = dict(field.split("=") for field in events[0][0].split()[1:])
    evidence = [line.split()[1] for line in client.all_pages("EVIDENCE truck0 1") if line.startswith("reading")]
    during = [each for each in times if f"time={event['from']}" <= each <= f"time={event['to']}"]
    assert len(during) > 1000 and evidence[: len(during)] == during
    assert evidence[-1] == f"time={event['checked']}" and evidence == sorted(set(evidence))

    began = time.time()
    drive_largest_truck()
    print(f"the largest truck took {time.time() - began:.1f} s")

    began = time.time()
    lean_and_fill()
    print(f"a lean and a fill took {time.time() - began:.1f} s")

    began = time.time()
    check_most_receipts()
    print(f"the most receipts took {time.time() - began:.1f} s")

    server.terminate()
    assert server.wait(10) == 0, "the server didn't stop cleanly"
finally:
    server.kill()
