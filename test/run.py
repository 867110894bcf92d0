#!/usr/bin/env python3
"""Runs the built server over real sockets, with a Modbus client that shares none of its code.

The map is the largest there can be: 1,000 inlets, 1,000 switches, and all 65,536 addresses of
each of the four areas. Then it runs again with some entries taken out, and `fill_gaps` on, and a
third time with every inlet at a setting that its holding register rounds.
"""
import json
import os
import socket
import struct
import subprocess
import time
from concurrent.futures import ThreadPoolExecutor
from contextlib import contextmanager

PORT = int(os.environ["PORT"])
INLETS = 1000
SWITCHES = 1000


def largest_map():
    inlets = [{"name": f"i{n}", "flow": 60, "celsius": 30, "concentration": 10} for n in range(INLETS)]
    points = [f"inlet.i{n}" for n in range(INLETS)] + ["level"] * (65536 - INLETS)
    buttons = [{"point": f"inlet.i{n}", "on": 50} for n in range(INLETS)] + [{"point": "reset.overheat"}]
    coils = buttons + [{"point": "cause.dry_heater"}] * (65536 - len(buttons))
    discrete = [{"point": "volume", "on_at": 1000 + 10 * n, "off_at": n} for n in range(SWITCHES)]
    discrete += [{"point": f"ready.inlet.i{n}"} for n in range(INLETS)]
    discrete += [{"point": "ready.heater"}] * (65536 - len(discrete))
    return {
        "plant": {
            "capacity_litres": 1_000_000,
            "high_level_litres": 1_000_000,
            "room_celsius": 20,
            "start": {"litres": 0, "celsius": 20, "concentration": 0},
            "inlets": inlets,
            "drain_flow": 1_000_000,
            "heater": {"kilowatts": 100_000, "covered_litres": 1000, "trip_celsius": 100},
        },
        "holding": [
            {"address": address, "point": point, "type": "uint16"} for address, point in enumerate(points)
        ],
        "input": [
            {"address": address, "point": "volume", "type": "uint32", "scale": 1000,
             "word_order": "low_first" if address % 4 else "high_first"}
            for address in range(0, 65536, 2)
        ],
        "coils": [{"address": address, **entry} for address, entry in enumerate(coils)],
        "discrete": [{"address": address, **entry} for address, entry in enumerate(discrete)],
    }


class Client:
    def __init__(self, transaction=1):
        self.socket = socket.create_connection(("127.0.0.1", PORT), timeout=30)
        self.replies = self.socket.makefile("rb")
        self.transaction = transaction

    def ask(self, body):
        self.socket.sendall(struct.pack(">HHHB", self.transaction, 0, len(body) + 1, 255) + body)
        transaction, protocol, length, unit = struct.unpack(">HHHB", self.replies.read(7))
        assert (transaction, protocol, unit) == (self.transaction, 0, 255)
        return self.replies.read(length - 1)

    def read(self, function, start, count):
        reply = self.ask(struct.pack(">BHH", function, start, count))
        assert reply[:2] == bytes([function, 2 * count]), reply
        return struct.unpack(f">{count}H", reply[2:])

    def write(self, start, words):
        return self.ask(struct.pack(f">BHHB{len(words)}H", 16, start, len(words), 2 * len(words), *words))

    def read_bits(self, function, start, count):
        reply = self.ask(struct.pack(">BHH", function, start, count))
        assert reply[:2] == bytes([function, (count + 7) // 8]) and len(reply) == 2 + reply[1], reply
        number = int.from_bytes(reply[2:], "little")
        assert number >> count == 0, reply
        return [number >> place & 1 for place in range(count)]

    def write_bits(self, start, bits):
        data = sum(bit << place for place, bit in enumerate(bits)).to_bytes((len(bits) + 7) // 8, "little")
        return self.ask(struct.pack(">BHHB", 15, start, len(bits), len(data)) + data)

    def millilitres(self):
        """Reads 62 copies of the volume, in both word orders, which all have to agree."""
        words = self.read(4, 65536 - 128, 124)
        assert words == (words[0], words[1], words[1], words[0]) * 31, words
        return words[0] << 16 | words[1]


def race(number):
    client = Client(number)
    for _ in range(20):
        assert client.write(0, [number + 1] * 123) == struct.pack(">BHH", 16, 0, 123)
        assert client.write(0, [0] * 122 + [101]) == bytes([0x90, 3])
        words = client.read(3, 0, 123)
        assert len(set(words)) == 1 and words[0] > 0, words
        client.millilitres()


def race_coils(number):
    """Each caller opens every other inlet, and shuts the rest."""
    client = Client(number)
    for _ in range(5):
        bits = [(number + n) % 2 for n in range(INLETS)] + [1]
        assert client.write_bits(0, bits) == struct.pack(">BHH", 15, 0, INLETS + 1)
        assert client.write_bits(0, [1] * 1968) == bytes([0x8F, 2])
        assert client.read_bits(1, 0, 2000)[:INLETS] in ([0, 1] * 500, [1, 0] * 500)
        assert len(set(client.read_bits(2, 65536 - 2000, 2000))) == 1


def check_switches(client):
    """The tank has only filled, so a switch is on just if the volume has reached its mark."""
    assert client.write_bits(0, [0] * INLETS)[0] == 15
    litres = client.millilitres() / 1000
    expected = [int(litres >= 1000 + 10 * n) for n in range(SWITCHES)]
    assert expected[0] and client.read_bits(2, 0, 2000) == expected + [1] * INLETS, litres
    assert client.read_bits(2, 2000, 2000) == [1] * 2000


def check_real_time(client):
    """With every inlet open, the tank gains 1,000 litres a second."""
    for start in range(0, INLETS, 100):
        assert client.write(start, [100] * 100)[0] == 16
    times = [time.monotonic()]
    before = client.millilitres()
    times.append(time.monotonic())
    time.sleep(1.5)
    times.append(time.monotonic())
    seconds = (client.millilitres() - before) / 1e6
    times.append(time.monotonic())
    assert times[2] - times[1] - 0.1 <= seconds <= times[3] - times[0] + 0.1, (seconds, times)


def is_kept(address):
    """The gaps come before, between and after the entries, and one is longer than any block."""
    return address % 6 in (2, 3) and not 30_000 <= address < 35_000


def map_with_gaps():
    whole = largest_map()
    whole["plant"]["start"]["litres"] = 850
    lists = ["holding", "input", "coils", "discrete"]
    kept = {name: [entry for entry in whole[name] if is_kept(entry["address"])] for name in lists}
    return {**whole, **kept, "fill_gaps": True}


def check_blocks(client):
    """Polls every address in long blocks. The tank holds 850 litres, which is 000C F850 in millilitres."""
    for start in range(0, 65536, 124):
        block = range(start, min(start + 124, 65536))
        words = tuple([0x000C, 0xF850, 0xF850, 0x000C][address % 4] * is_kept(address) for address in block)
        assert client.read(4, start, len(block)) == words
    for start in range(0, 65536, 125):
        assert not any(client.read(3, start, min(125, 65536 - start)))
    for start in range(0, 65536, 2000):
        block = range(start, min(start + 2000, 65536))
        assert client.read_bits(1, start, len(block)) == [is_kept(a) and a > INLETS for a in block]
        assert client.read_bits(2, start, len(block)) == [is_kept(a) and SWITCHES <= a < 2000 for a in block]


def map_with_rounded_inlets():
    """Each coil opens its inlet to 12.5%, which only the input registers can show."""
    whole = largest_map()
    for n in range(INLETS):
        whole["coils"][n]["on"] = 12.5
    whole["input"] = [{**entry, "scale": 100} for entry in whole["holding"]]
    return whole


def write_back(number):
    """The callers' blocks overlap, and cover every inlet between them."""
    client = Client(number)
    start = min(10 * number, INLETS - 123)
    assert client.read(3, start, 123) == (13,) * 123
    assert client.write(start, [13] * 123) == struct.pack(">BHH", 16, start, 123)
    assert client.read(4, start, 123) == (1250,) * 123


@contextmanager
def serving(map_file):
    with open("map.json", "w") as file:
        json.dump(map_file, file)
    command = [os.environ["PROGRAM"], "--listen", f"127.0.0.1:{PORT}", "--map", "map.json"]
    server = subprocess.Popen(command, stdout=subprocess.PIPE)
    try:
        assert server.stdout.readline().startswith(b"listening on ")
        yield
        server.terminate()
        assert server.wait(10) == 0
    finally:
        server.kill()


with serving(largest_map()):
    for start in range(0, 65536, 125):
        assert not any(Client().read(3, start, min(125, 65536 - start)))
    for start in range(2000, 65536, 2000):
        assert all(Client().read_bits(1, start, min(2000, 65536 - start)))
        assert not any(Client().read_bits(2, start, min(2000, 65536 - start)))

    # The listener turns away what begins as TLS, STUN or HTTP, and these ids look like those.
    for transaction in [0x1603, 0x0001, 0x4745, 0x504F]:
        Client(transaction).millilitres()

    with ThreadPoolExecutor(100) as pool:
        list(pool.map(race, range(100)))
        list(pool.map(race_coils, range(100)))
    check_real_time(Client())
    check_switches(Client())

with serving(map_with_gaps()):
    check_blocks(Client())

with serving(map_with_rounded_inlets()):
    assert Client().write_bits(0, [1] * INLETS)[0] == 15
    with ThreadPoolExecutor(100) as pool:
        list(pool.map(write_back, range(100)))
