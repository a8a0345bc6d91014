#!/usr/bin/env python3
"""Runs the built program on stocks far larger than a workshop's, with its output piped."""
import copy
import fcntl
import itertools
import json
import os
import pty
import random
import select
import struct
import subprocess
import termios
import time

TIME_LIMIT = 50
SAMPLES = os.path.join(os.path.dirname(os.path.abspath(__file__)), "..", "samples")

ENTER, DOWN, HOME = b"\r", b"\x1b[B", b"\x1b[H"
TEN_DEAREST_FIRST = range(9, -1, -1)
ROTORS_AND_GEARS = ["front rotor", "rear rotor", "cassette", "derailleur"]


def part(name, kind, fits=None, offers=None, **fields):
    def mounts(standard):
        return {"mount": {"standards": [standard]}} if standard else {}

    return {"name": name, "kind": kind, "fits": mounts(fits), "offers": mounts(offers), **fields}


def shelved(item, price):
    return {**item, "bin": "A1", "price": price, "quantity": 1}


def adapter(name, fits, offers, **fields):
    return {"name": name, "point": "mount", "fits": fits, "offers": offers, **fields}


def frame_and_post(name, standard, limits=(), **post_fields):
    """Returns a bike that is just a post, mounted on a frame by this standard."""
    return {
        "name": name,
        "components": {
            "post": part("old post", "post", standard, **post_fields),
            "frame": part("frame", "frame", None, standard),
        },
        "connections": [{"point": "mount", "host": "frame", "guest": "post"}],
        "limits": [{"component": "post", **limit} for limit in limits],
    }


def slip_after(keys, stock, bike, time_limit, copies=1):
    """Loads copies of the bike, types the keys at the first screen, and returns what's printed."""
    for name, contents in (("stock.json", stock), ("bike.json", bike)):
        with open(name, "w") as file:
            json.dump(contents, file)

    ours, theirs = pty.openpty()
    fcntl.ioctl(theirs, termios.TIOCSWINSZ, struct.pack("HHHH", 24, 80, 0, 0))
    started = time.monotonic()
    child = subprocess.Popen(
        [os.environ["PROGRAM"], "stock.json"] + ["bike.json"] * copies,
        stdin=theirs,
        stdout=subprocess.PIPE,
        start_new_session=True,
        preexec_fn=lambda: fcntl.ioctl(0, termios.TIOCSCTTY, 0),
    )
    try:
        drawn, has_typed = b"", False
        while child.poll() is None:
            assert time.monotonic() - started < time_limit, f"it's stuck at {drawn[-2000:]!r}"
            if select.select([ours], [], [], 0.005)[0]:
                drawn += os.read(ours, 65536)
            if not has_typed and (b"broken?" if copies == 1 else b"Which bike?") in drawn:
                os.write(ours, keys)
                has_typed = True
    finally:
        child.kill()
        os.close(ours)
        os.close(theirs)

    assert child.returncode == 0, child.returncode
    return [" ".join(line.split()) for line in child.stdout.read().decode().splitlines()]


def slip_for_first_spare(stock, bike):
    """Opens the first spare for the bike's first component, and returns what p prints."""
    started = time.monotonic()
    slip = slip_after(ENTER * 2 + b"p", stock, bike, TIME_LIMIT)
    print(f"{bike['name']}: {time.monotonic() - started:.1f} s")
    return slip


def many_parts():
    """Has 6,000 parts for 30 components. Each of 200 spares works with 200 second parts."""
    components = {
        f"c{n}": part(f"old {n}", f"kind {n}", f"old {n}" if n < 29 else None, f"old {n - 1}")
        for n in range(30)
    }
    connections = [{"point": "mount", "host": f"c{n + 1}", "guest": f"c{n}"} for n in range(29)]
    parts = [
        shelved(part(f"spare {n}-{i}", f"kind {n}", f"old {n}" if n else "a", "b"), 300 - i)
        for n in range(30)
        for i in range(200)
    ]
    adapters = [shelved(adapter(f"other {i}", f"x{i}", f"y{i}"), 1) for i in range(499)]
    adapters.append(shelved(adapter("b to a", "b", "a"), 5))
    bike = {"name": "Many parts", "components": components, "connections": connections}
    assert slip_for_first_spare({"parts": parts, "adapters": adapters}, bike) == [
        "Many parts: c0",
        "",
        "Bin Qty Item Price",
        "A1 1 spare 0-199 101.00",
        "A1 1 spare 1-199 101.00",
        "A1 1 b to a 5.00",
        "Total 207.00",
    ]


def many_stacks(sizes):
    """Has a shim between each two sizes, and all stack. Only the dearest one is short enough."""
    adapters = [
        shelved(
            adapter(
                f"{outer} to {inner}",
                f"{outer}",
                f"{inner}",
                stacks_on=[f"{larger} to {outer}" for larger in range(outer + 1, sizes)],
                adds={"length": 1},
            ),
            (outer - inner) ** 2,
        )
        for outer in range(sizes)
        for inner in range(outer)
    ]
    limits = [{"measure": "length", "max": 101}]
    bike = frame_and_post("Many stacks", f"{sizes - 1}", limits, measures={"length": 100})
    parts = [shelved(part("thin post", "post", "0", measures={"length": 100}), 10)]
    assert slip_for_first_spare({"parts": parts, "adapters": adapters}, bike)[3:] == [
        "A1 1 thin post 10.00",
        f"A1 1 {sizes - 1} to 0 {(sizes - 1) ** 2}.00",
        f"Total {(sizes - 1) ** 2 + 10}.00",
    ]


def many_slips():
    """Has 6,000 spares and 500 shims. All but the dearest shim share one slip."""
    adapters = [
        shelved(adapter(f"shim {n}", "a", "b", adds={"Length" if n < 499 else "length": 1}), n)
        for n in range(500)
    ]
    bike = frame_and_post("Many slips", "a")
    parts = [
        shelved(part(f"post {n}", "post", "b", measures={"length": 1}), n) for n in range(6000)
    ]
    assert slip_for_first_spare({"parts": parts, "adapters": adapters}, bike)[3:] == [
        "A1 1 post 0 0.00",
        "A1 1 shim 499 499.00",
        "Total 499.00",
    ]


def many_riders(count):
    """Has one each of 6,000 spares, so each bike gets the cheapest that those before it leave."""
    bike = frame_and_post("Rider", "a")
    stock = {"parts": [shelved(part(f"post {n}", "post", "a"), n) for n in range(6000)]}
    started = time.monotonic()
    keys = (ENTER * 3 + b"k" + DOWN) * count + b"p"
    slips = slip_after(keys, stock, bike, TIME_LIMIT, copies=count)
    print(f"Many riders: {time.monotonic() - started:.1f} s")

    def slip(heading, posts):
        lines = [f"A1 1 post {n} {n}.00" for n in posts]
        return [heading, "", "Bin Qty Item Price", *lines, f"Total {sum(posts):,}.00"]

    each = [line for n in range(count) for line in slip("Rider: post", [n]) + [""]]
    assert slips == each + slip("All bikes", range(count))


def sample(name):
    with open(os.path.join(SAMPLES, f"{name}.json")) as file:
        return json.load(file)


def stock_of_versions(numbers, weigh=None):
    """Has a version of each sample part for each number. Version n costs n more than the sample.
    `weigh` gives each a weight, from its number and its position in the stock."""
    stock = sample("stock")
    versions = []
    for n, original in itertools.product(numbers, stock["parts"]):
        version = copy.deepcopy(original)
        version["name"] += f" v{n}"
        version["price"] += n
        if weigh:
            version.setdefault("measures", {})["weight"] = weigh(n, len(versions))
        versions.append(version)

    return {**stock, "parts": versions}


def by_number(n, _position):
    return n


def by_position(_n, position):
    return position


def markable(bike):
    """The samples' stock has no frame, so a repair that has it marked opens no list."""
    return [component for component in bike["components"] if component != "frame"]


def best_slip(marks, stock, bike, time_limit):
    """Marks these components, and takes the first spare on every list."""
    rows = [list(bike["components"]).index(mark) for mark in marks]
    keys = b"".join(HOME + DOWN * row + b" " for row in rows) + ENTER * 5 + b"pq"
    return slip_after(keys, stock, bike, time_limit)


def check_best_total(marks, stock, bike, time_limit):
    """Dearer versions don't change what the best repair comes to."""
    total = best_slip(marks, stock, bike, time_limit)[-1:]
    assert total == best_slip(marks, sample("stock"), bike, time_limit)[-1:], marks
    return total


def many_versions(bike):
    """With any four marks, all four lists together take less time than one is allowed."""
    stock = stock_of_versions(TEN_DEAREST_FIRST)
    every_four = itertools.combinations(markable(bike), 4)
    totals = [check_best_total(marks, stock, bike, time_limit=5) for marks in every_four]
    assert sum(total != [] for total in totals) >= 20


def unlike_versions():
    """No two versions have the same measures, and the cheapest seatpost can't be used."""
    stock = stock_of_versions(TEN_DEAREST_FIRST, by_position)
    marks = ["front rotor", "rear wheel", "rear rotor", "seatpost"]
    assert check_best_total(marks, stock, sample("trail"), time_limit=5)


def weighed_versions():
    """The front rotor, the cassette and the derailleur are broken, and at first the rear rotor."""
    bike = sample("trail")
    stock = stock_of_versions(range(20), by_number)
    rotor = "B1 1 180 mm 6-bolt rotor v0 28.00"
    slip = best_slip(ROTORS_AND_GEARS, stock, bike, time_limit=5)
    assert rotor in slip and slip[-1] == "Total 240.00", slip
    marks = ["front rotor", "cassette", "derailleur"]
    slip = best_slip(marks, stock_of_versions(range(68), by_number), bike, time_limit=5)
    assert rotor in slip and slip[-1] == "Total 216.00", slip

    bike["limits"].append({"component": "cassette", "measure": "weight", "min": 5})
    slip = best_slip(ROTORS_AND_GEARS, stock, bike, time_limit=5)
    assert rotor in slip and slip[-1] == "Total 245.00", slip
    assert "D1 1 12-speed 11-50 cassette, HG v5 84.00" in slip, slip


def self_limited_versions():
    """Each version also has a limit of its own on the weight of whatever it's mounted on."""
    stock, bike = stock_of_versions(range(68), by_number), sample("trail")
    for fitted in bike["components"].values():
        fitted.setdefault("measures", {})["weight"] = 0
    for spare in stock["parts"]:
        own = {"measure": "weight", "max": 100 + spare["measures"]["weight"]}
        for mount in spare["fits"].values():
            mount.setdefault("limits", []).append(own)

    assert best_slip(ROTORS_AND_GEARS, stock, bike, time_limit=5)[-1] == "Total 240.00"


def limited_workshop(seed, step):
    """Has 60 versions of each part, each with its own weight, which is rounded down to a multiple
    of `step`. The bike, its parts and the adapters may all limit it, and adapters may add to it."""
    rng = random.Random(seed)
    stock = stock_of_versions(range(60), by_number)
    bike = sample(rng.choice(["trail", "downhill"]))
    weights = rng.choice([range(60), range(59, -1, -1), rng.sample(range(60), 60)])
    for spare in stock["parts"]:
        spare["quantity"] = min(spare["quantity"], 1 + seed % 2)
        spare["measures"]["weight"] = weights[spare["measures"]["weight"]] // step * step

    def limit():
        ends = rng.choice([{"min": 20}, {"max": 39}, {"min": 20, "max": 39}, {"max": 999}])
        return {"measure": "weight", **ends}

    for component, fitted in bike["components"].items():
        fitted.setdefault("measures", {})["weight"] = 20
        if rng.random() < 0.5:
            bike["limits"].append({"component": component, **limit()})

    on_points = {each["point"]: limit() for each in bike["connections"] if rng.random() < 0.4}
    for each in stock["parts"] + list(bike["components"].values()):
        for point, mount in each.get(["fits", "offers"][seed // 2 % 2], {}).items():
            if point in on_points:
                mount.setdefault("limits", []).append(on_points[point])

    for each in stock["adapters"]:
        if rng.random() < 0.4:
            each.setdefault("limits", []).append(limit())
        if rng.random() < 0.4 and each["name"] != "+20 mm brake adapter":
            each.setdefault("adds", {})["weight"] = 20

    rear_end = ["rear wheel", "rear rotor", "cassette", "derailleur"]
    marks = rng.choice([ROTORS_AND_GEARS, rear_end, rng.sample(markable(bike), 4)])
    return marks, stock, bike


def limited_versions(count):
    """No limit tells a weight from that weight rounded down to 20, so the repair is the same."""
    repaired = 0
    for seed in range(count):
        total = best_slip(*limited_workshop(seed, step=1), time_limit=10)[-1:]
        assert total == best_slip(*limited_workshop(seed, step=20), time_limit=10)[-1:], seed
        repaired += total != []

    assert repaired >= count / 2


many_parts()
many_stacks(30)
many_slips()
many_riders(200)
many_versions(sample("trail"))
many_versions(sample("downhill"))
unlike_versions()
weighed_versions()
self_limited_versions()
limited_versions(12)
