#!/usr/bin/env python3
"""Runs the built program on stocks far larger than a workshop's, with its output piped."""
import fcntl
import json
import os
import pty
import select
import struct
import subprocess
import termios
import time

TIME_LIMIT = 50


def part(name, kind, fits=None, offers=None, **fields):
    def mounts(standard):
        return {"mount": {"standards": [standard]}} if standard else {}

    return {"name": name, "kind": kind, "fits": mounts(fits), "offers": mounts(offers), **fields}


def shelved(item, price):
    return {**item, "bin": "A1", "price": price, "quantity": 1}


def adapter(name, fits, offers, **fields):
    return {"name": name, "point": "mount", "fits": fits, "offers": offers, **fields}


def slip_for_first_spare(stock, bike):
    """Opens the first spare for the bike's first component, and returns what p prints."""
    for name, contents in (("stock.json", stock), ("bike.json", bike)):
        with open(name, "w") as file:
            json.dump(contents, file)

    ours, theirs = pty.openpty()
    fcntl.ioctl(theirs, termios.TIOCSWINSZ, struct.pack("HHHH", 24, 80, 0, 0))
    started = time.monotonic()
    child = subprocess.Popen(
        [os.environ["PROGRAM"], "stock.json", "bike.json"],
        stdin=theirs,
        stdout=subprocess.PIPE,
        start_new_session=True,
        preexec_fn=lambda: fcntl.ioctl(0, termios.TIOCSCTTY, 0),
    )
    try:
        drawn, has_typed = b"", False
        while child.poll() is None:
            assert time.monotonic() - started < TIME_LIMIT, f"it's stuck at {drawn[-2000:]!r}"
            if select.select([ours], [], [], 0.05)[0]:
                drawn += os.read(ours, 65536)
            if not has_typed and b"broken?" in drawn:
                os.write(ours, b"\r\rp")
                has_typed = True
    finally:
        child.kill()

    assert child.returncode == 0, child.returncode
    print(f"{bike['name']}: {time.monotonic() - started:.1f} s")
    return [" ".join(line.split()) for line in child.stdout.read().decode().splitlines()]


def many_parts():
    """Has 6,000 parts for 30 components. Each of 200 spares works with 200 second parts."""
    components = {
        f"c{n}": part(f"old {n}", f"kind {n}", f"old {n}" if n < 29 else None, f"old {n - 1}")
        for n in range(30)
    }
    connections = [{"point": "mount", "host": f"c{n + 1}", "guest": f"c{n}"} for n in range(29)]
    parts = [
        shelved(part(f"spare {n}-{i}", f"kind {n}", f"old {n}" if n else "a", "b"), 300 - i)
        for n in range(30)
        for i in range(200)
    ]
    adapters = [shelved(adapter(f"other {i}", f"x{i}", f"y{i}"), 1) for i in range(499)]
    adapters.append(shelved(adapter("b to a", "b", "a"), 5))
    bike = {"name": "Many parts", "components": components, "connections": connections}
    assert slip_for_first_spare({"parts": parts, "adapters": adapters}, bike) == [
        "Many parts: c0",
        "",
        "Bin Qty Item Price",
        "A1 1 spare 0-199 101.00",
        "A1 1 spare 1-199 101.00",
        "A1 1 b to a 5.00",
        "Total 207.00",
    ]


def many_stacks(sizes):
    """Has a shim between each two sizes, and all stack. Only the dearest one is short enough."""
    adapters = [
        shelved(
            adapter(
                f"{outer} to {inner}",
                f"{outer}",
                f"{inner}",
                stacks_on=[f"{larger} to {outer}" for larger in range(outer + 1, sizes)],
                adds={"length": 1},
            ),
            (outer - inner) ** 2,
        )
        for outer in range(sizes)
        for inner in range(outer)
    ]
    bike = {
        "name": "Many stacks",
        "components": {
            "post": part("old post", "post", f"{sizes - 1}", measures={"length": 100}),
            "frame": part("frame", "frame", None, f"{sizes - 1}"),
        },
        "connections": [{"point": "mount", "host": "frame", "guest": "post"}],
        "limits": [{"component": "post", "measure": "length", "max": 101}],
    }
    parts = [shelved(part("thin post", "post", "0", measures={"length": 100}), 10)]
    assert slip_for_first_spare({"parts": parts, "adapters": adapters}, bike)[3:] == [
        "A1 1 thin post 10.00",
        f"A1 1 {sizes - 1} to 0 {(sizes - 1) ** 2}.00",
        f"Total {(sizes - 1) ** 2 + 10}.00",
    ]


def many_slips():
    """Has 6,000 spares and 500 shims. All but the dearest shim share one slip."""
    adapters = [
        shelved(adapter(f"shim {n}", "a", "b", adds={"Length" if n < 499 else "length": 1}), n)
        for n in range(500)
    ]
    bike = {
        "name": "Many slips",
        "components": {
            "post": part("old post", "post", "a"),
            "frame": part("frame", "frame", None, "a"),
        },
        "connections": [{"point": "mount", "host": "frame", "guest": "post"}],
    }
    parts = [
        shelved(part(f"post {n}", "post", "b", measures={"length": 1}), n) for n in range(6000)
    ]
    assert slip_for_first_spare({"parts": parts, "adapters": adapters}, bike)[3:] == [
        "A1 1 post 0 0.00",
        "A1 1 shim 499 499.00",
        "Total 499.00",
    ]


many_parts()
many_stacks(30)
many_slips()
