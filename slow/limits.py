#!/usr/bin/env python3
# Runs the largest repair, and then the most grids and drives, and prints the times and the memory.
# Run it in an empty folder, with the built program in PROGRAM and a free port in PORT.
import os, sys, time

sys.path.insert(0, os.path.join(os.path.dirname(__file__), "..", "test"))
from lab import Client, Footage, peak_mib, run_agents, start_peer

largest, small = Footage(16, 16 << 20), Footage(16, 64)
others = [f"spare{number}" for number in range(1_000 - len(small.drives))]
working = small.drives[1:] + others[:1]
peer = start_peer(small.drives + others)
started = time.time()


def lap(what):
    global started
    print(f"{what}: {time.time() - started:.1f} s, peak {peak_mib(peer)} MiB", flush=True)
    started = time.time()


try:
    lab = Client("lab")
    for drive in small.drives + others:
        Client(drive).inventory([], room=1 << 50 if drive == others[0] else 64 * (drive in others))
    largest.record(lab, "largest")
    lab.ask("RETIRE d0")
    assert run_agents(working, largest, losses=16, seconds=300) == 192
    lab.ask("FORGET largest")
    lap("rebuild 16 blocks of 16 MiB")

    Client("d0").inventory([])
    for number in range(10_000):
        small.record(lab, f"grid{number}")
    lap("record 10,000 grids")

    peer.kill()
    peer.wait()
    peer = start_peer(small.drives + others)
    lab = Client("lab")
    lap("restart")

    lab.ask("RETIRE d0")
    lap("retire a drive with 160,000 blocks")
    assert all(line.endswith(" 1 16 0") for line in lab.listing("GRIDS"))
    lap("list the grids")
finally:
    peer.kill()
