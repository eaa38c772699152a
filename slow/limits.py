#!/usr/bin/env python3
# Runs the largest repair, then the most grids and drives, and then the most scrubs and the most copies
# in one. It prints the times and the memory.
# Run it in an empty folder, with the built program in PROGRAM and a free port in PORT.
import os, sys, time

sys.path.insert(0, os.path.join(os.path.dirname(__file__), "..", "test"))
from lab import Client, Footage, peak_mib, run_agents, start_peer

largest, small = Footage(16, 16 << 20), Footage(16, 64)
others = [f"spare{number}" for number in range(1_000 - len(small.drives))]
working = small.drives[1:] + others[:1]
peer = start_peer(small.drives + others)
started = time.time()


def lap(what):
    global started
    print(f"{what}: {time.time() - started:.1f} s, peak {peak_mib(peer)} MiB", flush=True)
    started = time.time()


try:
    lab = Client("lab")
    for drive in small.drives + others:
        Client(drive).inventory([], room=1 << 50 if drive == others[0] else 64 * (drive in others))
    largest.record(lab, "largest")
    lab.ask("RETIRE d0")
    assert run_agents(working, largest, losses=16, seconds=300) == 192
    lab.ask("FORGET largest")
    lap("rebuild 16 blocks of 16 MiB")

    Client("d0").inventory([])
    for number in range(10_000):
        small.record(lab, f"grid{number}")
    lap("record 10,000 grids")

    peer.kill()
    peer.wait()
    peer = start_peer(small.drives + others)
    lab = Client("lab")
    lap("restart")

    lab.ask("RETIRE d0")
    lap("retire a drive with 160,000 blocks")
    assert all(line.endswith(" 1 16 0") for line in lab.listing("GRIDS"))
    lap("list the grids")

    lab.ask(f"RETIRE d1 {others[1]}")
    lap("retire one with 170,000 blocks, for a successor with room for one")
    Client(others[1]).inventory([], room=1 << 50)
    lap("give the successor room")

    for number in range(10_000):
        lab.ask(f"SCRUB grid{number}")
    lap("ask for 10,000 scrubs")
    assert sum(" waiting " in line for line in lab.listing("SCRUBS")) == 9_999
    lap("list the scrubs")

    # With no copies left to read, each scrub ends as soon as it starts.
    for drive in small.drives[2:]:
        lab.ask(f"RETIRE {drive}")
    lap("retire the other drives")
    while not all(" done " in line for line in lab.listing("SCRUBS")):
        time.sleep(1)
    lap("end 10,000 scrubs")

    blocks = [f"grid0 1 {cell}" for cell in small.homes]
    for drive in small.drives + others:
        Client(drive).inventory(blocks)
    lap("list a whole grid on each of 1,000 drives")
    lab.ask("SCRUB grid0")
    lap("start a scrub of 288,000 copies")
    for drive in small.drives + others:
        agent = Client(drive)
        for job in agent.listing("POLL"):
            agent.ask(f"{job} 64", small.block(job.split()[3]))
    assert lab.listing("FINDINGS grid0") == []
    lap("read them")

    lab.ask("SCRUB grid0")
    for drive in small.drives + others:
        lab.ask(f"RETIRE {drive}")
    lap("leave them all unread")
    assert len(lab.listing("FINDINGS grid0")) == 288_000 + 32
    lap("list the findings")
finally:
    peer.kill()
