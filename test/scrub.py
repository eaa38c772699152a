#!/usr/bin/env python3
# Scrubs the largest grid, whose 4.5 GiB are far more than the peer's memory, with all its drives
# sending at once. Another grid has to be repaired while the scrub has every line open.
import os, subprocess
from concurrent.futures import ThreadPoolExecutor

from lab import Client, Footage, peak_mib, run_agents, start_peer

too_often = [os.environ["PROGRAM"], "--listen", "127.0.0.1:1", "--scrub-every", "999ms"]
refusal = subprocess.run(too_often, capture_output=True)
assert refusal.returncode == 2 and b"at least 1s" in refusal.stderr

largest, small = Footage(16, 16 << 20, wrong="3.p"), Footage(1, 64, prefix="e")
peer = start_peer(largest.drives + small.drives + ["spare"], STET_MEMORY="1500M")


def send_blocks(drive):
    agent = Client(drive)
    for job in agent.listing("POLL"):
        block = largest.block(job.split()[3])
        agent.ask(f"{job} {len(block)}", block)


try:
    lab = Client("lab")
    for drive in largest.drives + small.drives:
        Client(drive).inventory([])
    Client("spare").inventory([], room=64)
    largest.record(lab, "largest")
    small.record(lab, "small")
    lab.ask("SCRUB largest")

    # d0 has a block of every line.
    with ThreadPoolExecutor(16) as pool:
        sending = pool.map(send_blocks, largest.drives[1:])
        lab.ask("RETIRE e0")
        list(sending)
    run_agents(["e1", "spare"], small, losses=1, seconds=60)
    assert lab.listing("SCRUBS")[0] == "largest 1 running - 0"

    send_blocks("d0")
    assert lab.listing("FINDINGS largest") == ["3.p wrong"]
    assert peak_mib(peer) < 1_024 + 17 * 16, "it may hold 1 GiB, and a block in transit from each drive"
finally:
    peer.kill()
