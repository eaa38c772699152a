#!/usr/bin/env python3
# Starts many small repairs, and then makes each twelve times as large, so that together they no
# longer fit in the peer's memory. They have to take turns, or none finishes.
import time

from lab import Client, Footage, run_agents, start_peer

footage, grids = Footage(16, 256 << 10), [f"grid{number}" for number in range(8)]
peer = start_peer(footage.drives + ["spare"], STET_MEMORY="300M")
try:
    lab = Client("lab")
    for drive in footage.drives:
        Client(drive).inventory([])
    Client("spare").inventory([], room=1 << 40)
    for grid in grids:
        footage.record(lab, grid)
        Client("d0").ask(f"DAMAGED {grid} 1 1.1")

    deadline = time.time() + 30
    while not all("rebuilding" in lab.listing(f"STATUS {grid}")[0] for grid in grids):
        assert time.time() < deadline, "the small repairs didn't all start"
        time.sleep(0.02)

    lab.ask("RETIRE d0")
    reads = run_agents(footage.drives[1:] + ["spare"], footage, losses=8 * 16, seconds=60)
    assert reads == 8 * 192
    assert lab.listing("GRIDS") == [f"{grid} 1 0 0" for grid in grids]
finally:
    peer.kill()
