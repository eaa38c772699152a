#!/usr/bin/env python3
# Leaves the peer with the last copies of blocks of the largest size, which fill its memory budget.
# Another repair has to wait, and they have to be stored once there's room.
import time

from lab import Client, Footage, run_agents, start_peer


def wait_for_status(grid, lines):
    deadline = time.time() + 60
    while lab.listing(f"STATUS {grid}") != lines:
        assert time.time() < deadline, f"{grid} should have been {lines}"
        time.sleep(0.02)


footage, spares = Footage(1, 16 << 20), ["s", "t"]
peer = start_peer(footage.drives + spares, STET_MEMORY="250M")
try:
    lab = Client("lab")
    for drive in footage.drives:
        Client(drive).inventory([])
    Client("s").inventory([], room=1 << 40)
    footage.record(lab, "kept")
    Client("d0").inventory([])
    wait_for_status("kept", ["1.1 rebuilding s from 1.p"])
    Client("d1").ask(f"SEND kept 1 1.p {footage.block_size}", footage.block("1.p"))
    wait_for_status("kept", ["1.1 ready s"])

    Client("d1").inventory([])
    Client("s").inventory([])
    wait_for_status("kept", ["p.1 unplaced", "1.p unplaced", "1.1 unplaced"])
    assert lab.listing("KEPT") == ["kept 1 1.p", "kept 1 1.1"]

    # The spare has room for the other grid's block, but not for a kept one.
    Footage(1, 64).record(lab, "small")
    Client("d0").inventory([])
    Client("s").inventory([], room=64)
    time.sleep(0.5)
    assert lab.listing("STATUS small") == ["1.1 waiting"]

    lab.ask("FORGET small")
    for spare in spares:
        Client(spare).inventory([], room=1 << 40)
    run_agents(spares, footage, losses=3, seconds=60)
    assert lab.listing("GRIDS") == ["kept 1 0 0"] and lab.listing("KEPT") == []
finally:
    peer.kill()
