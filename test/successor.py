#!/usr/bin/env python3
# Replaces a drive that holds blocks of many of the widest grids, over real sockets and across a kill.
from lab import Client, Footage, run_agents, start_peer

footage, grid_count = Footage(16, 64), 20
drives = footage.drives + ["spare", "new"]
peer = start_peer(drives)
try:
    lab = Client("lab")
    for drive in footage.drives + ["spare"]:
        Client(drive).inventory([], room=1 << 40)
    Client("new").inventory([], room=grid_count * 16 * 64)
    for number in range(grid_count):
        footage.record(lab, f"grid{number}")

    lab.ask("RETIRE d0 new")
    peer.kill()
    peer.wait()

    peer = start_peer(drives)
    lab = Client("lab")
    assert run_agents(drives[1:], footage, losses=grid_count * 16, seconds=60) == grid_count * 192
    assert f"new up 0 {grid_count * 16}" in lab.listing("DRIVES")
    assert all(line.endswith(" 1 0 0") for line in lab.listing("GRIDS"))
finally:
    peer.kill()
