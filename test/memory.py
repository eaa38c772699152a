#!/usr/bin/env python3
# Repairs many more blocks than fit in the peer's memory. They have to take turns, or none finishes.
from lab import Client, Footage, run_agents, start_peer

footage = Footage(4, 8 << 20)
peer = start_peer(footage.drives + ["spare"], STET_MEMORY="400M")
try:
    lab = Client("lab")
    for drive in footage.drives:
        Client(drive).inventory([])
    Client("spare").inventory([], room=1 << 40)
    for number in range(12):
        footage.record(lab, f"grid{number}")

    lab.ask("RETIRE d0")
    assert run_agents(footage.drives[1:] + ["spare"], footage, losses=48, seconds=120) == 144
finally:
    peer.kill()
