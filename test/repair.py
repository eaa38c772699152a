#!/usr/bin/env python3
# Runs the widest grid, the largest block and the longest inventory through the built program, over
# real sockets and across a kill. slow/limits.py runs the largest sizes together.
from lab import Client, Footage, run_agents, start_peer

wide, heavy = Footage(16, 64 << 10), Footage(2, 16 << 20)
drives, longest_name = wide.drives + ["spare"], "x" * 64
peer = start_peer(drives)
try:
    lab = Client("lab")
    for drive in wide.drives:
        Client(drive).inventory([])
    Client("spare").inventory([], room=1 << 40)

    wide.record(lab, "wide")
    lab.ask("RETIRE d0")
    peer.kill()
    peer.wait()

    peer = start_peer(drives + [longest_name])
    lab = Client("lab")
    assert lab.listing("GRIDS") == ["wide 1 16 0"]
    assert run_agents(drives[1:], wide, losses=16, seconds=60) == 192

    Client("d0").inventory([])
    heavy.record(lab, "heavy")
    lab.ask("RETIRE d0")
    assert run_agents(drives[1:], heavy, losses=2, seconds=60) == 3
    assert lab.listing("GRIDS") == ["heavy 1 0 0", "wide 1 0 0"]

    # The second inventory replaces every block of the first, which is the largest change there is.
    for generation in [2**63 - 2, 2**63 - 1]:
        blocks = [f"{number:064} {generation} 16.16" for number in range(250_000)]
        Client(longest_name).inventory(blocks)
        assert f"{longest_name} up 0 250000" in lab.listing("DRIVES")

    peer.terminate()
    assert peer.wait(timeout=30) == 0, "the peer didn't stop cleanly"
finally:
    peer.kill()
