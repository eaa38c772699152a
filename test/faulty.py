#!/usr/bin/env python3
# Has two spares spoil every block that they take, over real sockets. They're the only drives that
# more than 64 grids may use, and another grid still has to be repaired. Then one starts to work.
import time

from lab import Client, Footage, start_peer


def do_job(agent, job, is_sound):
    verb, block = job.split(" ", 1)
    if verb == "SEND":
        agent.ask(f"{job} 64", footage.block(block.split()[2]))
        return
    agent.replies.read(int(agent.ask(job)))
    if is_sound:
        agent.ask(f"STORED {block}")
    else:
        agent.ask(f"DAMAGED {block}")
        agent.inventory([], room=1 << 40)


def work_until(is_done, sound):
    agents, deadline = [Client(drive) for drive in ["d1", "s", "t", "u"]], time.time() + 60
    while not is_done():
        assert time.time() < deadline, "a sound spare never got its blocks"
        for agent in agents:
            for job in agent.listing("POLL"):
                try:
                    do_job(agent, job, agent.name in sound)
                except AssertionError as error:
                    assert "ERR unwanted" in str(error), error  # The job has been withdrawn.


footage, grids = Footage(1, 64), [f"grid{number}" for number in range(100)]
peer = start_peer(footage.drives + ["s", "t", "u"])
try:
    lab = Client("lab")
    for drive in footage.drives:
        Client(drive).inventory([])
    Client("s").inventory([f"{grid} 0 1.p" for grid in grids], room=64)
    for spare in ["t", "u"]:
        Client(spare).inventory([], room=1 << 40)
    for grid in grids + ["last"]:
        footage.record(lab, grid)
    lab.ask("RETIRE d0 t")
    work_until(lambda: lab.listing("STATUS last") == [], sound=["s"])
    work_until(lambda: all(line.endswith(" 1 0 0") for line in lab.listing("GRIDS")), sound=["t"])
finally:
    peer.kill()
