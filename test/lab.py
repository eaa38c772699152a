# Plays the lab and its drives against the built program, for the scripts in test/ and slow/.
import hashlib, os, random, socket, subprocess, time
from concurrent.futures import ThreadPoolExecutor

PORT = int(os.environ["PORT"])
PATTERN_SIZE = 64


def start_peer(drives, *flags, **settings):
    tokens = ",".join(f"{name}:the-secret-token-of-{name}" for name in ["lab", *drives])
    peer = subprocess.Popen(
        [os.environ["PROGRAM"], "--listen", f"127.0.0.1:{PORT}", *flags],
        env={**os.environ, **settings, "TOKENS": tokens},
        stdout=subprocess.PIPE,
    )
    assert peer.stdout.readline().startswith(b"listening on"), "the peer didn't start"
    return peer


def peak_mib(peer):
    line = next(line for line in open(f"/proc/{peer.pid}/status") if "VmHWM" in line)
    return int(line.split()[1]) >> 10


class Client:
    def __init__(self, name):
        self.name = name
        self.socket = socket.create_connection(("127.0.0.1", PORT), timeout=120)
        self.replies = self.socket.makefile("rb")
        assert self.ask(f"AUTH the-secret-token-of-{name}") == name

    def ask(self, request, payload=b""):
        """Returns what follows the reply's OK."""
        self.socket.sendall(request.encode() + b"\n" + payload)
        word, _, rest = self.replies.readline().decode().strip().partition(" ")
        assert word == "OK", f"{request[:60]!r} got {word} {rest}"
        return rest

    def listing(self, request):
        return [self.replies.readline().decode().strip() for _ in range(int(self.ask(request)))]

    def inventory(self, blocks, room=0):
        self.ask("\n".join([f"INVENTORY {room} {len(blocks)}", *blocks]))


class Footage:
    """A square grid. Each block repeats a short pattern, so that the script needn't hold it all."""

    def __init__(self, side, block_size, prefix="d", wrong=None):
        self.side, self.block_size = side, block_size
        self.patterns, self.homes = {}, {}
        rng = random.Random(1)
        for row in range(1, side + 1):
            for column in range(1, side + 1):
                frame = rng.getrandbits(8 * PATTERN_SIZE)
                for r, c in [(row, column), (row, 0), (0, column)]:
                    cell = f"{r or 'p'}.{c or 'p'}"
                    self.patterns[cell] = self.patterns.get(cell, 0) ^ frame
                    self.homes[cell] = f"{prefix}{(r - c) % (side + 1)}"  # d0 has the diagonal.
        if wrong:
            self.patterns[wrong] ^= 1
        self.drives = sorted(set(self.homes.values()))
        self.lines = [
            f"{cell} {hashlib.sha256(self.block(cell)).hexdigest()} {home}"
            for cell, home in self.homes.items()
        ]

    def block(self, cell):
        return self.patterns[cell].to_bytes(PATTERN_SIZE, "big") * (self.block_size // PATTERN_SIZE)

    def record(self, lab, grid):
        heading = f"RECORD {grid} 1 {self.side} {self.side} {self.block_size}"
        lab.ask("\n".join([heading, *self.lines]))


def run_agents(drives, footage, losses, seconds):
    """Runs the drives' agents at once until `losses` blocks are stored. Returns the count of reads."""
    reads, stored, deadline = [], [], time.time() + seconds

    def work(drive):
        agent = Client(drive)
        while len(stored) < losses:
            assert time.time() < deadline, "the repairs didn't finish"
            jobs = agent.listing("POLL")
            for job in jobs:
                verb, block = job.split(" ", 1)
                expected = footage.block(block.split()[2])
                if verb == "SEND":
                    agent.ask(f"{job} {len(expected)}", expected)
                    reads.append(block)
                else:
                    assert agent.replies.read(int(agent.ask(job))) == expected, f"{block} is wrong"
                    agent.ask(f"STORED {block}")
                    stored.append(block)
            if not jobs:
                time.sleep(0.02)

    with ThreadPoolExecutor(len(drives)) as pool:
        list(pool.map(work, drives))
    return len(reads)
