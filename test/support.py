"""What the scripts here and in slow/ share. It has no #! line, so the gate doesn't run it."""
import contextlib, json, os, socket, subprocess, threading, time
from concurrent.futures import ThreadPoolExecutor

PORT = int(os.environ["PORT"])
TOKEN = "0123456789abcdef0123"


@contextlib.contextmanager
def timed(what):
    start = time.monotonic()
    yield
    print(f"{what}: {time.monotonic() - start:.2f} s", flush=True)


def launch(data, program=os.environ["PROGRAM"]):
    return subprocess.Popen(
        [program, "--listen", f"127.0.0.1:{PORT}", "--data", data],
        env={**os.environ, "REVIEWERS": f"ann:{TOKEN}"},
        stdout=subprocess.PIPE,
    )


@contextlib.contextmanager
def server(data="data"):
    """Runs the server, and kills it without warning at the end."""
    process = launch(data)
    try:
        with timed("start"):
            assert process.stdout.readline().startswith(b"listening")
        yield process
    finally:
        process.kill()
        process.wait()


def cpu_seconds(process):
    with open(f"/proc/{process.pid}/stat") as stat:
        user, system = stat.read().rsplit(")", 1)[1].split()[11:13]
    return (int(user) + int(system)) / os.sysconf("SC_CLK_TCK")


class Client:
    def __init__(self):
        self.file = socket.create_connection(("127.0.0.1", PORT), timeout=120).makefile("rwb")
        self.ok(f"LOGIN {TOKEN}")

    def send(self, request):
        self.file.write(request.encode() + b"\n")
        self.file.flush()
        return self.file.readline().decode().rstrip("\n")

    def ok(self, request):
        reply = self.send(request)
        assert reply.startswith("OK"), (request[:80], reply)
        return json.loads(reply[3:] or "null")

    def add(self, sources):
        for at in range(0, len(sources), 100):
            self.ok("ADD " + json.dumps(sources[at : at + 100]))

    def commit(self, decisions):
        for request in ["BEGIN", *decisions, "COMMIT"]:
            self.ok(request)

    def join(self, ids):
        """Makes one record of the sources, in the open transaction."""
        for joins in doubling_rounds(ids):
            for request in joins:
                self.ok(request)

    def merge(self, ids):
        """Does the same in a transaction of its own."""
        self.ok("BEGIN")
        self.join(ids)
        self.ok("COMMIT")

    def offers(self):
        self.ok("CURSOR")
        while page := self.ok("FETCH 100"):
            yield from ((offer["score"], offer["a"]["id"], offer["b"]["id"]) for offer in page)

    def records(self):
        """The rest of the open export."""
        while records := self.ok("NEXT 100"):
            yield from records

    def export(self, since=""):
        """Returns the mark, and the sources of each record."""
        mark = self.ok(f"EXPORT {since}")
        return mark, [record["sources"] for record in self.records()]


def source(id, **fields):
    return {"id": id, "system": "crm", "updated": "2020-01-01", **fields}


def slowest_source(id):
    """Each field is the placeholder that takes longest to tell from a real value."""
    filler = "unknown".center(500, "-")
    return source(id, name=filler, address=filler, phone="-" * 493 + "9" * 7, email=filler)


def doubling_rounds(ids):
    """The JOINs that merge up to 1,000 sources, in rounds that double each record, which keeps most replies short."""
    steps = [2**power for power in range(10)]
    return [[f"JOIN {ids[n]} {ids[n + step]}" for n in range(0, len(ids) - step, 2 * step)] for step in steps]


def updated(mine, listed):
    """The owner's nightly routine."""
    replaced = {id for record in listed for id in record}
    return sorted([record for record in mine if replaced.isdisjoint(record)] + listed)


@contextlib.contextmanager
def others_are_served(what):
    """Another reviewer commits throughout, and never waits for as much as two seconds."""
    done = threading.Event()

    def longest_wait():
        other, longest = Client(), 0
        while not done.wait(0.01):
            start = time.monotonic()
            other.commit([])
            longest = max(longest, time.monotonic() - start)
        return longest

    with timed(what), ThreadPoolExecutor(1) as pool:
        wait = pool.submit(longest_wait)
        try:
            yield
        finally:
            done.set()
    print(f"  the longest wait: {wait.result():.2f} s", flush=True)
    assert wait.result() < 2
