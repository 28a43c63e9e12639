#!/usr/bin/env python3
"""Exports a large list, the largest records and an earlier version's data from the built server.

SOURCES sets the size of the list, and RECORDS the number of largest records. slow/exports.sh sets
both to their full size.
"""
import contextlib, os, shutil, threading, time
from concurrent.futures import ThreadPoolExecutor

from load import Client, cpu_seconds, rng, server, source, timed

SOURCES = int(os.environ.get("SOURCES", 50_000))
RECORDS = int(os.environ.get("RECORDS", 3))


def records(client):
    while page := client.ok("NEXT 100"):
        yield from page


def export(client, since=""):
    """Returns the mark, and the sources of each record."""
    mark = client.ok(f"EXPORT {since}")
    return mark, [record["sources"] for record in records(client)]


def updated(mine, listed):
    """The owner's nightly routine."""
    replaced = {id for record in listed for id in record}
    return sorted([record for record in mine if replaced.isdisjoint(record)] + listed)


def merge(client, ids):
    client.ok("BEGIN")
    for step in [2**power for power in range(10)]:  # Doubling keeps most of the replies short.
        for n in range(0, len(ids) - step, 2 * step):
            client.ok(f"JOIN {ids[n]} {ids[n + step]}")
    client.ok("COMMIT")


@contextlib.contextmanager
def others_are_served(what):
    """Another reviewer commits throughout, and never waits for as much as two seconds."""
    done = threading.Event()

    def longest_wait():
        other, longest = Client(), 0
        while not done.wait(0.01):
            start = time.monotonic()
            other.ok("BEGIN")
            other.ok("COMMIT")
            longest = max(longest, time.monotonic() - start)
        return longest

    with timed(what), ThreadPoolExecutor(1) as pool:
        wait = pool.submit(longest_wait)
        try:
            yield
        finally:
            done.set()
    print(f"  the longest wait: {wait.result():.2f} s", flush=True)
    assert wait.result() < 2


def export_data_from_before_exports():
    """The build of commit daaf44c imported a from billing and b to d from shop, and joined a and b."""
    archive = os.path.join(os.path.dirname(__file__), "saved/before-exports.tar.xz")
    for folder, requests, changed in [
        ("separated", ["BEGIN", "SEPARATE a", "COMMIT"], [["a"], ["b"]]),
        ("trusted", ["TRUST shop 95"], [["a", "b"]]),
    ]:
        shutil.unpack_archive(archive, folder)
        with server(folder):
            client = Client()
            mark, whole = export(client)
            assert whole == [["a", "b"], ["c"], ["d"]]
            assert export(client, 0) == (mark, whole)
            assert export(client, mark) == (mark, [])
            for request in requests:
                client.ok(request)
            assert export(client, mark)[1] == changed
        with server(folder):
            assert export(Client(), mark)[1] == changed


def update_a_copy_after_going_back():
    """The owner's copy had a, b and c at mark 1. A build from before exports then added d, and joined a and b."""
    shutil.unpack_archive(os.path.join(os.path.dirname(__file__), "saved/before-exports.tar.xz"), "gone-back")
    with server("gone-back"):
        client = Client()
        assert updated([["a"], ["b"], ["c"]], export(client, 1)[1]) == export(client)[1]


def export_a_large_list():
    """Half of the sources end up in records of 1,000, whose lowest ids all come first."""
    ids = [f"{n:07}" for n in range(SOURCES)]
    count = SOURCES // 2000
    merged = [ids[n : 1000 * count : count] for n in range(count)]
    with server("large-list") as process:
        client = Client()
        client.ok("TRUST crm 40")
        client.ok("TRUST crm 50")  # From the first mark, an export wouldn't look at the changes.
        empty, _ = export(client)
        client.add([source(id) for id in rng.sample(ids, SOURCES)])
        with others_are_served(f"export {SOURCES} changes"):
            assert client.ok(f"EXPORT {empty}") > empty
            assert all(record["sources"] == [id] for record, id in zip(records(client), ids, strict=True))

        patient = Client()  # Its export stays open through the merges.
        imported = patient.ok("EXPORT")
        for record in merged:
            merge(client, record)
        with others_are_served(f"export {SOURCES} sources"):
            assert all(record["sources"] == [id] for record, id in zip(records(patient), ids, strict=True))
        assert export(client)[1] == merged + [[id] for id in ids[1000 * count :]]
        reviewed, listed = export(client, imported)
        assert listed == merged

        client.ok("TRUST crm 60")
        with others_are_served("export a change of trust"):
            trusted, listed = export(client, reviewed)
            assert listed == merged

        # A new system isn't a change of trust, so none of these exports may walk the list.
        client.ok("TRUST shop 40")
        client.add([source("new", system="shop")])
        merge(client, ids[-2:])
        start = cpu_seconds(process)
        with timed("export two changes 1,000 times"):
            for _ in range(1000):
                assert export(client, trusted)[1] == [ids[-2:], ["new"]]
        assert cpu_seconds(process) - start < 1.5


def export_the_slowest_page():
    """Each record has 1,000 sources with the longest ids and placeholders."""
    filler = "unknown".center(500, "-")
    merged = [[f"{record:03}-{n:03}".ljust(64, '"') for n in range(1000)] for record in range(RECORDS)]
    with server("slowest-page"):
        client = Client()
        client.ok("TRUST crm 50")
        for ids in merged:
            client.add([source(id, name=filler, address=filler, phone="-" * 493 + "9" * 7, email=filler) for id in ids])
            merge(client, ids)
        with others_are_served(f"export {RECORDS} of the slowest records"):
            assert export(client)[1] == merged


if __name__ == "__main__":
    export_data_from_before_exports()
    update_a_copy_after_going_back()
    export_a_large_list()
    export_the_slowest_page()
