#!/usr/bin/env python3
"""Accepts the heaviest and the slowest pages on the built server, and pages that don't fit.

RECORD_SIZE sets the size of the slowest page's records, from 100 to the 1,000 of slow/accept.sh.
"""
import os

from support import Client, others_are_served, server, source, timed

RECORD_SIZE = int(os.environ.get("RECORD_SIZE", 100))


def add_record(client, name, size, customers=()):
    """Returns its ids, which are as long as can be. The first ones are those customers, and the rest are blank."""
    ids = [f"{name}-{n:03}".ljust(64, ".") for n in range(size)]
    known = [source(id, name="Pat Lee", address=f"{n + 1} Elm St", phone=f"212 555 0{n:03}") for id, n in zip(ids, customers)]
    client.add(known + [source(id) for id in ids[len(known) :]])
    client.merge(ids)
    return ids


def add_pairs(client, sizes):
    """Returns the two records of each pair, in the order in which they're offered."""
    return [(add_record(client, f"{n:03}a", a, [n]), add_record(client, f"{n:03}b", b, [n])) for n, (a, b) in enumerate(sizes)]


def begin_with_page(client, size):
    client.ok("CURSOR 100")
    assert len(client.ok("FETCH 100")) == size
    client.ok("BEGIN")


def accept_the_heaviest_page():
    """Its 100 joins fill a transaction exactly."""
    with server("heaviest-page"):
        client = Client()
        client.ok("TRUST crm 50")
        pairs = add_pairs(client, [(100, 100)] * 100)
        begin_with_page(client, 100)
        with timed("accept the heaviest page"):
            assert client.ok("ACCEPT") == 100
        assert client.send(f"DIFFER {pairs[0][0][0]} {pairs[1][0][0]}").startswith("ERR transaction_full ")
        assert client.ok("ACCEPT") == 0
        assert client.ok("COMMIT") == 100
        assert client.export()[1] == [a + b for a, b in pairs]


def refuse_pages_that_dont_fit():
    """The second pair makes too large a record. The transaction fills up after it, at it or before it."""
    with server("refused-pages"):
        client = Client()
        client.ok("TRUST crm 50")
        pairs = add_pairs(client, [(1, 1), (1, 1000), (1, 1)])
        (first,), (last,) = pairs[0][0], pairs[2][0]
        saved = client.export()
        for room, code in [(2, "too_many_sources"), (1, "transaction_full"), (0, "transaction_full")]:
            begin_with_page(client, 3)
            for _ in range(10_000 - room):
                client.ok(f"DIFFER {first} {last}")
            with timed(f"refuse a page with room for {room}"):
                assert client.send("ACCEPT").startswith(f"ERR {code} ")
            assert client.ok(f"SHOW {first}")["sources"] == [first]
            for _ in range(room):
                client.ok(f"DIFFER {first} {last}")
            assert client.ok("COMMIT") == 10_000
            assert client.export() == saved


def accept_after_losing_full_transactions():
    """Each failed commit has as many DIFFERs as fit, and only the very last is of a pair on the page."""
    with server("dropped-differs"):
        client, other = Client(), Client()
        client.ok("TRUST crm 50")
        pairs = [a + b for a, b in add_pairs(client, [(1, 1)] * 100)]
        left, right = add_record(client, "left", 250), add_record(client, "right", 200)
        client.add([source("x"), source("y")])
        differs = [(a, b) for a in left for b in right][: 5 * 9_999 - 1] + [pairs[-1]]
        begin_with_page(client, 100)
        for at in range(0, len(differs), 9_999):
            for a, b in differs[at : at + 9_999]:
                client.ok(f"DIFFER {a} {b}")
            client.ok("JOIN x y")
            other.commit(["JOIN x y", "SEPARATE x"])
            assert client.send("COMMIT").startswith("ERR conflict ")
            client.ok("BEGIN")

        a, b = pairs[-1]
        with others_are_served(f"refuse a page after {len(differs)} dropped DIFFERs"):
            assert client.send("ACCEPT").startswith(f"ERR differ_dropped {a} and {b} ")
        client.ok(f"DIFFER {a} {b}")
        assert client.ok("ACCEPT") == 99
        with others_are_served("commit it"):
            assert client.ok("COMMIT") == 100


def accept_the_slowest_page():
    """One record is in every pair, and the declaration that settles each is the last of a great many."""
    with server("slowest-accept"):
        client = Client()
        client.ok("TRUST crm 50")
        others = [add_record(client, f"{n:03}", RECORD_SIZE, [n]) for n in range(100)]
        hub = add_record(client, "hub", RECORD_SIZE, range(100))
        strangers = add_record(client, "stranger", RECORD_SIZE)
        begin_with_page(client, 100)
        for id in hub:
            for stranger in strangers:
                client.ok(f"DIFFER {id} {stranger}")
            client.ok("COMMIT")
            client.ok("BEGIN")
        for other in others:
            client.ok(f"DIFFER {hub[0]} {other[0]}")  # A record's leader is looked at last.
        with others_are_served("accept the slowest page"):
            assert client.ok("ACCEPT") == 0


accept_the_heaviest_page()
refuse_pages_that_dont_fit()
accept_after_losing_full_transactions()
accept_the_slowest_page()
