#!/usr/bin/env python3
"""Runs the built server on a large list and on the largest requests, and prints how long they take.

CUSTOMERS sets the size of the list.
"""
import os, random
from concurrent.futures import ThreadPoolExecutor

from support import Client, cpu_seconds, doubling_rounds, server, slowest_source, source, timed

CUSTOMERS = int(os.environ.get("CUSTOMERS", 20_000))
rng = random.Random(1)


def word(syllables):
    return "".join(rng.choice("bdfgklmnprstv") + rng.choice("aeiou") for _ in range(syllables))


def with_typo(text):
    at = rng.randrange(1, len(text))
    return text[:at] + rng.choice("aeiklnrst") + text[at + 1 :]


def review_a_large_list(client):
    """Every fourth customer is imported twice, with a typo and in another style."""
    sources, twins = [], set()
    for n in range(CUSTOMERS):
        first, last, street = word(2), word(3), f"{rng.randrange(1, 999)} {word(3)}"
        phone = str(rng.randrange(2 * 10**9, 10**10))
        sources.append(source(f"{n}a", name=f"{first} {last}", address=f"{street} Street", phone=phone))
        if n % 4 == 0:
            name = f"{with_typo(last).upper()}, {first}"
            phone = rng.choice([None, f"+1 {phone}"])
            sources.append(source(f"{n}b", name=name, address=f"{street} St.", phone=phone))
            twins.add((f"{n}a", f"{n}b"))

    rng.shuffle(sources)
    with timed(f"import {len(sources)} sources"):
        client.add(sources)
    with timed("fetch every pair"):
        offers = list(client.offers())
    assert offers == sorted(set(offers), key=lambda offer: (-offer[0], offer[1:]))
    assert twins <= {offer[1:] for offer in offers}
    assert len(offers) < 1.1 * len(twins)

    def review(share):
        reviewer = Client()
        for at in range(0, len(share), 10):
            reviewer.commit(f"{'JOIN' if (a, b) in twins else 'DIFFER'} {a} {b}" for _, a, b in share[at : at + 10])

    with timed(f"settle {len(offers)} pairs with 50 reviewers"), ThreadPoolExecutor(50) as pool:
        list(pool.map(review, [offers[n::50] for n in range(50)]))
    with timed("pass every settled pair"):
        assert list(client.offers()) == []


def import_the_slowest_batches(client):
    """Each field has as many long, nearly equal words as fit, and each block is crowded."""

    def field():
        return " ".join("b" + "a" * 26 + "".join(rng.choices("aeiou", k=3)) for _ in range(16))

    def batch(name):
        phones = ["1" * 499 + "2", " or ".join("1" * 163 + last for last in "234")]
        email = "@example.com".rjust(500, "A")
        return [source(f"{name}{n}", name=field(), address=field(), phone=phones[n % 2], email=email) for n in range(100)]

    client.add(batch("slow"))
    with timed("the slowest batch"):
        client.add(batch("slower"))
    assert Client().send("ADD " + "[" * 1_000_000).startswith("ERR bad_request ")
    assert Client().send("x" * (2**20 + 1)).startswith("ERR too_long ")


def merge_and_separate_the_largest_records(client):
    """Ten records of 1,000 equal sources fill a transaction when they're separated."""
    clones = [source(f"clone{n:05}", name="Pat Clone") for n in range(10_000)]
    client.add(clones)
    records = [[clone["id"] for clone in clones[record::10]] for record in range(10)]
    with timed("join 10,000 sources"):
        for round_of_each in zip(*map(doubling_rounds, records)):
            for joins in round_of_each:
                client.commit(joins)
    client.ok("BEGIN")
    assert client.send("JOIN clone00000 clone00001").startswith("ERR too_many_sources ")
    with timed("fetch among the largest records"):
        assert sum(a.startswith("clone") for _, a, _ in client.offers()) == 45

    for record in range(10):
        assert client.ok(f"SEPARATE clone{record:05}") == clones[record::10]
    assert client.send("DIFFER clone00000 clone00001").startswith("ERR transaction_full ")
    with timed("the largest commit"):
        client.ok("COMMIT")


def show_the_slowest_record(client):
    """Of 1,000 sources, only the last has real values. The rest have the longest placeholders."""
    real = {"name": "Ann Lee", "address": "7 Oak Rd", "phone": "212 555 0100", "email": "ann@example.com"}
    ids = [f"filler{n:03}" for n in range(1000)]
    client.add([slowest_source(id) for id in ids[:-1]])
    client.add([source(ids[-1], **real)])
    client.ok("BEGIN")
    client.join(ids)
    with timed("show the slowest record"):
        record = client.ok(f"SHOW {ids[0]}")
    assert record["sources"] == ids
    assert {field: record[field]["value"] for field in real} == real
    client.ok("ROLLBACK")


def costs_of_reviewing_a_crowd(order, ids):
    """Imports sources of one name, and returns the CPU time of a whole cursor at each stage."""
    with server(f"crowd-{order}") as process:
        client, costs = Client(), {}

        def fetch_all(stage):
            start = cpu_seconds(process)
            offers = list(client.offers())
            costs[stage] = cpu_seconds(process) - start
            return offers

        client.ok("TRUST crm 50")
        client.add([source(id, name="Cash Customer") for id in ids])
        offers = fetch_all("on their own")
        assert len(offers) > 15 * len(ids)

        # The first 20 go in twos and the rest in threes, so a busy source is on the smaller side.
        records = [ids[n : n + 2] for n in range(0, 20, 2)] + [ids[n : n + 3] for n in range(20, len(ids), 3)]
        client.ok("BEGIN")
        for first, *rest in records:
            for id in rest:
                client.ok(f"JOIN {first} {id}")
        assert len(fetch_all("merged")) > len(ids)
        client.ok("ROLLBACK")

        for at in range(0, len(offers), 2000):
            client.commit(f"DIFFER {a} {b}" for _, a, b in offers[at : at + 2000])
        assert fetch_all("settled") == []
        return costs


def review_crowds():
    """The order of import can leave a few sources paired with all the rest, which mustn't slow a cursor."""
    few, many = [f"{n:04}" for n in range(20)], [f"{n:04}" for n in range(20, 2500)]
    usual = max(costs_of_reviewing_a_crowd("oldest-first", few + many).values())
    for order, ids in {
        "by-system": [f"shop-{n}" for n in few] + [f"billing-{n}" for n in many],
        "newest-first": few + many[::-1],
    }.items():
        for stage, cost in costs_of_reviewing_a_crowd(order, ids).items():
            assert cost < 8 * usual + 0.5, f"{order}, {stage}: {cost:.2f} s, against {usual:.2f} s"


def import_the_most_pairs():
    """Each source of a full batch has 32 duplicates in each of its seven blocks, and the longest id."""

    def customer(id, blocks):
        """Is in a block from 0 to 10 of each kind, or None.

        The long word puts each block in order of id, and the short ones keep every score up to 60.
        """
        name, flat, house, email, *lines = blocks
        address = ("" if flat is None else f"Apt {flat}") + ("" if house is None else f" {100 + house} Elm")
        return source(
            id.ljust(64, "."),
            name=f"{'a' * 48} B C D E Miller{'' if name is None else 'bdfgjkmnpst'[name]}",
            address=address and address + " St" * 12,
            email=None if email is None else f"{email}@example.com",
            phone="/".join(f"555 0{n}{line:02}" for n, line in enumerate(lines) if line is not None),
        )

    duplicates = [
        customer(f"{n:02}-{kind}-{block}", [block if each == kind else None for each in range(7)])
        for kind in range(7)
        for block in range(11)
        for n in range(32)
    ]
    # Since 11 is prime, no two of these share more than one block, so none is met twice.
    batch = [customer(f"15-last{n}", [(n + n // 11 * kind) % 11 for kind in range(7)]) for n in range(100)]
    with server("most-pairs"):
        client = Client()
        client.ok("TRUST crm 50")
        client.add(duplicates)
        with timed("the batch with the most pairs"):
            client.add(batch)
        pairs = [(a, b) for _, a, b in client.offers() if "last" in a + b]
        assert len(pairs) == len(set(pairs)) == 100 * 7 * 32, len(pairs)


def work_beside_an_open_transaction_and_restart():
    with server():
        client = Client()
        client.ok("TRUST crm 50")
        client.add([source("early1"), source("early2")])
        patient = Client()  # Its transaction stays open through all of the work below.
        patient.ok("BEGIN")
        patient.ok("JOIN early1 early2")
        review_a_large_list(client)
        import_the_slowest_batches(client)
        merge_and_separate_the_largest_records(client)
        show_the_slowest_record(client)
        patient.ok("COMMIT")

    with server():
        client = Client()
        assert client.ok("SHOW early1")["sources"] == ["early1", "early2"]
        assert client.ok("SHOW 0a")["sources"] == ["0a", "0b"]
        assert client.ok("SHOW clone00000")["sources"] == ["clone00000"]


import_the_most_pairs()
review_crowds()
work_beside_an_open_transaction_and_restart()
