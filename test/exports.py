#!/usr/bin/env python3
"""Exports a large list and the largest records from the built server.

SOURCES sets the size of the list, and RECORDS the number of largest records. slow/exports.sh sets
both to their full size.
"""
import os, random

from support import Client, cpu_seconds, others_are_served, server, slowest_source, source, timed

SOURCES = int(os.environ.get("SOURCES", 50_000))
RECORDS = int(os.environ.get("RECORDS", 3))


def export_a_large_list():
    """Half of the sources end up in records of 1,000, whose lowest ids all come first."""
    ids = [f"{n:07}" for n in range(SOURCES)]
    count = SOURCES // 2000
    merged = [ids[n : 1000 * count : count] for n in range(count)]
    with server("large-list") as process:
        client = Client()
        client.ok("TRUST crm 40")
        client.ok("TRUST crm 50")  # From the first mark, an export wouldn't look at the changes.
        empty, _ = client.export()
        client.add([source(id) for id in random.Random(1).sample(ids, SOURCES)])
        with others_are_served(f"export {SOURCES} changes"):
            assert client.ok(f"EXPORT {empty}") > empty
            assert all(record["sources"] == [id] for record, id in zip(client.records(), ids, strict=True))

        patient = Client()  # Its export stays open through the merges.
        imported = patient.ok("EXPORT")
        for record in merged:
            client.merge(record)
        with others_are_served(f"export {SOURCES} sources"):
            assert all(record["sources"] == [id] for record, id in zip(patient.records(), ids, strict=True))
        assert client.export()[1] == merged + [[id] for id in ids[1000 * count :]]
        reviewed, listed = client.export(imported)
        assert listed == merged

        client.ok("TRUST crm 60")
        with others_are_served("export a change of trust"):
            trusted, listed = client.export(reviewed)
            assert listed == merged

        # A new system isn't a change of trust, so none of these exports may walk the list.
        client.ok("TRUST shop 40")
        client.add([source("new", system="shop")])
        client.merge(ids[-2:])
        start = cpu_seconds(process)
        with timed("export two changes 1,000 times"):
            for _ in range(1000):
                assert client.export(trusted)[1] == [ids[-2:], ["new"]]
        assert cpu_seconds(process) - start < 1.5


def export_the_slowest_records():
    """Each record has 1,000 sources with the longest ids and placeholders."""
    merged = [[f"{record:03}-{n:03}".ljust(64, '"') for n in range(1000)] for record in range(RECORDS)]
    with server("slowest-records"):
        client = Client()
        client.ok("TRUST crm 50")
        for ids in merged:
            client.add([slowest_source(id) for id in ids])
            client.merge(ids)
        with others_are_served(f"export {RECORDS} of the slowest records"):
            assert client.export()[1] == merged


export_a_large_list()
export_the_slowest_records()
