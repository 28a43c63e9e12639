#!/usr/bin/env python3
"""Opens data folders that earlier versions wrote, and one whose journal was cut short."""
import os, shutil

from support import Client, launch, server, source, updated


def unpack(name, folder):
    shutil.unpack_archive(os.path.join(os.path.dirname(__file__), f"saved/{name}.tar.xz"), folder)


def open_data_from_before_emails_counted():
    """The build of commit 4f959e3 imported a and b, both Ann Lee of ann@example.com, and was stopped."""
    unpack("before-emails", "earlier")
    with server("earlier"):
        client = Client()
        assert list(client.offers()) == [(60, "a", "b")]
        client.add([source("a", name="Ann Lee", email="ann@example.com")])  # Sending it again changes nothing.
        client.add([source("c", name="A. Lee", email="ann@example.com")])
        assert list(client.offers()) == [(70, "a", "c"), (70, "b", "c"), (60, "a", "b")]


def export_data_from_before_exports():
    """The build of commit daaf44c imported a from billing and b to d from shop, and joined a and b."""
    for folder, requests, changed in [
        ("separated", ["BEGIN", "SEPARATE a", "COMMIT"], [["a"], ["b"]]),
        ("trusted", ["TRUST shop 95"], [["a", "b"]]),
    ]:
        unpack("before-exports", folder)
        with server(folder):
            client = Client()
            mark, whole = client.export()
            assert whole == [["a", "b"], ["c"], ["d"]]
            assert client.export(0) == (mark, whole)
            assert client.export(mark) == (mark, [])
            for request in requests:
                client.ok(request)
            assert client.export(mark)[1] == changed
        with server(folder):
            assert Client().export(mark)[1] == changed


def update_a_copy_after_going_back():
    """The owner's copy had a, b and c at mark 1. A build from before exports then added d, and joined a and b."""
    unpack("before-exports", "gone-back")
    with server("gone-back"):
        client = Client()
        assert updated([["a"], ["b"], ["c"]], client.export(1)[1]) == client.export()[1]


def open_a_journal_that_was_cut_short():
    """It opens without its last write, though not while state.end has the mark of a clean stop."""
    with server("cut") as process:
        client = Client()
        client.ok("TRUST kept 50")
        client.ok("TRUST lost 50")
        process.terminate()
        assert process.wait() == 0
    with open("cut/state.1", "r+b") as journal:
        journal.truncate(journal.read().index(b"lost"))

    assert launch("cut").wait(timeout=60) == 4
    os.remove("cut/state.end")
    with server("cut"):
        assert Client().ok("SYSTEMS") == {"kept": 50}


open_data_from_before_emails_counted()
export_data_from_before_exports()
update_a_copy_after_going_back()
open_a_journal_that_was_cut_short()
