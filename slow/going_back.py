#!/usr/bin/env python3
"""Passes a data folder between the built server and EARLIER, a build from before exports."""
import contextlib, itertools, os

from support import Client, launch, source, updated


@contextlib.contextmanager
def running(program, folder, stop="terminate"):
    """Gives a client, or None if the program refuses the folder."""
    process = launch(folder, os.environ[program])
    try:
        yield Client() if process.stdout.readline().startswith(b"listening") else None
    finally:
        getattr(process, stop)()
        process.wait()


def go_back_and_forward(folder, ids, requests, stop):
    with running("EARLIER", folder) as client:
        client.ok("TRUST crm 50")
        client.add([source(id) for id in ids])
    with running("PROGRAM", folder, stop) as client:
        for request in requests:
            client.ok(request)
        mark, mine = client.export()
        assert mine == [[id] for id in ids]
    with running("EARLIER", folder) as client:
        if client:
            client.add([source(id) for id in "abcd"])
            client.merge(["a", "b"])
    with running("PROGRAM", folder) as client:
        assert updated(mine, client.export(mark)[1]) == client.export()[1], folder


cases = [("abc", []), ("abc", ["TRUST shop 70"]), ("abc", ["BEGIN", "DIFFER a c", "COMMIT"]), ("", [])]
for n, ((ids, requests), stop) in enumerate(itertools.product(cases, ["terminate", "kill"])):
    go_back_and_forward(f"folder-{n}", ids, requests, stop)
