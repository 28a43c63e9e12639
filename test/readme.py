#!/usr/bin/env python3
"""Starts a new server as README.md says to, and checks each reply in its examples, byte for byte."""
import os, re, socket, subprocess

from support import PORT

with open(os.path.join(os.path.dirname(__file__), "../README.md"), "rb") as file:
    readme = file.read()
(reviewers,) = re.findall(rb"^    REVIEWERS=(\S+) tmp/main --listen 127.0.0.1:7000$", readme, re.MULTILINE)
exchanges = re.findall(rb"^    > (.*\n)    (.*\n)", readme, re.MULTILINE)
assert len(exchanges) == readme.count(b"\n    > ") > 0

command = [os.environ["PROGRAM"], "--listen", f"127.0.0.1:{PORT}"]
process = subprocess.Popen(command, env={**os.environ, "REVIEWERS": reviewers.decode()}, stdout=subprocess.PIPE)
try:
    assert process.stdout.readline().startswith(b"listening")
    connection = socket.create_connection(("127.0.0.1", PORT), timeout=120)
    replies = connection.makefile("rb")
    for request, shown in exchanges:
        connection.sendall(request)
        reply = replies.readline()
        assert reply == shown, (request, reply)
    assert os.listdir("data")

    process.terminate()  # The reviewer is still connected.
    assert process.wait(timeout=10) == 0
finally:
    process.kill()
    process.wait()
