#!/usr/bin/env python3
# Runs the built program, $PROGRAM, with an -o that may lead where its standard output goes.
import os
import pathlib
import select
import socket
import subprocess

from program import SMALL_RIDE, preview


def draw_to(out, stdout, **settings):
    return preview(SMALL_RIDE, "-o", out, stdout=stdout, timeout=60, **settings)


# Each of these makes a standard output. It returns a descriptor to write to, one to read what was
# written, and the names that it has of its own.
def pipe():
    reader, writer = os.pipe()
    return writer, reader, []


def terminal():
    reader, writer = os.openpty()
    return writer, reader, [os.ttyname(writer)]


def sockets():
    return *(end.detach() for end in socket.socketpair()), []


def on_disk(path):
    reader = os.open(path, os.O_RDONLY | os.O_NONBLOCK)
    os.link(path, f"{path}.hard")
    os.symlink(path, f"{path}.soft")
    names = [path, f"./{path}", os.path.abspath(path), f"{path}.hard", f"{path}.soft"]
    return os.open(path, os.O_WRONLY), reader, names


def file():
    pathlib.Path("file").touch()
    return on_disk("file")


def named_pipe():
    os.mkfifo("fifo")
    return on_disk("fifo")


def unread(reader):
    return os.read(reader, 1 << 16) if select.select([reader], [], [], 0)[0] else b""


os.symlink("/dev/stdout", "link")
for make in [pipe, terminal, sockets, file, named_pipe]:
    writer, reader, names = make()
    copy = f"/dev/fd/{writer}"
    for name in ["/dev/stdout", "/dev/fd/1", "/dev/../dev/stdout", "link", copy, *names]:
        run = draw_to(name, writer, pass_fds=[writer])
        assert run.returncode == 2 and "standard output" in run.stderr, (make, run)
        assert unread(reader) == b"", (make, run)

    # Any other -o gets the picture alone, and standard output gets the report.
    for name in ["/dev/null", "ride.svg", "/dev/stderr"]:
        run = draw_to(name, writer)
        assert run.returncode == 0 and unread(reader).startswith(b"Small: 1 car"), (make, run)
    for picture in [run.stderr, pathlib.Path("ride.svg").read_text()]:
        assert picture.startswith("<svg ") and picture.endswith("</svg>\n")

run = draw_to("/dev/stderr", subprocess.PIPE, stderr=subprocess.STDOUT)
assert run.returncode == 2 and "standard output" in run.stdout and "Small" not in run.stdout, run

run = draw_to("/dev/null", subprocess.DEVNULL)
assert (run.returncode, run.stderr) == (0, ""), run
