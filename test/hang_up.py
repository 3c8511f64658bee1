#!/usr/bin/env python3
# Hangs up on the built server with requests waiting. What's left of them after a reset depends on
# the system's buffers, which a simulated network doesn't have. The test runner sets PROGRAM and
# PORT.
import fcntl
import os
import socket
import struct
import subprocess
import termios
import time

PORT = int(os.environ["PORT"])
paths = [f"path{n}".ljust(40, "_") for n in range(2500)]


def write_files():
    with open("village.txt", "w") as file:
        print("place plaza\nplace landing", file=file)
        for name in paths:
            print("path", name, "plaza landing 100", file=file)
    with open("tokens.txt", "w") as file:
        for name in ["kapitan", "kagawad"]:
            print(name, 2, f"{name}-0123456789abcdef", file=file)


def sign_in(name):
    client = socket.create_connection(("127.0.0.1", PORT), timeout=20)
    client.setsockopt(socket.IPPROTO_TCP, socket.TCP_NODELAY, 1)
    client.sendall(f"HELLO {name}-0123456789abcdef\n".encode())
    return client


def scene():
    news = sign_in("kagawad").makefile()
    assert news.readline() == "OK committee kagawad\n"
    for is_reset in [False, True]:
        for verb, word in [("CLOSE", "CLOSED"), ("OPEN", "OPENED")]:
            kapitan = sign_in("kapitan")
            kapitan.recv(1)
            if is_reset:
                kapitan.setsockopt(socket.SOL_SOCKET, socket.SO_LINGER, struct.pack("ii", 1, 0))

            # This is more than the server reads ahead. Closing would discard any that's unsent.
            kapitan.sendall("".join(f"{verb} {name}\n" for name in paths).encode())
            while fcntl.ioctl(kapitan, termios.TIOCOUTQ, bytes(4)) != bytes(4):
                time.sleep(0.001)
            kapitan.close()
            assert sorted(news.readline() for _ in paths) == sorted(f"{word} {n}\n" for n in paths)


write_files()
flags = f"--listen 127.0.0.1:{PORT} --map village.txt --tokens tokens.txt --data data"
with subprocess.Popen([os.environ["PROGRAM"], *flags.split()], stdout=subprocess.PIPE) as server:
    try:
        assert server.stdout.readline().startswith(b"listening on")
        scene()
    finally:
        server.kill()
