#!/usr/bin/env python3
# Fills the built server with callers, which a simulated one has too much room for. The test runner
# sets PROGRAM and PORT.
import os
import resource
import socket
import subprocess
import time

PORT = int(os.environ["PORT"])
MOST_FILES = 128
households = [f"house{n}" for n in range(MOST_FILES)]


class Client:
    def __init__(self, name):
        self.socket = socket.create_connection(("127.0.0.1", PORT), timeout=20)
        self.lines = self.socket.makefile()
        self.greeting = self.ask(f"HELLO {name}-0123456789abcdef")

    def ask(self, request):
        self.socket.sendall(f"{request}\n".encode())
        return self.lines.readline()

    def close(self):
        self.lines.close()
        self.socket.close()


def write_files():
    with open("village.txt", "w") as file:
        print("place plaza", file=file)
        for name in households:
            print("household", name, "poblacion plaza", file=file)
    with open("tokens.txt", "w") as file:
        print("kapitan 2 kapitan-0123456789abcdef", file=file)
        for name in households:
            print(name, 0, f"{name}-0123456789abcdef", file=file)


def scene():
    kapitan = Client("kapitan")
    phones = []
    for name in households:
        phone = Client(name)
        if phone.greeting != f"OK household {name}\n":
            break
        phones.append(phone)
    assert phone.greeting == "BYE full\n", phone.greeting
    assert phone.lines.readline() == ""
    phone.close()

    # Nobody who had signed in was pushed out, and there's still a way to save.
    assert kapitan.ask("PUBLISH poblacion Go") == "OK 1\n"
    for phone in phones:
        assert phone.lines.readline() == "NOTICE 1 poblacion Go\n"

    # The household that was turned away isn't taken for one that has been told.
    turned_away = households[len(phones) :]
    assert kapitan.lines.readline() == "NOTICE 1 poblacion Go\n"
    assert kapitan.lines.readline().split()[3:] == turned_away

    # It gets in once the server has seen someone else leave.
    phones.pop().close()
    assert kapitan.lines.readline().split()[4:] == turned_away
    for _ in range(100):
        latecomer = Client(turned_away[0])
        if latecomer.greeting != "BYE full\n":
            break
        latecomer.close()
        time.sleep(0.1)
    assert latecomer.greeting == f"OK household {turned_away[0]}\n", latecomer.greeting
    assert latecomer.lines.readline() == "NOTICE 1 poblacion Go\n"


def limit_files():
    resource.setrlimit(resource.RLIMIT_NOFILE, (MOST_FILES, MOST_FILES))


write_files()
flags = f"--listen 127.0.0.1:{PORT} --map village.txt --tokens tokens.txt --data data"
command = [os.environ["PROGRAM"], *flags.split()]
with subprocess.Popen(command, stdout=subprocess.PIPE, preexec_fn=limit_files) as server:
    try:
        assert server.stdout.readline().startswith(b"listening on")
        scene()
    finally:
        server.kill()
