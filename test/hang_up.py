#!/usr/bin/env python3
# Hangs up on the built server with requests waiting. What's left of them after a reset depends on
# the system's buffers, which a simulated network doesn't have.
import fcntl
import socket
import struct
import termios
import time

from harness import ADDRESS, Client, run_server, token_of, write_map, write_tokens

paths = [f"path{n}".ljust(40, "_") for n in range(2500)]


def send_and_hang_up(name, requests, is_reset):
    """This uses a bare socket, since a Client would read its replies."""
    with socket.create_connection(ADDRESS, timeout=20) as sender:
        sender.setsockopt(socket.IPPROTO_TCP, socket.TCP_NODELAY, 1)
        sender.sendall(f"HELLO {token_of(name)}\n".encode())
        sender.recv(1)
        if is_reset:
            sender.setsockopt(socket.SOL_SOCKET, socket.SO_LINGER, struct.pack("ii", 1, 0))

        # Closing would discard any that's unsent.
        sender.sendall("".join(f"{request}\n" for request in requests).encode())
        while fcntl.ioctl(sender, termios.TIOCOUTQ, bytes(4)) != bytes(4):
            time.sleep(0.001)


async def scene():
    kagawad = await Client.call("kagawad", keeps_lines=True)
    assert await kagawad.next_line() == "OK committee kagawad"
    for is_reset in [False, True]:
        for verb, word in [("CLOSE", "CLOSED"), ("OPEN", "OPENED")]:
            # This is more than the server reads ahead.
            send_and_hang_up("kapitan", [f"{verb} {name}" for name in paths], is_reset)
            news = [await kagawad.next_line() for _ in paths]
            assert sorted(news) == sorted(f"{word} {name}" for name in paths)


write_map(["plaza", "landing"], [(name, "plaza", "landing", 100) for name in paths])
write_tokens(committee=["kapitan", "kagawad"])
run_server(scene())
