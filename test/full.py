#!/usr/bin/env python3
# Fills the built server with callers, which a simulated one has too much room for.
import asyncio

from harness import Client, run_server, write_map, write_tokens

MOST_FILES = 128
households = [f"house{n}" for n in range(MOST_FILES)]


async def call(name):
    """Returns the client, and the server's first line."""
    client = await Client.call(name, keeps_lines=True)
    return client, await client.next_line()


async def scene():
    kapitan, _ = await call("kapitan")
    phones = []
    for name in households:
        phone, greeting = await call(name)
        if greeting != f"OK household {name}":
            break
        phones.append(phone)
    assert greeting == "BYE full", greeting
    assert await phone.next_line() is None
    phone.hang_up()

    # Nobody who had signed in was pushed out, and there's still a way to save.
    kapitan.send("PUBLISH poblacion Go")
    assert await kapitan.next_line() == "OK 1"
    for phone in phones:
        assert await phone.next_line() == "NOTICE 1 poblacion Go"

    # The household that was turned away isn't taken for one that has been told.
    turned_away = households[len(phones) :]
    assert await kapitan.next_line() == "NOTICE 1 poblacion Go"
    assert (await kapitan.next_line()).split()[3:] == turned_away

    # It gets in once the server has seen someone else leave.
    phones.pop().hang_up()
    assert (await kapitan.next_line()).split()[4:] == turned_away
    for _ in range(100):
        latecomer, greeting = await call(turned_away[0])
        if greeting != "BYE full":
            break
        latecomer.hang_up()
        await asyncio.sleep(0.1)
    assert greeting == f"OK household {turned_away[0]}", greeting
    assert await latecomer.next_line() == "NOTICE 1 poblacion Go"


write_map(["plaza"], households=[(name, "poblacion", "plaza") for name in households])
write_tokens(households, committee=["kapitan"])
run_server(scene(), most_files=MOST_FILES)
