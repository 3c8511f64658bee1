#!/usr/bin/env python3
# Changes paths faster than the built server can make boards, which take no time in a simulated one.
import asyncio
import shutil
import subprocess

from harness import Client, run_server, until, write_map, write_tokens

PATIENCE = 2  # seconds

DETOUR = [
    "peña 1 fishpond 650 school-road chapel-road steel-bridge".split(),
    "cruz 1 landing 900 school-road chapel-road steel-bridge river-walk".split(),
]
CLOSES, OPENS = ([f"{verb} r{n}" for n in range(1898, 1698, -1)] for verb in ["CLOSE", "OPEN"])
SLOW_SYNCS = "strace -f --seccomp-bpf -o /dev/null -e trace=fsync,fdatasync"
SLOW_SYNCS += " -e inject=fsync,fdatasync:delay_exit=50000"
crowd = [f"walker{n}" for n in range(190)]


def add_road(places, households):
    """Writes the demo map, with a separate road beside it."""
    write_map(
        [f"p{n}" for n in range(places)],
        [(f"r{n}", f"p{n}", f"p{n + 1}", 50) for n in range(places - 1)],
        [(f"h{n}", "upland", f"p{n * places // households}") for n in range(households)],
        with_demo=True,
    )


async def in_time(what, awaitable):
    start = asyncio.get_running_loop().time()
    result = await awaitable
    seconds = asyncio.get_running_loop().time() - start
    print(f"{seconds:6.2f} s  {what}", flush=True)
    assert seconds <= PATIENCE, what
    return result


async def begin(crowd_size, doors):
    """Ana then has cruz and bautista, over bamboo-bridge. The crowd is at one end of the road."""
    kapitan, ana = await Client.sign_in("kapitan"), await Client.sign_in("ana", keeps_lines=True)
    await kapitan.ask("PUBLISH riverside Go")
    await ana.ask("OFFER 2 school")
    await kapitan.ask("PUBLISH upland Go")
    walkers = [await Client.sign_in(name) for name in crowd[:crowd_size]]
    await asyncio.gather(*(walker.ask(f"OFFER {doors} p0") for walker in walkers))
    await until(lambda: all(len(walker.doors) == doors for walker in walkers))
    return kapitan, ana, walkers


async def run_of_changes(requests, pause, beforehand=()):
    kapitan, ana, walkers = await begin(190, 10)
    kagawad, ben = await Client.sign_in("kagawad", keeps_lines=True), await Client.sign_in("ben")
    await ben.ask("OFFER 2 islet")
    for request in beforehand:
        await kapitan.ask(request)
    assert (await kagawad.status(1))[3] == "assigned ramos ben"

    async def change_paths():
        for request in requests:
            await asyncio.sleep(pause)
            await kapitan.ask(request)

    await kapitan.ask("CLOSE bamboo-bridge")
    run, three_seconds = asyncio.create_task(change_paths()), asyncio.create_task(asyncio.sleep(3))
    await in_time(f"a detour, in {len(requests)} changes", until(lambda: ana.doors == DETOUR))
    assert "bamboo-bridge" in ana.closed

    await three_seconds
    ben.hang_up()
    kagawad.lines.clear()
    await in_time("a departure", until(lambda: "UNCOVERED 1 2 bautista ramos" in kagawad.lines))
    listing = ["assigned cruz ana", "uncovered bautista", "assigned peña ana", "uncovered ramos"]
    assert await in_time("a listing", kagawad.status(1)) == listing
    await in_time("a report", ana.ask("VISITED peña 1"))
    await kagawad.ask("PUBLISH riverside Now")
    await in_time("a notice", until(lambda: "NOTICE 3 riverside Now" in ana.lines))
    await run
    assert not any(client.task.done() for client in [kapitan, kagawad, ana, *walkers])


async def closure_undone_at_once():
    kapitan, ana, _ = await begin(40, 5)
    await kapitan.ask("CLOSE steel-bridge")
    await ana.ask("GOING cruz")
    ana.lines.clear()
    await kapitan.ask("CLOSE bamboo-bridge")
    await kapitan.ask("OPEN bamboo-bridge")
    await kapitan.status(1)
    await ana.catch_up()

    lists = sum(line.startswith("DOORS ") for line in ana.lines)
    is_going = sum(line.startswith("DOOR cruz ") for line in ana.lines) == lists
    ben = await Client.sign_in("ben")
    await ben.ask("OFFER 2 landing")
    assert (await kapitan.status(1))[0] == f"assigned cruz {'ana' if is_going else 'ben'}"


write_tokens(volunteers=["ana", "ben", *crowd], committee=["kapitan", "kagawad"])
add_road(500, 1000)
run_server(closure_undone_at_once(), "undone")
add_road(1900, 4900)

# A fast machine can make a board in the 0.05 s that the later runs allow.
run_server(run_of_changes((CLOSES + OPENS) * 5, 0.002), "nonstop")
run_server(run_of_changes(CLOSES, 0.05), "closing")
run_server(run_of_changes(OPENS, 0.05, beforehand=CLOSES), "opening")
if shutil.which("strace") and subprocess.run([*SLOW_SYNCS.split(), "true"]).returncode == 0:
    run_server(run_of_changes(CLOSES, 0), "slow", wrapper=SLOW_SYNCS)
else:
    print("The slow disk wasn't tried, since strace doesn't run here.")
