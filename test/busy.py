#!/usr/bin/env python3
# Changes paths faster than the built server can make boards, which take no time in a simulated one.
# The test runner sets PROGRAM and PORT.
import asyncio
import os
import shutil
import signal
import subprocess
import tempfile

PORT = int(os.environ["PORT"])
PATIENCE = 2  # seconds

DEMO_MAP = """
place plaza
place school
place chapel
place landing
place fishpond
place islet
path school-road plaza school 200
path chapel-road plaza chapel 300
path bamboo-bridge plaza landing 120
path steel-bridge chapel fishpond 150
path river-walk landing fishpond 250
household cruz riverside landing
household bautista riverside landing
household peña riverside fishpond
household ramos riverside islet
"""
DETOUR = [
    "DOOR peña 1 fishpond 650 school-road chapel-road steel-bridge",
    "DOOR cruz 1 landing 900 school-road chapel-road steel-bridge river-walk",
]
CLOSES, OPENS = ([f"{verb} r{n}" for n in range(1898, 1698, -1)] for verb in ["CLOSE", "OPEN"])
SLOW_SYNCS = "strace -f --seccomp-bpf -o /dev/null -e trace=fsync,fdatasync"
SLOW_SYNCS += " -e inject=fsync,fdatasync:delay_exit=50000"
crowd = [f"walker{n}" for n in range(190)]


def write_files(places, households):
    """Adds a separate road to the demo map."""
    with open("village.txt", "w", encoding="utf-8") as file:
        print(DEMO_MAP, file=file)
        for n in range(places):
            print(f"place p{n}", file=file)
        for n in range(places - 1):
            print(f"path r{n} p{n} p{n + 1} 50", file=file)
        for n in range(households):
            print(f"household h{n} upland p{n * places // households}", file=file)
    with open("tokens.txt", "w") as file:
        for role, names in [(1, ["ana", "ben", *crowd]), (2, ["kapitan", "kagawad"])]:
            for name in names:
                print(name, role, f"{name}-0123456789abcdef", file=file)


class Client:
    """Keeps all that it's sent, and checks that no route has a path that it was told is closed."""

    async def connect(self, name):
        self.replies, self.lines, self.lists, self.closed = asyncio.Queue(), [], [], set()
        self.reader, self.writer = await asyncio.open_connection("127.0.0.1", PORT, limit=1 << 20)
        self.task = asyncio.create_task(self.follow())
        await self.ask(f"HELLO {name}-0123456789abcdef")
        return self

    async def follow(self):
        async for line in self.reader:
            self.lines.append(line.decode().strip())
            verb, *words = self.lines[-1].split()
            if verb in ("OK", "ERR", "BYE"):
                self.replies.put_nowait(self.lines[-1])
            elif verb == "CLOSED":
                self.closed.add(words[0])
            elif verb == "OPENED":
                self.closed.remove(words[0])
            elif verb == "DOORS":
                self.lists.append([])
            elif verb == "DOOR":
                assert self.closed.isdisjoint(words[4:]), line
                self.lists[-1].append(self.lines[-1])

    async def ask(self, request):
        self.writer.write(f"{request}\n".encode())
        reply = await self.replies.get()
        assert reply.startswith("OK"), (request, reply)

    async def status(self):
        start = len(self.lines)
        await self.ask("STATUS 1")
        await self.ask("PING")
        return [line for line in self.lines[start:] if line[0].islower()]


async def until(condition):
    while not condition():
        await asyncio.sleep(0.01)


async def in_time(what, awaitable):
    start = asyncio.get_running_loop().time()
    result = await awaitable
    seconds = asyncio.get_running_loop().time() - start
    print(f"{seconds:6.2f} s  {what}", flush=True)
    assert seconds <= PATIENCE, what
    return result


async def begin(crowd_size, doors):
    """Ana then has cruz and bautista, over bamboo-bridge. The crowd is at one end of the road."""
    kapitan, ana = await Client().connect("kapitan"), await Client().connect("ana")
    await kapitan.ask("PUBLISH riverside Go")
    await ana.ask("OFFER 2 school")
    await kapitan.ask("PUBLISH upland Go")
    walkers = [await Client().connect(name) for name in crowd[:crowd_size]]
    await asyncio.gather(*(walker.ask(f"OFFER {doors} p0") for walker in walkers))
    await until(lambda: all(w.lists and len(w.lists[-1]) == doors for w in walkers))
    return kapitan, ana, walkers


async def run_of_changes(requests, pause, beforehand=()):
    kapitan, ana, walkers = await begin(190, 10)
    kagawad, ben = await Client().connect("kagawad"), await Client().connect("ben")
    await ben.ask("OFFER 2 islet")
    for request in beforehand:
        await kapitan.ask(request)
    assert (await kagawad.status())[3] == "assigned ramos ben"

    async def change_paths():
        for request in requests:
            await asyncio.sleep(pause)
            await kapitan.ask(request)

    await kapitan.ask("CLOSE bamboo-bridge")
    run, three_seconds = asyncio.create_task(change_paths()), asyncio.create_task(asyncio.sleep(3))
    await in_time(f"a detour, in {len(requests)} changes", until(lambda: ana.lists[-1] == DETOUR))
    assert "bamboo-bridge" in ana.closed

    await three_seconds
    ben.writer.close()
    del kagawad.lines[:]
    await in_time("a departure", until(lambda: "UNCOVERED 1 2 bautista ramos" in kagawad.lines))
    listing = ["assigned cruz ana", "uncovered bautista", "assigned peña ana", "uncovered ramos"]
    assert await in_time("a listing", kagawad.status()) == listing
    await in_time("a report", ana.ask("VISITED peña 1"))
    await kagawad.ask("PUBLISH riverside Now")
    await in_time("a notice", until(lambda: "NOTICE 3 riverside Now" in ana.lines))
    await run
    assert not any(client.task.done() for client in [kapitan, kagawad, ana, *walkers])


async def closure_undone_at_once():
    kapitan, ana, _ = await begin(40, 5)
    await kapitan.ask("CLOSE steel-bridge")
    await ana.ask("GOING cruz")
    del ana.lists[:]
    await kapitan.ask("CLOSE bamboo-bridge")
    await kapitan.ask("OPEN bamboo-bridge")
    await kapitan.status()
    for _ in range(2):  # The list from that board comes before the second reply, at the latest.
        await ana.ask("PING")

    is_going = all(any(door.startswith("DOOR cruz ") for door in doors) for doors in ana.lists)
    ben = await Client().connect("ben")
    await ben.ask("OFFER 2 landing")
    assert (await kapitan.status())[0] == f"assigned cruz {'ana' if is_going else 'ben'}"


def run_server(scene, wrapper=""):
    flags = f"--listen 127.0.0.1:{PORT} --map village.txt --tokens tokens.txt"
    flags += f" --data {os.path.basename(tempfile.mkdtemp(dir='.'))}"
    command = [*wrapper.split(), os.environ["PROGRAM"], *flags.split()]
    with subprocess.Popen(command, stdout=subprocess.PIPE, start_new_session=True) as server:
        try:
            assert server.stdout.readline().startswith(b"listening on")
            asyncio.run(asyncio.wait_for(scene, 120))
        finally:
            os.killpg(server.pid, signal.SIGKILL)
            server.stdout.read()  # This ends once the server has gone, as well as any wrapper.


write_files(500, 1000)
run_server(closure_undone_at_once())
write_files(1900, 4900)

# A fast machine can make a board in the 0.05 s that the later runs allow.
run_server(run_of_changes((CLOSES + OPENS) * 5, 0.002))
run_server(run_of_changes(CLOSES, 0.05))
run_server(run_of_changes(OPENS, 0.05, beforehand=CLOSES))
if shutil.which("strace") and subprocess.run([*SLOW_SYNCS.split(), "true"]).returncode == 0:
    run_server(run_of_changes(CLOSES, 0), SLOW_SYNCS)
else:
    print("The slow disk wasn't tried, since strace doesn't run here.")
