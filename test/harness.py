# What the scripts share: writing a map and tokens, running the built server, and talking to it. The
# test runner sets PROGRAM and PORT, and starts each script in an empty folder.
import asyncio
import collections
import contextlib
import os
import pathlib
import resource
import signal
import subprocess

ADDRESS = ("127.0.0.1", int(os.environ["PORT"]))
DEMO_MAP = pathlib.Path(__file__).resolve().parents[1] / "demo" / "village.txt"


def write_map(places, paths=(), households=(), with_demo=False):
    """A path is (name, from, to, meters), and a household is (name, neighborhood, place)."""
    with open("village.txt", "w", encoding="utf-8") as file:
        if with_demo:
            print(DEMO_MAP.read_text(encoding="utf-8"), file=file)
        for place in places:
            print("place", place, file=file)
        for path in paths:
            print("path", *path, file=file)
        for household in households:
            print("household", *household, file=file)


def token_of(name):
    return f"{name}-0123456789abcdef"


def write_tokens(households=(), volunteers=(), committee=()):
    with open("tokens.txt", "w", encoding="utf-8") as file:
        for role, names in enumerate([households, volunteers, committee]):
            for name in names:
                print(name, role, token_of(name), file=file)


def run_server(
    scene, data="data", flags="", wrapper="", most_files=None, stop=signal.SIGKILL, timeout=120
):
    """Runs the coroutine `scene`, stops the server by that signal, and returns its exit code."""

    def prepare():
        os.setsid()  # so that a signal reaches a wrapper's child too
        if most_files:
            resource.setrlimit(resource.RLIMIT_NOFILE, (most_files, most_files))

    flags += f" --listen {ADDRESS[0]}:{ADDRESS[1]} --map village.txt --tokens tokens.txt"
    command = [*wrapper.split(), os.environ["PROGRAM"], *flags.split(), "--data", data]
    with subprocess.Popen(command, stdout=subprocess.PIPE, preexec_fn=prepare) as server:
        try:
            assert server.stdout.readline().startswith(b"listening on")
            asyncio.run(asyncio.wait_for(scene, timeout))
            os.killpg(server.pid, stop)
            return server.wait(20)
        finally:
            with contextlib.suppress(ProcessLookupError):
                os.killpg(server.pid, signal.SIGKILL)
            server.stdout.read()  # This ends once the server has gone, as well as any wrapper.


class Client:
    """Follows what it's told, and checks that no route has a path that it was told is closed."""

    def __init__(self, keeps_lines):
        # A crowd at the limits is sent too much to keep.
        self.lines = collections.deque(maxlen=None if keeps_lines else 0)
        self.replies = asyncio.Queue()
        self.closed = set()
        self.doors = []  # the words after DOOR, on each line of the latest list
        self.listing = []
        self.uncovered, self.unanswered = {}, {}  # how many households, by notice

    @classmethod
    async def call(cls, name, keeps_lines=False):
        """Sends HELLO, and doesn't wait for the reply."""
        client = cls(keeps_lines)
        client.reader, client.writer = await asyncio.open_connection(*ADDRESS, limit=1 << 20)
        client.task = asyncio.create_task(client.follow())
        client.send(f"HELLO {token_of(name)}")
        return client

    @classmethod
    async def sign_in(cls, name, keeps_lines=False):
        client = await cls.call(name, keeps_lines)
        await client.reply()
        return client

    async def follow(self):
        async for line in self.reader:
            self.note(line.decode().removesuffix("\n"))
        self.doors = []  # A list ends with its connection.

    def note(self, line):
        self.lines.append(line)
        verb, *words = line.split()
        if verb in ("OK", "ERR", "BYE"):
            self.replies.put_nowait(line)
        elif verb == "CLOSED":
            self.closed.add(words[0])
        elif verb == "OPENED":
            self.closed.remove(words[0])
        elif verb == "DOORS":
            self.doors = []
        elif verb == "DOOR":
            assert self.closed.isdisjoint(words[4:]), line
            self.doors.append(words)
        elif verb == "UNCOVERED":
            self.uncovered[int(words[0])] = int(words[1])
        elif verb == "UNANSWERED":
            self.unanswered[int(words[0])] = int(words[1])
        elif verb.islower():
            self.listing.append(line)

    async def next_line(self):
        """Takes the oldest line that's been kept. Returns None once the server has hung up."""
        if not self.lines:
            await asyncio.wait_for(until(lambda: self.lines or self.task.done()), 20)
        return self.lines.popleft() if self.lines else self.task.result()

    def send(self, request):
        self.writer.write(f"{request}\n".encode())

    async def reply(self):
        line = await self.replies.get()
        assert line.split()[0] == "OK", line

    async def ask(self, request):
        self.send(request)
        await self.reply()

    async def status(self, notice):
        self.listing = []
        await self.ask(f"STATUS {notice}")
        await self.ask("PING")  # The whole listing comes before this reply.
        return self.listing

    async def catch_up(self):
        """Waits for the news from the latest board, such as one that a STATUS has waited for."""
        # News goes out between requests, so it comes before the second reply at the latest.
        for _ in range(2):
            await self.ask("PING")

    def hang_up(self):
        self.writer.close()


async def until(condition):
    while not condition():
        await asyncio.sleep(0.01)
