#!/usr/bin/env python3
# Runs the built server at its limits: 2,000 places, 5,000 paths, 5,000 households, 200 volunteers
# and 32 of the longest notices.
import asyncio
import collections
import contextlib
import resource
import signal
import time

from harness import Client, run_server, until, write_map, write_tokens

WIDTH, HEIGHT, HOUSEHOLDS, VOLUNTEERS, NOTICES = 50, 40, 5000, 200, 32
REST = 5  # seconds


def long_name(kind, number):
    return f"{kind}{number}".ljust(40, "_")


places = [long_name("place", n) for n in range(WIDTH * HEIGHT)]
households = [long_name("house", n) for n in range(HOUSEHOLDS)]
volunteers = [long_name("volunteer", n) for n in range(VOLUNTEERS)]
committee = [long_name("kapitan", 0)]
neighborhoods = [long_name("purok", n) for n in range(100)]

# A grid, with enough diagonals to reach the limit.
ends = [(n, n + 1) for n in range(len(places)) if (n + 1) % WIDTH]
ends += [(n, n + WIDTH) for n in range(len(places) - WIDTH)]
ends += [(n, n + WIDTH + 1) for n in range(5000 - len(ends))]
paths = [long_name("path", n) for n in range(len(ends))]


def write_files():
    write_map(
        places,
        [(paths[n], places[a], places[b], 20 + n * 37 % 90) for n, (a, b) in enumerate(ends)],
        [(h, neighborhoods[n % 100], places[n % len(places)]) for n, h in enumerate(households)],
    )
    write_tokens(households, volunteers, committee)


class Phone(Client):
    """Confirms each notice."""

    def note(self, line):
        super().note(line)
        if line.startswith("NOTICE "):
            self.send(f"GOT {line.split(maxsplit=2)[1]}")


async def tally(client, notice):
    return collections.Counter(line.split()[0] for line in await client.status(notice))


@contextlib.contextmanager
def timed(what):
    start = time.monotonic()
    yield
    print(f"{time.monotonic() - start:6.2f} s  {what}", flush=True)


async def connect_all(names, kind=Client):
    clients = []
    for at in range(0, len(names), 250):
        clients += await asyncio.gather(*(kind.sign_in(name) for name in names[at : at + 250]))
    return clients


async def before_the_kill():
    [kapitan] = await connect_all(committee)
    walkers = await connect_all(volunteers)

    def listed():
        return sorted(door[0] for walker in walkers for door in walker.doors)

    with timed("32 notices go to 5,000 households whose phones are off"):
        for n in range(NOTICES):
            await kapitan.ask(f"PUBLISH {','.join(neighborhoods)} {str(n).ljust(2000, '!')}")
    with timed("200 volunteers offer 50 doors each, from one corner"):
        await asyncio.gather(*(walker.ask(f"OFFER 50 {places[0]}") for walker in walkers))
        await until(lambda: listed() == sorted(households))
    with timed("their busiest path closes"):
        [(busiest, _)] = collections.Counter(
            path for walker in walkers for door in walker.doors for path in door[4:5]
        ).most_common(1)
        await kapitan.ask(f"CLOSE {busiest}")
        await until(lambda: not any(busiest in door for w in walkers for door in w.doors))
        await until(lambda: listed() == sorted(households))

    async def change_paths(verb, names):
        for name in names:
            await kapitan.ask(f"{verb} {name}")

    with timed("1,000 more close, one after another, and open again"):
        others = [path for path in paths[2::5] if path != busiest]
        await change_paths("CLOSE", others)
        await until(lambda: all(set(others).isdisjoint(d) for w in walkers for d in w.doors))
        await change_paths("OPEN", others)
        assert await tally(kapitan, NOTICES) == {"assigned": HOUSEHOLDS}
        await asyncio.gather(*(walker.catch_up() for walker in walkers))
        assert listed() == sorted(households)
    with timed("everyone with a list reports a visit"):
        busy = [walker for walker in walkers if walker.doors]
        await asyncio.gather(*(w.ask(f"VISITED {w.doors[0][0]} {w.doors[0][1]}") for w in busy))
        waiting = HOUSEHOLDS - len(busy)
        assert await tally(kapitan, NOTICES) == {"visited": len(busy), "assigned": waiting}
    with timed("all but 50 volunteers leave"):
        for walker in walkers[50:]:
            walker.hang_up()
        del walkers[50:]
        room = sum(49 if walker in busy else 50 for walker in walkers)
        await until(lambda: kapitan.uncovered[NOTICES] == waiting - room)
    with timed("5,000 phones connect, and each confirms 32 notices"):
        phones = await connect_all(households, Phone)
        for phone in phones:
            for _ in range(NOTICES):
                await phone.reply()
        await until(lambda: not any(kapitan.uncovered.values()) and not listed())
    with timed("a notice ends, and another reaches 5,000 phones"):
        await kapitan.ask("END 1")
        await kapitan.ask(f"PUBLISH {','.join(neighborhoods)} Lumikas na")
        for phone in phones:
            await phone.reply()


async def after_the_kill():
    [kapitan] = await connect_all(committee)
    assert await tally(kapitan, NOTICES + 1) == {"sent": HOUSEHOLDS}


async def with_nobody_home():
    [kapitan] = await connect_all(committee)
    walkers = await connect_all(volunteers)
    for n in range(NOTICES):
        await kapitan.ask(f"PUBLISH {','.join(neighborhoods)} {str(n).ljust(2000, '!')}")
    await asyncio.gather(*(walker.ask(f"OFFER 50 {places[0]}") for walker in walkers))
    notices = ",".join(str(n + 1) for n in range(NOTICES))

    async def miss_share(at):
        for name in households[at::VOLUNTEERS]:
            await walkers[at].ask(f"MISSED {name} {notices}")

    with timed("every household is missed with 32 notices"):
        await asyncio.gather(*(miss_share(at) for at in range(VOLUNTEERS)))
        last_miss = time.monotonic()
        await until(lambda: kapitan.unanswered.get(NOTICES) == HOUSEHOLDS)
    await asyncio.sleep(last_miss + REST - time.monotonic())
    with timed("the last rest ends, and every door is on a list again"):
        await until(lambda: sum(len(walker.doors) for walker in walkers) == HOUSEHOLDS)
        assert await tally(kapitan, NOTICES) == {"assigned": HOUSEHOLDS}
    with timed("a household is retried"):
        await kapitan.ask(f"RETRY {households[0]}")
        await until(lambda: kapitan.unanswered[NOTICES] == HOUSEHOLDS - 1)
    with timed("a notice with 4,999 misses ends"):
        await kapitan.ask("END 1")


async def with_the_misses_saved():
    [kapitan] = await connect_all(committee)
    await until(lambda: NOTICES in kapitan.unanswered)
    assert kapitan.unanswered == {n: HOUSEHOLDS - 1 for n in range(2, NOTICES + 1)}


async def with_everyone_going():
    """This goes on from the misses, so every door is tried but the one that was retried."""
    [kapitan] = await connect_all(committee)
    walkers = await connect_all(volunteers)

    async def all_offer(doors, place):
        await asyncio.gather(*(walker.ask(f"OFFER {doors} {place}") for walker in walkers))
        await until(lambda: all(len(walker.doors) == doors for walker in walkers))

    def kept():
        return [goal for w, goal in zip(walkers, goals) if any(goal == door[0] for door in w.doors)]

    await all_offer(25, places[0])
    await tally(kapitan, NOTICES)
    await asyncio.gather(*(walker.catch_up() for walker in walkers))
    first_neighborhood = set(households[::100])
    goals = [next(d[0] for d in w.doors if d[0] not in first_neighborhood) for w in walkers]
    with timed("200 volunteers each say where they're going"):
        await asyncio.gather(*(w.ask(f"GOING {goal}") for w, goal in zip(walkers, goals)))
    with timed("they offer again from the far corner, and keep those doors"):
        await all_offer(24, places[-1])
        assert kept() == goals
    with timed("they offer one door each, and one gives way to the untried door"):
        await all_offer(1, places[-1])
        await until(lambda: len(kept()) == VOLUNTEERS - 1)
    with timed("a notice makes that 50 untried doors, and as many give way"):
        await kapitan.ask(f"PUBLISH {neighborhoods[0]} Lumikas na")
        await until(lambda: kapitan.uncovered.get(NOTICES + 1) == 0)
        await until(lambda: len(kept()) == VOLUNTEERS - 50)


def run(scene, data, stop):
    exit_code = run_server(scene(), data, f"--rest {REST}", stop=stop, timeout=300)
    assert stop == signal.SIGKILL or exit_code == 0


_, most_files = resource.getrlimit(resource.RLIMIT_NOFILE)
resource.setrlimit(resource.RLIMIT_NOFILE, (min(most_files, 20_000), most_files))
write_files()
run(before_the_kill, "reached", signal.SIGKILL)
run(after_the_kill, "reached", signal.SIGTERM)
run(with_nobody_home, "missed", signal.SIGKILL)
run(with_the_misses_saved, "missed", signal.SIGTERM)
run(with_everyone_going, "missed", signal.SIGTERM)
