#!/usr/bin/env python3
"""An insurer's dozen services, and customers who ask them for quotes through the relay.

Usage: insurer.py HOST:PORT [SECONDS]

Nothing here reads a clock. The services only say which job prompted each call.
"""
import asyncio
import itertools
import random
import sys


class Peer:
    """One connection to the relay."""

    def __init__(self, reader, writer, handler):
        self.writer = writer
        self.tags = itertools.count()
        self.outcomes = {}
        self.jobs = set()
        self.reading = asyncio.create_task(self.read(reader, handler))

    def send(self, line):
        self.writer.write(f"{line}\n".encode())

    def call(self, service, job=None, verb="call"):
        """Returns the call's tag, and a future for the line that gives its outcome."""
        tag = str(next(self.tags))
        self.outcomes[tag] = asyncio.get_running_loop().create_future()
        self.send(f"{verb} {tag} {service}" + (f" for={job}" if job else ""))
        return tag, self.outcomes[tag]

    async def read(self, reader, handler):
        async for line in reader:
            kind, name, *_ = line.decode().split()
            if kind == "job":
                task = asyncio.create_task(self.run(handler, name))
                self.jobs.add(task)
                task.add_done_callback(self.jobs.discard)
            elif kind in ("answer", "failed", "accepted", "refused"):
                self.outcomes.pop(name).set_result(line)
        sys.exit("the relay closed the connection")

    async def run(self, handler, job):
        await handler(self, job)
        self.send(f"reply {job} :ok")


async def work(ms):
    await asyncio.sleep(ms * random.uniform(0.8, 1.2) / 1000)


def steps(*plan):
    """A service that works for each number of milliseconds, and calls each list of services at once."""

    async def handler(peer, job):
        for step in plan:
            if isinstance(step, list):
                await asyncio.gather(*(peer.call(service, job)[1] for service in step))
            else:
                await work(step)

    return handler


async def quote(peer, job):
    peer.call("audit", job, verb="cast")
    await steps(2, ["policy", "customer"], 1, ["pricing", "fraud"], 2, ["letter"])(peer, job)


async def pricing(peer, job):
    """Asks two suppliers, and takes the first answer."""
    tags = {outcome: tag for tag, outcome in (peer.call(name, job) for name in ("parts", "dealer"))}
    _, losers = await asyncio.wait(tags, return_when=asyncio.FIRST_COMPLETED)
    for outcome in losers:
        peer.send(f"cancel {job} {tags[outcome]}")
    await work(45)


async def archive(_peer, _job):
    await work(250 if random.random() < 0.1 else 15)


# Audit and dealer are the slowest on most days, but it's archive that makes quotes late.
SERVICES = {
    "quote": (quote, 32),
    "policy": (steps(12), 4),
    "customer": (steps(3, ["address"]), 4),
    "address": (steps(6), 4),
    "pricing": (pricing, 8),
    "parts": (steps(20), 4),
    "dealer": (steps(200), 8),
    "fraud": (steps(5, ["history"], 10), 8),
    "history": (steps(3, ["archive"], 2), 8),
    "archive": (archive, 1),
    "letter": (steps(8), 4),
    "audit": (steps(400), 16),
}


async def main(address, seconds="30"):
    host, port = address.rsplit(":", 1)

    async def connect(handler=None):
        return Peer(*await asyncio.open_connection(host, port), handler)

    workers = []
    for name, (handler, slots) in SERVICES.items():
        workers.append(await connect(handler))
        workers[-1].send(f"serve {name} {slots}")

    customers, quotes = await connect(), []
    for _ in range(int(seconds) * 8):
        quotes.append(customers.call("quote")[1])
        await asyncio.sleep(1 / 8)
    outcomes = await asyncio.gather(*quotes)
    print(sum(line.startswith(b"answer") for line in outcomes), "quotes answered")


if len(sys.argv) not in (2, 3):
    sys.exit(__doc__)
asyncio.run(main(*sys.argv[1:]))
