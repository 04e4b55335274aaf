#!/usr/bin/env python3
"""Fills the built server's memory, and checks that giving up what filled it lets everyone write."""
import contextlib, os, random, shutil, string, time

from server import Server

# A large request may be turned away with 503, a little before the store refuses small ones.
LOW_ON_MEMORY = [503, 507]
PLAIN = {"name": "P", "rules": {}}
VOWELS = {"name": "P", "rules": {"alternatives": [{"written": c, "also": c + "E"} for c in "AEIOUYS"]}}


class Crowded(Server):
    """Ann fills the memory, and Bo tries to add a word to a bank of his own."""

    def can_bo_write(self):
        ann, self.token = self.token, self.bo
        reply = self.call("POST", f"{self.bank_of_bo}/entries", {"word": "tea"}, [201, 507])
        self.token = ann
        return "id" in reply

    def stall(self, paper):
        """Waits until a rebuild has stopped. It may run out of room a little before Bo does."""
        last, moved = None, time.time()
        while time.time() < moved + (6 if self.can_bo_write() else 1.5):
            now = self.call("GET", paper)["rebuilding"]
            assert now, "the rebuild didn't fill the memory"
            if now != last:
                last, moved = now, time.time()
            time.sleep(0.25)

    def recover(self, what):
        began = time.time()
        while not self.can_bo_write():
            assert time.time() < began + 60, f"writes are still refused after {what}"
            time.sleep(0.1)
        print(f"{time.time() - began:8.2f} s  writes work after {what}", flush=True)

    def take_memory(self, megabytes):
        """It's not enough for one word to fit. The rest of the memory has to come back too."""
        bank, deadline = self.create("/banks", {"name": "More"}), time.time() + 60
        entry = {"word": "x", "clues": ["c" * 1000] * 100}
        for _ in range(megabytes * 10):
            while "error" in self.call("POST", f"{bank}/entries", entry, [201, *LOW_ON_MEMORY]):
                assert time.time() < deadline, "the memory didn't come back"
                time.sleep(0.1)


@contextlib.contextmanager
def running(memory):
    os.environ["STET_MEMORY"] = memory
    server = Crowded()
    server.start()
    try:
        server.join("bo")
        server.bo, server.bank_of_bo = server.token, server.create("/banks", {"name": "Bo's"})
        server.join("ann")
        yield server, server.create("/banks", {"name": "Ann's"})
    finally:
        server.kill()
    shutil.rmtree("data")


def add_random_words(server, bank, count):
    rng = random.Random(1)
    words = ["".join(rng.choices(string.ascii_lowercase, k=rng.randint(5, 15))) for _ in range(count)]
    server.add_words(bank, words)


def old_rules_sent_again():
    with running("400M") as (server, bank):
        paper = server.create(f"{bank}/alphabets", PLAIN)
        add_random_words(server, bank, 200_000)
        found = server.pages(f"{paper}/search", pattern="a?e???")
        server.call("PUT", paper, VOWELS, [202])
        server.stall(paper)
        server.call("PUT", paper, PLAIN)
        server.recover("the old rules are sent again")
        assert found and server.pages(f"{paper}/search", pattern="a?e???") == found


def other_ways_out():
    """However the rules are given up, and on a smaller server."""
    for what, method, body, status in [
        ("a new alphabet gets lighter rules", "PUT", PLAIN, 202),
        ("the alphabet is deleted", "DELETE", None, 204),
    ]:
        with running("120M") as (server, bank):
            add_random_words(server, bank, 30_000)
            paper = server.create(f"{bank}/alphabets", VOWELS)
            server.stall(paper)
            server.call(method, paper, body, [status])
            server.recover(what)
            if body:
                server.wait_for(paper)
            server.take_memory(30)


def heavy_rows():
    """Whatever kind of row filled the memory."""
    rng = random.Random(2)
    doubling = {"alternatives": [{"written": "a", "also": "b"}]}

    def text(size):
        return "".join(rng.choices("cdefghij", k=size))

    def spellings(server, bank, paper):
        return server.call("POST", f"{bank}/entries", {"word": "a" * 6 + text(194)}, [201, *LOW_ON_MEMORY])

    def clues(server, bank, paper):
        entry = {"word": "x", "clues": [text(1000)] * 100}
        return server.call("POST", f"{bank}/entries", entry, [201, *LOW_ON_MEMORY])

    def exceptions(server, bank, paper):
        entry = server.call("POST", f"{bank}/entries", {"word": "x"}, [201, 507])
        if "id" not in entry:
            return entry
        body = {"spellings": [f"{i}{text(9)}".ljust(200, "😀") for i in range(64)]}
        return server.call("PUT", f"{paper}/exceptions/{entry['id']}", body, [200, *LOW_ON_MEMORY])

    for add in [spellings, clues, exceptions]:
        with running("120M") as (server, bank):
            paper = server.create(f"{bank}/alphabets", {"name": "P", "rules": doubling})
            while "error" not in add(server, bank, paper):
                pass
            server.call("DELETE", bank, statuses=[204])
            server.recover(f"a bank that's full of {add.__name__} is deleted")
            server.take_memory(40)


old_rules_sent_again()
other_ways_out()
heavy_rows()
