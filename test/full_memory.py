#!/usr/bin/env python3
"""Fills the built server's memory, and checks that giving up what filled it lets everyone write."""
import contextlib, os, random, shutil, string, time

from server import JOIN_CODE, Server

PLAIN = {"name": "P", "rules": {}}
VOWELS = {"name": "P", "rules": {"alternatives": [{"written": c, "also": c + "E"} for c in "AEIOUYS"]}}


class Crowded(Server):
    """Ann fills the memory, and Bo tries to add a word to a bank of his own."""

    def join(self, name):
        login = {"name": name, "password": "a long password", "code": JOIN_CODE}
        self.token = self.call("POST", "/join", login)["token"]

    def can_bo_write(self):
        ann, self.token = self.token, self.bo
        reply = self.call("POST", f"{self.bank_of_bo}/entries", {"word": "tea"}, [201, 507])
        self.token = ann
        return "id" in reply

    def stall(self, paper):
        deadline, last = time.time() + 300, None
        while (now := self.call("GET", paper)["rebuilding"]) != last or self.can_bo_write():
            assert now and time.time() < deadline, "the rebuild didn't stall"
            last = now
            time.sleep(1.5)

    def recover(self, what):
        began = time.time()
        while not self.can_bo_write():
            assert time.time() < began + 60, f"writes are still refused after {what}"
            time.sleep(0.1)
        print(f"{time.time() - began:8.2f} s  writes work after {what}", flush=True)


@contextlib.contextmanager
def running(memory):
    os.environ["STET_MEMORY"] = memory
    server = Crowded()
    server.start()
    try:
        server.join("bo")
        server.bo, server.bank_of_bo = server.token, server.create("/banks", {"name": "Bo's"})
        server.join("ann")
        yield server, server.create("/banks", {"name": "Ann's"})
    finally:
        server.kill()
    shutil.rmtree("data")


def add_random_words(server, bank, count):
    rng = random.Random(1)
    for _ in range(count // 500):
        words = ["".join(rng.choices(string.ascii_lowercase, k=rng.randint(5, 15))) for _ in range(500)]
        server.add(bank, [{"word": word} for word in words])


def old_rules_sent_again():
    with running("400M") as (server, bank):
        paper = server.create(f"{bank}/alphabets", PLAIN)
        add_random_words(server, bank, 200_000)
        found = server.pages(f"{paper}/search", pattern="a?e???")
        server.call("PUT", paper, VOWELS, [202])
        server.stall(paper)
        server.call("PUT", paper, PLAIN)
        server.recover("the old rules are sent again")
        assert found and server.pages(f"{paper}/search", pattern="a?e???") == found


old_rules_sent_again()
