#!/usr/bin/env python3
"""Runs the built server on a large bank and on its largest requests, and prints how long each takes.

PROGRAM is the server and PORT is a free port. ENTRIES and ALPHABETS set the bank's size.
"""
import collections, contextlib, itertools, os, random, time, urllib.parse

from server import Server

ENTRIES = int(os.environ.get("ENTRIES", 30_000))
ALPHABETS = int(os.environ.get("ALPHABETS", 3))
LETTERS, POINTS = "אבגדהוזחטיכלמנסעפצקרשת", "\u05b0\u05b4\u05b5\u05b7\u05b8\u05b9"
FINALS = dict(zip("כמנפצ", "ךםןףץ"))
HEBREW = {
    "ignore": ["\u0591..\u05c7", " "],
    "squares": [{"square": usual, "forms": [final]} for usual, final in FINALS.items()],
}


@contextlib.contextmanager
def timed(what):
    began = time.time()
    yield
    print(f"{time.time() - began:8.2f} s  {what}", flush=True)


def pointed(squares, rng):
    letters = squares[:-1] + FINALS.get(squares[-1], squares[-1])
    word = "".join(letter + rng.choice(POINTS) for letter in letters)
    return word[:4] + " " + word[4:] if len(squares) > 4 and rng.random() < 0.01 else word


def longest_first(server, paper, what, entries, wanted, **terms):
    """Pages through a range. `entries` has each id with its spellings, and `wanted` tests one."""
    found, after, slowest = [], "", 0
    while after is not None:
        query = urllib.parse.urlencode({**terms, "limit": 200, "after": after})
        began = time.time()
        page = server.call("GET", f"{paper}/search?{query}")
        slowest = max(slowest, time.time() - began)
        after = page["next"]
        assert after is None or len(page["entries"]) == 200
        found += [hit["id"] for hit in page["entries"]]
    print(f"{slowest:8.2f} s  the slowest page of {what}", flush=True)

    lengths = {id: [len(each) for each in spellings if wanted(each)] for id, spellings in entries}
    assert found == sorted(filter(lengths.get, lengths), key=lambda id: -max(lengths[id]))


def exceptions_in_a_rebuild(server, paper, exceptions):
    def check():
        for id, word, text in exceptions:
            assert [hit["id"] for hit in server.pages(f"{paper}/search", pattern=text)] == [id]
            assert id not in [hit["id"] for hit in server.pages(f"{paper}/search", pattern=word)]

    server.call("PUT", paper, {"name": "Paper", "rules": HEBREW}, [202])
    with timed("exceptions for the first and last entries, in a rebuild"):
        for id, _, text in exceptions:
            server.call("PUT", f"{paper}/exceptions/{id}", {"spellings": [text]})
    # A smaller bank's rebuild may have ended by now, if this script was held up.
    assert ENTRIES < 100_000 or server.call("GET", paper)["rebuilding"]
    check()
    server.wait_for(paper)
    check()
    server.kill()
    server.start()
    check()


def large_bank(server):
    rng = random.Random(1)
    squares = ["".join(rng.choices(LETTERS, k=rng.randint(4, 10))) for _ in range(ENTRIES)]
    words = [pointed(each, rng) for each in squares]
    bank = server.create("/banks", {"name": "Large"})
    papers = [
        server.create(f"{bank}/alphabets", {"name": "Paper", "rules": HEBREW if i else {}})
        for i in range(ALPHABETS)
    ]
    paper = papers[0]
    with timed(f"import {ENTRIES} entries under {ALPHABETS} alphabets"):
        ids = server.add(bank, [{"word": word, "clues": ["A clue"]} for word in words])

    if ENTRIES == 500_000:
        server.call("POST", f"{bank}/entries", {"word": "one too many"}, [409])

    server.call("PUT", paper, {"name": "Paper", "rules": HEBREW}, [202])
    server.kill()
    with timed("start again, having been killed in a rebuild"):
        server.start()
    with timed("finish the rebuild"):
        server.wait_for(paper)

    def check(what, wanted, **terms):
        with timed(what):
            found = server.pages(f"{paper}/search", **terms)
        assert [hit["word"] for hit in found] == [w for w, s in zip(words, squares) if wanted(s)]

    check("pattern", lambda s: len(s) == 5 and s[0] + s[4] == "שמ", pattern="ש???ם")
    check("anagram", lambda s: sorted(s) == sorted(squares[0]), anagram=words[0])
    check("crossing", lambda s: s[9:] == "מ", crosses="שלום", at=4, position=10)
    check("crossing that finds nothing", lambda s: False, crosses="x", at=1)

    entries = [(id, [each]) for id, each in zip(ids, squares)]
    longest_first(server, paper, "a wide range", entries, lambda s: True, length="1..1000000")
    crossing = {"length": "4..7", "crosses": "שלום", "at": 4}
    longest_first(server, paper, "a range that crosses", entries, lambda s: len(s) <= 7 and "מ" in s, **crossing)

    with timed("the whole report"):
        report = server.pages(f"{paper}/report")
    copies, variants = collections.defaultdict(set), {w: s for w, s in zip(words, squares)}
    for word, each in variants.items():
        copies[each].add(word)
    assert [item["word"] for item in report] == [
        word for word in words if " " in word or len(copies[variants[word]]) > 1
    ]

    server.call("PUT", paper, {"name": "Paper", "rules": {**HEBREW, "ignore_case": False}}, [202])
    with timed("rebuild"):
        server.wait_for(paper)
    with timed("a report with nothing in it"):
        assert server.pages(f"{paper}/report") == []

    exceptions_in_a_rebuild(server, paper, [(ids[0], words[0], "qqq"), (ids[-1], words[-1], "zzz")])

    with open(f"/proc/{server.process.pid}/status") as status:
        print(*[line.strip() for line in status if line.startswith("VmHWM")])
    server.call("DELETE", bank, statuses=[204])


def words_of_several_lengths(server):
    """Each word has eight spellings, of four lengths, so a range meets it four times."""
    rng = random.Random(3)
    bank = server.create("/banks", {"name": "Several lengths"})
    rules = {"alternatives": [{"written": letter, "also": letter + "e"} for letter in "abc"]}
    paper = server.create(f"{bank}/alphabets", {"name": "P", "rules": rules})
    words = [("z" if i % 100 == 0 else "y") + "d" * rng.randrange(9) + "abc" for i in range(ENTRIES)]
    # One spelling of each length is enough, since only the first square is crossed.
    entries = [
        (id, [word + "e" * more for more in range(4)]) for id, word in zip(server.add_words(bank, words), words)
    ]

    wide = {"length": "1..1000000", "at": 1}
    longest_first(server, paper, "a range that finds nothing", entries, lambda s: False, crosses="x", **wide)
    longest_first(server, paper, "a range that finds little", entries, lambda s: "z" in s, crosses="z", **wide)
    server.call("DELETE", bank, statuses=[204])


def banks_of_alike_words(server):
    numbers = itertools.islice(itertools.permutations("123456789"), ENTRIES - 2)
    for what, words in [
        ("anagrams", ["".join(digits) for digits in numbers]),
        ("words that each come 100 times", [str(i // 100) for i in range(ENTRIES - 2)]),
    ]:
        bank = server.create("/banks", {"name": "Alike"})
        paper = server.create(f"{bank}/alphabets", {"name": "P", "rules": {}})
        server.add_words(bank, words + ["x-y", "xy"])
        server.call("PUT", paper, {"name": "P", "rules": {"ignore": ["-"]}}, [202])
        server.wait_for(paper)
        with timed(f"the report on a bank of {what}"):
            assert [item["word"] for item in server.pages(f"{paper}/report")] == ["x-y", "xy"]
        server.call("DELETE", bank, statuses=[204])


def largest_requests(server):
    bank = server.create("/banks", {"name": "Largest"})
    codes = iter(range(0x4E00, 0x9FFF))
    rules = {
        "ignore": [chr(next(codes)) for _ in range(200)],
        "squares": [
            {"square": chr(next(codes)) * 13, "forms": [chr(next(codes)) * 13 for _ in range(20)]}
            for _ in range(200)
        ],
        "alternatives": [{"written": chr(next(codes)), "also": "z" * 120} for _ in range(199)]
        + [{"written": "a", "also": "b"}],
    }
    with timed("20 of the largest alphabets"):
        papers = [
            server.create(f"{bank}/alphabets", {"name": "P", "rules": rules}) for _ in range(20)
        ]
        assert len(server.call("GET", f"{bank}/alphabets")["alphabets"]) == 20

    largest = {
        "word": "a" * 6 + "😀" * 194,
        "clues": ["c" * 1000] * 100,
        "fields": {f"{i:0100}": "v" * 1000 for i in range(50)},
    }
    with timed("the largest entry, with 64 spellings in each"):
        entry = server.create(f"{bank}/entries", largest)
    assert server.call("GET", entry) == {"id": entry.split("/")[-1], **largest}
    with timed("a search that matches them all"):
        (hit,) = server.pages(f"{papers[0]}/search", pattern="?" * 6 + "😀" * 194)
    assert len(hit["matches"]) == 64

    with timed("the same, with its alternatives at the word's end"):
        server.call("PATCH", entry, {"word": largest["word"][::-1]})

    # These are too much for one change, so they're refused, and none of them is saved. The first
    # passes the limits on both memory and time, and the machine decides which comes sooner.
    with timed("an import of the words with the largest spellings"):
        heaviest = {"entries": [{"word": largest["word"]}] * 500}
        server.call("POST", f"{bank}/imports", heaviest, [413, 422])
    with timed("an import of the slowest words"):
        slowest = {"entries": [{"word": "a" + "😀" * 193 + "a" * 6}] * 500}
        server.call("POST", f"{bank}/imports", slowest, [422])
    assert len(server.pages(f"{bank}/entries")) == 1

    for paper in papers:
        server.call("PUT", paper, {"name": "P", "rules": HEBREW})
    with timed("an import of nearly 4 MiB"):
        server.add(bank, [{"word": f"entry {i}", "clues": ["c" * 1000] * 8} for i in range(500)])
    assert len(server.pages(f"{bank}/entries")) == 501

    # Large entries end a range's page early, and the next one goes on from there.
    search = f"{papers[0]}/search"
    assert 100 < len(server.call("GET", f"{search}?length=6..8&limit=200")["entries"]) < 200
    assert [hit["word"] for hit in server.pages(search, length="6..200")] == [largest["word"][::-1]] + [
        f"entry {i}" for i in [*range(100, 500), *range(10, 100), *range(10)]
    ]


def largest_conditions(server):
    bank = server.create("/banks", {"name": "Conditions"})
    texts = [f"{'a' * 118}{i:02}" for i in range(19)] + ["b" * 120]
    conditions = {"not_on": texts, "not_before": texts, "not_after": texts}
    alternatives = [{"written": "c", "also": f"{i}", **conditions} for i in range(200)]
    new = {"name": "P", "rules": {"alternatives": alternatives}}
    alphabets = f"{bank}/alphabets"

    # The reply is too large to remember, but a retry still isn't done again.
    server.call("POST", alphabets, new, [201], key="k")
    assert server.call("POST", alphabets, new, [409], key="k")["error"] == "already_done"
    (only,) = server.call("GET", alphabets)["alphabets"]
    server.call("DELETE", f"{alphabets}/{only['id']}", statuses=[204])

    with timed(f"{ALPHABETS} alphabets with the most and longest conditions"):
        papers = [server.create(alphabets, new) for _ in range(ALPHABETS)]
        assert len(server.call("GET", alphabets)["alphabets"]) == ALPHABETS

    # The last condition stops every rule in the first word, and is one square short in the second.
    with timed("two long words that every condition is tried on"):
        server.add_words(bank, ["a" * 79 + "c" + "b" * size for size in (120, 119)])
    with timed("a change to those rules"):
        server.call("PUT", papers[0], {**new, "rules": {**new["rules"], "ignore": ["-"]}}, [200, 202])
        server.wait_for(papers[0])
    assert [item["lengths"] for item in server.pages(f"{papers[0]}/report")] == [[199]]
    server.call("DELETE", bank, statuses=[204])


def largest_texts_of_forms_and_digits(server):
    """Each text is compared with most of the word, at every place, and differs only at its end."""
    bank = server.create("/banks", {"name": "Forms and digits"})
    server.add_words(bank, ["b" * 200, "i" + "1" * 198 + "j"])
    for what, written, texts in [
        ("forms", "a", ["b" * size + "c" for size in range(100, 120)]),
        ("ignored digits", "1", ["1" * size + "2" for size in range(100, 120)]),
    ]:
        rules = {
            "ignore": ["0..9"],
            "squares": [{"square": "a", "forms": ["b", "c"]}, {"square": "ij"}],
            "alternatives": [
                {"written": written, "also": chr(0x4E00 + i), "not_before": texts} for i in range(40)
            ],
        }
        with timed(f"a long word under 800 conditions that name {what}"):
            paper = server.create(f"{bank}/alphabets", {"name": "P", "rules": rules})
            server.wait_for(paper)
        (item,) = server.pages(f"{paper}/report")
        assert item["too_many_spellings"] and item["lengths"] == [200 if written == "a" else 1]
    server.call("DELETE", bank, statuses=[204])


def largest_exceptions(server):
    """The slowest alphabet to read by has a form of 40 letters, which is tried at every square."""
    bank = server.create("/banks", {"name": "Exceptions"})
    ids = server.add_words(bank, [f"{i}" for i in range(500)])
    server.add_words(bank, ["x"] * 5000)
    rules = {
        "ignore": [chr(0x4E00 + i) for i in range(200)],
        "squares": [{"square": "z" * 40, "forms": ["😀"]}],
    }
    paper = server.create(f"{bank}/alphabets", {"name": "P", "rules": rules})
    server.wait_for(paper)
    largest = {"spellings": [f"{i:02}" + "😀" * 198 for i in range(64)]}

    server.call("PUT", paper, {"name": "P", "rules": {**rules, "ignore_case": False}}, [202])
    with timed("the largest exception, in a rebuild"):
        shown = server.call("PUT", f"{paper}/exceptions/{ids[0]}", largest)
    assert shown["squares"] == [[*text[:2]] + ["z" * 40] * 198 for text in largest["spellings"]]
    assert server.call("GET", f"{paper}/exceptions/{ids[0]}") == shown
    server.wait_for(paper)

    many = ids[: 10 * ALPHABETS]
    with timed(f"{len(many)} of those"):
        for id in many:
            server.call("PUT", f"{paper}/exceptions/{id}", largest)
    with timed("the list of them"):
        assert [item["id"] for item in server.pages(f"{paper}/exceptions")] == many
    with timed("a rebuild that reads them afresh"):
        server.call("PUT", paper, {"name": "P", "rules": rules}, [202])
        server.wait_for(paper)
    with timed("its report"):
        assert server.pages(f"{paper}/report") == []
    assert [hit["id"] for hit in server.pages(f"{paper}/search", pattern=largest["spellings"][63])] == many
    server.call("DELETE", f"{paper}/exceptions/{ids[0]}", statuses=[204])
    server.call("DELETE", bank, statuses=[204])


def any_one_word(server):
    """Any word can be added and changed, wherever its choices are and however many there are."""
    rng = random.Random(2)
    bank = server.create("/banks", {"name": "Any word"})
    rules = {"alternatives": [{"written": "a", "also": "b"}, {"written": "c", "also": "d" * 30}]}
    for _ in range(20):
        paper = server.create(f"{bank}/alphabets", {"name": "P", "rules": rules})

    def word(choices):
        letters = ["ש"] * 200
        for at in rng.sample(range(rng.randrange(190), 200), choices):
            letters[at] = rng.choice("ac")
        return "".join(letters)

    with timed("20 of the longest words, each added and changed under 20 alphabets"):
        for _ in range(20):
            choices = rng.randint(4, 8)
            entry = server.create(f"{bank}/entries", {"word": word(choices)})
            changed = server.call("PATCH", entry, {"word": word(choices)})["word"]
            spelled = server.call("GET", f"{paper}/spellings?word={urllib.parse.quote(changed)}")
            assert len(spelled["spellings"]) == (2**choices if choices <= 6 else 1)
    server.call("DELETE", bank, statuses=[204])


def runaway_rules(server):
    bank = server.create("/banks", {"name": "Runaway"})
    server.add_words(bank, ["a" * size for size in range(1, 201)])
    growing = {
        "squares": [{"square": "z" * 40, "forms": ["b"]}],
        "alternatives": [{"written": "a", "also": "b" * 120}],
    }
    for what, rules in [
        ("make every word huge", growing),
        ("make words huge in few ways", {"alternatives": [{"written": "a", "also": "a" * 120}]}),
        ("all overlap", {"alternatives": [{"written": "a" * n, "also": "a" * (n - 1)} for n in range(1, 121)]}),
    ]:
        with timed(f"alternatives that {what}"):
            paper = server.create(f"{bank}/alphabets", {"name": "P", "rules": rules})
            server.wait_for(paper)
            assert server.pages(f"{paper}/report")[-1]["too_many_spellings"]


def main():
    server = Server()
    server.start()
    try:
        server.join("ann")
        large_bank(server)
        words_of_several_lengths(server)
        banks_of_alike_words(server)
        any_one_word(server)
        largest_requests(server)
        largest_conditions(server)
        largest_texts_of_forms_and_digits(server)
        largest_exceptions(server)
        runaway_rules(server)
        server.process.terminate()
        assert server.process.wait(60) == 0, "the server didn't stop cleanly"
    finally:
        server.kill()


main()
