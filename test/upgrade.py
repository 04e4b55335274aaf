#!/usr/bin/env python3
"""Runs the built server on data that earlier releases really saved.

data_of_first_releases/: at commit eba171f, Ann made a bank with the words "tea\\r" and "tea", an
alphabet with no rules, and one that ignores À..Å. At 7c26c85, whose spelling was different, she made
another with no rules.

data_before_conditions/: at 70cdab5, she made a bank with שָׁלוֹם and "bijectie", and changed an
alphabet's rules from none to ALTERNATIVES.

data_of_revision_1/: at 7bed29d, she made a bank with "rot", and alphabets with FORMS and SIGNS.
"""
import os, shutil, urllib.parse

from server import Server

SAME_RULES = {"name": "Paper of ann", "rules": {}}
ALTERNATIVES = {
    "ignore": ["\u0591..\u05c7"],
    "squares": [{"square": "IJ"}],
    "alternatives": [{"written": "\u05b9", "also": "ו"}, {"written": "C", "also": "K"}],
}
FORMS = {
    "squares": [{"square": "O", "forms": ["Ö"]}],
    "alternatives": [{"written": "Ö", "also": "OE"}],
}
SIGNS = {
    "ignore": ["0..9", " ", "@", "E", "\u0308"],
    "alternatives": [
        {"written": "13", "also": "X"},
        {"written": "@", "also": "AT"},
        {"written": "Ü", "also": "Y"},
        {"written": "B1", "also": "D"},
        {"written": "S", "also": "Z", "not_before": [" "]},
    ],
}


def words_of_three(server, paper):
    return [hit["word"] for hit in server.pages(f"{paper}/search", length=3)]


def status(alphabet):
    return alphabet["version"], alphabet["outdated"]


def check_first_releases(server, alphabets):
    old, with_refused_rules, recent = [
        f"{alphabets}/{each['id']}" for each in server.call("GET", alphabets)["alphabets"]
    ]
    new = server.create(alphabets, SAME_RULES)

    # Starting a release, even twice, rebuilds nothing.
    for _ in range(2):
        assert words_of_three(server, old) == ["tea"]
        assert words_of_three(server, recent) == words_of_three(server, new) == ["tea\r", "tea"]
        listed = server.call("GET", alphabets)["alphabets"]
        assert [status(each) for each in listed] == [(1, True), (1, True), (1, True), (1, False)]
        assert [server.call("GET", each) for each in [old, with_refused_rules, recent, new]] == listed
        server.kill()
        server.start()

    # The first of these rebuilds it, and the second keeps its version and its report.
    for _ in range(2):
        assert status(server.call("PUT", old, SAME_RULES)) == (2, False)
        assert words_of_three(server, old) == ["tea\r", "tea"]
        assert [
            (
                item["word"],
                [twin["word"] for twin in item["became_identical_to"]],
                item["changed_length"],
                item["lengths_before"],
                item["lengths"],
            )
            for item in server.pages(f"{old}/report")
        ] == [("tea\r", ["tea"], True, [4], [3]), ("tea", ["tea\r"], False, [3], [3])]

    assert status(server.call("PUT", recent, SAME_RULES)) == (2, False)

    server.call("PUT", with_refused_rules, {**SAME_RULES, "rules": {"ignore": ["À..Å"]}}, [400])
    assert status(server.call("GET", with_refused_rules)) == (1, True)
    assert status(server.call("PUT", with_refused_rules, SAME_RULES)) == (2, False)


def check_alternatives(server, alphabets):
    (saved,) = server.call("GET", alphabets)["alphabets"]
    paper = f"{alphabets}/{saved['id']}"
    assert status(saved) == (2, True)

    report = server.pages(f"{paper}/report")
    assert [item["lengths"] for item in report] == [[4, 5], [7]]
    for word, spellings in [("%D7%9C%D6%B9", [["ל"], ["ל", "ו"]]), ("c", [["C"], ["K"]])]:
        assert server.call("GET", f"{paper}/spellings?word={word}")["spellings"] == spellings

    server.call("PUT", f"{paper}/exceptions/{report[1]['id']}", {"spellings": ["bi|jectie"]})
    server.kill()
    server.start()
    assert [hit["word"] for hit in server.pages(f"{paper}/search", length=8)] == ["bijectie"]

    # These rules spell as they did, so bringing them up to date changes nothing.
    assert status(server.call("PUT", paper, {"name": "P", "rules": ALTERNATIVES})) == (3, False)
    assert server.pages(f"{paper}/report") == []


def spellings(server, paper, words):
    replies = [server.call("GET", f"{paper}/spellings?word={urllib.parse.quote(w)}") for w in words]
    return [" ".join("".join(each) for each in reply["spellings"]) for reply in replies]


def check_revision_1(server, alphabets):
    saved = server.call("GET", alphabets)["alphabets"]
    assert [status(each) for each in saved] == [(1, True), (1, True)]
    forms, signs = [f"{alphabets}/{each['id']}" for each in saved]

    assert [hit["word"] for hit in server.pages(f"{forms}/search", pattern="ROET")] == ["rot"]
    assert spellings(server, forms, ["pot"]) == ["POT POET"]
    assert status(server.call("PUT", forms, {"name": "P", "rules": FORMS})) == (2, False)
    assert server.pages(f"{forms}/search", pattern="ROET") == []
    assert [
        (item["word"], item["changed_length"], item["lengths_before"], item["lengths"])
        for item in server.pages(f"{forms}/report")
    ] == [("rot", True, [3, 4], [3])]

    words = ["a 31", "@a", "uë", "b 21", "as if", "so far"]
    assert spellings(server, signs, words) == ["A AX", "A", "U Y", "B D", "ASIF AZIF", "SOFAR"]
    assert status(server.call("PUT", signs, {"name": "P", "rules": SIGNS})) == (2, False)
    assert spellings(server, signs, words) == ["A", "A ATA", "U", "B", "ASIF", "SOFAR ZOFAR"]


def run(folder, check):
    shutil.copytree(os.path.join(os.path.dirname(__file__), folder), "data")
    server = Server()
    server.start()
    try:
        server.log_in("ann")
        check(server, f"/banks/{server.call('GET', '/banks')['banks'][0]['id']}/alphabets")
    finally:
        server.kill()
    shutil.rmtree("data")


def main():
    run("data_of_first_releases", check_first_releases)
    run("data_before_conditions", check_alternatives)
    run("data_of_revision_1", check_revision_1)


main()
