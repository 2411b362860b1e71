#!/usr/bin/env python3
"""Fills the built server with the longest course it allows, kills it, and reads that back."""
import http.client
import json
import os
import subprocess
import time

WEEKS = 104
LIMIT = 10
PORT = int(os.environ["PORT"])
ADMIN = {"email": "admin@example.com", "password": "a-password"}


class Server:
    def __enter__(self):
        settings = {"DATA": "data", "ADMIN_EMAIL": ADMIN["email"], "ADMIN_PASSWORD": ADMIN["password"]}
        self.process = subprocess.Popen(
            [os.environ["PROGRAM"]], env=os.environ | settings, stderr=open("server.log", "a")
        )
        self.headers = {"Content-Type": "application/json", "Origin": os.environ["URL"]}
        return self

    def __exit__(self, *_):
        self.process.kill()
        self.process.wait()

    def sign_in(self):
        for _ in range(300):
            try:
                return self.call("account/sign_in", **ADMIN)
            except ConnectionRefusedError:
                time.sleep(0.1)
        raise SystemExit("the server didn't start")

    def call(self, route, **arguments):
        connection = http.client.HTTPConnection("127.0.0.1", PORT, timeout=30)
        connection.request("POST", f"/_calls/{route}", json.dumps(arguments), self.headers)
        reply = connection.getresponse()
        body = reply.read().decode()
        assert reply.status < 300, f"{route}: {reply.status} {body}"
        if cookies := reply.headers.get_all("Set-Cookie"):
            self.headers["Cookie"] = "; ".join(cookie.split(";")[0] for cookie in cookies)
        return json.loads(body or "null")


def word(number):
    return "слово" + "".join("абвгдежзик"[int(digit)] for digit in str(number))


def add_phrase(server, department_id, number):
    """Each phrase has one word of its own, and a few from earlier phrases."""
    words = [word(n) for n in dict.fromkeys([number, number // 2, number // 3, number // 7])]
    russian = " ".join(words)
    wording = {"russian": russian, "meaning": f"Phrase {number}", "note": ""}
    phrase_id = server.call("phrases/add", department_id=department_id, wording=wording)
    outcome = server.call(
        "linking/link",
        seen={"id": phrase_id, "russian": russian, "links": []},
        choices=[{"form": form, "spelling": form, "meaning": "a word"} for form in words],
    )
    assert outcome == "saved", outcome


def place(server, phrase, week):
    effects = {"shifts": [{"word": phrase["word_ids"][0], "from": None, "to": week}], "overflows": []}
    russian = phrase["wording"]["russian"]
    move = {"phrase_id": phrase["id"], "russian": russian, "from": None, "to": week, "effects": effects}
    server.call("moves/make", seen=move)


def relink(server, phrase):
    """Gives a phrase of the first week a new word in place of its own, which week 2 also has."""
    russian = phrase["wording"]["russian"]
    seen = {"id": phrase["id"], "russian": russian, "links": phrase["links"]}
    choices = [{"form": form, "spelling": form} for form in russian.split()]
    choices[0] |= {"spelling": "новое", "meaning": "new"}
    before = server.call("course/get")
    overfills = [{"week": 2, "count_before": LIMIT, "count_after": LIMIT + 1}]
    outcome = server.call("linking/link", seen=seen, choices=choices)
    assert outcome == {"unsaved": overfills}, outcome
    assert server.call("course/get") == before
    assert server.call("linking/link", seen=seen, choices=choices, agreed=overfills) == "saved"


def offer_of(course, places):
    """What a draft sends, for moves that are given as each phrase's new week by its id."""
    def first_weeks(week_of):
        placed = sorted((it for it in course["phrases"] if week_of(it)), key=week_of, reverse=True)
        return {word_id: week_of(it) for it in placed for word_id in it["word_ids"]}

    before = first_weeks(lambda it: it.get("week"))
    after = first_weeks(lambda it: places.get(it["id"], it.get("week")))
    changed = sorted(it for it in before | after if before.get(it) != after.get(it))
    moves = [
        {
            "phrase_id": it["id"],
            "department_id": it["department_id"],
            "russian": it["wording"]["russian"],
            "from": it.get("week"),
            "to": places[it["id"]],
        }
        for it in course["phrases"]
        if it["id"] in places
    ]
    return {"moves": moves, "shifts": [{"word": it, "from": before.get(it), "to": after.get(it)} for it in changed]}


def swap(server, admin_id, department_id):
    """Proposes eight moves between full weeks as the tutor, and then agrees to them as the head."""
    course = server.call("course/get")
    phrases = course["phrases"][-8 * LIMIT :: LIMIT]
    places = {it["id"]: other["week"] for it, other in zip(phrases, reversed(phrases))}
    offer = offer_of(course, places)
    server.call("people/set_department", id=admin_id, department_id=None)
    receipt = server.call("proposals/send", seen=offer, reason="я" * 300)
    server.call("people/set_department", id=admin_id, department_id=department_id)
    assert not receipt["is_made"] and server.call("course/get") == course
    assert server.call("proposal_list/awaited_count") == 1
    [shown] = server.call("proposal_list/get")["open"]
    assert [it["count_after"] for it in shown["outlook"]["tallies"]] == [LIMIT] * 8
    assert server.call("proposals/agree", seen={"proposal_id": shown["id"], "shifts": offer["shifts"]})["is_made"]
    weeks = [it["week"] for it in server.call("course/get")["phrases"]]
    assert weeks == [places.get(it["id"], it["week"]) for it in course["phrases"]]
    assert len(server.call("moves/recent")) == 8


def merge_everywhere(server):
    """Gathers a word that every phrase has, a merge at a time, and then merges that one away."""
    ids = {it["spelling"]: it["id"] for it in server.call("course/get")["words"]}
    kept_id = ids[word(0)]
    for number in range(1, WEEKS * LIMIT // 7 + 1):
        shown = server.call("merging/preview", kept_id=kept_id, other_id=ids[word(number)])
        server.call("merging/confirm", seen=shown)
    before = server.call("course/get")
    shown = server.call("merging/preview", kept_id=ids[word(500)], other_id=kept_id)
    assert len(shown["phrases"]) == WEEKS * LIMIT
    assert shown["tallies"] == [{"week": 51, "count_before": LIMIT, "count_after": LIMIT - 1}]
    server.call("merging/confirm", seen=shown)
    after = server.call("course/get")
    assert after["words"] == [it for it in before["words"] if it["id"] != kept_id]
    for was, now in zip(before["phrases"], after["phrases"], strict=True):
        links = [it | {"word_id": ids[word(500)]} if it["word_id"] == kept_id else it for it in was["links"]]
        assert (now["links"], now["week"], now["wording"]) == (links, was["week"], was["wording"])


def reword_longest(server, department_id):
    """Rewords a phrase of 200 characters, whose 67 words are each remembered, even through a merge."""
    forms = [first + second for first in "бвгдзкл" for second in "аеиоуыэюяй"][:67]
    was = {"russian": " ".join(forms), "meaning": "Sounds", "note": ""}
    phrase_id = server.call("phrases/add", department_id=department_id, wording=was)
    choices = [{"form": form, "spelling": f"{form} ({'я' * 55})", "meaning": "m" * 200} for form in forms]
    seen = {"id": phrase_id, "russian": was["russian"], "links": []}
    assert server.call("linking/link", seen=seen, choices=choices) == "saved"
    links = server.call("course/get")["phrases"][-1]["links"]
    now = was | {"russian": " ".join(reversed(forms))}
    server.call("phrases/reword", id=phrase_id, change={"was": was, "now": now})
    shown = server.call("merging/preview", kept_id=links[0]["word_id"], other_id=links[1]["word_id"])
    server.call("merging/confirm", seen=shown)
    links[1]["word_id"] = links[0]["word_id"]
    after = server.call("course/get")
    assert after["phrases"][-1]["links"] == []
    assert after["former_links"][phrase_id] == sorted(links, key=lambda it: it["form"])


with Server() as server:
    server.sign_in()
    department_id = server.call("departments/add", name="Front Office")
    admin_id = server.call("people/list")[0]["id"]
    server.call("people/set_department", id=admin_id, department_id=department_id)
    usual = server.call("course/get")["settings"]
    server.call("teaching/change_settings", change={"was": usual, "now": usual | {"week_count": WEEKS}})
    for number in range(WEEKS * LIMIT):
        add_phrase(server, department_id, number)
    for number, phrase in enumerate(server.call("course/get")["phrases"]):
        place(server, phrase, number // LIMIT + 1)
    saved = server.call("course/get")

with Server() as server:
    server.sign_in()
    assert server.call("course/get") == saved
    assert len(saved["words"]) == WEEKS * LIMIT and saved["phrases"][-1]["week"] == WEEKS
    relink(server, saved["phrases"][LIMIT - 1])
    swap(server, admin_id, department_id)
    merge_everywhere(server)
    reword_longest(server, department_id)
