#!/usr/bin/env python3
"""Takes the built server through large exhibitions, and checks each result."""
import http.cookiejar
import itertools
import json
import os
import random
import re
import subprocess
import time
import urllib.error
import urllib.request
import uuid
from concurrent.futures import ThreadPoolExecutor
from fractions import Fraction

PAINTERS, ENTRIES_EACH, VOTERS = 100, 10, 200
LAYOUT = {"walls": [{"id": 0, "name": "Main wall", "width": 4000}], "gap": 10}
PASSWORD = "a-long-test-password"
URL = os.environ["URL"]
dice = random.Random(1804)


class Refusal(Exception):
    pass


class Client:
    def __init__(self):
        cookies = urllib.request.HTTPCookieProcessor(http.cookiejar.CookieJar())
        self.opener = urllib.request.build_opener(urllib.request.ProxyHandler({}), cookies)

    def call(self, export, **arguments):
        headers = {"content-type": "application/json", "origin": URL, "idempotency-key": str(uuid.uuid4())}
        request = urllib.request.Request(f"{URL}/_calls/{export}", json.dumps(arguments).encode(), headers)
        try:
            return json.loads(self.opener.open(request, timeout=60).read() or "null")
        except urllib.error.HTTPError as refusal:
            raise Refusal(f"{export}: {refusal.code} {refusal.read()}")


def eventually(attempt):
    for _ in range(1200):
        try:
            return attempt()
        except (OSError, IndexError):
            time.sleep(0.05)
    return attempt()


def signed_in(email):
    client = Client()
    client.call("account/sign_in", email=email, password=PASSWORD)
    return client


def invited(secretary, number):
    email = f"painter{number}@example.com"
    secretary.call("people/invite", name=f"Painter {number}", email=email, role="member")

    # The log may end in half a line, so a link only counts once its closing quote is there.
    code = eventually(lambda: re.findall(r'/reset#([\w.-]+)"', open("server.log").read())[number])
    Client().call("reset/set_password", code=code, password=PASSWORD)
    return signed_in(email)


def ranked_pairs(ids, rankings):
    places = [{id: place for place, id in enumerate(ranking)} for ranking in rankings]
    majorities = []
    for (i, a), (j, b) in itertools.permutations(enumerate(ids), 2):
        votes = [place[a] < place[b] for place in places if a in place and b in place]
        if 2 * sum(votes) > len(votes):
            majorities.append((-Fraction(sum(votes), len(votes)), i, -j, a, b))

    below = {id: {id} for id in ids}
    for *_, winner, loser in sorted(majorities):
        if winner not in below[loser] and loser not in below[winner]:
            for reached in below.values():
                if winner in reached:
                    reached |= below[loser]

    order, waiting = [], list(ids)
    while waiting:
        order.append(next(a for a in waiting if all(a == b or a not in below[b] for b in waiting)))
        waiting.remove(order[-1])
    return order


def check_wall(show, members):
    entries = {entry["id"]: entry for entry in show["entries"]}
    placings = show["selection"]["placings"]
    hung = [entries[it["painting_id"]] for it in placings if it["standing"] in ("first", "extra")]
    used = sum(entry["details"]["width"] + LAYOUT["gap"] for entry in hung) - LAYOUT["gap"]
    assert used <= LAYOUT["walls"][0]["width"], "the wall is overfilled"
    assert len({entry["painter"] for entry in hung}) == len(members), "there's room for every member"


def take_entries(secretary, members):
    plan = {"title": "Large", "layout": LAYOUT, "entry_limit": ENTRIES_EACH}
    show_id = secretary.call("exhibitions/create", plan=plan)

    painters = {}
    for member in members * ENTRIES_EACH:
        details = {"title": f"No. {len(painters)}", "width": dice.randint(30, 150)}
        painters[member.call("paintings/enter", exhibition_id=show_id, details=details)] = member
    return show_id, painters


def vote_and_close(secretary, members, show_id, painters, arrange):
    """Each member ranks as `arrange(number, ids)` does, but without their own paintings."""
    secretary.call("voting/open", exhibition_id=show_id)
    rankings = []
    for number, member in enumerate(members):
        ranking = [id for id in arrange(number, list(painters)) if painters[id] is not member]
        member.call("voting/cast", exhibition_id=show_id, ranking=ranking, seen_revision=0)
        rankings.append(ranking)

    started = time.monotonic()
    secretary.call("closing/close", exhibition_id=show_id, seen_layout=LAYOUT)
    print(f"Counted {len(painters)} paintings on {len(members)} ballots in {time.monotonic() - started:.2f} s.")
    return rankings


def hold_vote(secretary, members, arrange):
    show_id, painters = take_entries(secretary, members)
    return show_id, painters, vote_and_close(secretary, members, show_id, painters, arrange)


def at_random(_, ids):
    return dice.sample(ids, len(ids))


def order_of(show):
    return [it["painting_id"] for it in show["selection"]["placings"]]


def agrees_with_a_second_count(secretary, members):
    show_id, painters, rankings = hold_vote(secretary, members, at_random)
    order = ranked_pairs(list(painters), rankings)
    for id in order[:20]:
        painters[id].call("paintings/withdraw", id=id)
        show = secretary.call("exhibitions/one", id=show_id)
        assert order_of(show) == order
        check_wall(show, members)


# The server gives a request 10 s of CPU, and a vote that needs more can never be closed. Each part
# of the count has its own worst case, so this tries juries that disagree and agree in several ways.
def closes_the_largest_vote_however_they_rank(secretary, members):
    def in_one_circle(number, ids):
        return ids[number * ENTRIES_EACH:] + ids[:number * ENTRIES_EACH]

    for arrange in at_random, in_one_circle:
        show_id, painters, _ = hold_vote(secretary, members, arrange)
        assert sorted(order_of(secretary.call("exhibitions/one", id=show_id))) == sorted(painters)

    for agreed in list, reversed, lambda ids: random.Random(1).sample(ids, len(ids)):
        show_id, painters, _ = hold_vote(secretary, members, lambda _, ids: agreed(ids))
        assert order_of(secretary.call("exhibitions/one", id=show_id)) == list(agreed(list(painters)))


def takes_1000_paintings_and_no_more(secretary, members):
    show_id, painters = take_entries(secretary, members[:PAINTERS])
    latecomers, late = members[PAINTERS:], {"title": "Late", "width": 50}

    def enter(member):
        try:
            return member.call("paintings/enter", exhibition_id=show_id, details=late)
        except Refusal as refusal:
            assert "already has 1,000 paintings" in str(refusal), refusal

    def remove(id):
        entries = secretary.call("exhibitions/one", id=show_id)["entries"]
        seen = next(entry["details"] for entry in entries if entry["id"] == id)
        painters.pop(id).call("paintings/remove", id=id, seen=seen)

    assert enter(latecomers[0]) is None, "the 1,001st painting was taken"
    remove(next(iter(painters)))
    painters[enter(latecomers[0])] = latecomers[0]

    # Twenty members race for one free place.
    remove(next(iter(painters)))
    with ThreadPoolExecutor(20) as pool:
        painters.update({id: member for id, member in zip(pool.map(enter, latecomers[:20]), latecomers) if id})
    assert len(painters) == 1000 and None not in painters

    vote_and_close(secretary, members, show_id, painters, at_random)
    assert sorted(order_of(secretary.call("exhibitions/one", id=show_id))) == sorted(painters)


def hold_exhibitions():
    secretary = eventually(lambda: signed_in("admin@example.com"))
    members = [invited(secretary, number) for number in range(VOTERS)]
    agrees_with_a_second_count(secretary, members[:25])
    closes_the_largest_vote_however_they_rank(secretary, members[:PAINTERS])
    takes_1000_paintings_and_no_more(secretary, members)


settings = {**os.environ, "ADMIN_EMAIL": "admin@example.com", "ADMIN_PASSWORD": PASSWORD, "SMTP": "log"}
with open("server.log", "w") as log:
    server = subprocess.Popen([os.environ["PROGRAM"]], env=settings, stdout=log, stderr=log)
    try:
        hold_exhibitions()
    finally:
        server.terminate()
        server.wait()
