#!/usr/bin/env python3
"""Takes the built server through large exhibitions, and checks each result."""
import itertools
import random
import time
from concurrent.futures import ThreadPoolExecutor
from fractions import Fraction

from cooperative import Refusal, admin_of_a_new_server, invited

PAINTERS, ENTRIES_EACH, VOTERS, SWAPS = 100, 10, 200, 100
dice = random.Random(1804)


def twelve_walls(narrowest):
    return {"walls": [{"id": id, "name": f"Wall {id}", "width": narrowest + 20 * id} for id in range(12)], "gap": 10}


# The small gallery has room for about 40 paintings, and the large one for about 850.
SMALL_GALLERY, LARGE_GALLERY = twelve_walls(220), twelve_walls(7000)


def ranked_pairs(ids, rankings):
    places = [{id: place for place, id in enumerate(ranking)} for ranking in rankings]
    majorities = []
    for (i, a), (j, b) in itertools.permutations(enumerate(ids), 2):
        votes = [place[a] < place[b] for place in places if a in place and b in place]
        if 2 * sum(votes) > len(votes):
            majorities.append((-Fraction(sum(votes), len(votes)), i, -j, a, b))

    below = {id: {id} for id in ids}
    for *_, winner, loser in sorted(majorities):
        if winner not in below[loser] and loser not in below[winner]:
            for reached in below.values():
                if winner in reached:
                    reached |= below[loser]

    order, waiting = [], list(ids)
    while waiting:
        order.append(next(a for a in waiting if all(a == b or a not in below[b] for b in waiting)))
        waiting.remove(order[-1])
    return order


def check_walls(show, members):
    entries = {entry["id"]: entry for entry in show["entries"]}
    layout = show["plan"]["layout"]
    room, shown, reserves = [wall["width"] for wall in layout["walls"]], set(), []
    for placing in show["selection"]["placings"]:
        entry, standing = entries[placing["painting_id"]], placing["standing"]
        if standing == "reserve":
            reserves.append(entry)
        elif standing != "withdrawn":
            (wall,) = standing.values()
            room[wall] -= entry["details"]["width"] + layout["gap"]
            shown.add(entry["painter"])
    assert min(room) + layout["gap"] >= 0, "a wall is overfilled"
    assert all(entry["details"]["width"] > max(room) for entry in reserves), "a reserve would fit"
    assert len(shown) == len(members), "there's room for every member"


def take_entries(secretary, members, layout=SMALL_GALLERY):
    plan = {"title": "Large", "layout": layout, "entry_limit": ENTRIES_EACH}
    show_id = secretary.call("exhibitions/create", plan=plan)

    painters = {}
    for member in members * ENTRIES_EACH:
        details = {"title": f"No. {len(painters)}", "width": dice.randint(30, 150)}
        painters[member.call("paintings/enter", exhibition_id=show_id, details=details)] = member
    return show_id, painters


def vote_and_close(secretary, members, show_id, painters, arrange):
    """Each member ranks as `arrange(number, ids)` does, but without their own paintings."""
    secretary.call("voting/open", exhibition_id=show_id)
    rankings = []
    for number, member in enumerate(members):
        ranking = [id for id in arrange(number, list(painters)) if painters[id] is not member]
        member.call("voting/cast", exhibition_id=show_id, ranking=ranking, seen_revision=0)
        rankings.append(ranking)

    layout = secretary.call("exhibitions/one", id=show_id)["plan"]["layout"]
    started = time.monotonic()
    secretary.call("closing/close", exhibition_id=show_id, seen_layout=layout)
    print(f"Counted {len(painters)} paintings on {len(members)} ballots in {time.monotonic() - started:.2f} s.")
    return rankings


def hold_vote(secretary, members, arrange):
    show_id, painters = take_entries(secretary, members)
    return show_id, painters, vote_and_close(secretary, members, show_id, painters, arrange)


def at_random(_, ids):
    return dice.sample(ids, len(ids))


def order_of(show):
    return [it["painting_id"] for it in show["selection"]["placings"]]


def agrees_with_a_second_count(secretary, members):
    show_id, painters, rankings = hold_vote(secretary, members, at_random)
    order = ranked_pairs(list(painters), rankings)
    for id in order[:20]:
        painters[id].call("paintings/withdraw", id=id)
        show = secretary.call("exhibitions/one", id=show_id)
        assert order_of(show) == order
        check_walls(show, members)


# The server gives a request 10 s of CPU, and a vote that needs more can never be closed. Each part
# of the count has its own worst case, so this tries juries that disagree and agree in several ways.
def closes_the_largest_vote_however_they_rank(secretary, members):
    def in_one_circle(number, ids):
        return ids[number * ENTRIES_EACH:] + ids[:number * ENTRIES_EACH]

    for arrange in at_random, in_one_circle:
        show_id, painters, _ = hold_vote(secretary, members, arrange)
        assert sorted(order_of(secretary.call("exhibitions/one", id=show_id))) == sorted(painters)

    for agreed in list, reversed, lambda ids: random.Random(1).sample(ids, len(ids)):
        show_id, painters, _ = hold_vote(secretary, members, lambda _, ids: agreed(ids))
        assert order_of(secretary.call("exhibitions/one", id=show_id)) == list(agreed(list(painters)))


def takes_1000_paintings_and_no_more(secretary, members):
    show_id, painters = take_entries(secretary, members[:PAINTERS], LARGE_GALLERY)
    latecomers, late = members[PAINTERS:], {"title": "Late", "width": 50}

    def enter(member):
        try:
            return member.call("paintings/enter", exhibition_id=show_id, details=late)
        except Refusal as refusal:
            assert "already has 1,000 paintings" in str(refusal), refusal

    def remove(id):
        entries = secretary.call("exhibitions/one", id=show_id)["entries"]
        seen = next(entry["details"] for entry in entries if entry["id"] == id)
        painters.pop(id).call("paintings/remove", id=id, seen=seen)

    assert enter(latecomers[0]) is None, "the 1,001st painting was taken"
    remove(next(iter(painters)))
    painters[enter(latecomers[0])] = latecomers[0]

    # Twenty members race for one free place.
    remove(next(iter(painters)))
    with ThreadPoolExecutor(20) as pool:
        painters.update({id: member for id, member in zip(pool.map(enter, latecomers[:20]), latecomers) if id})
    assert len(painters) == 1000 and None not in painters

    vote_and_close(secretary, members, show_id, painters, at_random)
    assert sorted(order_of(secretary.call("exhibitions/one", id=show_id))) == sorted(painters)
    return show_id, painters


def walls_of(show):
    standings = ((it["painting_id"], it["standing"]) for it in show["selection"]["placings"])
    return {id: wall for id, standing in standings if isinstance(standing, dict) for wall in standing.values()}


def swaps_among_1000_paintings(secretary, show_id, painters):
    show = secretary.call("exhibitions/one", id=show_id)
    order, walls, swaps, slowest = order_of(show), walls_of(show), 0, 0
    while swaps < SWAPS:
        one = dice.choice(list(walls))
        started = time.monotonic()
        partners = secretary.call("swaps/partners", exhibition_id=show_id, painting_id=one)
        slowest = max(slowest, time.monotonic() - started)
        for other in dice.sample(partners, min(1, len(partners))):
            picks = [{"painting_id": id, "wall": walls[id]} for id in (one, other)]
            secretary.call("swaps/swap", exhibition_id=show_id, one=picks[0], other=picks[1])
            walls[one], walls[other] = walls[other], walls[one]
            swaps += 1

    print(f"Found a painting's partners in {slowest:.2f} s at most, through {SWAPS} swaps.")
    show = secretary.call("exhibitions/one", id=show_id)
    assert order_of(show) == order and walls_of(show) == walls
    check_walls(show, set(painters.values()))


# The walls are worked out afresh for each request, so the most changes are the most work.
def opens_after_any_number_of_withdrawals(secretary, show_id, painters):
    ids = dice.sample(list(painters), len(painters))
    for first in range(0, len(ids), 250):
        with ThreadPoolExecutor(8) as pool:
            list(pool.map(lambda id: painters[id].call("paintings/withdraw", id=id), ids[first:first + 250]))
        started = time.monotonic()
        show = secretary.call("exhibitions/one", id=show_id)
        print(f"Opened after {first + 250} withdrawals in {time.monotonic() - started:.2f} s.")
        assert len(show["selection"]["changes"]) == SWAPS + first + 250
        check_walls(show, {painters[id] for id in ids[first + 250:]})


def hold_exhibitions(secretary):
    members = [invited(secretary, number) for number in range(VOTERS)]
    agrees_with_a_second_count(secretary, members[:25])
    closes_the_largest_vote_however_they_rank(secretary, members[:PAINTERS])
    show_id, painters = takes_1000_paintings_and_no_more(secretary, members)
    swaps_among_1000_paintings(secretary, show_id, painters)
    opens_after_any_number_of_withdrawals(secretary, show_id, painters)


with admin_of_a_new_server() as admin:
    hold_exhibitions(admin)
