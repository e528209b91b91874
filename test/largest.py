#!/usr/bin/env python3
"""Runs the largest elections through the built server, and checks each result from its JSON alone,
as a member of the public could. Then kills the server, to see that the results are on disk."""
import http.client
import json
import math
import os
import random
import subprocess
import time
from datetime import datetime, timedelta, timezone
from fractions import Fraction

DISTRICTS, PARTIES, SEATS, MOST_VOTES = 300, 100, 3000, 10**9
PASSWORD = "a long test password"
HALF = Fraction(1, 2)
rng = random.Random(2027)


def ordinary():
    strength = [rng.paretovariate(1) for _ in range(PARTIES)]
    return lambda d, p: min(MOST_VOTES, int(strength[p] * rng.uniform(100, 3000) * (1 + d % 7)))


def all_tied():
    return lambda d, p: MOST_VOTES


def patchy_ties():
    """Equal votes with gaps, so that not every tie can go to the first in the lists."""
    return lambda d, p: 1 if (d + p * p) % DISTRICTS % 7 < 2 else 0


def wild():
    return lambda d, p: int(10 ** rng.uniform(0, 9))


def chain():
    """Each district has a huge vote and a tiny one, and seats must pass along all the parties."""
    def votes(d, p):
        home = d % PARTIES
        if p == home:
            return rng.randint(MOST_VOTES // 3, MOST_VOTES // 2) * (2 if p == 0 else 1)
        return rng.randint(1, 99) if p == (home - 1) % PARTIES or p == (home + 1) % PARTIES else 0
    return votes


def lopsided():
    """A few districts cast nearly all the votes, for parties that are weakest everywhere else."""
    def votes(d, p):
        if d < 3:
            return rng.randint(MOST_VOTES // 2, MOST_VOTES)
        return rng.randint(1, 3) + int(1.12 ** ((p * (1 + d % 3)) % PARTIES) * rng.uniform(1, 2))
    return votes


def alike():
    """Every district votes in the same shares, so only the rounding of votes tells them apart."""
    shares = [rng.uniform(0.5, 1) / PARTIES for _ in range(PARTIES)]
    voters = [rng.randint(10**6, 2 * 10**6) for _ in range(DISTRICTS)]
    return lambda d, p: round(voters[d] * shares[p])


def impossible():
    return lambda d, p: (1 if p == 0 else 0) if d < 100 else rng.randint(1, 10**6)


def start():
    settings = dict(os.environ, OFFICE_NAME="office", OFFICE_PASSWORD=PASSWORD)
    server = subprocess.Popen([os.environ["PROGRAM"]], env=settings, stdout=subprocess.PIPE,
                              stderr=open("server.log", "a"))
    assert server.stdout.readline(), "the server didn't start"
    return server


def call(method, path, body=None, token=None):
    connection = http.client.HTTPConnection("127.0.0.1", int(os.environ["PORT"]), timeout=600)
    headers = {"content-type": "application/json"}
    if token:
        headers["authorization"] = f"Bearer {token}"
    connection.request(method, path, None if body is None else json.dumps(body), headers)
    reply = connection.getresponse()
    text = reply.read()
    connection.close()
    assert reply.status < 300, (method, path, reply.status, text)
    return json.loads(text) if text else None


def check_rounding(votes, divisor, minimum, award):
    gap = max(votes / divisor, minimum) - award["seats"]
    assert abs(gap) <= HALF and award.get("tie") == {HALF: "lost", -HALF: "won"}.get(gap), award


def has_share(part, whole, percent):
    return part > 0 and part * 10_000 >= round(percent * 100) * whole


def check_qualifying(result, votes):
    """Returns what counts for each party overall, which is nothing unless it qualifies."""
    parties, districts = result["parties"], result["districts"]
    field = "voters" if result.get("vote_per_seat") else "votes"
    for district in districts:
        for entry in district["entries"]:
            voters = math.floor(Fraction(entry["votes"], district["seats"]) + HALF)
            assert entry.get("voters") == (voters if field == "voters" else None)

    total, local = result[f"total_{field}"], result.get("district_threshold_percent")
    assert total == sum(party[field] for party in parties)
    for p, party in enumerate(parties):
        assert party[field] == sum(district["entries"][p][field] for district in districts)
        reached = None if local is None else [
            district["name"] for district, row in zip(districts, votes)
            if has_share(row[p], sum(row), local)]
        assert party.get("reached_in") == reached
        assert party["qualifies"] == (has_share(party[field], total, result["threshold_percent"])
                                      or party[field] > 0 and bool(reached))
    return [party[field] if party["qualifies"] else 0 for party in parties]


def check_leaders(result, counted):
    """Returns the seats that are promised, by district and then party."""
    in_use, names = result.get("leader_gets_seat"), [party["name"] for party in result["parties"]]
    promised = []
    for district, row in zip(result["districts"], counted):
        most = max(row)
        leaders = [name for name, votes in zip(names, row) if votes == most > 0] if in_use else None
        assert district.get("leaders") == leaders
        promised.append([int(leaders == [name]) for name in names])
    for party, column in zip(result["parties"], zip(*promised)):
        assert party.get("minimum_seats") == (sum(column) if in_use else None)
    return promised


def reaches(moves, start, goal):
    """`moves` has a set of bits for each line, which are the lines that it leads to."""
    seen = todo = 1 << start
    while todo and not seen >> goal & 1:
        line = todo.bit_length() - 1
        todo = todo ^ 1 << line | moves[line] & ~seen
        seen |= todo
    return bool(seen >> goal & 1)


def check_ties(districts):
    """Another table fits just if it's reached by a cycle of ties, won and lost in turn. So each tie
    has to be on a cycle, and none that was lost may be the first entry of one."""
    moves, ties = [0] * (DISTRICTS + PARTIES), []
    for d in reversed(range(DISTRICTS)):
        for p in reversed(range(PARTIES)):
            tie = districts[d]["entries"][p].get("tie")
            if tie:
                source, target = (DISTRICTS + p, d) if tie == "lost" else (d, DISTRICTS + p)
                assert tie == "won" or not reaches(moves, target, source), (d, p)
                moves[source] |= 1 << target
                ties.append((source, target))
    assert all(reaches(moves, target, source) for source, target in ties)


def check_margins(districts, party_divisors, counted, promised):
    """Each quotient that isn't a tie is a ten-thousandth clear of a half, or else no divisors could
    keep them all ten times as clear. src/margins.tests has the same model."""
    bounds = []
    for d, district in enumerate(districts):
        divisor = Fraction(district["divisor"])
        for p, entry in enumerate(district["entries"]):
            quotient = counted[d][p] / (divisor * party_divisors[p])
            if counted[d][p]:
                bounds.append((DISTRICTS + p, d, (entry["seats"] + HALF) / quotient))
            if entry["seats"] > promised[d][p]:
                bounds.append((d, DISTRICTS + p, quotient / (entry["seats"] - HALF)))

    least = min(ratio for _, _, ratio in bounds if ratio != 1) - 1
    if least >= Fraction(1, 10_000):
        return
    margin = 10 * math.log1p(least)
    costs = [(source, target, 0 if ratio == 1 else math.log1p(ratio - 1) - margin)
             for source, target, ratio in bounds if ratio < 2]
    shifts = [0] * (DISTRICTS + PARTIES)
    for _ in range(len(shifts) + 1):
        before = list(shifts)
        for source, target, cost in costs:
            shifts[target] = min(shifts[target], shifts[source] + cost)
        assert shifts != before, f"a quotient is needlessly within {float(least)} of a half"


def check(result, seats, votes):
    parties, districts = result["parties"], result["districts"]
    assert [[entry["votes"] for entry in district["entries"]] for district in districts] == votes
    assert sum(party["seats"] for party in parties) == sum(seats)
    support = check_qualifying(result, votes)
    counted = [[n if party["qualifies"] else 0 for n, party in zip(row, parties)] for row in votes]
    promised = check_leaders(result, counted)
    minimums = [sum(column) for column in zip(*promised)]
    for p, party in enumerate(parties):
        assert party["votes"] == sum(row[p] for row in votes)
        check_rounding(support[p], Fraction(result["overall_divisor"]), minimums[p], party)

    entries = [entry for district in districts for entry in district["entries"]]
    assert result["has_ties"] == any("tie" in award for award in parties + entries)

    if result["outcome"] == "impossible":
        short = [d for d in range(DISTRICTS) if districts[d]["name"] in result["shortage"]["districts"]]
        present = [p for p in range(PARTIES) if any(votes[d][p] for d in short)]
        available = sum(parties[p]["seats"] - minimums[p] for p in present)
        to_fill = sum(seats[d] - sum(promised[d]) for d in short)
        shortage = result["shortage"]
        assert shortage["seats_available"] == available < to_fill == shortage["seats_to_fill"]
        return

    party_divisors = [Fraction(party["divisor"] if party["qualifies"] else 1) for party in parties]
    for d, district in enumerate(districts):
        assert sum(entry["seats"] for entry in district["entries"]) == seats[d]
        divisor = Fraction(district["divisor"])
        for p, entry in enumerate(district["entries"]):
            check_rounding(counted[d][p], divisor * party_divisors[p], promised[d][p], entry)
    for p, party in enumerate(parties):
        assert sum(district["entries"][p]["seats"] for district in districts) == party["seats"]
    check_ties(districts)
    check_margins(districts, party_divisors, counted, promised)


def extend(office, path):
    """Returns the new closing time, which is a few seconds away."""
    called, closes = call("GET", path), datetime.now(timezone.utc) + timedelta(seconds=3)
    extended = call("POST", f"{path}/extension", {"closes_at": closes.isoformat()}, office)
    assert datetime.fromisoformat(extended["closes_at"].replace("Z", "+00:00")) == closes
    assert extended == dict(called, closes_at=extended["closes_at"], extended_from=called["closes_at"])
    return closes


def hold_election(office, ann, bo, shape, terms={}, seats=[SEATS // DISTRICTS] * DISTRICTS, pad="x",
                  is_extended=False):
    cell = shape()
    votes = [[cell(d, p) for p in range(PARTIES)] for d in range(DISTRICTS)]
    parties = [f"Party {p} ".ljust(200, pad) for p in range(PARTIES)]
    closes = datetime.now(timezone.utc) + timedelta(seconds=3)
    path = "/elections/" + call("POST", "/elections", {
        "name": shape.__name__, "closes_at": closes.isoformat(), "threshold_percent": 0,
        "districts": [{"name": f"District {d} ".ljust(200, pad), "seats": size}
                      for d, size in enumerate(seats)],
        "parties": parties, **terms}, office)["id"]

    for number, row in enumerate(votes, 1):
        district, figures = f"{path}/districts/{number}", {"votes": dict(zip(parties, row))}
        for name in ["ann", "bo"]:
            call("PUT", f"{district}/officers/{name}", token=office)
        call("PUT", f"{district}/return", figures, ann)
        call("POST", f"{district}/confirmation", figures, bo)

    if is_extended:
        closes = extend(office, path)
    for district in call("GET", f"{path}/districts")["districts"]:
        assert district["status"] == "confirmed"
        assert district.get("before_extension") == (True if is_extended else None)
    time.sleep(max(0, (closes - datetime.now(timezone.utc)).total_seconds()))
    began = time.monotonic()
    call("POST", f"{path}/count", token=office)
    counted = time.monotonic()
    result = call("GET", f"{path}/result")
    longest = max(len(line.get("divisor", "")) for line in result["parties"] + result["districts"])
    print(f"{shape.__name__}: counted in {counted - began:.1f} s, read in "
          f"{time.monotonic() - counted:.1f} s, longest divisor {longest}", flush=True)

    assert result["outcome"] == ("impossible" if shape is impossible else "awarded")
    assert all(result[term] == value for term, value in terms.items())
    check(result, seats, votes)
    return path, result


def run(elections):
    server = start()
    try:
        office = call("POST", "/login", {"name": "office", "password": PASSWORD})["token"]
        ann, bo = (call("POST", "/join", {"name": name, "password": PASSWORD})["token"]
                   for name in ["ann", "bo"])
        held = [hold_election(office, ann, bo, **election) for election in elections]

        server.kill()
        server.wait()
        server = start()
        for path, result in held:
            assert call("GET", f"{path}/result") == result
        server.terminate()
        assert server.wait(20) == 0, "the server didn't stop cleanly"
    finally:
        server.kill()
        server.wait()


SHAPES = [ordinary, wild, impossible, chain, lopsided, alike]

if __name__ == "__main__":
    run([dict(shape=shape) for shape in SHAPES])
