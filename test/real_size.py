#!/usr/bin/env python3
"""Drives the built server with the largest inputs, and compares its moves with a plain model."""
import csv
import io
import json
import os
import random
import subprocess
import time
import urllib.error
import urllib.request
from collections import Counter
from ipaddress import ip_address, ip_network

URL = os.environ["URL"]
HEADER = b"first_group,last_group,old_rp,new_rp\r\n"


def send(token, path, body=None, method=None):
    headers = {"content-type": "application/json"}
    if token:
        headers["authorization"] = f"Bearer {token}"
    data = body if body is None or isinstance(body, bytes) else json.dumps(body).encode()
    request = urllib.request.Request(URL + path, data, headers, method=method)
    return urllib.request.urlopen(request, timeout=120)


def call(token, path, body=None):
    with send(token, path, body) as reply:
        return json.load(reply)


def model(candidate_set):
    """Returns a function from a group to its RP, written from the words of the spec."""
    mask = 2**32 - 2 ** (32 - candidate_set["hash_mask_length"])
    candidates = [
        (c["priority"], int(ip_address(c["address"])), [ip_network(r) for r in c["ranges"]])
        for c in candidate_set["candidates"]
    ]

    def select(group):
        inner = 1103515245 * (int(group) & mask) + 12345
        ranks = [
            (-priority, (1103515245 * (inner ^ address) + 12345) % 2**31, address)
            for priority, address, ranges in candidates
            if any(group in each for each in ranges)
        ]
        return str(ip_address(max(ranks)[2])) if ranks else "none"

    return select


def draft(token, changes):
    return "/proposals/%d" % call(token, "/proposals", {"title": "CHG", "changes": changes})["id"]


def check_download(token, proposal, groups):
    """Checks every group of a range against the model, and returns how many move."""
    listed = []
    with send(token, f"{proposal}/moves.csv?groups={groups}") as reply:
        assert reply.headers.get_filename().endswith(f"-moves-only-{groups.replace('/', '_')}.csv")
        assert reply.readline() == HEADER
        for line in reply:
            first, last, old, new = line.decode().strip().split(",")
            for bits in range(int(ip_address(first)), int(ip_address(last)) + 1):
                listed.append((ip_address(bits), old, new))

    shown = call(token, proposal)
    before, after = model(shown["before"]), model(shown["after"])
    choices = [(group, before(group), after(group)) for group in ip_network(groups)]
    assert listed == [choice for choice in choices if choice[1] != choice[2]]
    return len(listed)


def read_whole_download(token, proposal, once_begun=lambda: None):
    """Returns the number of rows. A download that breaks off raises an error."""
    started, lines, size = time.time(), 0, 0
    with send(token, f"{proposal}/moves.csv") as reply:
        assert reply.headers.get_filename() == f"proposal-{proposal.split('/')[-1]}-moves.csv"
        once_begun()
        while chunk := reply.read(1 << 20):
            lines, size = lines + chunk.count(b"\n"), size + len(chunk)
    print(f"{proposal}: {lines - 1} rows, {size} bytes, {time.time() - started:.1f} s")
    return lines - 1


def add(address, priority, ranges):
    return {"action": "add", "address": address, "priority": priority, "ranges": ranges}


def set_hash_mask(length):
    return {"action": "set_hash_mask", "length": length}


def deploy(ann, bo, changes):
    """Drafts and approves the changes, and returns the set's new version."""
    return call(bo, draft(ann, changes) + "/approve", {})["version"]


def clear_candidates(ann, bo):
    candidates = call(ann, "/candidates")["candidate_set"]["candidates"]
    removals = [{"action": "remove", "address": each["address"]} for each in candidates]
    deploy(ann, bo, removals + [set_hash_mask(30)])


def read_in_time(token, path, body=None, method=None):
    started = time.time()
    with send(token, path, body, method) as reply:
        contents = reply.read()
    seconds = time.time() - started
    print(f"{path}: {len(contents)} bytes, {seconds:.2f} s")
    assert seconds < 10
    return contents


def put_services(token, services):
    new = {"version": call(token, "/services")["version"], "services": services}
    body = json.dumps(new, separators=(",", ":"), ensure_ascii=False).encode()
    print(f"{len(services)} services in {len(body)} bytes")
    return json.loads(read_in_time(token, "/services", body, "PUT"))["version"]


def read_moves(token, proposal, groups):
    """Returns the old and new RP of each group in a range that moves."""
    with send(token, f"{proposal}/moves.csv?groups={groups}") as reply:
        rows = list(csv.reader(io.TextIOWrapper(reply)))[1:]
    return {
        group: (old, new)
        for first, last, old, new in rows
        for group in range(int(ip_address(first)), int(ip_address(last)) + 1)
    }


def check_impact(token, proposal, services, moves):
    """Checks the report and the file against the moves, and returns the number of rows."""
    in_use, rows, affected = set(), [], []
    for service in sorted(services, key=lambda each: each["name"]):
        labels = [service["name"], service["owner"]]
        groups = {int(group) for each in service["ranges"] for group in ip_network(each)}
        in_use |= groups
        moved = sorted(group for group in groups if group in moves)
        if moved:
            lost = sum(moves[group][1] == "none" for group in moved)
            affected.append(labels + [len(groups), len(moved), lost])
        for group in moved:
            if group - 1 in groups and moves.get(group - 1) == moves[group]:
                rows[-1][2] = group
            else:
                rows.append([labels, group, group])

    report = json.loads(read_in_time(token, f"{proposal}/impact"))
    pairs = Counter(moves[group] for group in in_use if group in moves)
    assert (report["groups"], report["moved"]) == (len(in_use), sum(pairs.values()))
    totals = {(t["old_rp"] or "none", t["new_rp"] or "none"): t["groups"] for t in report["totals"]}
    assert totals == pairs
    assert [list(each.values()) for each in report["services"]] == affected

    file = io.TextIOWrapper(io.BytesIO(read_in_time(token, f"{proposal}/impact.csv")), "utf-8")
    assert next(file) == "service,owner,first_group,last_group,old_rp,new_rp\n"
    for (labels, first, last), row in zip(rows, csv.reader(file), strict=True):
        assert row == [*labels, str(ip_address(first)), str(ip_address(last)), *moves[first]]
    return len(rows)


# Each scene begins with no candidates, a 30-bit hash mask and no services, so any of them can run
# alone or in another order.


def two_tied_over_every_group(ann, bo):
    both = [add("10.0.0.1", 1, ["224.0.0.0/4"]), add("10.0.0.2", 2, ["224.0.0.0/4"])]
    deploy(ann, bo, both)
    tie = draft(ann, [{"action": "update", "address": "10.0.0.2", "priority": 1}])
    assert check_download(bo, tie, "239.255.192.0/18") > 0
    assert len(call(bo, tie + "/preview?limit=10000")["moves"]) == 10_000

    # The proposal goes stale with nearly all of the file still to come.
    assert read_whole_download(bo, tie, once_begun=lambda: clear_candidates(ann, bo)) > 10_000_000
    try:
        send(bo, tie + "/moves.csv")
        raise AssertionError("a stale proposal was downloaded")
    except urllib.error.HTTPError as refusal:
        assert refusal.code == 409 and json.load(refusal)["code"] == "stale"


def long_search_that_finds_nothing(ann, bo):
    """10.0.0.1 always hashes as 138.0.0.1 does, and loses the tie, so adding it moves nothing."""
    tied = [add(f"138.0.0.{n}", 1, ["239.0.0.0/8"]) for n in range(99)]
    deploy(ann, bo, tied + [set_hash_mask(32)])
    assert read_whole_download(bo, draft(ann, [add("10.0.0.1", 1, ["239.0.0.0/8"])])) == 0


def largest_set(ann, bo):
    """Has 100 candidates with 100 ranges each. Half of the ranges crowd into one /22."""
    rng = random.Random(1)

    def ranges():
        crowded = [(0xEFC8C800 + rng.randrange(1 << 10), rng.randint(28, 32)) for _ in range(50)]
        spread = [(0xE0000000 + rng.randrange(1 << 28), rng.randint(16, 32)) for _ in range(50)]
        return [str(ip_network(each, strict=False)) for each in crowded + spread]

    addresses = [f"{rng.choice([10, 138, 192])}.168.100.{100 + n}" for n in range(100)]
    additions = [add(address, rng.randrange(3), ranges()) for address in addresses]
    version = deploy(ann, bo, additions)

    changes = [{"action": "update", "address": each, "ranges": ranges()} for each in addresses]
    proposal = draft(ann, changes + [set_hash_mask(32)])
    assert check_download(bo, proposal, "239.200.200.0/22") > 0
    assert read_whole_download(bo, proposal) > 0
    assert call(bo, proposal + "/approve", {}) == {"version": version + 1}


def largest_impacts(ann, bo):
    """Replaces 100 tied candidates with 100 others. Each has all of a /14, and 99 of its groups."""
    rng, used, start = random.Random(2), "224.0.0.0/14", ip_address("224.0.0.0")

    def scattered(count):
        return [str(start + offset) for offset in rng.sample(range(1 << 18), count)]

    def additions(network):
        return [add(f"{network}.{n}.{n}.{n}", 1, scattered(99) + [used]) for n in range(100, 200)]

    def removals(network):
        return [{"action": "remove", "address": f"{network}.{n}.{n}.{n}"} for n in range(100, 200)]

    deploy(ann, bo, additions(100) + [set_hash_mask(32)])
    proposal = draft(ann, removals(100) + additions(192))
    moves = read_moves(bo, proposal, used)

    # This makes the longest file.
    longest = [{"name": "📺" * 100, "owner": "📡" * 100, "ranges": [used]}]
    put_services(ann, longest)
    assert check_impact(bo, proposal, longest, moves) > 250_000

    # These have nearly as many ranges as fit, and nearly as many groups as are allowed.
    blocks = [[f"{start + 256 * n + 256 - (1 << 33 - length)}/{length}" for length in [25, 26, 27]]
              for n in range(1000)]
    most = [{"name": f"{n}", "owner": "o", "ranges": scattered(28) + blocks[n]} for n in range(1000)]
    version = put_services(ann, most)
    assert check_impact(bo, proposal, most, moves) > 240_000
    read_in_time(bo, proposal + "/approve", {"services_version": version})
    outage = draft(ann, removals(192))

    # Each of these loses its RP, and their names take 1.2 MB when they're escaped.
    names = [chr(0x1F300 + n) * 100 for n in range(1000)]
    version = put_services(ann, [
        {"name": name, "owner": "o", "ranges": [f"{start + 256 * n}/24"]}
        for n, name in enumerate(names)
    ])
    assert json.loads(read_in_time(bo, outage + "/impact"))["unlisted_lost"] == (1 << 18) - 256_000
    read_in_time(bo, outage + "/approve", {"services_version": version, "accept_outage": names})
    assert call(bo, outage)["accepted_outage"] == names


def largest_correction(ann, bo):
    """Replaces one of the longest lists of changes with another, on the largest set."""
    rng, addresses = random.Random(3), [f"10.0.0.{n}" for n in range(100)]

    def ranges():
        return [f"239.0.{n >> 8}.{n & 255}/32" for n in rng.sample(range(1 << 16), 100)]

    def updates():
        updated = (addresses * 3)[:250]
        return [{"action": "update", "address": each, "ranges": ranges()} for each in updated]

    deploy(ann, bo, [add(each, 1, ranges()) for each in addresses])
    put_services(ann, [
        {"name": f"{n}", "owner": "o", "ranges": [f"224.0.{n % 256}.{m}" for m in range(30)]}
        for n in range(1000)
    ])
    proposal = draft(ann, updates())
    new = {"title": "📺" * 200, "changes": updates()}
    body = json.dumps(new).encode().ljust(512 * 1024)
    assert json.loads(read_in_time(ann, proposal, body, "PUT"))["revision"] == 2

    shown = json.loads(read_in_time(bo, proposal))
    assert (shown["title"], shown["changes"]) == (new["title"], new["changes"])
    after = {each["address"]: each["ranges"] for each in shown["after"]["candidates"]}
    assert after == {change["address"]: change["ranges"] for change in new["changes"]}
    assert check_download(bo, proposal, "239.0.0.0/24") > 0
    for part in ["preview?limit=10000", "impact"]:
        assert json.loads(read_in_time(bo, f"{proposal}/{part}"))["revision"] == 2

    # Each of these ranges is one group, and none is listed.
    had, has = ({group for each in shown[side]["candidates"] for group in each["ranges"]}
                for side in ["before", "after"])
    assert call(bo, proposal + "/impact")["unlisted_lost"] == len(had - has) > 0
    read_in_time(bo, proposal + "/approve", {"revision": 2})
    assert call(bo, "/candidates")["candidate_set"] == shown["after"]


SCENES = [
    two_tied_over_every_group,
    long_search_that_finds_nothing,
    largest_set,
    largest_impacts,
    largest_correction,
]


def wait_until_ready(server):
    for _ in range(600):
        assert server.poll() is None, "the server stopped"
        try:
            return send(None, "/healthz").close()
        except OSError:
            time.sleep(0.1)
    raise TimeoutError("the server didn't start")


def main():
    admin = {"name": "ann", "password": "secret of ann"}
    engineer = {"name": "bo", "password": "secret of bo"}
    settings = {**os.environ, "ADMIN_NAME": admin["name"], "ADMIN_PASSWORD": admin["password"]}
    server = subprocess.Popen([os.environ["PROGRAM"]], env=settings)
    try:
        wait_until_ready(server)
        ann = call(None, "/login", admin)["token"]
        call(ann, "/engineers", engineer)
        bo = call(None, "/login", engineer)["token"]
        for scene in SCENES:
            put_services(ann, [])
            clear_candidates(ann, bo)
            scene(ann, bo)
    finally:
        server.terminate()
        server.wait()


main()
