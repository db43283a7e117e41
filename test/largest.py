#!/usr/bin/env python3
"""Runs the largest sessions that the limits allow through the built server, and kills it."""
import http.client
import json
import os
import subprocess
import sys
import time
from concurrent.futures import ThreadPoolExecutor

MAX_CALLS = 2000
MAX_DEVELOPER_CALLS = 20000
MAX_IMPORTED = 5000
MAX_RECORD_BYTES = 4096
PASSWORD = "a long password"

sys.setrecursionlimit(MAX_RECORD_BYTES)  # to read the deepest record


def start():
    settings = {**os.environ, "ADMIN_NAME": "admin", "ADMIN_PASSWORD": PASSWORD}
    with open("server.log", "a") as log:
        server = subprocess.Popen(
            [os.environ["PROGRAM"]], env=settings, stdout=subprocess.PIPE, stderr=log
        )
    assert server.stdout.readline(), "the server didn't start"
    return server


class Client:
    def __init__(self, token=None):
        self.connection = http.client.HTTPConnection("127.0.0.1", int(os.environ["PORT"]))
        self.token = token

    def send(self, method, path, body=None, key=None):
        headers = {"Content-Type": "application/json"}
        if self.token:
            headers["Authorization"] = f"Bearer {self.token}"
        if key:
            headers["Idempotency-Key"] = key
        sent = body if body is None or isinstance(body, str) else json.dumps(body)
        self.connection.request(method, path, sent, headers)
        response = self.connection.getresponse()
        reply = response.read()
        return response.status, json.loads(reply) if reply else None

    def call(self, status, method, path, body=None, key=None):
        got, reply = self.send(method, path, body, key)
        assert got == status, (method, path, got, str(reply)[:200])
        return reply

    def begin(self, name, contract, effects=(), percent=100):
        self.call(201, "POST", "/endpoints", {"name": name, "contract": contract})
        for effect in effects:
            fault = {"effect": effect, "when": {"percent": percent}}
            self.call(201, "POST", f"/endpoints/{name}/faults", fault)
        return self.start_session(name)

    def start_session(self, name):
        session = self.call(201, "POST", "/sessions", {"endpoint": name, "seed": 7})
        return "/sessions/" + session["id"]

    def finish(self, session, body=None):
        began = time.monotonic()
        report = self.call(200, "POST", f"{session}/finish", body)
        calls = report["grade"]["calls"]
        print(f"graded {calls} calls in {time.monotonic() - began:.3f} s")
        assert len(self.call(200, "GET", f"{session}/calls")["calls"]) == calls
        return report


def largest_record(number):
    record = {"reference": str(number).rjust(200, "0"), "notes": ""}
    record["notes"] = "x" * (MAX_RECORD_BYTES - len(json.dumps(record)))
    return record


def create_in_parallel(token, session, status, numbers, keyed):
    def work(share):
        client = Client(token)
        for number in share:
            key = str(number).rjust(255, "k") if keyed else None
            client.call(status, "POST", f"{session}/records", largest_record(number), key)

    with ThreadPoolExecutor(8) as pool:
        list(pool.map(work, [numbers[first::8] for first in range(8)]))


def read_all(client, session):
    ids, cursors = set(), [""]
    while True:
        page = client.call(200, "GET", f"{session}/records?cursor={cursors[-1]}")
        ids.update(record["id"] for record in page["records"])
        if page["next"] is None:
            return ids, cursors
        cursors.append(page["next"])


def kinds(report):
    return [finding["kind"] for finding in report["findings"]]


def abandons_everything(client):
    session = client.begin("down", {}, [{"kind": "save_then_fail"}])
    create_in_parallel(client.token, session, 500, range(MAX_CALLS - 1), keyed=True)
    assert kinds(client.finish(session)) == ["abandoned_work"] * (MAX_CALLS - 1)


def hammers_one_record(client):
    session = client.begin("hammered", {"retry_wait_ms": 1}, [{"kind": "save_then_fail"}])
    create_in_parallel(client.token, session, 500, [1] * (MAX_CALLS - 1), keyed=False)
    found = kinds(client.finish(session))
    assert found.count("duplicate_creation") == found.count("impatient_retry") == MAX_CALLS - 2


def leaves_every_listing(client):
    contract = {"page_size": 1, "existing_records": 1000}
    session = client.begin("long", contract, [{"kind": "repeat_records", "count": 100}])
    _, cursors = read_all(client, session)
    for cursor in reversed(cursors[:-1]):
        client.call(200, "GET", f"{session}/records?cursor={cursor}")
    assert kinds(client.finish(session)) == ["missed_pages"] * 999


def stumbles_on_every_page(client):
    """Each position has a try in vain, and grading counts the tries at every one."""
    contract = {"page_size": 1, "existing_records": 1000}
    session = client.begin("stumbling", contract, [{"kind": "short_page", "size": 0}], percent=50)
    cursor = ""
    for _ in range(MAX_CALLS - 200):
        cursor = client.call(200, "GET", f"{session}/records?cursor={cursor}")["next"]
    assert kinds(client.finish(session)) == ["missed_pages"]


def starts_again_without_waiting(client):
    """Every try at the second page has a cursor of its own, and only the first one counts."""
    contract = {"page_size": 1, "existing_records": 2, "retry_wait_ms": 1}
    client.call(201, "POST", "/endpoints", {"name": "hasty", "contract": contract})
    for first in range(2, MAX_CALLS, 200):
        failure = {"kind": "failure", "operation": "list"}
        fault = {"effect": failure, "when": {"calls": list(range(first, first + 200, 2))}}
        client.call(201, "POST", "/endpoints/hasty/faults", fault)
    session = client.start_session("hasty")
    for _ in range(MAX_CALLS // 2 - 1):
        cursor = client.call(200, "GET", f"{session}/records")["next"]
        client.call(500, "GET", f"{session}/records?cursor={cursor}")
    assert kinds(client.finish(session)) == ["missed_pages"]


def hammers_a_silent_pause(client):
    """It isn't told when the longest pause ends, so none of its retries is impatient."""
    pause = {"kind": "pause", "operation": "create", "seconds": 86400, "silent": True}
    session = client.begin("silent", {"retry_wait_ms": 3600000}, [pause])
    create_in_parallel(client.token, session, 429, [1] * (MAX_CALLS - 1), keyed=True)

    def ends():
        calls = client.call(200, "GET", f"{session}/calls")["calls"]
        return [call.get("retry_at_ms") for call in calls]

    assert ends() == [None] * (MAX_CALLS - 1)
    assert client.finish(session)["grade"]["verdict"] == "passed"
    assert ends() == [86400000] * (MAX_CALLS - 1)


def copies_every_record(client):
    """It reads the longest list a record at a time, and then creates each of them again."""
    session = client.begin("copied", {"page_size": 1, "existing_records": 1000})
    ids = sorted(read_all(client, session)[0])
    for number in ids:
        client.call(201, "POST", f"{session}/records", {"reference": f"existing-{number}"})
    cited = [finding["calls"] for finding in client.finish(session)["findings"]]
    assert cited == [[number, 1000 + number] for number in ids]
    client.call(204, "DELETE", session)


def reorders_the_deepest_record(client):
    session = client.begin("deep", {})
    depth = (MAX_RECORD_BYTES - len('{"reference":"A","a":{"x":1,"y":2}}')) // 2
    for status, core in [(201, '{"x":1,"y":2}'), (201, '{"y":2,"x":1}'), (409, '{"y":1,"x":2}')]:
        record = '{"reference":"A","a":' + "[" * depth + core + "]" * depth + "}"
        client.call(status, "POST", f"{session}/records", record, "k")


def crowds_the_longest_script(client):
    """It takes all of 31 faults, of 100 calls each, to be in the way of the last."""

    def attach(status, calls):
        fault = {"effect": {"kind": "save_then_fail"}, "when": {"calls": list(calls)}}
        return client.call(status, "POST", "/endpoints/crowded/faults", fault)

    client.call(201, "POST", "/endpoints", {"name": "crowded"})
    for first in range(1, 32):
        attach(201, range(first, 3101, 31))
    assert attach(409, range(3001, 3101))["error"] == "never_strikes"
    attach(201, range(3002, 3102))


def fills_a_session(client):
    contract = {"page_size": 100, "existing_records": 1000}
    effects = [{"kind": "save_then_fail"}, {"kind": "repeat_records", "count": 100}]
    session = client.begin("full", contract, effects)
    create_in_parallel(client.token, session, 500, range(1970), keyed=True)
    assert read_all(client, session)[0] == set(range(1, 2971))
    assert client.call(409, "GET", f"{session}/records")["error"] == "quota"
    report = client.finish(session)
    assert report["grade"]["verdict"] == "out_of_calls"
    return session, report


def botches_the_largest_job(client):
    """It creates the wrong records, keeps each of those twice or more, and loses all the rest."""
    references = [largest_record(MAX_CALLS + number)["reference"] for number in range(100)]
    job = {"create": references, "import": True}
    session = client.begin("nightly", {"page_size": 100, "existing_records": 1000, "job": job})
    create_in_parallel(client.token, session, 201, range(1969), keyed=True)
    read_all(client, session)
    own = list(range(1001, 2970))
    kept = (own[::-1] * 3)[:MAX_IMPORTED]

    client.call(400, "POST", f"{session}/finish", {"imported": kept + [1]})
    refusal = client.call(400, "POST", f"{session}/finish", {"imported": kept[1:] + [2970]})
    assert refusal["error"] == "not_shown" and "2970" in refusal["message"]
    report = client.finish(session, {"imported": kept})
    assert kinds(report) == ["duplicate_import", "lost_records"]
    assert [finding["records"] for finding in report["findings"]] == [own, list(range(1, 1001))]
    assert report["undone"] == {"create": references, "import": False}
    assert report["imported"] == kept
    return session, report


def races_to_the_limit(lead):
    """All of a developer's 200 sessions send the largest records, 16 at once, until refused."""
    token = Client().call(200, "POST", "/join", {"name": "ana", "password": PASSWORD})["token"]
    lead.call(204, "PUT", "/people/ana/role", {"role": "developer"})
    ana = Client(token)
    sessions = [ana.start_session("down") for _ in range(200)]

    def work(share):
        client, answered = Client(token), dict.fromkeys(share, 0)
        for number in range(MAX_CALLS):
            key = str(number).rjust(255, "k")
            replies = [
                client.send("POST", f"{session}/records", largest_record(number), key)
                for session in share
            ]
            for session, (status, reply) in zip(share, replies):
                assert (status, reply["error"]) in [(500, "failed"), (409, "quota")], reply
                answered[session] += status == 500
            if all(status == 409 for status, _ in replies):
                return answered

    with ThreadPoolExecutor(16) as pool:
        shares = list(pool.map(work, [sessions[first::16] for first in range(16)]))
    answered = {session: count for share in shares for session, count in share.items()}
    assert sum(answered.values()) == MAX_DEVELOPER_CALLS
    return token, answered


def owes_nothing(client, answered):
    for session, count in answered.items():
        report = client.call(200, "POST", f"{session}/finish")
        assert report["grade"]["verdict"] == "out_of_calls" and report["grade"]["calls"] == count


def sweeps_seeds(client):
    """Starts and deletes 10,000 sessions with the largest contract, each under a fresh key."""
    job = {"create": [largest_record(number)["reference"] for number in range(100)]}
    contract = {"description": "x" * 4000, "existing_records": 25, "job": job}
    client.call(201, "POST", "/endpoints", {"name": "swept", "contract": contract})
    for number in range(10000):
        session = client.call(201, "POST", "/sessions", {"endpoint": "swept"}, f"start-{number}")
        client.call(204, "DELETE", "/sessions/" + session["id"])


def holds_little(server):
    kilobytes = int(subprocess.check_output(["ps", "-o", "rss=", "-p", str(server.pid)]))
    print(f"with no sessions, the server holds {kilobytes} KB")
    assert kilobytes * 1024 < 60_000_000


def restart(server):
    server.kill()
    server.wait()
    return start()


def main():
    server = start()
    try:
        login = {"name": "admin", "password": PASSWORD}
        token = Client().call(200, "POST", "/login", login)["token"]
        sweeps_seeds(Client(token))
        holds_little(server)
        server = restart(server)
        holds_little(server)

        abandons_everything(Client(token))
        hammers_one_record(Client(token))
        leaves_every_listing(Client(token))
        stumbles_on_every_page(Client(token))
        starts_again_without_waiting(Client(token))
        hammers_a_silent_pause(Client(token))
        copies_every_record(Client(token))
        reorders_the_deepest_record(Client(token))
        crowds_the_longest_script(Client(token))
        job_session, job_report = botches_the_largest_job(Client(token))
        ana_token, answered = races_to_the_limit(Client(token))
        session, report = fills_a_session(Client(token))

        server = restart(server)
        client = Client(token)
        assert client.call(200, "GET", f"{session}/report") == report
        assert client.call(200, "GET", f"{job_session}/report") == job_report
        client.call(204, "DELETE", session)
        owes_nothing(Client(ana_token), answered)

        server.terminate()
        assert server.wait(30) == 0, "the server didn't stop cleanly"
    finally:
        server.kill()


main()
