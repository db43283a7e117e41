#!/usr/bin/env python3
"""Runs the largest sessions that the limits allow through the built server, and kills it."""
import http.client
import json
import os
import subprocess
import time
from concurrent.futures import ThreadPoolExecutor

MAX_CALLS = 2000
MAX_RECORD_BYTES = 4096
PASSWORD = "a long password"


def start():
    settings = {**os.environ, "ADMIN_NAME": "admin", "ADMIN_PASSWORD": PASSWORD}
    with open("server.log", "a") as log:
        server = subprocess.Popen(
            [os.environ["PROGRAM"]], env=settings, stdout=subprocess.PIPE, stderr=log
        )
    assert server.stdout.readline(), "the server didn't start"
    return server


class Client:
    def __init__(self, token=None):
        self.connection = http.client.HTTPConnection("127.0.0.1", int(os.environ["PORT"]))
        self.token = token

    def call(self, status, method, path, body=None, key=None):
        headers = {"Content-Type": "application/json"}
        if self.token:
            headers["Authorization"] = f"Bearer {self.token}"
        if key:
            headers["Idempotency-Key"] = key
        sent = None if body is None else json.dumps(body)
        self.connection.request(method, path, sent, headers)
        response = self.connection.getresponse()
        reply = response.read()
        assert response.status == status, (method, path, response.status, reply[:200])
        return json.loads(reply) if reply else None

    def begin(self, name, contract, effects=(), percent=100):
        self.call(201, "POST", "/endpoints", {"name": name, "contract": contract})
        for effect in effects:
            fault = {"effect": effect, "when": {"percent": percent}}
            self.call(201, "POST", f"/endpoints/{name}/faults", fault)
        session = self.call(201, "POST", "/sessions", {"endpoint": name, "seed": 7})
        return "/sessions/" + session["id"]

    def finish(self, session):
        began = time.monotonic()
        report = self.call(200, "POST", f"{session}/finish")
        calls = report["grade"]["calls"]
        print(f"graded {calls} calls in {time.monotonic() - began:.3f} s")
        assert len(self.call(200, "GET", f"{session}/calls")["calls"]) == calls
        return report


def largest_record(number):
    record = {"reference": str(number).rjust(200, "0"), "notes": ""}
    record["notes"] = "x" * (MAX_RECORD_BYTES - len(json.dumps(record)))
    return record


def create_in_parallel(token, session, status, numbers, keyed):
    def work(share):
        client = Client(token)
        for number in share:
            key = str(number).rjust(255, "k") if keyed else None
            client.call(status, "POST", f"{session}/records", largest_record(number), key)

    with ThreadPoolExecutor(8) as pool:
        list(pool.map(work, [numbers[first::8] for first in range(8)]))


def read_all(client, session):
    ids, cursors = set(), [""]
    while True:
        page = client.call(200, "GET", f"{session}/records?cursor={cursors[-1]}")
        ids.update(record["id"] for record in page["records"])
        if page["next"] is None:
            return ids, cursors
        cursors.append(page["next"])


def kinds(report):
    return [finding["kind"] for finding in report["findings"]]


def abandons_everything(client):
    session = client.begin("down", {}, [{"kind": "save_then_fail"}])
    create_in_parallel(client.token, session, 500, range(MAX_CALLS - 1), keyed=True)
    assert kinds(client.finish(session)) == ["abandoned_work"] * (MAX_CALLS - 1)


def hammers_one_record(client):
    session = client.begin("hammered", {"retry_wait_ms": 1}, [{"kind": "save_then_fail"}])
    create_in_parallel(client.token, session, 500, [1] * (MAX_CALLS - 1), keyed=False)
    found = kinds(client.finish(session))
    assert found.count("duplicate_creation") == found.count("impatient_retry") == MAX_CALLS - 2


def leaves_every_listing(client):
    contract = {"page_size": 1, "existing_records": 1000}
    session = client.begin("long", contract, [{"kind": "repeat_records", "count": 100}])
    _, cursors = read_all(client, session)
    for cursor in reversed(cursors[:-1]):
        client.call(200, "GET", f"{session}/records?cursor={cursor}")
    assert kinds(client.finish(session)) == ["missed_pages"] * 999


def stumbles_on_every_page(client):
    """Each position has a try in vain, and grading counts the tries at every one."""
    contract = {"page_size": 1, "existing_records": 1000}
    session = client.begin("stumbling", contract, [{"kind": "short_page", "size": 0}], percent=50)
    cursor = ""
    for _ in range(MAX_CALLS - 200):
        cursor = client.call(200, "GET", f"{session}/records?cursor={cursor}")["next"]
    assert kinds(client.finish(session)) == ["missed_pages"]


def fills_a_session(client):
    contract = {"page_size": 100, "existing_records": 1000}
    effects = [{"kind": "save_then_fail"}, {"kind": "repeat_records", "count": 100}]
    session = client.begin("full", contract, effects)
    create_in_parallel(client.token, session, 500, range(1970), keyed=True)
    assert read_all(client, session)[0] == set(range(1, 2971))
    assert client.call(409, "GET", f"{session}/records")["error"] == "quota"
    report = client.finish(session)
    assert report["grade"]["verdict"] == "out_of_calls"
    return session, report


def main():
    server = start()
    try:
        login = {"name": "admin", "password": PASSWORD}
        token = Client().call(200, "POST", "/login", login)["token"]
        abandons_everything(Client(token))
        hammers_one_record(Client(token))
        leaves_every_listing(Client(token))
        stumbles_on_every_page(Client(token))
        session, report = fills_a_session(Client(token))

        server.kill()
        server.wait()
        server = start()
        client = Client(token)
        assert client.call(200, "GET", f"{session}/report") == report
        client.call(204, "DELETE", session)

        server.terminate()
        assert server.wait(30) == 0, "the server didn't stop cleanly"
    finally:
        server.kill()


main()
