#!/usr/bin/env python3
"""Fills the built server with 150 cases and 200 releases, and checks its figures after a restart.

Then it grows to 1,000 cases. It checks the download while most of them are retired, and that every
screen still opens after 1,000 corrections. Last, it loads the largest texts that are allowed,
shortened and not.
"""
import http.client
import json
import os
import re
import subprocess
import time
from decimal import Decimal

CASES, RELEASES, MOST_CASES = 150, 200, 1000
PASSWORD = "a-long-password"


def wait_for(find):
    for _ in range(600):
        if found := find():
            return found
        time.sleep(0.1)
    raise TimeoutError


class Client:
    cookie = ""

    def call(self, export, **arguments):
        connection = http.client.HTTPConnection("127.0.0.1", int(os.environ["PORT"]), timeout=60)
        headers = {"content-type": "application/json", "origin": os.environ["URL"], "cookie": self.cookie}
        connection.request("POST", f"/_calls/{export}", json.dumps(arguments), headers)
        reply = connection.getresponse()
        body = reply.read()
        assert reply.status == 200, (export, reply.status, body)
        self.cookie = (reply.getheader("set-cookie") or self.cookie).split(";")[0]
        return json.loads(body)


def signed_in(name):
    client = Client()
    client.call("account/sign_in", email=f"{name}@example.com", password=PASSWORD)
    return client


def is_up():
    try:
        return signed_in("admin")
    except ConnectionError:
        return None


def start():
    settings = {"ADMIN_EMAIL": "admin@example.com", "ADMIN_PASSWORD": PASSWORD, "SMTP": "log"}
    with open("server.log", "a") as log:
        return subprocess.Popen(os.environ["PROGRAM"], env=os.environ | settings, stdout=log, stderr=log)


def mailed_codes():
    with open("server.log") as log:
        return re.findall(r"/reset#([\w.-]+)", log.read())


def invited(admin, role):
    earlier = len(mailed_codes())
    admin.call("people/invite", name=role, email=f"{role}@example.com", role=role)
    code = wait_for(lambda: mailed_codes()[earlier:])[0]
    Client().call("reset/set_password", code=code, password=PASSWORD)
    return signed_in(role)


def add_cases(architect, numbers):
    target = {"answer": "8000", "tolerance": "1"}
    names = [f"Displacement at design draft, sample hull {n}" for n in numbers]
    return [architect.call("cases/add", details={"name": name}, target=target, basis="By hand") for name in names]


def judge(developer, release):
    shown = developer.call("release_reports/one", id=release)
    seen = {"label": shown["label"], "sheet": shown["todays_sheet"], "left_out_count": shown["todays_left_out_count"]}
    developer.call("judging/judge", id=release, seen=seen)


def fill(architect, developer):
    """Every case creeps up by 0.01 a release, and so reaches its limit of 1 in release 100."""
    cases = add_cases(architect, range(CASES))
    for n in range(RELEASES):
        release = developer.call("releases/start", label={"name": f"v{n}"})
        entries = [{"case_id": case, "now": str(8000 + Decimal(n) / 100)} for case in cases]
        developer.call("releases/enter_results", id=release, entries=entries)
        judge(developer, release)


def check(reader):
    began = time.monotonic()
    overview = reader.call("overview/get")
    print(f"The overview took {time.monotonic() - began:.2f} s.")
    verdicts = [release["passed"] for release in reversed(overview["releases"])]
    assert verdicts == [n <= 100 for n in range(RELEASES)]
    assert [case["drift"]["latest"] for case in overview["cases"]] == ["8001.99"] * CASES
    assert len(overview["contributions"]) == RELEASES - 1 and overview["main_count"] == 100
    assert len(reader.call("spreadsheet/csv_text").splitlines()) == 1 + CASES * RELEASES


def check_many_retired(architect, developer):
    """Each of a release's verdicts has a copy of every reason, which is too much to hold at once."""
    retired, corrections = add_cases(architect, range(CASES, MOST_CASES)), 400
    for case in retired:
        architect.call("cases/retire", id=case, reason="x" * 500)
    in_use = developer.call("case_reports/list")[0]["id"]
    release = developer.call("releases/start", label={"name": "Few cases"})
    judge(developer, release)
    for number in range(1, corrections + 1):
        developer.call("judging/correct", id=release, seen=number, case_id=in_use, value=str(number), reason="A typo")

    left_out = developer.call("release_reports/one", id=release)["verdict"]["left_out"]
    assert [case["case_id"] for case in left_out] == retired
    assert len(developer.call("spreadsheet/csv_text").splitlines()) == 1 + CASES * (RELEASES + 1 + corrections)
    for case in left_out:
        architect.call("cases/restore", id=case["case_id"], retired_at=case["retired"]["at"])


def check_many_corrections(developer):
    """A release is judged before its results are typed, so each of them takes a correction."""
    cases = [case["id"] for case in developer.call("case_reports/list")]
    release = developer.call("releases/start", label={"name": "Too soon"})
    judge(developer, release)
    for number, case in enumerate(cases, 1):
        developer.call("judging/correct", id=release, seen=number, case_id=case, value="8000", reason="Left out")

    newest = developer.call("overview/get")["releases"][0]
    assert (newest["passed"], newest["verdict_count"]) == (True, MOST_CASES + 1)
    assert developer.call("release_reports/list")[0] == newest
    assert [case["drift"]["latest"] for case in developer.call("case_reports/list")] == ["8000"] * MOST_CASES
    assert len(developer.call("case_reports/one", id=cases[0])["summary"]["drift"]["points"]) == RELEASES + 2
    verdicts = developer.call("release_reports/one", id=release)["verdicts"]
    assert [verdict["passed"] for verdict in verdicts] == [False] * MOST_CASES + [True]


def load(developer, release, text, shorten=False):
    preview = developer.call("loading/try_out", id=release, text=text, shorten=shorten)
    developer.call("loading/load", id=release, text=text, file_name="f" * 100, seen=preview["changes"], shorten=shorten)
    return preview


def check_largest_loads(developer):
    """Each text has 500,000 bytes, and is filled out with what's costly to send, to split or to compare."""
    names = [case["details"]["name"] for case in developer.call("case_reports/list")]
    release = developer.call("releases/start", label={"name": "Loaded"})
    written = "8001.".ljust(39, "0") + "1"
    every_case = "".join(f"{name}\t{written}\n" for name in names) + "x\n" * (4_999 - len(names))
    for text, shorten in [(f"{names[0]}\t1\n", False), (every_case, True), (every_case, False)]:
        for filler in ["\x01", ",", '"', '"a,', "\u0301\u0316", "\ufdfa"]:
            room = 500_000 - len(text)
            count, spare = divmod(room, len(filler.encode()))
            preview = load(developer, release, text + filler * count + "x" * spare, shorten)
        if shorten:
            check_loaded(developer, release, "8001.001", written)

    assert (len(preview["changes"]), len(preview["skipped"])) == (MOST_CASES, 5_000 - MOST_CASES)
    check_loaded(developer, release, "8001.000000000000001", written)


def check_loaded(developer, release, result, written):
    shown = developer.call("release_reports/one", id=release)
    assert list(shown["todays_sheet"]["results"].values()) == [result] * MOST_CASES
    assert [(it["written"], it["file_name"]) for it in shown["sources"].values()] == [(written, "f" * 80)] * MOST_CASES


if __name__ == "__main__":
    server = start()
    try:
        admin = wait_for(is_up)
        fill(invited(admin, "architect"), invited(admin, "developer"))
        server.kill()
        server.wait()
        server = start()
        check(wait_for(is_up))
        check_many_retired(signed_in("architect"), signed_in("developer"))
        check_many_corrections(signed_in("developer"))
        check_largest_loads(signed_in("developer"))
    finally:
        server.kill()
        server.wait()
