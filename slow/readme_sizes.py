#!/usr/bin/env python3
"""Measures the sizes that README.md gives, with every result loaded. It takes several minutes.

    stet build && slow/readme_sizes.py tmp/main [PORT]

Each case has a long name, a unit and a long answer, since all of those take room in each verdict.
Each number is written in 40 characters and saved with 17 digits, and each file's name has 80.
"""
import contextlib
import os
import re
import sys
import tempfile
import time

sys.path.insert(0, os.path.join(os.path.dirname(os.path.abspath(__file__)), "..", "test"))
from large_log import invited, is_up, load, start, wait_for

CSV = ["spreadsheet/csv_text"]
CASE_SCREENS = ["overview/get", "case_reports/list", "case_reports/one"]
RELEASE_SCREEN = ["release_reports/one"]

# Cases in use, retired cases, releases, corrections to the last, and the calls that may be refused.
SIZES = [
    (500, 0, 600, 0, []),
    (500, 500, 600, 0, []),
    (100, 900, 1, 1000, []),
    (1000, 0, 1, 3000, CSV),
    (1000, 0, 500, 0, []),
    (1000, 0, 600, 0, CASE_SCREENS),
    (1000, 0, 650, 0, CASE_SCREENS),
    (1000, 0, 700, 0, CASE_SCREENS + RELEASE_SCREEN + CSV),
    (5000, 0, 2, 0, []),
]

TOO_MANY_CASES = 9000


def add_cases(architect, count):
    target = {"answer": "123456.789", "tolerance": "0.5%"}
    details = [{"name": f"Displacement at design draft, sample hull {n}", "unit": "kN·m"} for n in range(count)]
    return [architect.call("cases/add", details=it, target=target, basis="By hand") for it in details]


def fill(architect, developer, in_use, retired, releases, corrections):
    cases = add_cases(architect, in_use + retired)
    for case in cases[in_use:]:
        architect.call("cases/retire", id=case, reason="x" * 500)
    names = [case["details"]["name"] for case in developer.call("case_reports/list")][:in_use]
    for n in range(releases):
        label = {"name": f"v{n}"}
        release = developer.call("releases/start", label=label)
        written = f"123456.{n:03}33333333".ljust(40, "0")
        sheet = load(developer, release, "".join(f"{name}\t{written}\n" for name in names))["sheet"]
        developer.call("judging/judge", id=release, seen={"label": label, "sheet": sheet, "left_out_count": retired})
    for number in range(1, corrections + 1):
        developer.call("judging/correct", id=release, seen=number, case_id=cases[0], value=str(number), reason="A typo")
    return cases[0], release


def measure(server, size, may_be_refused):
    admin = wait_for(is_up)
    case, release = fill(invited(admin, "architect"), invited(admin, "developer"), *size)
    print("{} cases, {} retired, {} releases, {} corrections".format(*size))
    for export, arguments in [
        ("overview/get", {}),
        ("case_reports/list", {}),
        ("case_reports/one", {"id": case}),
        ("release_reports/list", {}),
        ("release_reports/one", {"id": release}),
        ("spreadsheet/csv_text", {}),
    ]:
        began = time.monotonic()
        try:
            admin.call(export, **arguments)
            print(f"  {export}: {time.monotonic() - began:.2f} s")
        except AssertionError:
            if export not in may_be_refused:
                raise
            print(f"  {export}: refused")
    with open(f"/proc/{server.pid}/status") as status:
        kilobytes = int(re.search(r"VmHWM:\s*(\d+)", status.read())[1])
    print(f"  The server took {kilobytes // 1024} MB.", flush=True)


def check_too_many_cases():
    """Judging or discarding a release sends back its whole sheet, which is then too large a request."""
    admin = wait_for(is_up)
    add_cases(invited(admin, "architect"), TOO_MANY_CASES)
    developer, label = invited(admin, "developer"), {"name": "v0"}
    release = developer.call("releases/start", label=label)
    lines = [f"{case['details']['name']}\t123456.00033333333\n" for case in developer.call("case_reports/list")]
    load(developer, release, "".join(lines[:5000]))
    sheet = load(developer, release, "".join(lines[5000:]))["sheet"]
    print(f"{TOO_MANY_CASES} cases")
    for export in ["judging/judge", "releases/discard"]:
        try:
            developer.call(export, id=release, seen={"label": label, "sheet": sheet, "left_out_count": 0})
        except AssertionError as refusal:
            assert refusal.args[0][1] == 413, refusal
            print(f"  {export}: refused")
        else:
            sys.exit(f"{export} now works at this size, so README.md is out of date.")


@contextlib.contextmanager
def new_server():
    with tempfile.TemporaryDirectory() as folder:
        os.chdir(folder)
        server = start()
        try:
            yield server
        finally:
            server.kill()
            server.wait()


if __name__ == "__main__":
    port = sys.argv[2] if len(sys.argv) > 2 else "8090"
    os.environ.update(PROGRAM=os.path.abspath(sys.argv[1]), PORT=port, URL=f"http://127.0.0.1:{port}")
    for *size, may_be_refused in SIZES:
        with new_server() as server:
            measure(server, size, may_be_refused)
    with new_server():
        check_too_many_cases()
