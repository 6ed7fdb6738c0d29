#!/usr/bin/env python3
"""Measures the sizes that README.md gives, with every result loaded. It takes several minutes.

    stet build && slow/readme_sizes.py tmp/main [PORT]

Each number is written in 40 characters and saved with 15 decimals, and each file's name has 80.
"""
import os
import re
import sys
import tempfile
import time

sys.path.insert(0, os.path.join(os.path.dirname(os.path.abspath(__file__)), "..", "test"))
from large_log import add_cases, invited, is_up, load, start, wait_for

# Cases in use, retired cases, releases, corrections to the last, and the calls that may be refused.
SIZES = [
    (500, 0, 600, 0, []),
    (500, 500, 600, 0, []),
    (100, 900, 1, 1000, []),
    (1000, 0, 1, 3000, ["spreadsheet/csv_text"]),
    (1000, 0, 700, 0, ["overview/get", "case_reports/list", "case_reports/one", "release_reports/one"]),
    (5000, 0, 2, 0, []),
]


def fill(architect, developer, in_use, retired, releases, corrections):
    cases = add_cases(architect, range(in_use + retired))
    for case in cases[in_use:]:
        architect.call("cases/retire", id=case, reason="x" * 500)
    names = [case["details"]["name"] for case in developer.call("case_reports/list")][:in_use]
    for n in range(releases):
        label = {"name": f"v{n}"}
        release = developer.call("releases/start", label=label)
        written = f"8000.{n:03}".ljust(40, "3")
        sheet = load(developer, release, "".join(f"{name}\t{written}\n" for name in names))["sheet"]
        developer.call("judging/judge", id=release, seen={"label": label, "sheet": sheet, "left_out_count": retired})
    for number in range(1, corrections + 1):
        developer.call("judging/correct", id=release, seen=number, case_id=cases[0], value=str(number), reason="A typo")
    return cases[0], release


def measure(server, size, may_be_refused):
    admin = wait_for(is_up)
    case, release = fill(invited(admin, "architect"), invited(admin, "developer"), *size)
    print("{} cases, {} retired, {} releases, {} corrections".format(*size))
    for export, arguments in [
        ("overview/get", {}),
        ("case_reports/list", {}),
        ("case_reports/one", {"id": case}),
        ("release_reports/list", {}),
        ("release_reports/one", {"id": release}),
        ("spreadsheet/csv_text", {}),
    ]:
        began = time.monotonic()
        try:
            admin.call(export, **arguments)
            print(f"  {export}: {time.monotonic() - began:.2f} s")
        except AssertionError:
            if export not in may_be_refused:
                raise
            print(f"  {export}: refused")
    with open(f"/proc/{server.pid}/status") as status:
        kilobytes = int(re.search(r"VmHWM:\s*(\d+)", status.read())[1])
    print(f"  The server took {kilobytes // 1024} MB.", flush=True)


if __name__ == "__main__":
    port = sys.argv[2] if len(sys.argv) > 2 else "8090"
    os.environ.update(PROGRAM=os.path.abspath(sys.argv[1]), PORT=port, URL=f"http://127.0.0.1:{port}")
    for *size, may_be_refused in SIZES:
        with tempfile.TemporaryDirectory() as folder:
            os.chdir(folder)
            server = start()
            try:
                measure(server, size, may_be_refused)
            finally:
                server.kill()
                server.wait()
