#!/usr/bin/env python3
"""Fills the built server with a forest that's far busier than a real one, and times its screens."""
import datetime, json, os, subprocess, sys, tempfile, time, urllib.error, urllib.request, uuid

NEIGHBORS, JOBS, AFFECTED, LENGTH = 200, 20, 40, 30
EMAIL, PASSWORD = "admin@example.com", "a-long-password"

# This is loose, since the machine may be slow or busy. It catches work that grows out of hand.
MAX_SECONDS = 10

site = os.environ["URL"].rstrip("/")
browser = urllib.request.build_opener(
    urllib.request.ProxyHandler({}), urllib.request.HTTPCookieProcessor()
)


def call(path, **arguments):
    headers = {"content-type": "application/json", "idempotency-key": str(uuid.uuid4()), "origin": site}
    request = urllib.request.Request(f"{site}/_calls/{path}", json.dumps(arguments).encode(), headers)
    try:
        with browser.open(request, timeout=60) as reply:
            return json.loads(reply.read() or "null")
    except urllib.error.HTTPError as refusal:
        sys.exit(f"{path}: {refusal.code} {refusal.read().decode()}")


def day(offset):
    return str(datetime.date.today() + datetime.timedelta(10 + offset))


def add_neighbor(number):
    id = call("neighbors/add", contact={"name": f"Neighbor {number}"})
    for repeat, offset in [("yearly", 0), ("yearly", 20), ("yearly", 40), ("once", 60), ("once", 80)]:
        dates = {"first": day(offset + number % 10), "last": day(offset + 9), "repeat": repeat}
        call("dates/add", neighbor_id=id, dates=dates)
    return id


def add_job(number, neighbor_ids, start=0):
    terms = {"length": LENGTH, "windows": [{"first": day(start), "last": day(start + 365)}]}
    proposal = {"title": f"Job {number}", "description": "", "terms": terms}
    id = call("planning/create", plan={**proposal, "neighbor_ids": neighbor_ids})
    for neighbor_id in neighbor_ids:
        change = {"was": {}, "now": {"stance": "agreed"}}
        call("answers/record", job_id=id, neighbor_id=neighbor_id, put_to_them=proposal, change=change)
    return id


def timed(path, **arguments):
    began = time.monotonic()
    result = call(path, **arguments)
    seconds = time.monotonic() - began
    print(f"{path}: {seconds * 1000:.0f} ms")
    assert seconds < MAX_SECONDS, f"{path} is too slow"
    return result


def wait_until_serving():
    for _ in range(300):
        try:
            return browser.open(f"{site}/healthz", timeout=5)
        except OSError:
            time.sleep(0.1)
    sys.exit("the server didn't start")


def standing(id):
    return call("jobs/one", id=id)["standing"]


def count_agreed(id):
    return [answer["stance"] for answer in standing(id)["answers"]].count("agreed")


def check_lapses(neighbors, jobs):
    for id in jobs:
        call("booking/book", seen=standing(id), start=day(90))

    # This neighbor is on the first five jobs.
    timed("neighbors/set_left", id=neighbors[AFFECTED - 1], has_left=True)
    assert call("overview/contested_count") == 5 and count_agreed(jobs[0]) == AFFECTED - 1

    plan = standing(jobs[5])["plan"]
    change = {"was": plan, "now": {**plan, "title": "🌲" * 100, "description": "🌲" * 2000}}
    timed("planning/update", id=jobs[5], change=change, rewording="changed_work")
    assert call("overview/contested_count") == 6 and count_agreed(jobs[5]) == 0

    call("booking/cancel", seen=standing(jobs[6]))
    timed("booking/reopen", seen=standing(jobs[6]))
    assert count_agreed(jobs[6]) == 0


def give_up(job_id, neighbor_id, ranges):
    page = call("jobs/one", id=job_id)
    was = next(it["answer"] for it in page["affected"] if it["id"] == neighbor_id)
    change = {"was": was, "now": {**was, "ranges": was["ranges"] + ranges}}
    return dict(job_id=job_id, neighbor_id=neighbor_id, put_to_them=page["proposal"], change=change)


def single_days(dates_id, offsets):
    return [{"dates_id": dates_id, "days": {"first": day(at), "last": day(at)}} for at in offsets]


def check_asks():
    """Everyone avoids the whole year, and the last gives up only every other day of it."""
    neighbors = [call("neighbors/add", contact={"name": f"Farmer {number}"}) for number in range(AFFECTED)]
    job = add_job(JOBS, neighbors)
    for id in neighbors:
        call("dates/add", neighbor_id=id, dates={"first": day(0), "last": day(364), "repeat": "yearly"})
        dates_id = call("dates/diary", neighbor_id=id)["listed"][0]["id"]
        ranges = single_days(dates_id, range(0, 366, 2 if id == neighbors[-1] else 1))
        (timed if id == neighbors[0] else call)("answers/record", **give_up(job, id, ranges))

    assert len(timed("chart/of_job", id=job)["rows"][-1]["given_up"]) == 183
    [miss] = timed("good_days/of_job", id=job)["near_misses"]
    assert any(question.get("ask") == miss["ask"] for it in timed("asking/calls") for question in it["questions"])
    assert miss["ask"]["day_count"] <= LENGTH / 2
    timed("overview/all")

    start = miss["ask"]["run"]["first"]
    timed("good_days/choice", id=job, start=start)
    timed("answers/record", **give_up(job, neighbors[-1], miss["ask"]["ranges"]))
    timed("booking/book", seen=standing(job), start=start)
    assert len(timed("jobs/one", id=job)["thanks"]) == AFFECTED


def editing(neighbor_id, **changes):
    dates = call("dates/diary", neighbor_id=neighbor_id)["listed"][0]
    change = {"was": dates["details"], "now": {**dates["details"], **changes}}
    return dict(neighbor_id=neighbor_id, id=dates["id"], change=change)


def check_edits():
    """Everyone gives up all of their dates, which then grow by a day at a time."""
    neighbors = [call("neighbors/add", contact={"name": f"Shepherd {number}"}) for number in range(AFFECTED)]
    job = add_job(JOBS + 1, neighbors)
    for id in neighbors:
        call("dates/add", neighbor_id=id, dates={"first": day(0), "last": day(99), "repeat": "yearly"})
        answer = give_up(job, id, [])
        answer["change"]["now"]["exceptions"] = [call("dates/diary", neighbor_id=id)["listed"][0]["version"]]
        call("answers/record", **answer)

    call("booking/book", seen=standing(job), start=day(0))
    for id in neighbors:
        for last in range(100, 360 if id == neighbors[0] else 110):
            call("dates/update", **editing(id, last=day(last)))

    timed("dates/update", **editing(neighbors[0], first=day(-10), last=day(300), reason="🐑" * 200))
    assert timed("jobs/one", id=job)["status"]["booked"]["objections"] == []
    assert timed("chart/of_job", id=job)["rows"][0]["given_up"][0]["days"] == {"first": day(0), "last": day(99)}
    assert timed("good_days/of_job", id=job)["clear"][0]["days"]["last"] == day(99)

    answer = give_up(job, neighbors[0], [])
    dates = call("dates/diary", neighbor_id=neighbors[0])["listed"][0]
    answer["change"]["now"]["ranges"] = single_days(dates["id"], range(100, 300, 2))
    timed("answers/record", **answer, entered_for=[dates["version"]])

    removal = editing(neighbors[0])
    timed("dates/remove", neighbor_id=neighbors[0], id=removal["id"], seen=removal["change"]["was"])


def check_finishing():
    """Everyone gives up every other day after the run, and then stops avoiding any."""
    neighbors = [call("neighbors/add", contact={"name": f"Crofter {number}"}) for number in range(AFFECTED)]
    job = add_job(JOBS + 2, neighbors, start=-10)
    for id in neighbors:
        call("dates/add", neighbor_id=id, dates={"first": day(LENGTH), "last": day(355), "reason": "🐑" * 200})
        dates_id = call("dates/diary", neighbor_id=id)["listed"][0]["id"]
        call("answers/record", **give_up(job, id, single_days(dates_id, range(LENGTH, 355, 2))))

    page = call("jobs/one", id=job)
    call("booking/book", seen=page["standing"], start=page["today"])
    timed("booking/finish", seen=standing(job))
    for id in neighbors:
        removal = editing(id)
        call("dates/remove", neighbor_id=id, id=removal["id"], seen=removal["change"]["was"])

    sentences = [it["exceptions"] for it in timed("jobs/one", id=job)["affected"]]
    assert all(sentences) and sentences == [it["exceptions"] for it in page["affected"]]


def check():
    wait_until_serving()
    call("account/sign_in", email=EMAIL, password=PASSWORD)
    neighbors = [add_neighbor(number) for number in range(NEIGHBORS)]
    jobs = [add_job(number, neighbors[number * 8:][:AFFECTED]) for number in range(JOBS)]

    # The last dates to avoid end on day 89, and the yearly ones don't return before day 365.
    clear = timed("good_days/of_job", id=jobs[0])["clear"]
    assert len(clear) == 1 and clear[0]["days"]["first"] == day(90), clear
    assert len(timed("chart/of_job", id=jobs[0])["columns"]) == 366
    assert len(timed("overview/all")) == JOBS
    assert timed("asking/calls") == []
    check_lapses(neighbors, jobs)
    check_asks()
    check_edits()
    check_finishing()


with tempfile.TemporaryDirectory() as folder:
    settings = {"DATA": f"{folder}/data", "ADMIN_EMAIL": EMAIL, "ADMIN_PASSWORD": PASSWORD}
    server = subprocess.Popen(
        [os.environ["PROGRAM"]], env={**os.environ, **settings}, stderr=subprocess.DEVNULL
    )
    try:
        check()
    finally:
        server.terminate()
        server.wait()
