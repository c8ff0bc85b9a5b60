#!/usr/bin/env python3
# Gives the built server years of a large team's topics, and checks that each screen's query still
# gives the right totals. It prints how long each took.
import datetime
import http.client
import json
import os
import re
import subprocess
import tempfile
import time
from concurrent.futures import ThreadPoolExecutor

PEOPLE, TOPICS, RECAPS_EACH, RECAPS_IN_LONGEST = 50, 1000, 3, 200
EDITS, RETURNS, SPELLS = 200, 200, 1000
EMAIL, PASSWORD = "admin@example.com", "a-long-test-password"
headers = {"content-type": "application/json", "origin": os.environ["URL"]}


def call(export, **arguments):
    connection = http.client.HTTPConnection("127.0.0.1", int(os.environ["PORT"]), timeout=60)
    connection.request("POST", f"/_calls/{export}", json.dumps(arguments), headers)
    reply = connection.getresponse()
    body = reply.read()
    connection.close()
    assert reply.status == 200, (export, reply.status, body)
    if cookie := reply.getheader("set-cookie"):
        headers["cookie"] = cookie.split(";")[0]
    return json.loads(body)


def timed(export, **arguments):
    start = time.monotonic()
    result = call(export, **arguments)
    print(f"{export}: {(time.monotonic() - start) * 1000:.0f} ms")
    return result


def sign_in(email=EMAIL):
    for _ in range(300):
        try:
            return call("account/sign_in", email=email, password=PASSWORD)
        except ConnectionRefusedError:
            time.sleep(0.1)
    raise TimeoutError("the server didn't start")


def add_topic(title, concerned, recaps, words, ticked=None, private=False):
    topic = call("topics/start", title=title, background="", colleagues=concerned, is_private=private)
    today = datetime.datetime.now(datetime.timezone.utc).date().isoformat()
    report = {"words": words, "day": today, "place": "lunch", "ticked": ticked or concerned[::2]}
    for _ in range(recaps):
        call("recaps/post", id=topic, report=report)
    return topic


def check():
    sign_in()
    for n in range(PEOPLE):
        call("people/invite", name=f"Person {n}", email=f"person{n}@example.com", role="member")
    team = [person["id"] for person in call("team/everyone") if person["name"] != "Admin"]

    def add_ordinary_topic(n):
        add_topic(f"Topic {n}", team[n % 7 :: 7], RECAPS_EACH, "We talked it over. " * 25)

    with ThreadPoolExecutor(8) as pool:
        list(pool.map(add_ordinary_topic, range(TOPICS)))
    longest = add_topic("The saga", team, RECAPS_IN_LONGEST, "é" * 5000)

    # The admin owns every topic, and was never ticked.
    assert len(timed("board/duties")["to_answer"]) == TOPICS + 1
    assert len(timed("board/list", shelf="open", search="saga", page=1)["cards"]) == 1
    assert len(timed("thread/get", id=longest)["whole"]["unanswered"]) == RECAPS_IN_LONGEST
    conversations = TOPICS * RECAPS_EACH + RECAPS_IN_LONGEST
    assert timed("grid/get", period="all_time")["conversations"] == conversations

    check_lists(conversations)
    check_rewording(longest)
    check_stepping_off(team)
    check_returning(team)
    check_leave(team)


# The admin missed every conversation, so theirs is the longest list there could be.
def check_lists(conversations):
    admin = call("account/me")["id"]
    figure = {"person": admin}
    last = timed("misses/list", figure=figure, period="all_time", page=conversations)
    assert (last["tally"]["missed"], last["unlisted"]) == (conversations, 0)
    assert (last["page"], len(last["lines"])) == (conversations // 20, 20)

    gap = call("grid/get", period="all_time")["widest_gaps"][0]
    first = timed("misses/list", figure=gap["figure"], period="all_time", page=1)
    assert (first["tally"], first["unlisted"]) == (gap["tally"], 0)
    assert [line["title"] for line in first["lines"]] == ["The saga"] * 20


def check_rewording(topic):
    details = call("thread/get", id=topic)["whole"]["details"]
    for n in range(EDITS):
        edited = {"title": f"{n:120}", "background": "é" * 5000}
        details = call("topics/reword", id=topic, change={"was": details, "now": edited})
    posts = timed("thread/get", id=topic)["whole"]["posts"]
    assert sum("rewording" in post["happening"] for post in posts) == EDITS


def check_stepping_off(team):
    everyone = team + [call("account/me")["id"]]
    topic = add_topic("Pay", team, RECAPS_IN_LONGEST, "é" * 5000, ticked=everyone, private=True)
    call("seating/hand_over", id=topic, person=team[0])
    call("seating/step_off", id=topic)
    assert len(timed("thread/get", id=topic)["excerpt"]) == RECAPS_IN_LONGEST


# One change puts someone back on all of these, reopens them, and queues mail to the whole team.
def check_returning(team):
    leaver, others = team[0], team[1:] + [call("account/me")["id"]]

    def close_without_leaver(topic):
        call("seating/remove", id=topic, person=leaver)
        revision = call("thread/get", id=topic)["whole"]["revision"]
        call("closing/close", seen=revision, decision="Done.")

    with ThreadPoolExecutor(8) as pool:
        topics = list(pool.map(lambda _: add_topic("Rota", team, 1, "Yes.", others), range(RETURNS)))
        call("people/set_disabled", id=leaver, is_disabled=True)
        list(pool.map(close_without_leaver, topics))
    assert call("board/list", shelf="closed", search="", page=1)["page_count"] == RETURNS // 20
    timed("people/set_disabled", id=leaver, is_disabled=False)
    assert call("board/list", shelf="closed", search="", page=1)["cards"] == []


# Waits for the log to have a mail with this subject, and returns it as far as `ending`.
def mailed(email, subject, ending):
    for _ in range(600):
        with open(log_path, errors="replace") as log:
            if found := re.search(f'to "{email}": "{subject}(.*?){ending}', log.read(), re.DOTALL):
                return found[1]
        time.sleep(0.1)
    raise TimeoutError(f"no mail to {email}")


# Someone is away for an unbroken run of one-day spells, while as many topics again wait for them.
def check_leave(team):
    email = "traveler@example.com"
    call("people/invite", name="Traveler", email=email, role="member")
    code = mailed(email, "You're invited", "To choose").split("#")[1].split('"')[0]
    call("reset/set_password", code=code, password=PASSWORD)
    admin = call("account/me")["id"]
    sign_in(email)
    traveler = call("account/me")["id"]
    today = datetime.datetime.now(datetime.timezone.utc).date()
    days = [(today + datetime.timedelta(n)).isoformat() for n in range(SPELLS)]
    call("leave/add", days={"first": "2000-01-01", "last": days[1]})
    with ThreadPoolExecutor(8) as pool:
        list(pool.map(lambda day: call("leave/add", days={"first": day, "last": day}), days[2:]))

    sign_in()
    with ThreadPoolExecutor(8) as pool:
        list(pool.map(lambda _: add_topic("Stalled", [traveler], 1, "Yes.", [admin]), range(TOPICS)))
    longest = add_topic("Stalled", team + [traveler], RECAPS_IN_LONGEST, "é" * 5000, team + [admin])
    revision = call("thread/get", id=longest)["whole"]["revision"]
    timed("provisional/post", seen=revision, decision="é" * 5000)
    assert timed("thread/get", id=longest)["whole"]["going_ahead"] == RECAPS_IN_LONGEST + 1
    away = [person["away_until"] for person in timed("team/everyone") if person.get("away_until")]
    assert away == [days[-1]]
    rows = timed("grid/get", period="all_time")["rows"]
    assert sum(row["in_leave"] for row in rows) == TOPICS + RECAPS_IN_LONGEST
    assert timed("misses/list", figure={"person": traveler}, period="all_time", page=1)["lines"] == []

    sign_in(email)
    assert len(timed("board/duties")["to_answer"]) == TOPICS + 1
    timed("leave/remove", seen=timed("leave/mine")[0])
    assert mailed(email, "Welcome back", "You can turn").count("/topics/") == TOPICS + 1


os.nice(10)  # play.sh runs beside this, and its browser shouldn't have to wait for a core.
with tempfile.TemporaryDirectory() as folder:
    settings = {"DATA": f"{folder}/data", "ADMIN_EMAIL": EMAIL, "ADMIN_PASSWORD": PASSWORD}
    log_path = f"{folder}/log"
    server = subprocess.Popen(
        [os.environ["PROGRAM"]],
        env={**os.environ, **settings, "SMTP": "log"},
        stdout=subprocess.DEVNULL,
        stderr=open(log_path, "w"),
    )
    try:
        check()
    finally:
        server.kill()
        server.wait()
