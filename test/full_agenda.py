#!/usr/bin/env python3
"""Gives the built server the largest input that it takes: meetings of 100 of the longest topics.
Each job is a function. `main` runs them, and kills the server between some."""
from datetime import datetime, timezone

from built_server import ADMIN, call, refusal, server

MEETING = {"title": "All day", "location": "", "date": "9999-12-31", "start": "00:00", "finish": "23:59"}
TOPICS = [
    {"title": str(number).ljust(100, "会"), "note": "議" * 500, "need": {"minimum": 1, "ideal": 1440}}
    for number in range(100)
]
EARLY_PIN = {"now": {"at": "02:00", "visitor": ""}}

# It's between noon and one in this zone, so about half of today's topics have had their turn.
NOW = datetime.now(timezone.utc)
MIDDAY_ZONE = f"Etc/GMT{NOW.hour - 12:+d}"
TODAY = {**MEETING, "date": str(NOW.date())}


def set_up(zone, details, topics):
    """Returns the new meeting's id, and its topics' ids."""
    meeting_id = call("meetings/create", zone=zone, details=details)
    return meeting_id, [call("topics/add", id=meeting_id, details=topic) for topic in topics]


def agenda(meeting_id):
    return call("agendas/get", id=meeting_id)


def order_of(meeting_id):
    return [topic["id"] for topic in agenda(meeting_id)["topics"]]


def started_ids(meeting_id, count=None):
    """The topic that each press started, for all of them or the first `count`."""
    return [press["turn"]["topic_id"] for press in agenda(meeting_id)["record"]["presses"][:count]]


# Job 1: over a page of full meetings is saved, and read back after a restart.
def fill_over_a_page():
    for _ in range(13):
        meeting_id, topic_ids = set_up("Pacific/Honolulu", MEETING, TOPICS)
        call("arranging/move", id=meeting_id, topic_id=topic_ids[-1], before=topic_ids[0])


def read_both_pages():
    first, second = (call("agendas/coming", page=page)["items"] for page in (1, 2))
    assert (len(first), len(second)) == (12, 1)
    for listed in first + second:
        assert [topic["details"] for topic in listed["topics"]] == TOPICS[-1:] + TOPICS[:-1]


# Job 2: each kind of change is made to a meeting that's on. Returns its id, for the next two jobs.
def change_in_mid_meeting():
    meeting_id, topic_ids = set_up(MIDDAY_ZONE, MEETING, TOPICS)
    call("meetings/update", id=meeting_id, change={"was": MEETING, "now": TODAY})

    last = {"id": meeting_id, "topic_id": topic_ids[-1]}
    assert f"“{TOPICS[-1]['title']}” in the past" in refusal("arranging/move", **last, before=topic_ids[0])
    assert "in the past" in refusal("arranging/set_pin", **last, change=EARLY_PIN)
    call("topics/update", **last, change={"was": TOPICS[-1], "now": {**TOPICS[-1], "title": "Last"}})
    call("meetings/update", id=meeting_id, change={"was": TODAY, "now": {**TODAY, "finish": "23:58"}})
    call("topics/remove", id=meeting_id, seen={"topic_id": topic_ids[0], "details": TOPICS[0]})
    call("topics/add", id=meeting_id, details=TOPICS[0])
    return meeting_id


# Job 3: Start and Next take every topic in turn.
def run_in_turn(meeting_id):
    order = order_of(meeting_id)
    call("presses/next", id=meeting_id, version=0)
    waiting = {"id": meeting_id, "topic_id": order[-2]}
    assert "already started" in refusal("arranging/move", **waiting, before=order[0])
    assert "planned to end" in refusal("arranging/set_pin", **waiting, change=EARLY_PIN)

    for version in range(1, 101):
        call("presses/next", id=meeting_id, version=version)
    assert "No waiting topic" in refusal("presses/next", id=meeting_id, version=101)
    assert started_ids(meeting_id, 100) == order_of(meeting_id)


# Job 4: all of those presses are undone, and "Take now" then takes the topics from the last up.
def run_out_of_turn(meeting_id):
    order = order_of(meeting_id)
    for version in range(101, 202):
        call("presses/undo", id=meeting_id, version=version)
    assert "no press to take back" in refusal("presses/undo", id=meeting_id, version=202)

    call("presses/next", id=meeting_id, version=202)
    for version, topic_id in enumerate(reversed(order[1:]), start=203):
        call("presses/take_now", id=meeting_id, version=version, topic_id=topic_id)
    assert "already started" in refusal("presses/take_now", id=meeting_id, version=302, topic_id=order[1])
    assert started_ids(meeting_id) == order_of(meeting_id) == order[:1] + order[:0:-1]


# Job 5: a late Start is refused, and the chair does as it says.
def follow_advice_of_late_start():
    too_long = {**TOPICS[0], "need": {"minimum": 1440, "ideal": 1440}}
    meeting_id, topic_ids = set_up(MIDDAY_ZONE, TODAY, [too_long] + TOPICS[1:])
    assert "start to now" in refusal("presses/next", id=meeting_id, version=0)

    # The minute may turn over meanwhile, which a topic with a long ideal doesn't mind.
    later = datetime.now(timezone.utc)
    start = f"{12 + (later.hour - NOW.hour) % 24}:{later.minute:02}"
    call("meetings/update", id=meeting_id, change={"was": TODAY, "now": {**TODAY, "start": start}})
    call("arranging/move", id=meeting_id, topic_id=topic_ids[-1], before=topic_ids[0])
    call("presses/next", id=meeting_id, version=0)
    assert started_ids(meeting_id) == [topic_ids[-1]]


def main():
    with server():
        call("account/sign_in", email=ADMIN["ADMIN_EMAIL"], password=ADMIN["ADMIN_PASSWORD"])
        fill_over_a_page()

    with server():
        read_both_pages()
        meeting_id = change_in_mid_meeting()
        run_in_turn(meeting_id)
        before_kill = agenda(meeting_id)

    with server():
        assert agenda(meeting_id) == before_kill
        run_out_of_turn(meeting_id)
        before_kill = agenda(meeting_id)

    with server():
        assert agenda(meeting_id) == before_kill
        follow_advice_of_late_start()


main()
