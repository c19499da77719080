#!/usr/bin/env python3
"""Gives the built server over a page of the longest, fullest meetings, kills it, and reads them back.
Then it makes each kind of change to one of them in mid-meeting, and runs it by the chair's presses,
in turn and then out of turn. Last, it does as a late Start says in another."""
from datetime import datetime, timezone

from built_server import ADMIN, call, refusal, server

meeting = {"title": "All day", "location": "", "date": "9999-12-31", "start": "00:00", "finish": "23:59"}
topics = [
    {"title": str(number).ljust(100, "会"), "note": "議" * 500, "need": {"minimum": 1, "ideal": 1440}}
    for number in range(100)
]

with server():
    call("account/sign_in", email=ADMIN["ADMIN_EMAIL"], password=ADMIN["ADMIN_PASSWORD"])
    for _ in range(13):
        meeting_id = call("meetings/create", zone="Pacific/Honolulu", details=meeting)
        topic_ids = [call("topics/add", id=meeting_id, details=topic) for topic in topics]
        call("arranging/move", id=meeting_id, topic_id=topic_ids[-1], before=topic_ids[0])

with server():
    first, second = (call("agendas/coming", page=page)["items"] for page in (1, 2))
    assert (len(first), len(second)) == (12, 1)
    for agenda in first + second:
        assert [topic["details"] for topic in agenda["topics"]] == topics[-1:] + topics[:-1]

    # It's between noon and one in this zone, so about half of the topics have had their turn.
    now = datetime.now(timezone.utc)
    today = {**meeting, "date": str(now.date())}
    meeting_id = call("meetings/create", zone=f"Etc/GMT{now.hour - 12:+d}", details=meeting)
    topic_ids = [call("topics/add", id=meeting_id, details=topic) for topic in topics]
    call("meetings/update", id=meeting_id, change={"was": meeting, "now": today})

    last = {"id": meeting_id, "topic_id": topic_ids[-1]}
    assert f"“{topics[-1]['title']}” in the past" in refusal("arranging/move", **last, before=topic_ids[0])
    assert "in the past" in refusal("arranging/set_pin", **last, change={"now": {"at": "02:00", "visitor": ""}})
    call("topics/update", **last, change={"was": topics[-1], "now": {**topics[-1], "title": "Last"}})
    call("meetings/update", id=meeting_id, change={"was": today, "now": {**today, "finish": "23:58"}})
    call("topics/remove", id=meeting_id, seen={"topic_id": topic_ids[0], "details": topics[0]})
    call("topics/add", id=meeting_id, details=topics[0])

    call("presses/next", id=meeting_id, version=0)
    assert "already started" in refusal("arranging/move", **last, before=topic_ids[1])
    assert "planned to end" in refusal("arranging/set_pin", **last, change={"now": {"at": "02:00", "visitor": ""}})
    for version in range(1, 101):
        call("presses/next", id=meeting_id, version=version)
    assert "No waiting topic" in refusal("presses/next", id=meeting_id, version=101)
    agenda = call("agendas/get", id=meeting_id)
    turns = [press["turn"]["topic_id"] for press in agenda["record"]["presses"][:100]]
    assert turns == [topic["id"] for topic in agenda["topics"]]

with server():
    assert call("agendas/get", id=meeting_id) == agenda
    for version in range(101, 202):
        call("presses/undo", id=meeting_id, version=version)
    assert "no press to take back" in refusal("presses/undo", id=meeting_id, version=202)

    call("presses/next", id=meeting_id, version=202)
    for version, topic_id in enumerate(reversed(turns[1:]), start=203):
        call("presses/take_now", id=meeting_id, version=version, topic_id=topic_id)
    assert "already started" in refusal("presses/take_now", id=meeting_id, version=302, topic_id=turns[1])
    agenda = call("agendas/get", id=meeting_id)
    taken = [press["turn"]["topic_id"] for press in agenda["record"]["presses"]]
    assert taken == [topic["id"] for topic in agenda["topics"]] == turns[:1] + turns[:0:-1]

with server():
    assert call("agendas/get", id=meeting_id) == agenda

    meeting_id = call("meetings/create", zone=f"Etc/GMT{now.hour - 12:+d}", details=today)
    too_long = {**topics[0], "need": {"minimum": 1440, "ideal": 1440}}
    topic_ids = [call("topics/add", id=meeting_id, details=topic) for topic in [too_long] + topics[1:]]
    assert "start to now" in refusal("presses/next", id=meeting_id, version=0)

    # The minute may turn over meanwhile, which a topic with a long ideal doesn't mind.
    later = datetime.now(timezone.utc)
    start = f"{12 + (later.hour - now.hour) % 24}:{later.minute:02}"
    call("meetings/update", id=meeting_id, change={"was": today, "now": {**today, "start": start}})
    call("arranging/move", id=meeting_id, topic_id=topic_ids[-1], before=topic_ids[0])
    call("presses/next", id=meeting_id, version=0)
    assert call("agendas/get", id=meeting_id)["record"]["presses"][0]["turn"]["topic_id"] == topic_ids[-1]
