#!/usr/bin/env python3
"""The built server draws a visit's first screen, which scenes don't. It's never sent what follows a
link's #, so it mustn't say anything about whether that link works."""
from built_server import ADMIN, URL, call, client, server

meeting = {"title": "Review", "location": "", "date": "9999-12-31", "start": "10:00", "finish": "11:00"}


def first_draw(link):
    with client.open(URL + link.partition("#")[0], timeout=30) as reply:
        return reply.read().decode()


with server():
    call("account/sign_in", email=ADMIN["ADMIN_EMAIL"], password=ADMIN["ADMIN_PASSWORD"])
    meeting_id = call("meetings/create", zone="UTC", details=meeting)
    code = call("agendas/get", id=meeting_id)["invitation_code"]

    # On a busy machine, the server may leave a screen for the browser to draw.
    for _ in range(5):
        for link in (f"/join/{meeting_id}#{code}", f"/join/{meeting_id}/{code}"):
            assert "no longer works" not in first_draw(link), link
