#!/usr/bin/env python3
"""Copies the built server's data as README.md says, and starts it with DATA_THERE=1."""
import os
import shutil
import subprocess

from harness import TOKEN, expect, launched, send, serving

NEW_TOKEN = "a-token-that-replaces-the-first"
BOOK = "BOOK room=A worker=ann shift=day cycle=7/7 start=2027-03-01 end=2027-06-30"
CANCEL = "c1 CANCEL room=A worker=ann"


def expect_ann_is_kept():
    assert send(f"{NEW_TOKEN} {CANCEL}") == "c1 OK"
    assert send(f"{NEW_TOKEN} q SHOW room=A") == "q OK wing=ordinary cleaning=0 workers=ann"


def check_copy():
    """The copy has the rooms, and the replies that are remembered."""
    with serving():
        expect("ROOM room=A wing=ordinary cleaning=0", "OK")
        expect(BOOK, "OK")
        assert send(f"{TOKEN} {CANCEL}") == "c1 OK"
        expect(BOOK, "OK")
    for terminal in ["desk", "reception"]:
        with serving(f"{terminal}:{NEW_TOKEN}"):
            expect_ann_is_kept()

    shutil.copytree("data", "copy")
    with serving(f"reception:{NEW_TOKEN}", data="copy", DATA_THERE="1"):
        expect_ann_is_kept()


def check_no_data():
    os.mkdir("empty")
    for folder in ["empty", "mistyped"]:
        with launched(data=folder, stderr=subprocess.DEVNULL, DATA_THERE="1") as server:
            assert server.wait(30) == 2, folder


check_copy()
check_no_data()
