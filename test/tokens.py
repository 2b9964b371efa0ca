#!/usr/bin/env python3
"""Starts the built server with good and bad values of TOKENS, and looks at its data folder."""
import pathlib
import subprocess

from harness import launched, send, serving

SHORTEST = "0123456789abcdef"
DATA = pathlib.Path("data")
NO_ROOMS = "r1 OK count=0 rooms="


def data_on_disk():
    if not DATA.exists():
        return None
    return {
        path: (path.stat().st_mtime_ns, path.is_file() and path.read_bytes())
        for path in [DATA, *DATA.rglob("*")]
    }


def expect_refused(tokens, hidden):
    before = data_on_disk()
    with launched(tokens, stderr=subprocess.PIPE) as server:
        assert server.stdout.read(1) == "", f"it started with {tokens[:100]}"
        assert server.wait(30) == 2, tokens[:100]
        complaint = server.stderr.read()
    assert all(words in complaint for words in ["TOKENS", "16 bytes", "no spaces"]), complaint
    assert not any(word in complaint for word in hidden), complaint
    assert data_on_disk() == before, f"{tokens[:100]} changed the data folder"


def check_bad_tokens():
    assert not DATA.exists()
    expect_refused("desk:secret", hidden=["desk", "secret"])
    expect_refused("desk:correct horse battery staple", hidden=["desk", "horse"])
    expect_refused('{"correct horse battery staple":"desk"}', hidden=["desk", "horse"])
    expect_refused('{"secret":"desk"}', hidden=["desk", "secret"])
    expect_refused(f"desk:{SHORTEST[:15]}", hidden=["desk", SHORTEST[:15]])
    expect_refused(f"{SHORTEST}:desk", hidden=["desk", SHORTEST])


def check_good_tokens():
    for tokens, answered in [
        (f"desk:{SHORTEST}", [SHORTEST]),
        (f"front desk:{SHORTEST},front desk:éééééééé", [SHORTEST, "éééééééé"]),
        (f'{{"{SHORTEST}":"desk"}}', [SHORTEST]),
    ]:
        with serving(tokens):
            for token in answered:
                assert send(f"{token} r1 ROOMS") == NO_ROOMS, f"{token} of {tokens}"

    with serving("{}"):
        assert send(f"{SHORTEST} r1 ROOMS", timeout=0.5) is None


def check_camp_is_kept():
    with serving(f"desk:{SHORTEST}"):
        assert send(f"{SHORTEST} r1 ROOM room=A1 wing=ordinary cleaning=1") == "r1 OK"
    for tokens in [f"desk:{SHORTEST},gate:short", f"gate:short,desk:{SHORTEST}"]:
        expect_refused(tokens, hidden=["desk", SHORTEST, "gate", "short"])
    with serving(f"desk:{SHORTEST}"):
        assert send(f"{SHORTEST} r2 ROOMS") == "r2 OK count=1 rooms=A1"


def check_largest_settings():
    """Linux passes at most 128 KiB in a variable."""
    longest = [(str(i) * 255, str(i) * 16_384) for i in range(7)]
    most = [("t", f"{i:016}") for i in range(6_800)]
    for listed in [longest, most]:
        tokens = ",".join(f"{name}:{token}" for name, token in listed)
        expect_refused(f"{tokens},gate:short", hidden=["gate", "short"])
        with serving(tokens):
            for _, token in listed:
                assert send(f"{token} r1 REMOVE room=none") == "r1 ERR no_such_room"


check_bad_tokens()
check_good_tokens()
check_camp_is_kept()
check_largest_settings()
