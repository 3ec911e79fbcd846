#!/usr/bin/env python3
"""Floods the built gate with refusals, in the least memory that it's meant to work in."""
import pathlib
import sys

sys.path.append(str(pathlib.Path(__file__).parent.parent / "test"))
from helpers.flood import bad_parameter, check_newcomers, flood, gate_to_flood
from helpers.gate import run

with gate_to_flood("data", "256M"):
    flood(4_000, [bad_parameter], callers=50)
    check_newcomers()
    assert run("explain", "--last", "10000").count("Refusal ") == 10_000
