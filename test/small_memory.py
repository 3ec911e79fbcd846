#!/usr/bin/env python3
"""Floods the built gate with more refusals than its memory could hold. Whatever they're like, it
has to save a newcomer's wait, score and refusal afterward."""
from helpers.flood import (bad_parameter, blocked, check_newcomers, flood, gate_to_flood, give_rules,
                           greylisted, largest, malformed, smallest)

SMALL = "32M"  # This is far less than the gate is meant for, so that a flood takes only seconds.


def check_every_size():
    with gate_to_flood("sizes", SMALL):
        give_rules()
        flood(400, [smallest])
        flood(27, [largest])
        flood(150, [smallest, bad_parameter, malformed, blocked] * 25 + [largest])
        check_newcomers()


def check_crowded_memory():
    """The waits need memory that the refusals had first."""
    with gate_to_flood("crowded", SMALL):
        flood(600, [bad_parameter])
        flood(800, [greylisted])
        check_newcomers()


def check_lower_limit():
    with gate_to_flood("lowered", "1G"):
        flood(1_250, [bad_parameter])
    with gate_to_flood("lowered", SMALL):
        check_newcomers()


check_every_size()
check_crowded_memory()
check_lower_limit()
