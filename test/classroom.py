#!/usr/bin/env python3
"""Runs the built server for a class who all ask for the largest search at once."""
import os
import re
import time
from concurrent.futures import ThreadPoolExecutor

from harness import Student, serving

CLASS_SIZE = int(os.environ.get("CLASS_SIZE", "40"))
THREADS = ["ann", "bob", "cy", "dee", "eve"]


def student_with_longest_program():
    """Pads all five philosophers to 40 lines, which makes far more states than any budget."""
    student = Student()
    student.say("play dinner", "a b c d e")
    student.say(*[f"add {name} 1 signal chairs" for name in THREADS for _ in range(34)])
    assert "more than 40 lines" in student.say("add ann 1 signal chairs")
    return student


def check_longest_counterexample():
    """Holds a lock over 36 lines of each thread, so that the race comes nearly 200 steps in."""
    student = Student()
    student.say("play dinner", "a b c d e")
    for name in THREADS:
        student.say(*[f"add {name} 1 signal chairs"] * 32)
        student.say(f"wrap {name} 1 {32 if name == 'ann' else 36} bill")
    reply = student.say("defend 200000")
    failure = re.search(r"^PROMISE BROKEN.*", reply, re.M).group()
    steps = re.search(r"See for yourself: (.*)", reply).group(1)
    assert len(steps.split()) == 1 + 200, steps
    assert failure in student.say(steps)


def check_pasted_lines():
    """A student pastes several lines at once, and no reply waits for the searches after it."""
    student = student_with_longest_program()
    searches = 30
    student.socket.sendall(b"list\n" + b"defend 200000\n" * searches + b"quit\n")
    replies = student.socket.recv(65536)
    assert b"The lost update" in replies, replies
    assert replies.count(b"UNFINISHED") < searches, "the first reply waited for the last search"
    while chunk := student.socket.recv(65536):
        replies += chunk
    assert replies.count(b"UNFINISHED") == searches


def check_class():
    students = [student_with_longest_program() for _ in range(CLASS_SIZE)]
    bystander = Student()
    slowest = 0
    began = time.monotonic()
    with ThreadPoolExecutor(CLASS_SIZE) as pool:
        searches = [pool.submit(student.say, "defend 200000") for student in students]
        while not all(search.done() for search in searches):
            asked = time.monotonic()
            assert "The lost update" in bystander.say("show")
            slowest = max(slowest, time.monotonic() - asked)
            time.sleep(0.02)
    for search in searches:
        assert search.result().startswith("UNFINISHED: I stopped at my budget of 200,000 states")
    print(f"{CLASS_SIZE} searches: {time.monotonic() - began:.2f} s; slowest show: {slowest:.3f} s")
    assert slowest < 5


with serving():
    check_longest_counterexample()
    check_pasted_lines()
    check_class()
