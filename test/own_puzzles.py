#!/usr/bin/env python3
"""Runs the built server on the largest file of puzzles, and plays those that go to the limits."""
import re
import time

from harness import Student, refusal, serving

THREADS = [f"long_thread{n}" for n in range(5)]
VARIABLES = [f"long_number{n}" for n in range(4)]
LOCKS = [f"longest_key{n}" for n in range(8)]
SEMAPHORES = [f"long_signal{n}" for n in range(2)]
LESSON = "Unlock what you lock. " * 50 + "Always."
LESSON_LINES = 64_000


def puzzle(name, promise, threads):
    """Has as many of everything as a puzzle may, all with the longest names."""
    lines = [f"puzzle: {name}", f"title: {name}"]
    lines += [f"variable: {variable} = 300" for variable in VARIABLES]
    lines += [f"lock: {lock}" for lock in LOCKS]
    lines += [f"semaphore: {semaphore} = 50" for semaphore in SEMAPHORES]
    lines += [f"promise: {promise}"] * 4
    for thread, code in zip(THREADS, threads):
        lines += [f"thread: {thread}"] + code
    return "\n".join(lines) + "\n"


def climb():
    """Every thread adds 300 as often as it can. The first also keeps a lock, which is the bug."""
    add = [f"r = read {VARIABLES[0]}", f"if r > 0: write {VARIABLES[0]} = r + 300"]
    careless = [f"lock {LOCKS[0]}"] + add * 2 + [f"+ unlock {LOCKS[0]}"]
    careful = [f"lock {LOCKS[0]}"] + add * 19 + [f"unlock {LOCKS[0]}"]
    return puzzle("climb", f"always, {VARIABLES[0]} is at least 300", [careless] + [careful] * 4)


def late():
    """Its answer is broken only by a schedule of all 200 lines."""
    padding = [f"+ signal {SEMAPHORES[0]}"] * 37
    code = [f"+ lock {LOCKS[0]}", *padding, f"r = read {VARIABLES[0]}", f"+ unlock {LOCKS[0]}"]
    return puzzle("late", f"at the end, {' + '.join(VARIABLES)} is 0", [code] * 5)


def crowd(name):
    """Its answer has exactly 200,000 states."""
    read = f"r = read {VARIABLES[0]}"
    first = [read] * 17 + [f"lock {LOCKS[0]}", f"+ unlock {LOCKS[0]}"]
    return puzzle(name, f"always, {VARIABLES[0]} is 300", [first] + [[read] * 9] * 4)


def grip():
    """Its threads are full once they're repaired, and the last has room for the longest hold."""
    read = f"r = read {VARIABLES[0]}"
    held = [f"+ lock {LOCKS[0]}", *[read] * 38, f"+ unlock {LOCKS[0]}"]
    careless = [f"lock {LOCKS[1]}", f"+ unlock {LOCKS[1]}"]
    text = puzzle("grip", f"always, {VARIABLES[0]} is 300", [careless] + [held] * 3 + [[read] * 39])
    return text.replace("title:", "longest hold: 38\ntitle:")


def till(name, title):
    """The 20 lines in README.md."""
    clerk = "  + lock m\n  r = read cash\n  write cash = r + 5\n  + unlock m\n"
    return f"""puzzle: {name}
title: {title}
story: Each clerk adds 5.
attack hint: Let both look first.
repair hint: Take turns.
lesson: Guard read and write together.
variable: cash = 20
lock: m
semaphore: ready = 0
promise: at the end, cash is 30
thread: clerk1
{clerk}thread: clerk2
{clerk}"""


def check_longest_refusal():
    errors = refusal(late())
    assert errors.startswith(b"puzzles.txt, line 1: A schedule breaks the answer.\n"), errors
    assert len(re.search(rb"step (.*)", errors).group(1).split()) == 200, errors


def check_title_too_long():
    tills = "".join(till(f"p{n}", "Two clerks, one till") for n in range(49))
    errors = refusal(tills + till("till", "x" * 700_000))
    assert errors == b"puzzles.txt, line 982: A title has at most 200 characters.\n", errors


def check_longest_list():
    title = "\u00e9" * 200
    with serving("".join(till(f"p{n}", title) for n in range(50))):
        student = Student()
        for n in range(50):
            student.say(f"play p{n}", "clerk1 clerk2 clerk1 clerk2")
        rows = student.say("list").split("\n\n")[0].splitlines()
        assert len(rows) == 58, rows
        assert all(row.endswith(f"  {title}  broken") for row in rows[8:]), rows
        assert student.say("show").startswith(f"Puzzle 58 of 58: {title}\n")


def check_longest_hold():
    with serving(grip()):
        student = Student()
        assert "may cover at most 38 of the puzzle's lines.\n" in student.say("play grip")
        student.say(f"step {THREADS[0]}", f"add {THREADS[0]} 2 unlock {LOCKS[1]}")
        student.say(*[f"wrap {thread} 1 38 {LOCKS[0]}" for thread in THREADS[1:4]])
        assert student.say(f"add {THREADS[4]} 1 lock {LOCKS[7]}", "defend 200000") == (
            f"TOO LONG: {THREADS[4]} holds {LOCKS[7]} over 39 lines, and the limit is 38.\n\n"
            "grip/repair> "
        )
        assert student.say(f"remove {THREADS[4]} 1", "defend 200000").startswith("CORRECT")


def check_largest_value(student):
    assert "LOCK LEFT HELD" in student.say("play climb", "step" + f" {THREADS[0]}" * 5)
    student.say(f"add {THREADS[0]} 6 unlock {LOCKS[0]}")
    steps = f" {THREADS[0]}" * 6 + "".join(f" {thread}" * 40 for thread in THREADS[1:])
    assert f"{VARIABLES[0]} = 23700" in student.say("step" + steps)
    board = student.say("undo")
    assert max(len(line) for line in board.splitlines()) <= 80, board
    assert student.say("defend 200000").startswith("CORRECT")


def check_largest_search(student):
    assert "Puzzle 58 of 58" in student.say("play 58")
    student.say("step" + f" {THREADS[0]}" * 18, f"add {THREADS[0]} 19 unlock {LOCKS[0]}")
    assert student.say("defend 200000").startswith("CORRECT: I checked all 200,000 reachable")


def check_long_lesson(student):
    """The format has no limit on text, and a repair mustn't cost a student their connection."""
    student.say("play wordy", "step" + f" {THREADS[0]}" * 18)
    student.say(f"add {THREADS[0]} 19 unlock {LOCKS[0]}")
    assert student.say("defend 200000").count(LESSON) == LESSON_LINES


check_longest_refusal()
check_title_too_long()
check_longest_list()
check_longest_hold()
began = time.monotonic()
wordy = crowd("wordy").replace("title:", f"lesson: {LESSON}\n" * LESSON_LINES + "title:")
with serving(climb() + wordy + "".join(crowd(f"crowd{n}") for n in range(48))):
    print(f"50 puzzles were tried in {time.monotonic() - began:.2f} s")
    student = Student()
    check_largest_value(student)
    check_largest_search(student)
    check_long_lesson(student)
