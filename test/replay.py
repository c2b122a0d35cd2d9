"""Replays a report on the records, one step at a time, and checks the rules along the way.

It's quick enough for a whole university, so unlike waitlist/model.tests it doesn't try every set of
requests. It relies on meetings that start on the hour, and end within it.
"""
import json
import os
import subprocess
import time
from collections import Counter, defaultdict

from university import hours


class Campus:
    def __init__(self, records):
        self.sections = {each["id"]: each for each in records["sections"]}
        self.students = {each["id"]: each for each in records["students"]}
        self.hours = {id: hours(each) for id, each in self.sections.items()}
        self.lectures = defaultdict(set)
        for id in self.sections:
            for lab in self.labs(id):
                self.lectures[lab].add(id)
        self.schedules = defaultdict(frozenset)
        self.majors = defaultdict(Counter)  # For each section, its students of each major.
        for who, student in self.students.items():
            self.enter(who, frozenset(student["enrolled"]))
        self.groups = defaultdict(list)  # The sections of each student's groups, best first.
        for request in records["requests"]:
            if request.get("group"):
                self.groups[request["student"], request["group"]].append(request["add"])

    def enter(self, who, schedule):
        major = self.students[who].get("major")
        for id in schedule ^ self.schedules[who]:
            self.majors[id][major] += 1 if id in schedule else -1
        self.schedules[who] = schedule

    def labs(self, id):
        return self.sections[id].get("labs", [])

    def credits(self, schedule):
        return sum(self.sections[id]["credits"] for id in schedule)

    def is_overfull(self, id):
        return sum(self.majors[id].values()) > self.sections[id]["capacity"]

    def group(self, request):
        return self.groups[request["student"], request.get("group")]

    def current_choice(self, request):
        return next((id for id in self.group(request) if id in self.schedules[request["student"]]), None)

    def is_needed(self, request):
        held, group = self.current_choice(request), self.group(request)
        return not held or group.index(request["add"]) < group.index(held)

    def drop(self, request):
        held = self.current_choice(request)
        return {held} if held else set(request["drop"])

    def outcomes(self, request):
        """The schedule that the request would give with each lab, whether or not it's allowed."""
        drop = self.drop(request)
        rest = self.schedules[request["student"]] - drop
        kept = {id for id in rest if self.lectures[id] & rest or not self.lectures[id] & drop}
        after = frozenset(kept | {request["add"]})
        labs = request.get("labs") or self.labs(request["add"])
        return [after | {lab} for lab in labs] or [after]

    def conflicts(self, request, after):
        """Every reason that this schedule doesn't suit the student, as a report would put it."""
        before = self.schedules[request["student"]]
        if request["add"] in before:
            yield {"reason": "already_enrolled", "section": request["add"]}
        for id in self.drop(request) - before:
            yield {"reason": "drop_not_held", "section": id}
        for id in after - before:
            course = self.sections[id].get("course")
            for other in after - {id}:
                if self.hours[id] & self.hours[other]:
                    yield {"reason": "clash", "section": id, "other": other}
                if (course and course == self.sections[other].get("course")
                        or self.lectures[id] & self.lectures[other] & after):
                    yield {"reason": "same_course", "section": id, "other": other}
        for id in after:
            if self.labs(id) and after.isdisjoint(self.labs(id)):
                yield {"reason": "needs_lab", "section": id}
            if self.lectures[id] and after.isdisjoint(self.lectures[id]):
                yield {"reason": "needs_lecture", "section": id}
        limit = self.students[request["student"]]["credit_limit"]
        if self.credits(after) > limit:
            yield {"reason": "over_credit_limit", "credits": self.credits(after), "limit": limit}

    def shortages(self, changes):
        """Every reason that a student would have no place, if these changes were made at once."""
        before = {who: self.schedules[who] for who, _ in changes}
        for who, after in changes:
            self.enter(who, after)
        found = [{"reason": reason, "section": id}
                 for who in before for id in self.schedules[who] - before[who]
                 if (reason := self.shortage(id, self.students[who].get("major")))]
        for who, schedule in before.items():
            self.enter(who, schedule)
        return found

    def shortage(self, id, major):
        """Why the last student of this major to come in has no place, if they haven't."""
        if self.is_overfull(id):
            return "full"
        kept = self.sections[id].get("reserved", {})
        beyond = {each: max(count - kept.get(each, 0), 0) for each, count in self.majors[id].items()}
        if beyond[major] and sum(beyond.values()) > self.sections[id]["capacity"] - sum(kept.values()):
            return "reserved"


def clear(name, records, options=(), most_undecided=0, timeout=120):
    """Runs the built program, and returns its report once that has been checked."""
    started = time.time()
    run = subprocess.run([os.environ["PROGRAM"], "--json", *options], input=json.dumps(records).encode(),
                         stdout=subprocess.PIPE, check=True, timeout=timeout)
    seconds = time.time() - started
    report = json.loads(run.stdout)
    undecided = sum(each["is_undecided"] for each in report["waiting"])
    print(name, *options, f"({seconds:.1f} s, {undecided} of {len(records['requests'])} undecided)")
    check(records, report)
    assert undecided <= most_undecided
    return report


def check(records, report):
    campus = Campus(records)
    requests = {number: request for number, request in enumerate(records["requests"], start=1)
                if not request.get("granted")}
    for step in report["steps"]:
        check_step(campus, [(requests.pop(each["request"]), each) for each in step["grants"]])

    for who, schedule in zip(campus.students, report["schedules"], strict=True):
        assert schedule["student"] == who
        assert sorted(schedule["sections"]) == sorted(campus.schedules[who])
        assert schedule["credits"] == campus.credits(campus.schedules[who])
    assert report["overfull"] == [id for id in campus.sections if campus.is_overfull(id)]

    in_order = sorted(requests, key=lambda number: requests[number]["rank"])
    assert report["not_needed"] == [
        {"request": number, "student": request["student"], "section": request["add"],
         "held": campus.current_choice(request)}
        for number in in_order if not campus.is_needed(request := requests[number])]
    assert [each["request"] for each in report["waiting"]] == [
        number for number in in_order if campus.is_needed(requests[number])]
    waiting = [(requests[each["request"]], each) for each in report["waiting"]]
    for request, entry in waiting:
        check_reasons(campus, request, entry)
    check_no_swap_is_missed(campus, waiting)


def check_step(campus, grants):
    """Each grant is what was asked for, drops and all, and then everyone has a place."""
    before = {request["student"]: campus.schedules[request["student"]] for request, _ in grants}
    groups = [(request["student"], request["group"]) for request, _ in grants if request.get("group")]
    assert len(set(groups)) == len(groups), grants
    for request, grant in grants:
        held = campus.schedules[request["student"]]
        after = held - set(grant["dropped"]) | set(grant["added"])
        assert grant["student"] == request["student"] and campus.is_needed(request), grant
        assert sorted(grant["added"] + grant["dropped"]) == sorted(held ^ after), grant
        assert after in campus.outcomes(request) and not any(campus.conflicts(request, after)), grant
        campus.enter(request["student"], after)

    for who, held in before.items():
        for id in campus.schedules[who] - held:
            assert not campus.shortage(id, campus.students[who].get("major")), (who, id)


def check_reasons(campus, request, entry):
    """Every reason is true, and each lab has one, so no open place was missed either."""
    assert (entry["student"], entry["section"]) == (request["student"], request["add"]), entry
    obstacles = [list(campus.conflicts(request, after)) or campus.shortages([(entry["student"], after)])
                 for after in campus.outcomes(request)]
    assert all(any(reason in each for each in obstacles) for reason in entry["reasons"]), entry
    assert all(any(reason in each for reason in entry["reasons"]) for each in obstacles), entry


def check_no_swap_is_missed(campus, waiting):
    """If two students could still swap, both of their requests are marked as undecided."""
    offers = defaultdict(list)  # By a section that's lacked, and one that would be given up for it.
    for request, entry in waiting:
        who = request["student"]
        for after in campus.outcomes(request):
            if any(campus.conflicts(request, after)):
                continue
            for lacked in campus.shortages([(who, after)]):
                for given in campus.schedules[who] - after:
                    offers[lacked["section"], given].append((who, after, entry))

    for (lacked, given), ours in offers.items():
        for who, after, entry in ours:
            for other, their_after, their_entry in offers.get((given, lacked), []):
                if who != other and not entry["is_undecided"]:
                    assert campus.shortages([(who, after), (other, their_after)]), (entry, their_entry)
