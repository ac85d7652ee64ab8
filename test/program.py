# Writes the built program's input files and runs it, for the scripts beside this file.
import json
import math
import os
import resource
import subprocess
from collections import namedtuple
from fractions import Fraction

SPEED, GAP, MARGIN = 10, 2, 8
LEAD_MS, UNCAPTIONED_MS, LINGER_MS, SHORTEST_MS, LONGEST_MS = 250, 500, 1000, 1200, 7000
RATES = {"25": Fraction(25), "23.976": Fraction(24000, 1001), "29.97": Fraction(30000, 1001),
         "59.94": Fraction(60000, 1001)}

Caption = namedtuple("Caption", "start end text")  # in frames
Answer = namedtuple("Answer", "code stdout stderr")


# Returns the time that's written for a frame, in milliseconds.
def written(frame, fps):
    return math.floor(frame * 1000 / RATES[fps] + Fraction(1, 2))


def clock(ms):
    return "%02d:%02d:%02d,%03d" % (ms // 3600000, ms // 60000 % 60, ms // 1000 % 60, ms % 1000)


def times(span, fps):
    return f"{clock(written(span.start, fps))} --> {clock(written(span.end, fps))}"


def write(name, text):
    with open(name, "w", encoding="utf-8") as file:
        file.write(text)


def write_speech(spans_ms):
    write("speech.csv", "start,end\n" + "".join(f"{start / 1000},{end / 1000}\n" for start, end in spans_ms))


def write_cuts(frames, fps):
    write("cuts.txt", "".join(clock(written(frame, fps)) + "\n" for frame in frames))


def write_limits(**more):
    write("limits.json", json.dumps({"yo": {"ages": {"4-6": {
        "characters_per_second": SPEED, "characters_per_line": 30, "max_lines": 2,
        "min_duration_ms": SHORTEST_MS, "max_duration_ms": LONGEST_MS, "max_lead_ms": LEAD_MS,
        "max_uncaptioned_ms": UNCAPTIONED_MS, "max_linger_ms": LINGER_MS,
        "min_gap_frames": GAP, "cut_margin_frames": MARGIN, **more}}}}))


# Checks the captions against the speech, cuts and limits that were last written. It fails if that
# takes `max_seconds` of processor time.
def run(captions, fps, *options, max_seconds=math.inf):
    write("in.srt", "".join(f"{number}\n{times(caption, fps)}\n{caption.text}\n\n"
                            for number, caption in enumerate(captions, 1)))
    before = resource.getrusage(resource.RUSAGE_CHILDREN).ru_utime
    done = subprocess.run(
        [os.environ["PROGRAM"], "in.srt", "--speech", "speech.csv", "--cuts", "cuts.txt", "--limits",
         "limits.json", "--language", "yo", "--age", "4-6", "--fps", fps, *options],
        capture_output=True, encoding="utf-8")
    seconds = resource.getrusage(resource.RUSAGE_CHILDREN).ru_utime - before
    print(f"{len(captions)} captions at {fps} with {options} took {seconds:.1f} s")
    assert seconds < max_seconds
    return Answer(done.returncode, done.stdout, done.stderr)
