#!/usr/bin/env python3
# Runs the built program on 3,000 captions that were timed to another edit, whose shifts are known.
import json
import os
import random
import resource
import subprocess
from fractions import Fraction

COUNT, PER_STRETCH = 3000, 100
HEADING = "Out of sync with the speech:\n"


def clock(frame):
    ms = int(frame * 1000 / rate + Fraction(1, 2))
    return "%02d:%02d:%02d.%03d" % (ms // 3600000, ms // 60000 % 60, ms // 1000 % 60, ms % 1000)


def write(name, text):
    with open(name, "w", encoding="utf-8") as file:
        file.write(text)


def write_speech(spans):
    write("speech.csv", "start,end\n" + "".join(f"{clock(start)},{clock(end)}\n" for start, end in spans))


# Returns the exit code, standard output and standard error, and then the seconds of processor time.
def run(spans, *options):
    write("in.srt", "".join(f"{number}\n{clock(start)} --> {clock(end)}\nGood morning, Tola!\n\n"
                            for number, (start, end) in enumerate(spans, 1)))
    before = resource.getrusage(resource.RUSAGE_CHILDREN).ru_utime
    done = subprocess.run(
        [os.environ["PROGRAM"], "in.srt", "--speech", "speech.csv", "--cuts", "cuts.txt", "--limits",
         "limits.json", "--language", "yo", "--age", "4-6", "--fps", fps, *options],
        capture_output=True, encoding="utf-8")
    seconds = resource.getrusage(resource.RUSAGE_CHILDREN).ru_utime - before
    print(f"{len(spans)} captions at {fps} with {options} took {seconds:.1f} s")
    return (done.returncode, done.stdout, done.stderr), seconds


def row(first, last, shift):
    how = f"{abs(shift):,} frames {'late' if shift < 0 else 'early'}" if shift else "in place"
    return f"  Captions {first} to {last}: {how}\n"


write("limits.json", json.dumps({"yo": {"ages": {"4-6": {
    "characters_per_second": 10, "characters_per_line": 30, "max_lines": 2, "min_duration_ms": 1200,
    "max_duration_ms": 7000, "max_lead_ms": 250, "max_uncaptioned_ms": 500, "max_linger_ms": 1000,
    "min_gap_frames": 2, "cut_margin_frames": 8}}}}))

for fps, rate in (("25", Fraction(25)), ("29.97", Fraction(30000, 1001))):
    rng, second = random.Random(1), round(rate)
    shifts = [0, -60 * second, 60 * second]
    shifts += [rng.randint(-60 * second, 60 * second) for _ in range(COUNT // PER_STRETCH - len(shifts))]

    # Between two stretches, one edit or the other has a scene with no speech.
    heard, shown, now, rows = [], [], 4 * second, ""
    for previous, shift in zip([0] + shifts, shifts):
        now += max(shift - previous, 0)
        rows += row(len(shown) + 1, len(shown) + PER_STRETCH, shift)
        for _ in range(PER_STRETCH):
            end = now + rng.randint(3 * second // 2, 4 * second)
            heard.append((now, end))
            shown.append((now - shift, end - shift))
            now = end + rng.randint(2, second)

    write_speech(heard)
    write("cuts.txt", "".join(clock(start + rng.randint(-9, 9)) + "\n" for start, _ in heard[::3]))
    listed = HEADING + rows + "\n"
    refusal = listed + "Run with --sync to move them, or with --as-timed to keep their times.\n"
    answer, seconds = run(shown)
    assert answer == (1, refusal, ""), answer
    assert seconds < 2
    assert run(shown, "--retimed")[0] == (2, "", refusal)

    # At the shifted times they're in sync, and that's the answer that --sync gives.
    (code, report, _), _ = run(heard)
    assert code == 1 and not report.startswith(HEADING)
    assert run(shown, "--sync")[0] == (1, listed + report, "")
    assert run(shown, "--sync", "--retimed")[0] == run(heard, "--retimed")[0]

    # The scene of captions 1551 to 1555 is cut from the picture. At 29.97, three of them happen to
    # start with the speech that takes its place, so the five with no room come three captions later.
    lost, kept = heard[1555][0] - heard[1550][0], 1550 if fps == "25" else 1553
    write_speech(heard[:1550] + [(start - lost, end - lost) for start, end in heard[1555:]])
    rows = row(1, kept, 0) + f"  Captions {kept + 1} to {kept + 5}: no room\n" + row(kept + 6, COUNT, -lost)
    assert run(heard, "--sync")[0] == (
        1, HEADING + rows + "\nLook for a cut scene near those with no room, or run with --as-timed.\n", "")
