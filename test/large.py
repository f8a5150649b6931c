#!/usr/bin/env python3
"""Runs each command on scripts that are larger than a long game's, in several shapes."""
import json
import os
import subprocess

BOX = os.path.join(os.path.dirname(__file__), "..", "examples", "box.json")
COUNT = 20_000


def run(*arguments, box=BOX):
    command = [os.environ["PROGRAM"], *arguments, "script", "--box", box]
    return subprocess.run(command, check=True, stdout=subprocess.PIPE, text=True).stdout


def event_numbers(cues):
    return [int(cue["arguments"][0]) for cue in cues if cue["type"] == "event"]


sentences = [f"[portrait p{n}]Take this, [name].[pause 9][event give {n}]" for n in range(COUNT)]
scripts = {
    "many messages": "".join(f"== m{n}\n{text}\n" for n, text in enumerate(sentences)),
    "one message on one line": "== m0\n" + " ".join(sentences),
    "one page of events": "== m0\na" + "".join(f" [pause 1][event give {n}]" for n in range(COUNT)),
    "portraits between two words":
        "== m0\na" + "".join(f" [portrait p{n}] [event give {n}]" for n in range(COUNT)) + " b",
}

for shape, script in scripts.items():
    with open("script", "w") as file:
        file.write(script)

    messages = json.loads(run("compile"))["messages"]
    pages = [page for message in messages for page in message["pages"]]
    for key in ["cues", "owed_on_skip"]:
        fired = event_numbers(cue for page in pages for cue in page[key])
        assert fired == list(range(COUNT)), (shape, key)

    assert run("preview").count("waits for the player") == len(pages), shape

    owed = run("skip", "--message", "m0", "--frame", "0", "--all")
    assert owed.count("[event ") == COUNT // len(messages), shape

# A long chain of [goto]s is accepted if it ends in a choice, and refused if it closes into a circle.
chain = "".join(f"== m{n}\nOn.[goto m{n + 1}]\n" for n in range(COUNT)) + f"== m{COUNT}\nAgain?"
events = [f"[event give {n}]" for n in range(COUNT)]
with open("script", "w") as file:
    file.write(f"{chain}[choice]No[choice]Yes{''.join(events)}[goto m0]")

[no, yes] = json.loads(run("compile"))["messages"][-1]["pages"][-1]["choices"]
assert no["events"] == [] and event_numbers(yes["events"]) == list(range(COUNT))
assert run("preview").count("Then: ") == COUNT
picked = run("skip", "--message", f"m{COUNT}", "--frame", "0", "--pick", "2")
assert picked.splitlines() == events + ["[goto m0]"]

with open("script", "w") as file:
    file.write(f"{chain}[goto m0]")

command = [os.environ["PROGRAM"], "compile", "script", "--box", BOX]
refused = subprocess.run(command, capture_output=True, text=True)
assert refused.returncode == 1
assert refused.stderr.endswith(", ".join(f"m{n}" for n in range(COUNT + 1)) + "\n")

# In one long sentence, every page but the last ends with the continue mark, inside the box.
with open(BOX, encoding="utf-8") as file:
    marked = {**json.load(file), "continue_mark": "…"}
with open("marked", "w") as file:
    json.dump(marked, file)
with open("script", "w") as file:
    words = ["a" * (1 + n * n % 11) + event for n, event in enumerate(events)]
    file.write(f"== m0\n{' '.join(words)}[choice]Yes")

pages = json.loads(run("compile", box="marked"))["messages"][0]["pages"]
for page in pages:
    marks = [cue for cue in page["cues"] if cue.get("text") == "…"]
    assert marks == ([] if page is pages[-1] else page["cues"][-1:]), page
    assert all(mark["x"] + marked["widths"]["MWmw…"] <= marked["width"] for mark in marks), page

assert event_numbers(cue for page in pages for cue in page["cues"]) == list(range(COUNT))
assert run("preview", box="marked").count('…"') == len(pages) - 1
owed = run("skip", "--message", "m0", "--frame", "0", "--all", box="marked")
assert owed.splitlines() == events + ["[choice]"]

# A full stop is found behind a long run of quotes, at each gap of a line that has no room for the mark.
with open("marked", "w") as file:
    widths = {'"': 0, "a. …": 1}
    json.dump({"width": 2, "lines": 1, "frames_per_letter": 1, "widths": widths, "continue_mark": "…"}, file)
with open("script", "w") as file:
    file.write("== m0\na." + '[wrap]"' * (10 * COUNT) + " a")

[first, second] = json.loads(run("compile", box="marked"))["messages"][0]["pages"]
assert "".join(cue["text"] for cue in first["cues"]) == "a." + '"' * (10 * COUNT)
