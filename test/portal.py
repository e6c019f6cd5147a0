#!/usr/bin/env python3
# Runs the built program, $PROGRAM, against the demo's portal over a real socket: first on the demo, and then on
# tenders that are larger than any real one. Each trial has a folder of its own. To run only some, name them:
#
#     PROGRAM=tmp/main PORT=8090 test/portal.py long_chain references
import collections
import json
import os
import pathlib
import random
import runpy
import shutil
import subprocess
import sys
import tempfile
import threading
import time

demo = pathlib.Path(__file__).resolve().parent.parent / "demo"
portal = runpy.run_path(str(demo / "portal.py"))
program = os.environ["PROGRAM"]
port = int(os.environ["PORT"])


class Breaking(portal["Portal"]):
    # While this is set, a document stops halfway, after a length that's "stated" or "unstated".
    length = None

    def send_document(self, body):
        if not Breaking.length:
            return self.reply(body)
        self.send_response(200)
        if Breaking.length == "stated":
            self.send_header("Content-Length", str(len(body)))
        self.end_headers()
        self.wfile.write(body[: len(body) // 2])


class Trial:
    """A watcher's folder, and the folder from which the portal serves its one tender."""

    def __init__(self, top, name):
        self.bid, self.tender = top / name, top / "tenders" / name
        shutil.copytree(demo / "bid", self.bid)
        config = json.loads((self.bid / "config.json").read_text())
        config["portals"][0].update(url=f"http://127.0.0.1:{port}", tenders={"school": name})
        (self.bid / "config.json").write_text(json.dumps(config))

    # Each row is an amendment, a document, a clause, an answer and a writer.
    def assign(self, rows):
        lines = [",".join(["school", *map(str, row)]) for row in rows]
        (self.bid / "answers.csv").write_text("\n".join(["tender,amendment,document,clause,answer,writer", *lines]))

    # Has the buyer publish the documents, which are texts by name, and the watcher record them.
    def publish(self, amendment, documents, encoding="utf-8"):
        folder = self.tender / str(amendment)
        folder.mkdir(parents=True)
        for name, text in documents.items():
            (folder / name).write_text(text, encoding=encoding)
        assert self.check_once() == 0

    def check_once(self):
        started = time.monotonic()
        code = subprocess.run([program, self.bid, "--once"], timeout=120, stdout=subprocess.DEVNULL).returncode
        print(f"{self.bid.name}: exit code {code} after {time.monotonic() - started:.1f} s")
        return code

    def entries(self, reader):
        lines = (self.bid / "lists" / f"{reader}.txt").read_text().splitlines()
        return [line[2:] for line in lines if line.startswith("- ")]


def random_wordings(chance, count, size):
    words = [f"word{n}" for n in range(5000)]
    return [" ".join(chance.choices(words, k=size)) for _ in range(count)]


def try_demo(trial):
    shutil.copytree(demo / "tenders/T-104", trial.tender)
    assert trial.check_once() == 0
    shutil.copytree(demo / "amendment-1", trial.tender / "1")
    for Breaking.length in ["stated", "unstated"]:
        assert trial.check_once() == 1 and trial.entries("bo") == []
    Breaking.length = None

    expected = ["Reworded: spec.txt 2.1, now spec.txt 3.1", "Only moved: spec.txt 3.1 is now spec.txt 4.1"]
    watcher = subprocess.Popen([program, trial.bid], stdout=subprocess.DEVNULL)
    try:
        deadline = time.monotonic() + 60
        while trial.entries("bo") != expected:
            assert time.monotonic() < deadline and watcher.poll() is None, trial.entries("bo")
            time.sleep(0.05)
        assert trial.check_once() == 2  # The running watcher has the folder.
    finally:
        watcher.kill()
        watcher.wait()

    assert trial.check_once() == 0 and trial.entries("bo") == expected
    assert trial.entries("_unassigned") == ["Added: spec.txt 2", "Added: spec.txt 2.1"]


# It has 20,000 clauses in 8 MB, and 5,000 answers. One amendment moves every clause, and the next rewords them all.
def try_large_tender(trial):
    wordings = random_wordings(random.Random(1), 20_000, 40)

    def number(first_section, n):
        return f"{first_section + n // 100}.{n % 100 + 1}"

    def clauses(first_section, party):
        return [f"{number(first_section, n)} The {party} shall {text}." for n, text in enumerate(wordings)]

    trial.assign((0, "spec.txt", number(1, n), f"Answer {n}", f"w{n % 40}") for n in range(0, 20_000, 4))
    trial.publish(0, {"spec.txt": "\n".join(clauses(1, "Builder"))})
    trial.publish(1, {"spec.txt": "\n".join(clauses(2, "Builder"))})
    trial.publish(2, {"spec.txt": "\n".join(clauses(3, "Supplier"))})

    own = [(n // 100, n % 100 + 1) for n in range(0, 20_000, 40)]
    moved = [f"Only moved: spec.txt {a + 1}.{b} is now spec.txt {a + 2}.{b}" for a, b in own]
    reworded = [f"Reworded: spec.txt {a + 2}.{b}, now spec.txt {a + 3}.{b}" for a, b in own]
    assert trial.entries("w0") == moved + reworded
    assert len(trial.entries("_unassigned")) == 15_000

    # Then each of its 200 sections, which have no headings, is given a row. A third amendment renames the document,
    # takes the first clause from each section, and adds one at its end.
    def assign_sections(amendment, document):
        trial.assign((amendment, document, section, f"Section {section}", "ann") for section in range(3, 203))

    lines = []
    for n, line in enumerate(clauses(3, "Supplier")):
        lines += [line] if n % 100 > 0 else []
        lines += [f"{3 + n // 100}.101 Insure part {n}."] if n % 100 == 99 else []
    assign_sections(2, "spec.txt")
    trial.publish(3, {"spec-b.txt": "\n".join(lines)})
    kinds = collections.Counter(entry.split(":")[0] for entry in trial.entries("ann"))
    assert kinds == {"Only moved": 19_800, "Added": 200, "Removed": 200} and trial.entries("_unassigned") == []
    assign_sections(3, "spec-b.txt")
    assert trial.check_once() == 0 and trial.entries("ann") == [] and trial.entries("_unassigned") == []


# Each of 10,000 guarantees becomes what the next section's was, in an amendment that's saved as UTF-16.
def try_long_chain(trial):
    trial.assign([(0, "spec.txt", "", "All", "ann")])
    sections = [f"{1 + n // 100}.{n % 100 + 1}" for n in range(10_000)]
    for amendment, encoding in enumerate(["utf-8", "utf-16"]):
        lines = [f"{at} Trade{n}.\n{at}.1 The guarantee is {n + amendment} years." for n, at in enumerate(sections)]
        trial.publish(amendment, {"spec.txt": "\n".join(lines)}, encoding=encoding)

    assert trial.entries("ann") == [f"Reworded: spec.txt {at}.1" for at in sections]


# It has 200 lots of 100 clauses, on 2,000 pages. An amendment puts a new lot first, and moves every page break.
def try_laid_out(trial):
    trial.assign([(0, "spec.txt", "lot 7", "Answer", "ann"), (0, "spec.txt", "3.4", "Answer", "bo")])
    chance = random.Random(2)
    lots = [random_wordings(chance, 100, 40) for _ in range(201)]
    numbers = [f"{1 + n // 10}.{n % 10 + 1}" for n in range(100)]

    for amendment, (own, page_size) in enumerate([(lots[1:], 21), (lots, 20)]):
        lines, outline = [], ["spec.txt: Hillside School Rev A"]
        for label, wordings in enumerate(own, 1):
            lines.append(f"LOT {label}")
            outline.append(f"spec.txt Lot {label}:")
            for number, text in zip(numbers, wordings):
                lines += [f"{number} Supply", f"{text}."]
                outline.append(f"spec.txt Lot {label} {number}: Supply {text}.")
        pages = [lines[at : at + page_size] for at in range(0, len(lines), page_size)]
        paged = ["\n".join(["Hillside School\n", *page, f"\nRev A   {n}\n\f"]) for n, page in enumerate(pages, 1)]
        trial.publish(amendment, {"spec.txt": "".join(paged)})
        document = trial.tender / str(amendment) / "spec.txt"
        assert subprocess.check_output([program, "--outline", document], text=True).splitlines() == outline

    moved = "Only moved: spec.txt Lot {0}{2} is now spec.txt Lot {1}{2}".format
    assert trial.entries("ann") == [moved(7, 8, "")] + [moved(7, 8, f" {number}") for number in numbers]
    assert trial.entries("bo") == [moved(label, label + 1, " 3.4") for label in range(1, 201)]
    assert len(trial.entries("_unassigned")) == 101


# Each of 20,000 clauses refers to the one before, and every other one differs from the rest in nothing else. An
# amendment renumbers them all, and turns one reference to another clause.
def try_references(trial):
    trial.assign([(0, "spec.txt", "", "All", "ann")])
    wordings = random_wordings(random.Random(3), 10_000, 40)
    openings = ["Test" if n % 2 else f"Supply {wordings[n // 2]}" for n in range(20_000)]
    numbers = [f"{1 + n // 100}.{n % 100 + 1}" for n in range(20_100)]

    for amendment, own in enumerate([numbers[:-100], numbers[100:]]):
        targets = own[-1:] + own[:-1]
        targets[501] = targets[501 + 10_001 * amendment]
        lines = [f"{at} {opening} as clause {target} says." for at, opening, target in zip(own, openings, targets)]
        trial.publish(amendment, {"spec.txt": "\n".join(lines)})

    expected = [f"Only moved: spec.txt {was} is now spec.txt {now}" for was, now in zip(numbers, numbers[100:])]
    expected[501] = "Reworded: spec.txt 6.2, now spec.txt 7.2"
    assert trial.entries("ann") == expected and trial.entries("_unassigned") == []
    assert trial.check_once() == 0 and trial.entries("ann") == expected


# It has 20,000 clauses in 200 lots, each with a range and with a time that a colon leads to. One amendment brings
# every time forward, and keeps the old text as a copy. The next renumbers them all, brings them forward again, and
# gives the old terms to 200 new lots. The last only renumbers them, and puts a new clause in one range of each lot.
def try_look_alikes(trial):
    trial.assign([(0, "spec.txt", "Lot 7", "All", "ann")])
    chance = random.Random(4)
    lots = [random_wordings(chance, 100, 30) for _ in range(200)]

    def lot(label, section, hour, has_extra=False):
        numbers = [f"{section}.{n + 1 + (has_extra and n == 99)}" for n in range(100)]
        lines = [f"Lot {label} - Site{label}"]
        for above, number, text in zip(numbers[:1] + numbers, numbers, lots[(label - 1) % 200]):
            lines += [f"{section}.100 Insure site{label}."] if number.endswith(".101") else []
            lines += [f"{number} Supply {text} for clauses {above} to {number} by:", f"{hour}.00 on Friday."]
        return "\n".join([*lines, f"{section + 1}.1 Sign here.\n"])

    def old_lots(section, hour, has_extra=False):
        return "".join(lot(label, section, hour, has_extra) for label in range(1, 201))

    first = old_lots(1, 17)
    new_lots = "".join(lot(label, 1, 15) for label in range(201, 401))
    trial.publish(0, {"spec.txt": first})
    trial.publish(1, {"spec.txt": old_lots(1, 15), "spec-old.txt": first})
    trial.publish(2, {"spec.txt": old_lots(2, 12) + new_lots, "spec-old.txt": first})
    trial.publish(3, {"spec.txt": old_lots(1, 12, True) + new_lots, "spec-old.txt": first})

    name = "spec.txt Lot 7 {}.{}".format
    expected = [f"Reworded: {name(1, n)}" for n in range(1, 101)]
    expected += [f"Reworded: {name(1, n)}, now {name(2, n)}" for n in range(1, 101)]
    expected += [f"Only moved: {name(2, 1)} is now {name(3, 1)}"]
    expected += [f"Only moved: {name(2, n)} is now {name(1, n)}" for n in range(1, 100)]
    expected += [f"Added: {name(1, 100)}", f"Reworded: {name(2, 100)}, now {name(1, 101)}"]
    assert trial.entries("ann") == expected + [f"Only moved: {name(3, 1)} is now {name(2, 1)}"]


trials = {
    "demo": try_demo,
    "large_tender": try_large_tender,
    "long_chain": try_long_chain,
    "laid_out": try_laid_out,
    "references": try_references,
    "look_alikes": try_look_alikes,
}

with tempfile.TemporaryDirectory(dir=".") as folder:
    top = pathlib.Path(folder)
    server = portal["make_server"](top / "tenders", port, Breaking)
    threading.Thread(target=server.serve_forever, daemon=True).start()
    for name in sys.argv[1:] or trials:
        trials[name](Trial(top, name))
