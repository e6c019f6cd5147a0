#!/usr/bin/env python3
# Runs the built program, $PROGRAM, against the demo's portal over a real socket: first on the demo, and then on a
# tender that's larger than any real one.
import collections
import os
import pathlib
import random
import runpy
import shutil
import subprocess
import threading
import time

demo = pathlib.Path(__file__).resolve().parent.parent / "demo"
portal = runpy.run_path(str(demo / "portal.py"))
shutil.copytree(demo, "demo")
bid = pathlib.Path("demo/bid")
port = int(os.environ["PORT"])
config = bid / "config.json"
config.write_text(config.read_text().replace("8090", str(port)))


class Breaking(portal["Portal"]):
    # While this is set, a document stops halfway, after a length that's "stated" or "unstated".
    length = None

    def send_document(self, body):
        if not Breaking.length:
            return self.reply(body)
        self.send_response(200)
        if Breaking.length == "stated":
            self.send_header("Content-Length", str(len(body)))
        self.end_headers()
        self.wfile.write(body[: len(body) // 2])


server = portal["make_server"]("demo/tenders", port, Breaking)
threading.Thread(target=server.serve_forever, daemon=True).start()


def check_once():
    started = time.monotonic()
    code = subprocess.run([os.environ["PROGRAM"], bid, "--once"], timeout=120, stdout=subprocess.DEVNULL).returncode
    print(f"exit code {code} after {time.monotonic() - started:.1f} s")
    return code


def entries(reader):
    lines = (bid / "lists" / f"{reader}.txt").read_text().splitlines()
    return [line[2:] for line in lines if line.startswith("- ")]


def try_demo():
    assert check_once() == 0
    shutil.move("demo/amendment-1", "demo/tenders/T-104/1")
    for Breaking.length in ["stated", "unstated"]:
        assert check_once() == 1 and entries("bo") == []
    Breaking.length = None

    expected = ["Reworded: spec.txt 2.1, now spec.txt 3.1", "Only moved: spec.txt 3.1 is now spec.txt 4.1"]
    watcher = subprocess.Popen([os.environ["PROGRAM"], bid], stdout=subprocess.DEVNULL)
    try:
        deadline = time.monotonic() + 60
        while entries("bo") != expected:
            assert time.monotonic() < deadline and watcher.poll() is None, entries("bo")
            time.sleep(0.05)
        assert check_once() == 2  # The running watcher has the folder.
    finally:
        watcher.kill()
        watcher.wait()

    assert check_once() == 0 and entries("bo") == expected
    assert entries("_unassigned") == ["Added: spec.txt 2", "Added: spec.txt 2.1"]


# It has 20,000 clauses in 8 MB, and 5,000 answers. One amendment moves every clause, and the next rewords them all.
def try_large_tender():
    chance = random.Random(1)
    words = [f"word{n}" for n in range(5000)]
    wordings = [" ".join(chance.choices(words, k=40)) for _ in range(20_000)]

    def publish(amendment, first_section, party):
        folder = pathlib.Path(f"demo/tenders/T-900/{amendment}")
        folder.mkdir(parents=True)
        lines = [f"{first_section + n // 100}.{n % 100 + 1} The {party} shall {text}." for n, text in enumerate(wordings)]
        (folder / "spec.txt").write_text("\n".join(lines))
        assert check_once() == 0

    config.write_text(config.read_text().replace('"school": "T-104"', '"large": "T-900"'))
    rows = [f"large,0,spec.txt,{1 + n // 100}.{n % 100 + 1},Answer {n},w{n % 40}" for n in range(0, 20_000, 4)]
    (bid / "answers.csv").write_text("\n".join(["tender,amendment,document,clause,answer,writer", *rows]))
    publish(0, 1, "Builder")
    publish(1, 2, "Builder")
    publish(2, 3, "Supplier")

    own = [(n // 100, n % 100 + 1) for n in range(0, 20_000, 40)]
    moved = [f"Only moved: spec.txt {a + 1}.{b} is now spec.txt {a + 2}.{b}" for a, b in own]
    reworded = [f"Reworded: spec.txt {a + 2}.{b}, now spec.txt {a + 3}.{b}" for a, b in own]
    assert entries("w0") == moved + reworded
    assert len(entries("_unassigned")) == 15_000

    # Then each of its 200 sections, which have no headings, is given a row. A third amendment renames the document,
    # takes the first clause from each section, and adds one at its end.
    def assign_sections(amendment, document):
        rows = [f"large,{amendment},{document},{section},Section {section},ann" for section in range(3, 203)]
        (bid / "answers.csv").write_text("\n".join(["tender,amendment,document,clause,answer,writer", *rows]))
        assert check_once() == 0 and entries("_unassigned") == []

    lines = []
    for n, line in enumerate(pathlib.Path("demo/tenders/T-900/2/spec.txt").read_text().splitlines()):
        lines += [line] if n % 100 > 0 else []
        lines += [f"{3 + n // 100}.101 Insure part {n}."] if n % 100 == 99 else []
    pathlib.Path("demo/tenders/T-900/3").mkdir()
    pathlib.Path("demo/tenders/T-900/3/spec-b.txt").write_text("\n".join(lines))
    assign_sections(2, "spec.txt")
    kinds = collections.Counter(entry.split(":")[0] for entry in entries("ann"))
    assert kinds == {"Only moved": 19_800, "Added": 200, "Removed": 200}
    assign_sections(3, "spec-b.txt")
    assert entries("ann") == []


# Each of 10,000 guarantees becomes what the next section's was, in an amendment that's saved as UTF-16.
def try_long_chain():
    config.write_text(config.read_text().replace('"large": "T-900"', '"chain": "T-901"'))
    (bid / "answers.csv").write_text("tender,amendment,document,clause,answer,writer\nchain,0,spec.txt,,All,ann")
    sections = [f"{1 + n // 100}.{n % 100 + 1}" for n in range(10_000)]
    for amendment, encoding in enumerate(["utf-8", "utf-16"]):
        folder = pathlib.Path(f"demo/tenders/T-901/{amendment}")
        folder.mkdir(parents=True)
        lines = [f"{at} Trade{n}.\n{at}.1 The guarantee is {n + amendment} years." for n, at in enumerate(sections)]
        (folder / "spec.txt").write_text("\n".join(lines), encoding=encoding)
        assert check_once() == 0

    assert entries("ann") == [f"Reworded: spec.txt {at}.1" for at in sections]


# It has 200 lots of 100 clauses, on 2,000 pages. An amendment puts a new lot first, and moves every page break.
def try_laid_out():
    config.write_text(config.read_text().replace('"chain": "T-901"', '"lots": "T-902"'))
    rows = [f"lots,0,spec.txt,{clause},Answer,{writer}" for clause, writer in [("lot 7", "ann"), ("3.4", "bo")]]
    (bid / "answers.csv").write_text("\n".join(["tender,amendment,document,clause,answer,writer", *rows]))
    chance = random.Random(2)
    words = [f"word{n}" for n in range(5000)]
    lots = [[" ".join(chance.choices(words, k=40)) for _ in range(100)] for _ in range(201)]
    numbers = [f"{1 + n // 10}.{n % 10 + 1}" for n in range(100)]

    for amendment, (own, page_size) in enumerate([(lots[1:], 21), (lots, 20)]):
        lines, outline = [], ["spec.txt: Hillside School Rev A"]
        for label, wordings in enumerate(own, 1):
            lines.append(f"LOT {label}")
            outline.append(f"spec.txt Lot {label}:")
            for number, text in zip(numbers, wordings):
                lines += [f"{number} Supply", f"{text}."]
                outline.append(f"spec.txt Lot {label} {number}: Supply {text}.")
        pages = [lines[at : at + page_size] for at in range(0, len(lines), page_size)]
        document = pathlib.Path(f"demo/tenders/T-902/{amendment}/spec.txt")
        document.parent.mkdir(parents=True)
        document.write_text("".join("\n".join(["Hillside School\n", *page, f"\nRev A   {n}\n\f"]) for n, page in enumerate(pages, 1)))
        assert subprocess.check_output([os.environ["PROGRAM"], "--outline", document], text=True).splitlines() == outline
        assert check_once() == 0

    moved = "Only moved: spec.txt Lot {0}{2} is now spec.txt Lot {1}{2}".format
    assert entries("ann") == [moved(7, 8, "")] + [moved(7, 8, f" {number}") for number in numbers]
    assert entries("bo") == [moved(label, label + 1, " 3.4") for label in range(1, 201)]
    assert len(entries("_unassigned")) == 101


# Each of 20,000 clauses refers to the one before, and every other one differs from the rest in nothing else. An
# amendment renumbers them all, and turns one reference to another clause.
def try_references():
    config.write_text(config.read_text().replace('"lots": "T-902"', '"cited": "T-903"'))
    (bid / "answers.csv").write_text("tender,amendment,document,clause,answer,writer\ncited,0,spec.txt,,All,ann")
    chance = random.Random(3)
    words = [f"word{n}" for n in range(5000)]
    openings = ["Test" if n % 2 else f"Supply {' '.join(chance.choices(words, k=40))}" for n in range(20_000)]
    numbers = [f"{1 + n // 100}.{n % 100 + 1}" for n in range(20_100)]

    for amendment, own in enumerate([numbers[:-100], numbers[100:]]):
        targets = own[-1:] + own[:-1]
        targets[501] = targets[501 + 10_001 * amendment]
        folder = pathlib.Path(f"demo/tenders/T-903/{amendment}")
        folder.mkdir(parents=True)
        lines = [f"{at} {opening} as clause {target} says." for at, opening, target in zip(own, openings, targets)]
        (folder / "spec.txt").write_text("\n".join(lines))
        assert check_once() == 0

    expected = [f"Only moved: spec.txt {was} is now spec.txt {now}" for was, now in zip(numbers, numbers[100:])]
    expected[501] = "Reworded: spec.txt 6.2, now spec.txt 7.2"
    assert entries("ann") == expected and entries("_unassigned") == []
    assert check_once() == 0 and entries("ann") == expected


# It has 20,000 clauses in 200 lots, each with a range and with a time that a colon leads to. One amendment brings
# every time forward, and keeps the old text as a copy. The next renumbers them all, brings them forward again, and
# gives the old terms to 200 new lots. The last only renumbers them, and puts a new clause in one range of each lot.
def try_look_alikes():
    config.write_text(config.read_text().replace('"cited": "T-903"', '"copied": "T-904"'))
    (bid / "answers.csv").write_text("tender,amendment,document,clause,answer,writer\ncopied,0,spec.txt,Lot 7,All,ann")
    chance = random.Random(4)
    words = [f"word{n}" for n in range(5000)]
    lots = [[" ".join(chance.choices(words, k=30)) for _ in range(100)] for _ in range(200)]

    def lot(label, section, hour, has_extra=False):
        numbers = [f"{section}.{n + 1 + (has_extra and n == 99)}" for n in range(100)]
        lines = [f"Lot {label} - Site{label}"]
        for above, number, text in zip(numbers[:1] + numbers, numbers, lots[(label - 1) % 200]):
            lines += [f"{section}.100 Insure site{label}."] if number.endswith(".101") else []
            lines += [f"{number} Supply {text} for clauses {above} to {number} by:", f"{hour}.00 on Friday."]
        return "\n".join([*lines, f"{section + 1}.1 Sign here.\n"])

    def publish(amendment, *texts):
        folder = pathlib.Path(f"demo/tenders/T-904/{amendment}")
        folder.mkdir(parents=True)
        for name, text in zip(["spec.txt", "spec-old.txt"], texts):
            (folder / name).write_text("".join(text))
        assert check_once() == 0

    first = [lot(label, 1, 17) for label in range(1, 201)]
    new_lots = [lot(label, 1, 15) for label in range(201, 401)]
    publish(0, first)
    publish(1, [lot(label, 1, 15) for label in range(1, 201)], first)
    publish(2, [lot(label, 2, 12) for label in range(1, 201)] + new_lots, first)
    publish(3, [lot(label, 1, 12, True) for label in range(1, 201)] + new_lots, first)

    name = "spec.txt Lot 7 {}.{}".format
    expected = [f"Reworded: {name(1, n)}" for n in range(1, 101)]
    expected += [f"Reworded: {name(1, n)}, now {name(2, n)}" for n in range(1, 101)]
    expected += [f"Only moved: {name(2, 1)} is now {name(3, 1)}"]
    expected += [f"Only moved: {name(2, n)} is now {name(1, n)}" for n in range(1, 100)]
    expected += [f"Added: {name(1, 100)}", f"Reworded: {name(2, 100)}, now {name(1, 101)}"]
    assert entries("ann") == expected + [f"Only moved: {name(3, 1)} is now {name(2, 1)}"]


try_demo()
try_large_tender()
try_long_chain()
try_laid_out()
try_references()
try_look_alikes()
