"""Runs the built program for the other scripts, and takes its report apart."""
import os
import re
import subprocess
import sys
import tempfile
from concurrent.futures import ThreadPoolExecutor
from pathlib import Path


class Report:
    def __init__(self, source, order, columns, options=()):
        inputs = {"steps.py": source, "order.txt": "\n".join(order), "columns.csv": ",".join(columns)}
        with tempfile.TemporaryDirectory(dir=".") as folder:
            for name, text in inputs.items():
                Path(folder, name).write_text(text)
            run = subprocess.run([os.environ["PROGRAM"], *options, *inputs], cwd=folder, capture_output=True, text=True)
        assert run.returncode in (0, 1), f"{source}\n{run.stderr}"
        assert run.stderr == "", f"a report came with this on standard error:\n{run.stderr}"
        self.text, self.exit_code = run.stdout, run.returncode

    def section(self, title):
        found = re.search(rf"^{title}\n((?:  .*\n)+)", self.text, re.MULTILINE)
        return found[1] if found else ""

    def steps_marked(self, mark):
        """Maps the name of each step that has this after it to the lines that describe it."""
        found = re.findall(rf"^  \d+\. (\w+){re.escape(mark)}\n((?: {{7}}.*\n)*)", self.section("Steps"), re.MULTILINE)
        return {name: [line.strip() for line in lines.splitlines()] for name, lines in found}

    def certain_steps(self):
        return self.steps_marked("")

    def uncertain_steps(self):
        return self.steps_marked(" (uncertain)")

    def dropped(self):
        """Returns the name of each step that may drop a field that it needs, with that field."""
        return set(re.findall(r'^  (\w+) .* needs "(\w+)" .* dropped', self.section("Missing fields"), re.MULTILINE))

    def missing(self):
        """Returns the place of each step that may not find a field, with that field."""
        found = re.findall(r'^  \w+ \(step (\d+)\) needs "(\w+)"', self.section("Missing fields"), re.MULTILINE)
        return {(int(number) - 1, field) for number, field in found}

    def refusers(self):
        found = re.findall(r"\(step (\d+)\) refuses every record", self.section("Missing fields"))
        return {int(number) - 1 for number in found}

    def settled(self, place, verb):
        found = re.search(rf"\(step {place + 1}\) {verb} (.*)", self.section("Settled by this collection"))
        return set(re.findall(r'"(\w+)"', found[1])) if found else set()

    def overwritten(self):
        """Returns each field, the place and line that its value came from, and the place that overwrites it."""
        found = re.findall(
            r'\(step (\d+)\) overwrites "(\w+)".*\n.* (?:own value|\(step (\d+)\) wrote at line (\d+))',
            self.section("Overwritten unread"),
        )
        return {(field, (int(step) - 1, int(line)) if step else None, int(by) - 1) for by, field, step, line in found}

    def overwriting_lines(self):
        """Returns each field, the place that overwrites a value that it was given there, and the line that does."""
        found = re.findall(
            r'\(step (\d+)\) overwrites "(\w+)" at line (\d+).*\n(?!.*\(step \1\))', self.section("Overwritten unread")
        )
        return {(field, int(by) - 1, int(line)) for by, field, line in found}

    def proposal(self):
        return [line.split()[0] for line in self.section("Proposed order").splitlines()]


def check_each(pipelines, check, options=()):
    """Traces each (source, order, columns), and returns what `check` says of it and its report."""
    with ThreadPoolExecutor(3) as pool:
        reports = list(pool.map(lambda pipeline: Report(*pipeline, options), pipelines))
    outcomes = []
    for (source, order, columns), report in zip(pipelines, reports):
        try:
            outcomes.append(check(source, order, columns, report))
        except AssertionError as error:
            sys.exit(f"{source}\nOrder: {order}\nColumns: {columns}\n\n{report.text}\nBut {error}.")
    return outcomes
