# Helpers for the scripts that limit what a texture of thousands of patches costs. Times are the
# processor's, since the scripts run side by side. Memory is measured by hand.
import os
import random
import resource
import subprocess

PROGRAM = os.environ["PROGRAM"]
rng = random.Random(1)


# Returns what the program printed, and how long it took.
def run(*arguments, seconds):
    before = sum(resource.getrusage(resource.RUSAGE_CHILDREN)[:2])
    ran = subprocess.run([PROGRAM, *arguments], capture_output=True, text=True, timeout=4 * seconds)
    taken = sum(resource.getrusage(resource.RUSAGE_CHILDREN)[:2]) - before
    assert ran.returncode == 0, ran
    assert taken < seconds, f"{arguments} took {taken:.1f} seconds"
    return ran.stdout, taken


# Saves the layers on a white page as NAME, and flattens it to NAME.flat. Returns the number of
# layers that are left, and how long it took.
def flatten(name, height, layers, seconds):
    with open(name, "w") as file:
        file.write("\n".join([f"page 800 {height} patch 0 0 800 {height} #fffdf7", *layers]))
    report, taken = run("flatten", name, f"{name}.flat", seconds=seconds)
    return int(report.split("after: ")[1].split()[0].replace(",", "")), taken


def art(height):
    return [
        f"patch {i * 37 % 800} {i * 19} {5 + i * 13 % 300} {5 + i * 29 % 300} #{i * 1741:06x}"
        for i in range(height * 5000 // 96_000)
    ]


def lettering(height):
    return [f'lettering "{i}" {60 + i % 2 * 400} {i * 435} 300 200' for i in range(height // 435)]


def group(settings, layers):
    return [f"group {settings} {{", *layers, "}"]


def shuffled(layers):
    return rng.sample(layers, len(layers))
