# How the Python scripts run the built program. Each run has a limit in seconds of the processor's
# time, since the scripts run side by side. Memory is measured by hand.
import collections
import os
import resource
import subprocess

PROGRAM = os.environ["PROGRAM"]

Ran = collections.namedtuple("Ran", ["lines", "seconds"])
Flattened = collections.namedtuple("Flattened", ["layers", "seconds"])


def processor_time():
    usage = resource.getrusage(resource.RUSAGE_CHILDREN)
    return usage.ru_utime + usage.ru_stime


# Expects this exit code. A success may only print to standard output, and a refusal to standard
# error. Returns the lines that were printed, and how long it took.
def run(*arguments, seconds=30, code=0):
    before = processor_time()
    ran = subprocess.run(
        [PROGRAM, *arguments], capture_output=True, encoding="utf-8", timeout=4 * seconds
    )
    taken = processor_time() - before
    printed, other = (ran.stderr, ran.stdout) if code else (ran.stdout, ran.stderr)
    assert ran.returncode == code and not other, ran
    assert taken < seconds, f"{arguments} took {taken:.1f} seconds"
    return Ran(printed.splitlines(), taken)


def write(path, contents):
    with open(path, "wb") as file:
        file.write(contents.encode() if isinstance(contents, str) else contents)


# Runs the function that follows, in a new folder of its own.
def case(function):
    os.mkdir(function.__name__)
    os.chdir(function.__name__)
    function()
    os.chdir("..")


# Saves an episode's lines as NAME, and flattens it to NAME.flat. Returns the number of layers that
# are left, and how long it took.
def flatten(name, lines, seconds=60):
    write(name, "\n".join(lines))
    (_, after, verdict), taken = run("flatten", name, f"{name}.flat", seconds=seconds)
    assert after.startswith("after: ") and verdict.startswith("identical"), (after, verdict)
    return Flattened(int(after.split()[1].replace(",", "")), taken)
