#!/usr/bin/env python3
# Pauses the built program, $PROGRAM, partway through a forecast, and changes the file. A simulated
# machine can't do this, since its standard input is never a file.
import os
import shutil
import signal
import subprocess

COLUMNS, ROWS = 1000, 175
PAUSE_AFTER = 1_000_000  # Just past the aurora grid.
DATE = b"2027-01-07\n"
HERE = os.path.dirname(os.path.abspath(__file__))


def forecast(aurora, low):
    def grid(name, reading):
        return f"{name}\n" + (" ".join([f"{reading:3}"] * COLUMNS) + "\n") * ROWS

    text = grid("aurora", aurora) + grid("glow", 0) + grid("middle", 0) + grid("high", 0)
    for hour in range(16, 32):
        text += f"hour {hour % 24:02}:00 sun -30 moon -5\n" + grid("low", low)
    return (text + "end\n").encode()


# Each says CANCEL, but the old one's aurora with the new one's cloud would say GO. Wherever one is
# joined to the other, the text is valid. With 100 it wouldn't be, as "100" and "  0" can make "1 0".
OLD, NEW = forecast(aurora=99, low=99), forecast(aurora=0, low=0)


def bytes_read(process):
    try:
        with open(f"/proc/{process.pid}/io") as counts:
            return int(counts.readline().removeprefix("rchar:"))
    except PermissionError:  # Only root may look once it has ended.
        return len(OLD)


def has_ended(process, waits_for):
    report = os.waitid(os.P_PID, process.pid, os.WEXITED | os.WNOWAIT | waits_for)
    return report is not None and report.si_code != os.CLD_STOPPED


def pause_partway(process):
    """Returns False if the program was too quick, and has read the whole forecast."""
    while bytes_read(process) < PAUSE_AFTER and not has_ended(process, os.WNOHANG):
        pass
    os.kill(process.pid, signal.SIGSTOP)
    return not has_ended(process, os.WSTOPPED) and bytes_read(process) < len(OLD)


def run_during(change, command):
    """Returns the exit code, the output and the error."""
    top = DATE if "read day" in command else b""
    with open("live.txt", "wb") as file:
        file.write(top + OLD)
    os.utime("live.txt", (0, 0))  # So the change isn't in the same tick of the disk's clock.

    script = command.replace("aurora", 'exec "$PROGRAM"')
    pipes = dict(stdout=subprocess.PIPE, stderr=subprocess.PIPE, encoding="utf-8")
    for _ in range(200):
        with subprocess.Popen(script, shell=True, **pipes) as process:
            try:
                if pause_partway(process):
                    change(top)
                    process.send_signal(signal.SIGCONT)
                    output, error = process.communicate(timeout=60)
                    return process.returncode, output, error
            finally:
                process.kill()
    raise AssertionError(f"never paused in time: {command}")


def save_over(top):
    with open("live.txt", "r+b") as file:
        file.write(top + NEW)


def empty_and_save(top):
    with open("live.txt", "wb") as file:
        file.write(top + NEW)


def correct_a_reading_that_was_read(top):
    with open("live.txt", "r+b") as file:
        file.write(top + b"aurora\n  0")


def add_a_comment_and_keep_the_time(_):
    with open("live.txt", "ab") as file:
        file.write(b"# Revised\n")
    os.utime("live.txt", (0, 0))


def cut_short(_):
    os.truncate("live.txt", len(OLD) // 2)


def leave_alone(_):
    pass


def rename_over(top):
    with open("download.txt", "wb") as file:
        file.write(top + b"end\n")
    os.rename("download.txt", "live.txt")


def remove(_):
    os.remove("live.txt")


# The ways to hand over a file, and what an error then calls it.
COMMANDS = {
    "aurora plan.json live.txt": "live.txt",
    "aurora plan.json /dev/stdin < live.txt": "/dev/stdin",
    "aurora plan.json /dev/fd/3 3<> live.txt": "/dev/fd/3",
    "aurora plan.json - < live.txt": "standard input",
    "aurora plan.json - <> live.txt": "standard input",
    "{ read day; aurora plan.json -; } < live.txt": "standard input",
    "{ read day; aurora plan.json -; } <> live.txt": "standard input",
    "{ read day; aurora plan.json - --scores; } < live.txt": "standard input",
}

shutil.copy(f"{HERE}/../example/plan.json", "plan.json")
faults = []


def expect(change, command, is_right):
    code, output, error = run_during(change, command)
    if not is_right((code, output, error)):
        faults.append(f"{command}, {change.__name__}: exit code {code}, {error or output[-80:]!r}")


for command, name in COMMANDS.items():
    refusal = (2, "", f'aurora: "{name}": it has changed since it was read\n')
    for change in [
        save_over,
        empty_and_save,
        correct_a_reading_that_was_read,
        add_a_comment_and_keep_the_time,
    ]:
        expect(change, command, lambda outcome: outcome == refusal)

    # This is refused where the file ends, with a message that depends on how it was being read.
    expect(cut_short, command, lambda outcome: outcome[:2] == (2, ""))

    # The file that was opened hasn't changed, so it's read from where the script left off.
    options = ["--scores"] if "--scores" in command else []
    piped = [os.environ["PROGRAM"], "plan.json", "-", *options]
    answer = subprocess.run(piped, input=OLD, capture_output=True, check=True).stdout.decode()
    for change in [leave_alone, rename_over, remove]:
        expect(change, command, lambda outcome: outcome == (0, answer, ""))

assert not faults, "\n".join(faults)

# A named pipe's time moves on with each write, and that isn't a change.
os.mkfifo("pipe")
script = 'exec "$PROGRAM" plan.json - < pipe'
with subprocess.Popen(script, shell=True, stdout=subprocess.DEVNULL) as process:
    with open("pipe", "wb") as pipe:
        pipe.write(OLD)
        pipe.flush()
        os.utime("pipe", (0, 0))
assert process.returncode == 0
