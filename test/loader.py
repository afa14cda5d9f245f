#!/usr/bin/env python3
# Tries the built program, $PROGRAM, with --state and an index's loader that dies with a line unread.
import os
import select
import subprocess

PROGRAM = os.environ["PROGRAM"]
NEW = b"coalesce: new state folder: output is numbered from 1\n"
ADVICE = b"; restart with --resend-after and the last number that the index kept\n"
PIPE = subprocess.PIPE


def takedown(seq):
    return b'{"seq":%d,"at":0,"op":"takedown","shop":"s%d"}\n' % (seq, seq)


with subprocess.Popen([PROGRAM, "--state", "kept"], stdin=PIPE, stdout=PIPE, stderr=PIPE) as child:
    os.write(child.stdin.fileno(), takedown(1))
    assert select.select([child.stdout], [], [], 60)[0]
    child.stdout.close()
    os.write(child.stdin.fileno(), takedown(2))
    assert child.wait(60) == 141
    errors = child.stderr.read()
    assert errors == NEW + b"coalesce: output was lost: it's closed" + ADVICE, errors

# Following the advice brings back the line that was in the pipe.
resend = [PROGRAM, "--state", "kept", "--resend-after", "0"]
run = subprocess.run(resend, input=b"", capture_output=True, timeout=60)
assert (run.returncode, run.stdout, run.stderr) == (0, takedown(1) + takedown(2), b""), run

# The same advice is given when the output's disk is full.
with open("/dev/full", "wb") as full:
    run = subprocess.run(resend, input=b"", stdout=full, stderr=PIPE, timeout=60)
message = b"coalesce: output was lost: the disk is full" + ADVICE
assert (run.returncode, run.stderr) == (101, message), run
