#!/usr/bin/env python3
# Tries the built program, $PROGRAM, on a real connection that's reset partway through a line.
import os
import socket
import subprocess

whole_lines = b'{"at":1,"op":"delete","shop":"a"}\n{"at":1,"op":"delete","shop":"b"}\n'
sender, receiver = socket.socketpair()
sender.sendall(whole_lines + b'{"at":2,"op":"delete","shop":"c"}')

# Closing a socket that has unread bytes resets the connection.
receiver.sendall(b"unread")
sender.close()

run = subprocess.run([os.environ["PROGRAM"]], stdin=receiver, capture_output=True, timeout=60)
message = b'coalesce: "standard input": the system reported an error; stopped after line 2\n'
assert (run.returncode, run.stdout, run.stderr) == (2, whole_lines, message), run
