#!/usr/bin/env python3
# On a terminal, a command's rig waits for Enter, and Ctrl-C stops it.
import os
import pty
import signal

RIG = """
echo $$ > pid
echo waiting > run.log
printf 'Press Enter: '
read -r answer
echo 'moving the arm' >> run.log
sleep 60
"""


def read_until(terminal, text):
    shown = b""
    while text not in shown:
        try:
            shown += os.read(terminal, 4096)
        except OSError:
            raise SystemExit(f"never shown: {text}, after {shown}")
    return shown


signal.alarm(50)
for trap in ["", "trap 'exit 0' INT"]:
    pid, terminal = pty.fork()
    if pid == 0:
        signal.signal(signal.SIGINT, signal.SIG_DFL)
        program = os.environ["PROGRAM"]
        os.execv(program, [program, "--idle", "20s", "run.log", "--", "sh", "-c", trap + RIG])

    shown = read_until(terminal, b"Press Enter: ")
    os.write(terminal, b"\n")
    shown += read_until(terminal, b"run.log: moving the arm")
    assert b"\x1b[K" not in shown, "the prompt may have been erased"

    os.write(terminal, b"\x03")
    read_until(terminal, b"Stopped at: run.log:2: moving the arm")
    assert os.waitstatus_to_exitcode(os.waitpid(pid, 0)[1]) == -signal.SIGINT
    assert not os.path.exists(f"/proc/{int(open('pid').read())}"), "the rig is left"
    os.close(terminal)
    os.remove("run.log")
