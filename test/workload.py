"""A private program to record: a parent, a child with a grandchild, and a child that's orphaned."""
import os
import time

MIB = 1 << 20


def fork(work):
    pid = os.fork()
    if pid == 0:
        work()
        os._exit(0)
    return pid


def compute():
    while time.process_time() < 0.6:
        pass


def hold_memory():
    os.waitpid(fork(compute), 0)
    _held = b"x" * (80 * MIB)
    time.sleep(0.8)


def move_data():
    with open("secret-telemetry", "w+b", buffering=0) as file:
        for _ in range(20):
            file.write(b"secret!\n" * (MIB // 8))
            os.pread(file.fileno(), MIB // 2, 0)
            time.sleep(0.06)


with open("/proc/self/comm", "wb") as name:
    name.write(b"secret) Z 1 \xff")
os.waitpid(fork(hold_memory), 0)
fork(move_data)
time.sleep(0.6)
