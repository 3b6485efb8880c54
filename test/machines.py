"""What the scripts on dead machines share. They're in Python since they need a socket filter."""
import ctypes
import os
import signal
import socket
import struct
import subprocess
import sys
import tempfile
import time
from concurrent.futures import ThreadPoolExecutor

SO_ATTACH_FILTER, SO_DETACH_FILTER = 26, 27

BIG = "ENTER 2026-01-01 2026-01-02 500 0 Big"
MAPS = "ENTER 2026-01-01 2026-01-02 5 0 Flood maps"

# Long enough for the other side's system to acknowledge what was sent, and for the server to act.
MOMENT = 0.5


class Server:
    """The built program, with a port and a folder of its own."""

    def __init__(self, folder):
        command = [os.environ["PROGRAM"], "--listen", "127.0.0.1:0", "--data", f"{folder}/data"]
        self.process = subprocess.Popen(command, stdout=subprocess.PIPE, stderr=subprocess.DEVNULL)
        self.port = int(self.process.stdout.readline().rpartition(b":")[2])

    def ask(self, line, start):
        Machine(self).ask(line, start)


class Machine:
    """One client's connection."""

    def __init__(self, server, name=None):
        self.server = server
        self.socket = socket.create_connection(("127.0.0.1", server.port))
        self.unread = b""
        if name:
            self.ask(f"NAME {name}", f"OK name={name} ")

    def post(self, lines):
        self.socket.sendall(f"{lines}\n".encode())
        time.sleep(MOMENT)

    def ask(self, line, start, within=5):
        self.socket.sendall(f"{line}\n".encode())
        self.expect(start, within)

    def expect(self, start, within=5):
        reply = self.receive(within)
        assert reply and reply.startswith(start), f"expected {start!r}, and got {reply!r}"

    def expect_silence(self):
        reply = self.receive(MOMENT)
        assert reply is None, f"expected nothing, and got {reply!r}"

    def receive(self, within):
        """Returns the next line, which is empty after a close, or None if none comes in time."""
        self.socket.settimeout(within)
        try:
            while b"\n" not in self.unread and (more := self.socket.recv(65536)):
                self.unread += more
        except socket.timeout:
            return None
        line, _, self.unread = self.unread.partition(b"\n")
        return line.decode()

    def drop_off(self):
        """From now on nothing reaches this socket, so its system acknowledges nothing."""
        drop_all = ctypes.create_string_buffer(struct.pack("HBBI", 0x06, 0, 0, 0))  # ret 0
        program = struct.pack("HP", 1, ctypes.addressof(drop_all))
        self.socket.setsockopt(socket.SOL_SOCKET, SO_ATTACH_FILTER, program)
        self.dropped_at = time.monotonic()

    def drop_off_after_sending(self, lines):
        """The lines arrive, but no reply does. The server is paused so that it can't be quicker."""
        self.server.process.send_signal(signal.SIGSTOP)
        self.post(lines)
        self.drop_off()
        self.server.process.send_signal(signal.SIGCONT)

    def come_back(self):
        self.socket.setsockopt(socket.SOL_SOCKET, SO_DETACH_FILTER, 0)

    def wait_until_off_for(self, seconds):
        time.sleep(max(0, self.dropped_at + seconds - time.monotonic()))


def run(trials):
    """Runs all of the trials at once, each on a fresh server. A trial is (function, *arguments)."""
    if sys.platform != "linux":
        with open(os.environ["SKIP_FILE"], "w") as reason:
            reason.write("it needs Linux's socket filters")
        return

    with ThreadPoolExecutor(len(trials)) as pool:
        failures = [failure for failure in pool.map(attempt, trials) if failure]
    if failures:
        sys.exit("\n".join(failures))


def attempt(trial):
    function, *arguments = trial
    with tempfile.TemporaryDirectory() as folder:
        server = Server(folder)
        try:
            function(server, *arguments)
        except (AssertionError, OSError) as problem:
            words = [getattr(part, "__name__", str(part)) for part in trial]
            return f"{' '.join(words)}: {problem}"
        finally:
            server.process.send_signal(signal.SIGKILL)
            server.process.wait()
