"""What the scripts share: a console, and a way to run the built server."""
import os
import socket
import subprocess
import time

PORT = int(os.environ["PORT"])


class Console:
    def __init__(self, grid, reply="ready", address="127.0.0.1", buffer_size=None):
        self.socket = socket.socket()
        self.socket.settimeout(60)
        if buffer_size:  # Otherwise the system's buffers hide how much the server takes.
            self.socket.setsockopt(socket.SOL_SOCKET, socket.SO_RCVBUF, buffer_size)
            self.socket.setsockopt(socket.SOL_SOCKET, socket.SO_SNDBUF, buffer_size)
        self.socket.bind((address, 0))
        self.socket.connect(("127.0.0.1", PORT))
        self.lines = self.socket.makefile()
        self.send(grid)
        if reply:
            self.expect(reply)

    def __enter__(self):
        return self

    def __exit__(self, *_):
        self.lines.close()
        self.socket.close()

    def send(self, text):
        self.socket.sendall(text.encode())

    def receive(self):
        return self.lines.readline().rstrip("\n")

    def expect(self, *lines):
        for line in lines:
            received = self.receive()
            assert received == line, f"expected {line!r}, received {received!r}"

    def read_slowly(self, bytes_per_second, seconds):
        """Returns what's read at a steady speed, which may end in mid-line."""
        pieces, started = [], time.monotonic()
        for tick in range(seconds * 10):
            time.sleep(max(started + tick / 10 - time.monotonic(), 0))
            pieces.append(self.lines.read(bytes_per_second // 10))
        return "".join(pieces)


def peak_mib(server):
    with open(f"/proc/{server.pid}/status") as status:
        return next(int(line.split()[1]) >> 10 for line in status if line.startswith("VmHWM"))


def run(memory, checks, *arguments):
    # On one core, drills have to take turns.
    environment = {**os.environ, "STET_MEMORY": memory, "STET_CORES": "1"}
    command = [os.environ["PROGRAM"], "--listen", f"127.0.0.1:{PORT}"]
    server = subprocess.Popen(command, stdout=subprocess.PIPE, env=environment)
    try:
        assert server.stdout.readline().startswith(b"listening on")
        for check in checks:
            started = time.monotonic()
            check(server, *arguments)
            print(f"{check.__name__}: {time.monotonic() - started:.2f} s")
    finally:
        server.kill()
        server.wait()
