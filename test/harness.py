"""What the scripts in this folder share. It has no #! line, so it isn't run as one of them."""
import contextlib
import os
import socket
import subprocess

PORT = int(os.environ["PORT"])


@contextlib.contextmanager
def server(stations, seed):
    """Runs the built program, and expects it to shut down cleanly afterward."""
    arguments = ["--listen", f"127.0.0.1:{PORT}", "--stations", str(stations), "--seed", str(seed)]
    process = subprocess.Popen([os.environ["PROGRAM"], *arguments], stdout=subprocess.PIPE)
    try:
        assert process.stdout.readline().startswith(b"listening on")
        yield
        process.terminate()
        assert process.wait(10) == 0
    finally:
        process.kill()


class Client:
    def __init__(self):
        self.socket = socket.create_connection(("127.0.0.1", PORT), timeout=30)
        self.lines = self.socket.makefile()

    def ask(self, command):
        """Returns all that arrives up to the end of the reply, which a bad command marks."""
        self.socket.sendall(f"{command}\nover\n".encode())
        reply = []
        for line in self.lines:
            if line.startswith("? That isn't a command."):
                return "".join(reply)
            reply.append(line)
        raise AssertionError(f"the server hung up after: {''.join(reply)}")

    def hang_up(self):
        self.lines.close()
        self.socket.close()
