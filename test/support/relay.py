"""Starts the built relay for a test script."""
import contextlib
import os
import socket
import subprocess
import tempfile
import threading
import time

CLIENT_PORT = int(os.environ["PORT"])
SERVER_PORT, REPORT_PORT = CLIENT_PORT + 1, CLIENT_PORT + 2


@contextlib.contextmanager
def running(draft_path):
    command = [os.environ["PROGRAM"], "--draft", draft_path, "--timeout", "60s"]
    for name, port in [("client", CLIENT_PORT), ("server", SERVER_PORT), ("report", REPORT_PORT)]:
        command += [f"--{name}", f"127.0.0.1:{port}"]
    with tempfile.TemporaryFile() as output:
        relay = subprocess.Popen(command, stdout=output)
        try:
            wait_until(lambda: os.pread(output.fileno(), 1000, 0).count(b"\n") >= 3)
            yield relay
            relay.terminate()
            assert relay.wait(30) == 0, "the relay didn't stop cleanly"
        finally:
            relay.kill()


def dial(port):
    return socket.create_connection(("127.0.0.1", port), timeout=120)


def send_and_close(connection, data):
    def send():
        connection.sendall(data)
        connection.shutdown(socket.SHUT_WR)

    threading.Thread(target=send, daemon=True).start()


def read_all(connection):
    with connection.makefile("rb") as stream:
        return stream.read()


def report():
    with dial(REPORT_PORT) as connection:
        return read_all(connection).decode()


def wait_until(condition):
    deadline = time.monotonic() + 120
    while not condition():
        assert time.monotonic() < deadline, "timed out"
        time.sleep(0.05)


def play_campaign(draft_path, play_run, max_runs=50):
    """Calls play_run until the campaign has finished, or max_runs times, and returns the report."""
    with running(draft_path):
        for _ in range(max_runs):
            play_run()
            text = report()
            if text.startswith("Finished"):
                break
    return text
