"""What the scripts that kill the built program share."""
import subprocess
import time

MARK_OFFSET, HEADER_SIZE = 48, 64


def is_marked(docket):
    """Whether a change to this docket has been committed, and not yet finished."""
    with docket.open("rb") as file:
        return any(file.read(HEADER_SIZE)[MARK_OFFSET:])


def start_and_kill(command, is_ready, delay, stdin=None):
    """Starts a command, and kills it `delay` seconds after `is_ready` is true."""
    process = subprocess.Popen(command, stdin=stdin)
    while process.poll() is None and not is_ready():
        pass
    time.sleep(delay)
    process.kill()
    process.wait()
