"""What the timing scripts share. Importing this also lets them import test/harness.py."""
import subprocess
import sys
from pathlib import Path

SLOW = Path(__file__).resolve().parent
sys.path.append(str(SLOW.parent / "test"))


def write_load(path, *shape):
    """Writes one of make_load.py's tables."""
    with open(path, "w") as file:
        subprocess.run([sys.executable, SLOW / "make_load.py", *shape], stdout=file, check=True)
