#!/bin/sh
# Runs the built program, $PROGRAM, with no privileges, on another user's drafts. The kernel then
# won't say whether they're open. It starts in an empty folder.
set -eu
. "$(dirname "$0")/helpers.sh"

unprivileged='setpriv --bounding-set=-all --inh-caps=-all'
touch probe
if ! { chown 54321 probe && $unprivileged true; } 2> /dev/null; then
  echo 'it has to give files away, and to drop its privileges with setpriv' > "$SKIP_FILE"
  exit 0
fi

umask 022
mkdir staging public
list 'CPI,4.73%,inflation,2999-01-01 10:00'
$unprivileged "$PROGRAM" --register register.csv --staging staging --public public \
  --notes notes 2> log &
gate=$!
trap 'kill $gate 2> /dev/null || true' EXIT
within 20 grep -q 'figures in the register' log

# A shell is too slow to write to a new folder before the gate has begun to watch it.
python3 - <<'END'
import os, subprocess, time

def begin(name, text):
    os.makedirs(os.path.dirname(f"staging/{name}"), exist_ok=True)
    file = open(f"staging/{name}", "wb", buffering=0)
    os.fchown(file.fileno(), 54321, -1)
    file.write(text)
    return file

begin("april/index.html", b"<p>Bula!</p>").close()
begin("index.html", b"<p>Bula!</p>").close()
halves = [begin(name, b"<p>4.73% was the") for name in ["march/cpi.html", "cpi.html"]]
time.sleep(2)
subprocess.run(["touch", "staging/cpi.html"], check=True)
time.sleep(8)
for file in halves:
    file.write(b" rate of inflation.</p>")
    file.close()
END

test -e public/index.html
for name in march/cpi.html cpi.html; do
  within 8 grep -qs 'Found as: 4.73' notes/held/$name.txt
  test ! -e public/$name
done
within 25 cmp -s staging/april/index.html public/april/index.html
