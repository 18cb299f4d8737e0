#!/bin/sh
# Runs the built program, $PROGRAM, on real files. It starts in an empty folder.
set -eu

# wait_for TEST...: waits up to eight seconds for the test to pass.
wait_for() {
  for _ in $(seq 80); do
    if "$@"; then return; fi
    sleep 0.1
  done
  echo "still not true: $*"
  cat log
  exit 1
}

# list ROW...: replaces the register by a rename, as an editor does.
list() {
  printf '%s\n' figure,value,words,release "$@" 'end of register' > register.new
  mv register.new register.csv
}

mkdir staging public
list 'CPI,4.73%,inflation,2999-01-01 10:00'
"$PROGRAM" --register register.csv --staging staging --public public --notes notes 2> log &
gate=$!
trap 'kill $gate 2> /dev/null || true' EXIT

echo 'Inflation was 4,7 %' > staging/cpi.html
echo Bula > staging/index.html
wait_for cmp -s staging/index.html public/index.html
wait_for grep -qs 'Found as: 4,7' notes/held/cpi.html.txt
test "$(stat -c %A notes/held/cpi.html.txt | cut -c 8-)" = ---
test ! -e public/cpi.html

# The page goes out by itself, and not before its time.
release=$(($(date +%s) + 3))
list "CPI,4.73%,inflation,$(date -u -d "@$release" '+%F %TZ')"
wait_for cmp -s staging/cpi.html public/cpi.html
test "$(date +%s)" -ge $release
