#!/bin/sh
# Runs the built program, $PROGRAM, on real files. It starts in an empty folder.
set -eu
. "$(dirname "$0")/helpers.sh"

mkdir staging public
list 'CPI,4.73%,inflation,2999-01-01 10:00'
"$PROGRAM" --register register.csv --staging staging --public public --notes notes 2> log &
gate=$!
trap 'kill $gate 2> /dev/null || true' EXIT

echo 'Inflation was 4,7 %' > staging/cpi.html
echo Bula > staging/index.html
within 8 cmp -s staging/index.html public/index.html
within 8 grep -qs 'Found as: 4,7' notes/held/cpi.html.txt
test "$(stat -c %A notes/held/cpi.html.txt | cut -c 8-)" = ---
test ! -e public/cpi.html

# The page goes out by itself, and not before its time.
release=$(($(date +%s) + 3))
list "CPI,4.73%,inflation,$(date -u -d "@$release" '+%F %TZ')"
within 8 cmp -s staging/cpi.html public/cpi.html
test "$(date +%s)" -ge $release

# Each new register is noticed sooner than the sweep would find it, however it was saved.
list 'GDP,3.19%,bula,2999-01-01 10:00'
echo 'Bula 3.2' > public/by-hand.html
within 8 test -e notes/warnings/by-hand.html.txt
: > register.csv
within 8 test -e notes/STOPPED.txt
list
within 8 test ! -e notes/warnings/by-hand.html.txt

# An edit that keeps a draft's size and time is noticed too.
touch -r staging/index.html stamp
echo Moce > staging/index.html
touch -r stamp staging/index.html
within 8 grep -q Moce public/index.html

# The first half of this draft would pass by itself, so it has to wait for its writer.
list 'CPI,4.73%,inflation,2999-01-01 10:00'
exec 3> staging/slow.html
echo '4.7 per cent is the rate of' >&3
within 8 grep -qs 'still being written' notes/held/slow.html.txt
echo inflation >&3
exec 3>&-
within 8 grep -q 'Found as: 4.7' notes/held/slow.html.txt
test ! -e public/slow.html

# Links and pipes aren't followed or opened, in either folder.
mkdir private
ln -s ../register.csv staging/link
mkfifo staging/pipe
ln -s ../private public/trap
mkdir staging/trap
echo Bula > staging/trap/a.html
for name in link pipe trap/a.html; do within 8 test -e notes/held/$name.txt; done
test ! -e public/link
test ! -e private/a.html
grep -qx trap notes/unsearched.txt

# A pipe in the register's place stops publishing, and only until the register is back.
rm register.csv
mkfifo register.csv
within 8 grep -qs "it's a pipe" notes/STOPPED.txt
list
within 8 test ! -e notes/STOPPED.txt

# The gate doesn't carry on in a folder that has been moved away.
mv staging elsewhere
mkdir staging
status=0
wait $gate || status=$?
test $status = 1
grep -q 'staging was moved or replaced' log
