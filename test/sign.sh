#!/bin/sh
# Signs with the built program, $PROGRAM, on real files. It starts in an empty folder.
set -eu
. "$(dirname "$0")/helpers.sh"

places='--register register.csv --staging staging --public public --notes notes --signoffs signoffs'
sign() { "$PROGRAM" sign "$@" $places; }
warned() { test -e notes/warnings/old.html.txt; }
clear() { ! warned; }

mkdir staging public
list 'CPI,4.7%,inflation,2999-01-01 10:00' 'GDP,3.2%,GDP,2999-02-01 10:00'
echo 'Inflation in 2019 was 4.7 per cent.' > staging/old.html
echo 'In 2015, inflation was 4.7% and GDP grew 3.2%.' > staging/archive.html
"$PROGRAM" $places 2> log &
gate=$!
trap 'kill $gate 2> /dev/null || true' EXIT

# The folder may be made after the gate has started.
within 6 test -e notes/held/old.html.txt
within 6 grep -qs 'No sign-off counts' notes/signoffs.txt
mkdir signoffs
within 6 test ! -e notes/signoffs.txt

sign old.html "$(code_in held/old.html)" --by Records
within 6 cmp -s staging/old.html public/old.html
record=$(ls signoffs/*)
grep -q "$(sha256sum < staging/old.html | cut -d ' ' -f 1)" "$record"
test "$(stat -c %A "$record" | cut -c 8-)" = ---
within 6 grep -q 'sign-off by Records' log
clear

# No sign-off counts while the folder is away, and one that takes its place is watched too.
mv signoffs away
within 6 warned
cp -a away signoffs
within 6 clear

# Damage that keeps the record's size and time is noticed too.
sed s/Records/Recordz/ away/* > "$record"
touch -r away/* "$record"
within 6 warned
grep -qF "${record#signoffs/}" notes/signoffs.txt

# A pipe or a link in a record's place isn't opened or followed.
rm "$record"
mkfifo signoffs/pipe.txt
ln -s "../away/${record#signoffs/}" signoffs/link.txt
within 6 grep -qs link.txt notes/signoffs.txt
grep -q pipe.txt notes/signoffs.txt
warned

# Two people sign at once, each for their own figure.
code=$(code_in held/archive.html)
sign archive.html "$code" --by Prices --keep GDP &
first=$!
sign archive.html "$code" --by Accounts --keep CPI
wait $first
within 6 cmp -s staging/archive.html public/archive.html
test "$(echo $(ls -A public))" = 'archive.html old.html'
