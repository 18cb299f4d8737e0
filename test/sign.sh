#!/bin/sh
# Signs with the built program, $PROGRAM, on real files. It starts in an empty folder.
set -eu

# soon TEST...: waits for the test to pass. This allows for a slow machine, but not for the gate's
# ten-second sweep.
soon() {
  for _ in $(seq 60); do
    if "$@"; then return; fi
    sleep 0.1
  done
  echo "still not true: $*"
  cat log
  exit 1
}

places='--register register.csv --staging staging --public public --notes notes --signoffs signoffs'
code_in() { sed -n 's/^Code: //p' "notes/$1.txt"; }
sign() { "$PROGRAM" sign "$@" $places; }
warned() { test -e notes/warnings/old.html.txt; }
clear() { ! warned; }

mkdir staging public
printf '%s\n' figure,value,words,release 'CPI,4.7%,inflation,2999-01-01 10:00' \
  'GDP,3.2%,GDP,2999-02-01 10:00' 'end of register' > register.csv
echo 'Inflation in 2019 was 4.7 per cent.' > staging/old.html
echo 'In 2015, inflation was 4.7% and GDP grew 3.2%.' > staging/archive.html
"$PROGRAM" $places 2> log &
gate=$!
trap 'kill $gate 2> /dev/null || true' EXIT

# The folder may be made after the gate has started.
soon test -e notes/held/old.html.txt
soon grep -qs 'No sign-off counts' notes/signoffs.txt
mkdir signoffs
soon test ! -e notes/signoffs.txt

sign old.html "$(code_in held/old.html)" --by Records
soon cmp -s staging/old.html public/old.html
record=$(ls signoffs/*)
grep -q "$(sha256sum < staging/old.html | cut -d ' ' -f 1)" "$record"
test "$(stat -c %A "$record" | cut -c 8-)" = ---
soon grep -q 'sign-off by Records' log
clear

# No sign-off counts while the folder is away, and one that takes its place is watched too.
mv signoffs away
soon warned
cp -a away signoffs
soon clear

# Damage that keeps the record's size and time is noticed too.
sed s/Records/Recordz/ away/* > "$record"
touch -r away/* "$record"
soon warned
grep -qF "${record#signoffs/}" notes/signoffs.txt

# A pipe or a link in a record's place isn't opened or followed.
rm "$record"
mkfifo signoffs/pipe.txt
ln -s "../away/${record#signoffs/}" signoffs/link.txt
soon grep -qs link.txt notes/signoffs.txt
grep -q pipe.txt notes/signoffs.txt
warned

# Two people sign at once, each for their own figure.
code=$(code_in held/archive.html)
sign archive.html "$code" --by Prices --keep GDP &
first=$!
sign archive.html "$code" --by Accounts --keep CPI
wait $first
soon cmp -s staging/archive.html public/archive.html
test "$(echo $(ls -A public))" = 'archive.html old.html'
