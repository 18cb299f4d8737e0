#!/bin/sh
# Puts up stand-ins with the built program, $PROGRAM, on real files. It starts in an empty folder.
set -eu
. "$(dirname "$0")/helpers.sh"

places='--register register.csv --staging staging --public public --notes notes --signoffs signoffs'
held() { grep -qs 'is held until' "notes/held/$1.txt"; }
stands_in() { cmp -s public/soon.html "public/$1"; }

mkdir staging public signoffs private
list 'CPI,4.7%,inflation,2999-01-01 10:00'
echo 'Inflation was 4.7 per cent.' > page
echo Bula > staging/about.html

# The gate doesn't wait on a pipe, or take the register under another name.
mkfifo pipe
ln -s register.csv soft.html
ln register.csv hard.html
for file in missing.html pipe private soft.html hard.html; do
  status=0
  timeout 20 "$PROGRAM" $places --standin $file 2> log || status=$?
  test $status = 2
  grep -q -e --standin log
done
test -z "$(ls -A public)"

# A folder or a link has its name, even if the link leads nowhere. None is followed.
mkdir public/folder.html staging/trap
ln -s nowhere public/link.html
ln -s ../private public/trap
for name in cpi.html folder.html link.html trap/a.html; do cp page staging/$name; done
echo "This page isn't out yet." > public/soon.html
"$PROGRAM" $places --standin public/soon.html 2> log &
gate=$!
trap 'kill $gate 2> /dev/null || true' EXIT

within 6 stands_in cpi.html
for name in cpi.html folder.html link.html; do within 6 held $name; done
within 6 grep -qs 'symbolic link' notes/held/trap/a.html.txt
within 6 test -e public/about.html
test "$(stat -c %a public/cpi.html)" = "$(stat -c %a public/about.html)"
test -d public/folder.html
test "$(readlink public/link.html)" = nowhere
test ! -e public/nowhere
test ! -e private/a.html

rmdir public/folder.html
rm public/link.html public/cpi.html
for name in cpi.html folder.html link.html; do within 6 stands_in $name; done

# A draft has none until its writer is done.
exec 3> staging/slow.html
cat page >&3
within 6 grep -qs 'still being written' notes/held/slow.html.txt
test ! -e public/slow.html
exec 3>&-
within 6 stands_in slow.html

code=$(code_in held/cpi.html)
"$PROGRAM" sign cpi.html "$code" --by Records $places --standin missing.html
within 6 cmp -s page public/cpi.html
test "$(grep -c stand-in log)" = 5
