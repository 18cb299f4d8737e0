# Helpers for the shell scripts here. Each keeps the gate's log in the file `log`.

# within SECONDS TEST...: waits that long for the test to pass. A wait of under ten seconds allows
# for a slow machine, but not for the gate's sweep.
within() {
  tries=$(($1 * 10))
  shift
  for _ in $(seq $tries); do
    if "$@"; then return; fi
    sleep 0.1
  done
  echo "still not true: $*"
  cat log
  exit 1
}

# list ROW...: replaces the register by a rename, as an editor does.
list() {
  printf '%s\n' figure,value,words,release "$@" 'end of register' > register.new
  mv register.new register.csv
}

# code_in NOTE: prints the code of a note, such as held/a.html.
code_in() { sed -n 's/^Code: //p' "notes/$1.txt"; }
