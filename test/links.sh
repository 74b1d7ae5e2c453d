#!/bin/sh
# Tests `search --links` with the built program, whose limits on what it may write are in force.
set -eu
here=$(pwd -P)
watcher=
trap 'kill $watcher 2> /dev/null || true' EXIT

search() { timeout 60 "$PROGRAM" search --index index "$@"; }

# has_links FOLDER OUTPUT: checks that the links are just those for the lines in the file OUTPUT.
has_links() {
  cut -f 1 "$2" | LC_ALL=C awk -F / '{ print "cur/" NR "." $NF " " $0 }' | sort > expected
  find "$1/" -mindepth 2 -printf '%P %l\n' | sort | diff expected -
}

waits_for() {
  for _ in $(seq 300); do
    if "$@"; then return; fi
    sleep 0.1
  done
  echo "gave up waiting for: $*"
  exit 1
}

mkdir -p mail/cur mail/new elsewhere
printf '\ninvoice' > "$(printf 'mail/new/caf\351 \\ 1:2,S')"
for n in $(seq 2000); do printf '\nfreight' > "mail/cur/$n.a-long-name-to-fill-a-pipe:2,S"; done
"$PROGRAM" watch --index index mail 2> log & watcher=$!
waits_for grep -q 'total=2001' log
search freight > freight
search invoice > invoice

# The watcher has the index's folder locked, which mustn't hold a search up.
ln -s elsewhere link
for folder in found link "$here/deep/below/found" index mail/.Found; do
  for word in freight invoice; do
    search --links "$folder" $word | cmp $word -
    has_links "$folder" $word
  done
done
test "$(cat found/cur/*)" = "$(printf '\ninvoice')"

# The watcher skips the links.
waits_for grep -q "skipped what isn't a regular file.*/mail/.Found/cur/1.caf" log
search invoice | cmp invoice -

# Real mail isn't cleared out.
find mail -printf '%p %s %T@\n' > before
code=0
search --links mail freight > out 2> err || code=$?
test $code = 2
test ! -s out
grep -q 'may be mail' err
find mail -printf '%p %s %T@\n' | cmp before -

# The links are there by the first line, and another search waits until the last has been printed.
search --links found freight | {
  read -r _
  has_links found freight
  search --links found invoice > out < /dev/null &
  sleep 1
  has_links found freight
  cat > /dev/null
  wait $!
}
has_links found invoice

# Many searches at once leave the links of one of them.
jobs=
for n in 1 2 3 4 5 6; do
  search --links shared -n "${n}00" freight > "out.${n}00" & jobs="$jobs $!"
done
for job in $jobs; do wait "$job"; done
has_links shared "out.$(find shared/cur -type l | wc -l)"

# If --links is repeated, only its last folder is made.
search --links first --links last invoice | cmp invoice -
has_links last invoice
test ! -e first

# A named pipe, and a link that leads nowhere, are cleared out.
mkfifo found/cur/pipe
ln -s nowhere found/new/dangling
search --links found invoice > out
has_links found invoice
