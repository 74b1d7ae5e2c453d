#!/bin/sh
# Tests the built program, $PROGRAM, on real files. It runs in an empty folder.
set -eu
here=$(pwd -P)
export HOME="$here/home"
unset XDG_DATA_HOME

# finds EXPECTED QUERY...: checks the paths that a search prints.
finds() {
  expected=$1
  shift
  code=0
  "$PROGRAM" search "$@" > out || code=$?
  test "$code" = "$(test -n "$expected" && echo 0 || echo 1)"
  test "$(cut -f 1 out)" = "${expected:+$here/}$expected" || { echo "$*: got $(cat out)"; exit 1; }
}

mkdir -p home mail/cur mail/new mail/tmp work/cur
printf 'From: ann@example.com\n\nThe quarterly freight budget\n' > mail/new/1
printf 'From: bob@example.com\n\n> The quarterly freight budget\n' > mail/new/2
odd_name=$(printf 'work/cur/caf\351 \\ 1:2,S')
printf 'From: cy@example.com\n\nThe invoice is overdue\n' > "$odd_name"
mkfifo mail/new/pipe

"$PROGRAM" update mail work
finds mail/new/1 'quarterly freight budget'
finds "$odd_name" invoice NEAR/5 overdue
test "$(stat -c %a home/.local/share/mailsearch)" = 700
test "$(stat -c %a home/.local/share/mailsearch/segment-0)" = 600

# shows EXPECTED QUERY...: checks the excerpt, from a folder that has no mail below it.
shows() {
  expected=$1
  shift
  (cd home && timeout 20 "$PROGRAM" search --show "$@") > out
  test "$(cut -f 5 out)" = "$expected" || { echo "$*: got $(cat out)"; exit 1; }
}

ln -s work/cur link
shows 'The [invoice] is overdue' invoice
shows 'The invoice is [overdue]' overdue --in ../link/ --in ../mail
finds '' invoice --in mail

# A pipe in a message's place mustn't be waited for.
rm mail/new/1
mkfifo mail/new/1
shows - freight

rm mail/new/1
"$PROGRAM" update mail work
finds '' freight

# A folder that's no longer named leaves the index.
"$PROGRAM" update mail
finds '' invoice

# A relative XDG_DATA_HOME counts as unset, so the index doesn't depend on the working folder.
rm -r home/.local
export XDG_DATA_HOME=rel
"$PROGRAM" update work
test -d home/.local/share/mailsearch
test ! -e rel
(cd mail && finds "$odd_name" invoice && rm out)
