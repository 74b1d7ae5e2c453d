#!/bin/sh
# Runs the built watcher with real inotify, while others deliver, file and search, and kills it.
set -eu
here=$(pwd -P)
watcher=
trap 'kill $watcher 2> /dev/null || true' EXIT

start() { "$PROGRAM" watch --index index linked work 2>> log & watcher=$!; }

# Exit code 1 only means that nothing matched.
paths() {
  "$PROGRAM" search --index index "$1" > "out.$2" || test $? = 1
  cut -f 1 "out.$2" | sort
}

# Waits for a search to find exactly the files that have the word.
settles() {
  find "$here/mail" "$here/work" -type f -exec grep -l "^$1" {} + | sort > expected
  for _ in $(seq 300); do
    if paths "$1" main 2> /dev/null | cmp -s expected -; then return; fi
    sleep 0.1
  done
  paths "$1" main | diff expected - || { cat log; exit 1; }
}

# deliver MAILDIR NAME TEXT
deliver() {
  printf 'From: ann@example.com\nDate: 4 Jan 2027 10:00 UT\n\n%s\n' "$3" > "$1/tmp/m$2"
  mv "$1/tmp/m$2" "$1/new/m$2"
}

# Delivers messages, marks each as read, and deletes every third.
churn() {
  for n in $(seq 150); do
    deliver "$1" "$n" freight
    mv "$1/new/m$n" "$1/cur/m$n:2,S"
    if [ $((n % 3)) = 0 ]; then rm "$1/cur/m$((n - 1)):2,S"; fi
    sleep 0.02
  done
}

for maildir in mail mail/.Sent work/inbox; do mkdir -p $maildir/cur $maildir/new $maildir/tmp; done
ln -s mail linked
deliver mail first anchor
start
settles anchor
test -s expected

if "$PROGRAM" update --index index mail 2> err; then echo "a second writer started"; exit 1; fi
grep -q 'another mailsearch' err

# What has been applied is found by every search, whatever the watcher is doing.
(for _ in $(seq 200); do test "$(paths anchor reader)" = "$here/mail/new/mfirst"; sleep 0.01; done) &
reader=$!
churn mail & first=$!
churn work/inbox & second=$!
for _ in 1 2 3 4 5; do
  sleep 0.5
  kill -KILL $watcher
  wait $watcher || true
  start
done
for job in $reader $first $second; do wait "$job"; done
settles freight
test "$(wc -l < expected)" = 200

# Some programs deliver by a link, and whole folders come and go.
echo 'Subject: by a link

freight' > mail/.Sent/tmp/mlink
ln mail/.Sent/tmp/mlink mail/.Sent/cur/mlink
rm mail/.Sent/tmp/mlink
mv work/inbox mail/.Archive
settles freight

# A link that's left in a folder's place isn't followed. The pause gets it there in time.
kill -STOP $watcher
mv mail/.Archive mail/.Old
ln -s .Old mail/.Archive
kill -CONT $watcher
settles freight
rm -r mail/.Old
settles freight
test "$(wc -l < expected)" = 101
kill -0 $watcher
