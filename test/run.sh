#!/bin/sh
# Runs the built program, $PROGRAM, with real pipes, helpers and signals, in an empty folder.
set -eu

# wait_for TEST...: waits up to twenty seconds for the test to pass.
wait_for() {
  for _ in $(seq 200); do
    if "$@"; then return; fi
    sleep 0.1
  done
  echo "still not true: $*"
  exit 1
}

# draft NUMBER SPEAKER TEXT
draft() {
  printf '{"type":"draft","scene":"7","draft":%s,"heading":"PIER","cast":[],"props":[],' "$1"
  printf '"speeches":[{"speaker":"%s","text":"%s"}]}\n' "$2" "$3"
}

# The formatter is stuck, in a process of its own making, for as long as the file "hold" exists.
cat > format <<'END'
#!/bin/sh
echo $$ >> started
sh -c 'echo $$ >> inner; while [ -e hold ]; do sleep 0.05; done'
cat
END
chmod +x format

mkfifo feed
"$PROGRAM" --folder ep --formatter ./format --rush-resend 1s < feed > out &
worker=$!
trap 'kill $worker 2> /dev/null || true' EXIT
exec 3> feed

# Draft 2 overtakes packet 1, whose helper is stopped.
touch hold
echo '{"type":"person","name":"Elif","plays":["Defne"]}' >&3
echo '{"type":"schedule","scene":"7","at":"2020-01-01T09:00:00+03:00"}' >&3
draft 1 DEFNE "Hayır." >&3
wait_for test -s inner
draft 2 DEFNE "Evet." >&3
wait_for sh -c "! kill -0 $(head -n 1 started) 2> /dev/null"
wait_for sh -c "! kill -0 $(head -n 1 inner) 2> /dev/null"
rm hold
wait_for grep -q '"packet":2,.*"resend":true' out
test "$(ls ep/packets)" = 2.txt
grep -qx '+   DEFNE: Evet.' ep/packets/2.txt

echo '{"type":"confirm","person":"Elif","packet":2}' >&3
wait_for grep -q Everybody ep/outdated.txt

# SIGTERM stops the worker, and the helper that's making the notice of Elif's cut.
touch hold
rm started
draft 3 ÖMER "Yalnızım." >&3
wait_for test -s started
kill -TERM $worker
status=0
wait $worker || status=$?
trap - EXIT
test $status = 143
if kill -0 "$(cat started)" 2> /dev/null; then echo "a helper was left running"; exit 1; fi

# The last thing that this formatter does with packet 1 is to feed in a newer draft.
draft 2 DEFNE "Evet." > newer
cat > format <<'END'
#!/bin/sh
cat
if [ -e newer ]; then cat newer > feed; rm newer; fi
END
exec 3>&-
"$PROGRAM" --folder race --formatter ./format --gather 0s < feed > out &
worker=$!
trap 'kill $worker 2> /dev/null || true' EXIT
exec 3> feed
echo '{"type":"person","name":"Elif","plays":["Defne"]}' >&3
draft 1 DEFNE "Hayır." >&3
wait_for grep -q '"packet":2' out
exec 3>&-
wait $worker
trap - EXIT
test "$(ls race/packets)" = 2.txt

# A worker whose folder is put away stops, and leaves the next episode's alone. Its own has links.
mkdir -p week/outbox week/wall
touch week/wall/list
ln -s outbox week/packets
ln -s wall/list week/outdated.txt
"$PROGRAM" --folder week --formatter cat --gather 0s < feed > out 2> errors &
worker=$!
trap 'kill $worker 2> /dev/null || true' EXIT
exec 3> feed
echo '{"type":"person","name":"Elif","plays":["Defne"]}' >&3
draft 1 DEFNE "Hayır." >&3
wait_for grep -q '"packet":1' out
mv week last-week
draft 1 ÖMER "Alo?" | "$PROGRAM" --folder week --formatter cat > /dev/null 3>&-
before=$(cat week/board week/outdated.txt | cksum)
draft 2 DEFNE "Evet." >&3
status=0
wait $worker || status=$?
trap - EXIT
test $status = 3
grep -q 'moved or replaced' errors
test "$(cat week/board week/outdated.txt | cksum)" = "$before"
test -s last-week/outbox/1.txt
grep -q 'packet 1 not confirmed' last-week/wall/list
