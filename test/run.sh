#!/bin/sh
# Runs the built program with real reviewers, pipes and signals. It starts in an empty folder.
set -eu
demo=$(dirname "$0")/../demo

expect_same() {
  [ "$1" = "$2" ] || { printf 'expected:\n%s\nbut got:\n%s\n' "$2" "$1"; exit 1; }
}

# Waits up to 30 seconds for a command to succeed.
eventually() {
  for _ in $(seq 300); do
    "$@" && return
    sleep 0.1
  done
  echo "this never happened: $*"
  exit 1
}

# The demo ends as README.md says.
"$PROGRAM" init county "$demo/county.map"
"$PROGRAM" work county --reviewer "$demo/reviewer.sh" < "$demo/filings.jsonl" > out
expect_same "$("$PROGRAM" map county)" "West  Park  Park  Hill
West  Park  Park  Hill"
grep -qF '"only_on":[[2,0],[2,1]]' out
grep -qF '"id":"F5","event":"returned","cause":"F4"' out

# Reviews really overlap: each of these three accepts only once all three have started.
cat > together <<'END'
#!/bin/sh
touch "started.$$"
until [ "$(ls started.* | wc -l)" -ge 3 ]; do sleep 0.1; done
echo accept
END
chmod +x together
for parcel in West Park Hill; do
  printf '{"id":"%s","type":"restrict","parcel":"%s","restriction":"quiet"}\n' $parcel $parcel
done | "$PROGRAM" work county --reviewer ./together --timeout 20s > out
expect_same "$(grep -c reviewing out) $(grep -c accepted out)" "3 3"

# A worker that's killed takes its reviewer with it, and the next one finishes the filing.
printf '#!/bin/sh\necho $$ > reviewer.pid\nexec sleep 60\n' > stuck
chmod +x stuck
echo '{"id":"M","type":"merge","parcels":["Park","Hill"],"into":"Reserve"}' > merger
"$PROGRAM" work county --reviewer ./stuck < merger > out &
worker=$!
eventually test -s reviewer.pid
kill -KILL $worker
wait $worker || true
is_gone() { ! kill -0 "$1" 2> /dev/null; }
eventually is_gone "$(cat reviewer.pid)"
expect_same "$("$PROGRAM" pending county)" '{"id":"M","event":"queued"}'
"$PROGRAM" work county --reviewer "$demo/reviewer.sh" < merger > out
grep -qF '"id":"M","event":"duplicate"' out
expect_same "$("$PROGRAM" history county | grep -c '"id":"M","event":"accepted"')" 1

# A verdict counts even if the reviewer leaves a helper running.
printf '#!/bin/sh\nsleep 1 > /dev/null 2>&1 &\necho accept\n' > with_helper
chmod +x with_helper
echo '{"id":"H","type":"restrict","parcel":"West","restriction":"no signs"}' |
  "$PROGRAM" work county --reviewer ./with_helper > out
grep -qF '"id":"H","event":"accepted"' out

# It counts too if the helper was started with a plain &, and so has the reviewer's output open.
printf '#!/bin/sh\nsleep 3 &\necho accept\n' > with_helper
echo '{"id":"H2","type":"restrict","parcel":"West","restriction":"no signs"}' |
  "$PROGRAM" work county --reviewer ./with_helper --timeout 2s > out
grep -qF '"id":"H2","event":"accepted"' out
sleep 3
