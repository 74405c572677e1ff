#!/bin/sh
# Tries the built program, $PROGRAM. It runs in an empty folder.
set -e
export TZ=UTC
examples=$(dirname "$0")/../examples

"$PROGRAM" replay "$examples/ward.json" "$examples/day.jsonl" --accept-all > day.journal
test "$(grep -c '"type":"visited"' day.journal)" = 3
"$PROGRAM" report "$examples/ward.json" day.journal | grep -q '^101 .* 7h 00m'

# Quiet periods follow the local clock. In Berlin the nap ends at 14:00 UTC, so the noisy repair can
# wait until after it.
TZ='CET-1CEST,M3.5.0,M10.5.0/3' "$PROGRAM" replay "$examples/ward.json" "$examples/day.jsonl" \
  --accept-all | grep -q '"room":"102","start":"2027-03-01T14:15:00.000Z"'

# Waits up to 20 seconds for a file to have a line that matches.
wait_for() {
  for _ in $(seq 200); do
    if grep -qs -- "$2" "$1"; then return; fi
    sleep 0.1
  done

  echo "$1 has no $2"
  exit 1
}

sed 's/"answer_seconds": 60/"answer_seconds": 1/' "$examples/ward.json" > ward.json
urgent='{"type":"errand","id":"u","room":"103","task":"water","skill":"aide","noise":"quiet",'
urgent=$urgent'"urgent":true,"by":"2999-01-01T00:00:00Z"}'
mkfifo in out
trap 'kill "$worker" 2> /dev/null || true' EXIT

# Nobody reads the first worker's output, and its pipe fills. It still reassigns the errand, and
# reports it when neither aide has answered.
"$PROGRAM" run ward.json state < in > out &
worker=$!
exec 3> in 4< out
seq 3000 >&3
printf '%s\n' '{"type":"on_duty","staff":"ann"}' '{"type":"on_duty","staff":"bo"}' "$urgent" >&3
wait_for state/journal.jsonl '"type":"offered".*"staff":"bo"'
wait_for state/journal.jsonl '"type":"alert".*"nobody_free"'
"$PROGRAM" visits ward.json state | grep -q UNSTAFFED
kill -9 "$worker"
wait "$worker" || true
exec 3>&- 4<&-

# The next one prints what the first couldn't.
echo '{"type":"cancel","errand":"u"}' | timeout 20 "$PROGRAM" run ward.json state > printed
grep -q '"type":"alert"' printed
tail -n 1 printed | grep -q '"type":"canceled"'
