#!/bin/sh
# Runs the built program, $PROGRAM, on a month of a busy ward, and on far more than it could staff.
set -e
export TZ=UTC

# Writes ward.json and script.jsonl. Errand n arrives n * $gap seconds after the start, which is at
# midnight unless an hour is given.
generate() {
  awk -v rooms="$1" -v staff="$2" -v errands="$3" -v gap="$4" -v hour="${5:-0}" '
    function time(s) {
      s += hour * 3600
      return sprintf("\"2027-03-%02dT%02d:%02d:%02dZ\"", 1 + s / 86400, s / 3600 % 24, s / 60 % 60, s % 60)
    }
    BEGIN {
      printf "{\"rooms\":[" > "ward.json"
      for (i = 0; i < rooms; i++) {
        printf "%s{\"name\":\"r%d\",\"neighbors\":[\"r%d\"],\"quiet\":[{\"from\":\"22:00\",\"until\":\"06:00\"}]}",
          i ? "," : "", i, (i + 1) % rooms > "ward.json"
      }
      printf "],\"staff\":[" > "ward.json"
      for (i = 0; i < staff; i++) {
        printf "%s{\"name\":\"s%d\",\"skills\":[\"k%d\"]}", i ? "," : "", i, i % 3 > "ward.json"
        printf "{\"at\":%s,\"type\":\"on_duty\",\"staff\":\"s%d\"}\n", time(0), i
      }
      print "]}" > "ward.json"
      for (i = 0; i < errands; i++) {
        at = i * gap
        printf "{\"at\":%s,\"type\":\"errand\",\"id\":\"e%d\",\"room\":\"r%d\",\"task\":\"t\",", time(at), i, i * i % 1009 % rooms
        printf "\"skill\":\"k%d\",\"noise\":\"%s\",\"by\":%s,\"urgent\":%s}\n",
          i % 3, i % 11 ? "quiet" : "noisy", time(at + 3600 + i * 7919 % 18000), i % 23 ? "false" : "true"
      }
    }' > script.jsonl
}

count() { grep -c "\"type\":\"$1\"" journal || true; }

# Every errand has to be done or missed, and to have been reported if it was missed.
replay() {
  timeout 120 "$PROGRAM" replay ward.json script.jsonl --accept-all > journal
  "$PROGRAM" report ward.json journal > report
  test "$(awk '/^r[0-9]/ { total += $2 + $3 } END { print total }' report)" = "$1"
  grep '"type":"missed"' journal | cut -d'"' -f12 | sort -u > missed
  grep '"type":"alert"' journal | cut -d'"' -f12 | sort -u > reported
  test -z "$(comm -23 missed reported)"
}

add_margin() {
  sed "s/^{/{\"margin_minutes\":$1,/" ward.json > changed.json
  mv changed.json ward.json
}

generate 30 12 15000 170
replay 15000
test "$(count visited)" -lt 7500

# Errands still share visits when they have a margin.
add_margin 30
replay 15000
test "$(count visited)" -lt 7500

generate 40 9 1000 0
replay 1000

generate 1 9 600 0
replay 600
add_margin 30
replay 600

generate 40 9 500 0
add_margin 240
replay 500

# An evening with more errands than fit before the night.
generate 40 9 500 0 19
replay 500
add_margin 30
replay 500

# Puts the staff on three shifts a day, in a rota for the month. One shift in 13 has a no-show.
add_rota() {
  grep -v on_duty script.jsonl > errands.jsonl
  awk -v staff="$1" '
    function time(hour) { return sprintf("\"2027-03-%02dT%02d:00:00Z\"", 1 + hour / 24, hour % 24) }
    BEGIN {
      printf "{\"at\":%s,\"type\":\"rota\",\"until\":%s,\"shifts\":[", time(0), time(720)
      for (n = 0; n < staff * 30; n++) {
        from = int(n / staff) * 24 + int(n % staff / 3) % 3 * 8
        printf "%s{\"staff\":\"s%d\",\"from\":%s,\"until\":%s}", n ? "," : "", n % staff, time(from), time(from + 8)
        if (n % 13) printf "{\"at\":%s,\"type\":\"on_duty\",\"staff\":\"s%d\"}\n", time(from), n % staff > "duty.jsonl"
      }
      print "]}"
    }' > rota.jsonl
  sort -s -t, -k1,1 rota.jsonl duty.jsonl errands.jsonl > script.jsonl
}

generate 30 60 15000 170
add_rota 60
replay 15000
test "$(count no_show)" = 139
test "$(count visited)" -lt 7500

# An urgent errand that nobody answers is offered every 11 minutes until its deadline.
unanswered() {
  at='"at":"2027-03-01T00:00:00Z"'
  echo "{$at,\"type\":\"on_duty\",\"staff\":\"s0\"}" > script.jsonl
  echo "{$at,\"type\":\"errand\",\"id\":\"u\",\"room\":\"r0\",\"task\":\"t\",\"skill\":\"k0\"," \
    "\"noise\":\"quiet\",\"urgent\":true,\"by\":\"$1-01-01T00:00:00Z\"}" >> script.jsonl
  timeout 20 "$PROGRAM" replay ward.json script.jsonl
}

# Three years of that take seconds, and a century can be watched as it goes.
unanswered 2030 | tail -n 1 | grep -q '"type":"missed"'
unanswered 2127 2> /dev/null | head -n 9 | grep -q '"type":"lapsed"'
