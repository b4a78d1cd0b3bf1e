#!/bin/sh
# Gives the built program a large map and long backlogs. Work that grows with the square of the
# backlog would take minutes here.
set -eu

# Runs the filings on standard input on a new registry, and checks how many had some event.
expect_count() {
  map=$1 reviewer=$2 event=$3 expected=$4
  rm -f registry
  "$PROGRAM" init registry "$map"
  timeout 100 "$PROGRAM" work registry --reviewer "./$reviewer" > out
  count=$(grep -c "\"event\":\"$event\"" out)
  [ "$count" = "$expected" ] || { echo "expected $expected $event, but got $count"; exit 1; }
}

printf '#!/bin/sh\necho accept\n' > accept
# This one waits for the whole backlog to arrive.
printf '#!/bin/sh\nuntil grep -q the_end out; do sleep 0.2; done\necho reject no\n' > reject
chmod +x accept reject

# A million squares are merged, restricted and split into a thousand rows.
awk 'BEGIN { for (y = 0; y < 1000; y++) { for (x = 0; x < 1000; x++) printf "p%d ", x; print "" } }' > state
awk 'BEGIN {
  print "{\"id\":\"r\",\"type\":\"restrict\",\"parcel\":\"p7\",\"restriction\":\"a path\"}"
  printf "{\"id\":\"m\",\"type\":\"merge\",\"into\":\"all\",\"parcels\":[\"p0\""
  for (x = 1; x < 1000; x++) printf ",\"p%d\"", x
  printf "]}\n{\"id\":\"s\",\"type\":\"split\",\"parcel\":\"all\",\"into\":{"
  for (y = 0; y < 1000; y++) {
    printf "%s\"row%d\":[[0,%d]", y ? "," : "", y, y
    for (x = 1; x < 1000; x++) printf ",[%d,%d]", x, y
    printf "]"
  }
  print "}}"
}' | expect_count state accept accepted 3
"$PROGRAM" show registry row999 | grep -qF '"only_on":[[7,999]]'

# A chain of 50,000 mergers hangs on one that's rejected. It arrives in order, backward, and with
# each pair swapped.
awk 'BEGIN { printf "c0"; for (i = 0; i <= 50000; i++) printf " p%d", i }' > strip
for position in 'n' '50001 - n' 'n % 2 ? n + 1 : n - 1'; do
  awk '
    function merge(id, i) {
      printf "{\"id\":\"%s\",\"type\":\"merge\",\"parcels\":[\"c%d\",\"p%d\"],\"into\":\"c%d\"}\n", id, i, i, i + 1
    }
    BEGIN {
      merge("first", 0)
      for (n = 1; n <= 50000; n++) merge(n, '"$position"')
      print "{\"id\":\"the_end\",\"type\":\"restrict\",\"parcel\":\"c1\",\"restriction\":\"x\"}"
    }' | expect_count strip reject returned 50001
done

# Strips are split off one parcel, and the mergers that need them come early. Those form a chain, or
# are a single wide one. Each filing is printed after its place in the order of arrival.
echo "r0 r0 c0" > pair
strips() {
  shape=$1 merger_place=$2 split_place=$3 expected=$4
  echo "$shape, with mergers at $merger_place and splits at $split_place"
  awk -v shape="$shape" 'BEGIN {
    n = 50000
    if (shape == "wide") printf "0 {\"id\":\"m\",\"type\":\"merge\",\"into\":\"c1\",\"parcels\":[\"c0\""
    for (i = 0; i < n; i++) {
      if (shape == "wide") printf ",\"x%d\"%s", i, i == n - 1 ? "]}\n" : ""
      else printf "%d {\"id\":\"m%d\",\"type\":\"merge\",\"parcels\":[\"c%d\",\"x%d\"],\"into\":\"c%d\"}\n", '"$merger_place"', i, i, i, i + 1
    }
    for (i = 0; i < n; i++)
      printf "%d {\"id\":\"s%d\",\"type\":\"split\",\"parcel\":\"r%d\",\"into\":{\"x%d\":[[0,0]],\"r%d\":[[1,0]]}}\n", '"$split_place"', i, i, i, i + 1
    print 9 * n, "{\"id\":\"the_end\",\"type\":\"restrict\",\"parcel\":\"c1\",\"restriction\":\"x\"}"
  }' | sort -n | cut -d ' ' -f 2- | expect_count pair reject returned "$expected"
}

strips chain 'i' 'n + i' 100000
strips chain 'i' '2 * n - i' 100000
strips chain '2 * n - i' 'i' 100000
strips chain 'i * 7919 % n' 'i * 7907 % n' 100000
strips wide 0 '1 + i' 50001
strips wide 0 'n - i' 50001

# Each of 50,000 early mergers would wait in a circle with the one split.
awk 'BEGIN {
  for (i = 0; i < 50000; i++)
    printf "{\"id\":\"m%d\",\"type\":\"merge\",\"parcels\":[\"x\",\"r0\"],\"into\":\"n%d\"}\n", i, i
  print "{\"id\":\"s\",\"type\":\"split\",\"parcel\":\"r0\",\"into\":{\"x\":[[0,0]],\"y\":[[1,0]]}}"
}' | expect_count pair accept returned 50000
