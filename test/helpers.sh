#!/bin/sh
# A review ends when the reviewer exits, whatever it leaves running and whichever of its streams
# that has open. A filing's id says what its reviewer does.
set -eu

# It lasts until it's told to stop, or for a minute.
cat > helper <<'END'
#!/bin/sh
for _ in $(seq 300); do
  [ -e stop ] && exec touch "survived.$1"
  sleep 0.2
done
END

# It reads only the start of its brief, so the rest is still being sent when it exits.
cat > reviewer <<'END'
#!/bin/sh
id=$(head -c 100 | cut -d '"' -f 10)
exec 3<&0
case $id in
  nothing_*) ./helper "$id" 3<&- > /dev/null 2>&1 & ;;
  input_*) ./helper "$id" <&3 > /dev/null 2>&1 & ;;
  output_*) ./helper "$id" 3<&- & ;;
  both_*) ./helper "$id" <&3 & ;;
  daemon_*) setsid ./helper "$id" <&3 & ;;
esac
case $id in
  *_accept) echo accept ;;
  *_reject) echo reject no road ;;
  *_crash) echo accept; exit 3 ;;
esac
END
chmod +x helper reviewer
trap 'touch stop; sleep 1' EXIT

kinds="nothing input output both daemon"
for kind in $kinds; do
  for id in ${kind}_accept ${kind}_reject ${kind}_crash; do
    awk -v id="$id" 'BEGIN { for (x = 0; x < 30000; x++) printf "%s ", id; print "" }' >> map
    printf '{"id":"%s","type":"restrict","parcel":"%s","restriction":"x"}\n' "$id" "$id" >> filings
  done
done

for limit in "" "--timeout 10m"; do
  rm -f registry stop survived.*
  "$PROGRAM" init registry map
  code=0
  timeout 30 "$PROGRAM" work registry --reviewer ./reviewer --jobs 15 $limit < filings > out 2> errors ||
    code=$?
  [ $code = 1 ] || { echo "with \"$limit\", expected exit code 1, but got $code"; exit 1; }

  touch stop
  for kind in $kinds; do
    grep -qF "{\"id\":\"${kind}_accept\",\"event\":\"accepted\"}" out
    grep -qF "{\"id\":\"${kind}_reject\",\"event\":\"rejected\",\"reason\":\"no road\"}" out
    grep -qF "${kind}_crash failed: it exited with code 3; leaving it" errors
    timeout 10 sh -c "until [ -e survived.${kind}_accept ]; do sleep 0.1; done"
  done
  [ "$(grep -c accepted out)" = 5 ]
done
