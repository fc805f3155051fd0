#!/bin/sh
# Compares launches that are near the kernel's limit on arguments and environment, which is usually
# 2 MiB, with one of them under 100 ancestors.
set -eu
. "$(dirname "$0")/helpers.sh"

# Stays alive as the parent of another copy, until the last one becomes a job.
cat > nest <<'END'
#!/bin/sh
if [ "$1" -gt 0 ]; then ./nest $(($1 - 1)) "$2"; exit; fi
exec env $(cat "$2.env") /bin/sh -c 'sleep 120 & echo $$ $! > "$0.pids"; wait' "$2" $(cat "$2.args")
END
chmod +x nest

for side in good bad; do
  seq -f "V%g=$side%%40" 30000 > $side.env
  seq -f "PIN_%g=zq7$side" 1000 | awk '{ print $0 NR }' >> $side.env
  echo "URL=db://%7Aq7${side}1000@host" >> $side.env
  echo "PATH=$(seq -f "/$side%g" -s : 10000):/usr/bin:/bin" >> $side.env
  seq -f "$side%g" 30000 > $side.args
done

./nest 0 good &
./nest 100 bad &

# Each file has the ID of a job, and then that of its sleep.
started="$(id_in good.pids) $(id_in bad.pids)"
good=$(cut -d ' ' -f 1 good.pids)
bad=$(cut -d ' ' -f 1 bad.pids)

expect_exit 1 "$good" "$bad" --all --secret 'PIN_*'
[ "$(grep -c '^[0-9]*\. V[0-9]* differs$' out)" = 30000 ]
[ "$(grep -c '^   failing: hidden$' out)" -ge 1000 ]
expect_text 'PATH differs, and selects the same programs'
expect_text 'failing: "db://***@host"'
expect_no_text zq7

# Each variable but the secrets and their copy has a command, and nothing else changes.
mv out plain
expect_exit 1 "$good" "$bad" --all --secret 'PIN_*' --try
grep -v '^   try: ' out | cmp - plain
grep -E '^(V|PATH=)' bad.env | sort > wanted
sed -n 's/^   try: export //p' out | tr -d "'" | sort | cmp - wanted

# Records of both give the same report, apart from what they withhold.
for side in good bad; do
  "$PROGRAM" --save "$(cut -d ' ' -f 1 $side.pids)" --secret 'PIN_*' > $side.launch
  if grep -q q7$side $side.launch; then exit 1; fi
done

expect_exit 1 good.launch bad.launch --all
[ "$(grep -c '^[0-9]*\. V[0-9]* differs$' out)" = 30000 ]
expect_text 'PATH differs, and selects the same programs'
grep -q '^Not compared: PIN_1, PIN_10, .*, PIN_999, URL ' out
