#!/bin/sh
# Kills a real download partway, and checks that it resumes and that readers never see a part.
# The file's size in MiB may be given as an argument. It needs four times that much free space.
set -e
mib=${1:-256}
mkdir -p tmp
work=$(mktemp -d tmp/resume.XXXXXX)
pid=
trap '[ -z "$pid" ] || kill -9 "$pid" 2>/dev/null; rm -rf "$work"' EXIT

stet build examples/real_folder/main.stet -o "$work/copy" >/dev/null
head -c $((mib << 20)) /dev/urandom > "$work/source"
mkdir "$work/mirror"
echo previous > "$work/mirror/iso"

# The file comes in 262,144 pieces. It's killed once the journal has some 20,000 records.
"$work/copy" "$work/source" "$work/mirror" iso --piece $((mib * 4)) --limit $((mib << 13)) &
pid=$!
journal="$work/mirror/.iso.journal"
until [ -f "$journal" ] && [ "$(wc -c < "$journal")" -gt 500000 ]; do
  kill -0 "$pid"
  sleep 0.01
done
kill -9 "$pid"
wait "$pid" 2>/dev/null || true
pid=
[ "$(cat "$work/mirror/iso")" = previous ]

# With no journal, every block is checked, and only the damaged one is needed.
mkdir "$work/lost"
cp "$work/source" "$work/lost/.iso.staged"
printf 'other bytes' | dd of="$work/lost/.iso.staged" conv=notrunc 2>/dev/null
"$work/copy" "$work/source" "$work/lost" iso > "$work/output"
grep -F "resumed($mib, $((mib - 1))), and 1048576 bytes are needed" "$work/output"
cmp "$work/source" "$work/lost/iso"
rm -r "$work/lost"

"$work/copy" "$work/source" "$work/mirror" iso > "$work/output"
cat "$work/output"
needed=$(sed -n 's/.*resumed.*, and \([0-9]*\) bytes are needed/\1/p' "$work/output")
[ "$needed" -lt $(((mib << 20) / 100 * 95)) ]
cmp "$work/source" "$work/mirror/iso"

"$work/copy" "$work/source" "$work/mirror" iso | grep 'published, and 0 bytes are needed'
