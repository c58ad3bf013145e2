#!/bin/sh
# Updates and repairs a real file of 2,048 blocks, and checks that only the differences are fetched.
# The file's size in MiB may be given as an argument. It needs three times that much free space.
set -e
mib=${1:-64}
block=$((mib << 9))
mkdir -p tmp
work=$(mktemp -d tmp/reuse.XXXXXX)
trap 'rm -rf "$work"' EXIT

# Copies the source with any options, and expects the given words in what's printed.
copy() {
  expected=$1
  shift
  "$work/copy" "$work/source" "$work/mirror" iso "$@" > "$work/output"
  cat "$work/output"
  grep -q "$expected" "$work/output"
}

overwrite() { printf 'other bytes' | dd of="$1" bs="$block" seek="$2" conv=notrunc 2>/dev/null; }

stet build examples/real_folder/main.stet -o "$work/copy" >/dev/null
head -c $((mib << 20)) /dev/urandom > "$work/source"
copy 'reused 0 blocks' --block $block

for i in $(seq 20); do overwrite "$work/source" $((i * 100)); done
copy "reused 2,028 blocks, which saved $((2028 * block)) bytes" --block $block
cmp "$work/source" "$work/mirror/iso"

overwrite "$work/mirror/iso" 7
copy 'published, and 0 bytes are needed' --block $block
copy 'reused 2,047 blocks' --block $block --repair
cmp "$work/source" "$work/mirror/iso"

# The previous release has another name.
mv "$work/mirror/iso" "$work/mirror/old"
old_sum=$(cksum < "$work/mirror/old")
for i in $(seq 20); do overwrite "$work/source" $((i * 100 + 1)); done
copy "reused 2,028 blocks, which saved $((2028 * block)) bytes" --block $block --reuse-from old
cmp "$work/source" "$work/mirror/iso"
test "$(cksum < "$work/mirror/old")" = "$old_sum"
test "$(ls -A "$work/mirror" | grep old)" = old
rm "$work/mirror/old"

# This would take hours if the time grew with the square of the number of identical blocks.
head -c $((16 << 20)) /dev/zero | tee "$work/mirror/iso" > "$work/source"
echo new >> "$work/source"
copy 'reused 524,288 blocks' --block 32
cmp "$work/source" "$work/mirror/iso"
