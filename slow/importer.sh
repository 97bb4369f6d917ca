#!/bin/sh
# A program that writes to a block proves this package's claims again, without the saved proofs in
# proofs/found/. This checks that README.md's examples still can, with a plain `stet prove`, and
# print what it says, and that a program with a list of allocators can be released. Run it from the
# project's top after changing a claim, a proof or an example. It takes a few minutes.
set -e
package=$PWD
work=$(mktemp -d)
trap 'rm -rf "$work"' EXIT

# An importer doesn't have the proofs in this machine's cache either.
export STET_CACHE="$work/cache"

stet new "$work/app" tool empty
cd "$work/app"
stet add "$package" local/guardrows
cat > src/main.stet <<'END'
import local/guardrows { Allocator, Device }

fn put(edit heaps: List<Allocator>, which: Int, text: Str) {
  at = heaps[which].allocate(0, text.size)
  edit bytes = heaps[which].block(0, at) else return
  for i, byte in text.bytes { bytes[i] = byte }
}

fn main() {
  var heaps: List<Allocator> = [Allocator.new(Device.striped(8, 256, 8192, 256), 2, 3)]
  put(edit heaps, 0, "hello")
}
END
stet prove
stet release

# Prints what README.md has in its fenced blocks of one language.
fenced() { sed -n '/^```'"$1"'$/,/^```$/p' "$package/README.md" | grep -v '^```'; }

fenced stet > src/main.stet
stet run > "$work/printed"
fenced text | diff - "$work/printed"
stet prove
