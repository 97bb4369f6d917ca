#!/bin/sh
# A program that writes to a block proves this package's claims again, without the saved proofs in
# proofs/found/. This checks that README.md's example still can, with a plain `stet prove`. Run it
# from the project's top after changing a claim or a proof. It takes a minute or two.
set -e
package=$PWD
work=$(mktemp -d)
trap 'rm -rf "$work"' EXIT

stet new "$work/app" tool empty
cd "$work/app"
stet add "$package" local/guardrows
sed -n '/^```stet$/,/^```$/p' "$package/README.md" | grep -v '^```' > src/main.stet
stet prove
