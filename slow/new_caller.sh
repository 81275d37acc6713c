#!/bin/sh
# Follows the README as a new caller would. Run it from the project's top after changing a proof.
#
# A caller proves this package's claims again, without our cache or proofs/found/, and with the
# ordinary search. So the gate can pass with a proof that no caller finds.
set -eu

package=$PWD
scratch=$(mktemp -d)
trap 'rm -rf "$scratch"' EXIT

stet new "$scratch/caller" tool empty
cd "$scratch/caller"
stet add "$package" museum/sherds

# Stet's starter for a package begins with this line, which has each `require` proved.
printf 'must only panic explicitly\n\n' > src/main.stet
awk '/^```/ { inside = ($0 == "```stet"); next } inside' "$package/README.md" >> src/main.stet

printf '0 joins 3\n1 joins 2\n4 is left single\n' > ../expected
stet run src/main.stet > ../printed
diff ../expected ../printed

# An empty cache stands for the caller's CI, or a colleague's machine.
STET_CACHE="$scratch/cache" stet prove
