#!/bin/sh
# Adds the library to a new program, as a user would, and runs README.md's sample there.
set -eu
library=$(cd "$(dirname "$0")/.." && pwd)
scratch=$(mktemp -d)
trap 'rm -rf "$scratch"' EXIT

stet new "$scratch/caller" tool empty
cd "$scratch/caller"
stet add "$library" agency/overpayments
cp "$library/examples/new-job.json" src/

cat > src/main.stet <<'STET'
import json
import agency/overpayments { Amount, Case, review }

fn arrears_withheld(case_json: [u8]) -> Amount {
  review(json.decode_strict<Case>(case_json)).accounts.sum(account => account.arrears_withheld)
}

const example: [u8] = embed "new-job.json"

fn main() { Console.print("{arrears_withheld(example)}") }
STET

[ "$(stet run src/main.stet)" = 320.00 ]
