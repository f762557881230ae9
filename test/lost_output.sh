#!/bin/sh
# A review that couldn't be written exits with 3, so that nobody files half of one.
if [ ! -w /dev/full ]; then
  echo "there is no device that's always full" > "$SKIP_FILE"
  exit 0
fi

errors=$(mktemp)
trap 'rm -f "$errors"' EXIT

"$PROGRAM" > /dev/full 2> "$errors" <<'CASE'
{
  "programs": [],
  "blame": { "report_within_days": 10 },
  "recovery": {
    "first_month": "2026-07",
    "last_month": "2026-07",
    "protected_minimum": "0",
    "other_income": "0",
    "max_deductions": {}
  },
  "facts": {},
  "changes": [],
  "payments": {}
}
CASE
[ $? -eq 3 ] && grep -q "the output is incomplete" "$errors"
