#!/bin/sh
# Runs the built program, $PROGRAM, on a very long chain, and on inputs that would take hours if
# the search for headers or signatures went over the same lines again and again.
set -eu

# Prints a text many times. In the text, %d is a number that counts down.
repeat() {
  awk -v count="$1" -v text="$2" 'BEGIN { for (n = count; n > 0; n--) printf text, n }'
}

repeat 50000 'From: a@x.example\nSent: 3 May 2026 9:00\n\nNote %d\n\nRegards\nAnn\n\n' > chain
timeout 60 "$PROGRAM" --brief chain > out
repeat 50000 '    | Note %d\n' | tac > expected
grep '^    |' out | cmp - expected
tail -n 1 out | grep -qxF 'Removed: 100,000 lines of text and 150,000 blank lines.'

for line in 'From: a\n' 'To: a@x.example,\n' 'a@x.example,\n' '_____\n\n' '3 May 2026 ' '>'; do
  { echo 'Cc: b@x.example,'; echo; repeat 200000 "$line"; echo ' wrote:'; } > odd
  timeout 60 "$PROGRAM" odd > out
  head -n 1 out | grep -q '^1 message,'
done
