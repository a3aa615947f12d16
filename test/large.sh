#!/bin/sh
# Runs the built program, $PROGRAM, on a very long chain, and on inputs that would take hours if
# the search for headers or signatures went over the same lines again and again.
set -eu

# Prints a text many times. In the text, %d is a number that counts down.
repeat() {
  awk -v count="$1" -v text="$2" 'BEGIN { for (n = count; n > 0; n--) printf text, n }'
}

# The first message has a minute of its own, or they would all be copies, and keep their signatures.
note='From: a@x.example\nSent: 3 May 2026 9:00\n\nNote %d\n\nRegards\nAnn\n\n'
repeat 50000 "$note" | sed '2s/9:00/9:01/' > chain
timeout 60 "$PROGRAM" --brief chain > out
repeat 50000 '    | Note %d\n' | tac > expected
grep '^    |' out | cmp - expected
tail -n 1 out | grep -qxF 'Removed: 100,000 lines of text and 150,000 blank lines.'

for line in 'From: a\n' 'To: a@x.example,\n' 'a@x.example,\n' '_____\n\n' '3 May 2026 ' '>'; do
  { echo 'Cc: b@x.example,'; echo; repeat 200000 "$line"; echo ' wrote:'; } > odd
  timeout 60 "$PROGRAM" odd > out
  head -n 1 out | grep -q '^1 message,'
done

# Each of these headers looks back for an itinerary, over the labelled lines above it.
repeat 50000 'Note: %d\nDate: 3 May 2026\nFrom: a@x.example\nSubject: Hi\n\n' > dated
timeout 60 "$PROGRAM" --brief dated > out
head -n 1 out | grep -q '^50,001 messages,'

for markup in '<title>' '<!-- ' '<a href="http://x">'; do
  { printf 'Content-Type: text/html\n\n'; repeat 200000 "$markup"; echo 'Last words'; } > page
  timeout 60 "$PROGRAM" page > out
  grep -q 'Last words' out
done

# One name with many addresses, which is also used bare.
repeat 100000 'From: Desk <d%d@x.example>\nSent: 3 May\n\nFrom: Desk\nSent: 3 May\n\n' > names
timeout 60 "$PROGRAM" --brief names > out
head -n 1 out | grep -q '^200,000 messages,'

# The long chain again, with every time converted from an assumed zone.
timeout 60 "$PROGRAM" --brief --clock Asia/Tokyo --zone @x.example=Europe/Paris chain > out
grep '^    |' out | cmp - expected
test "$(grep -c '^\[[0-9]*\] 2026-05-03 16:00 +09:00 ?  a@x.example$' out)" = 49999

# A long chain with a notice on top of each message, and one below it that's never repeated.
echo 'footer = CAUTION: | Case' > desk.txt
repeat 50000 'From: a@x.example\nSent: 3 May 2026 9:00\n\nCAUTION: external\n\nCase %d\n\n' > chain
timeout 60 "$PROGRAM" --brief --labels desk.txt chain > out
repeat 50000 '    | Case %d\n' | tac > expected
grep '^    |' out | cmp - expected
