#!/bin/sh
# Runs the built program, $PROGRAM, on very large emails. Each takes about a second, or minutes if
# the program goes over the same text again and again.
set -eu

# Prints a text many times. In the text, %d is a number that counts down.
repeat() {
  awk -v count="$1" -v text="$2" 'BEGIN { for (n = count; n > 0; n--) printf text, n }'
}

# Emails with very many of one thing.

# The first message has a minute of its own, or they would all be copies, and keep their signatures.
note='From: a@x.example\nSent: 3 May 2026 9:00\n\nNote %d\n\nRegards\nAnn\n\n'
repeat 50000 "$note" | sed '2s/9:00/9:01/' > chain
timeout 60 "$PROGRAM" --brief chain > out
repeat 50000 '    | Note %d\n' | tac > expected
grep '^    |' out | cmp - expected
tail -n 1 out | grep -qxF 'Removed: 100,000 lines of text and 150,000 blank lines.'

for line in 'From: a\n' 'To: a@x.example,\n' 'a@x.example,\n' '_____\n\n' '3 May 2026 ' '>'; do
  { echo 'Cc: b@x.example,'; echo; repeat 200000 "$line"; echo ' wrote:'; } > odd
  timeout 60 "$PROGRAM" odd > out
  head -n 1 out | grep -q '^1 message,'
done

# Each of these headers looks back for an itinerary, over the labelled lines above it.
repeat 50000 'Note: %d\nDate: 3 May 2026\nFrom: a@x.example\nSubject: Hi\n\n' > dated
timeout 60 "$PROGRAM" --brief dated > out
head -n 1 out | grep -q '^50,001 messages,'

for markup in '<title>' '<!-- ' '<a href="http://x">'; do
  { printf 'Content-Type: text/html\n\n'; repeat 200000 "$markup"; echo 'Last words'; } > page
  timeout 60 "$PROGRAM" page > out
  grep -q 'Last words' out
done

# One name with many addresses, which is also used bare.
repeat 100000 'From: Desk <d%d@x.example>\nSent: 3 May\n\nFrom: Desk\nSent: 3 May\n\n' > names
timeout 60 "$PROGRAM" --brief names > out
head -n 1 out | grep -q '^200,000 messages,'

# The long chain again, with every time converted from an assumed zone.
timeout 60 "$PROGRAM" --brief --clock Asia/Tokyo --zone @x.example=Europe/Paris chain > out
grep '^    |' out | cmp - expected
test "$(grep -c '^\[[0-9]*\] 2026-05-03 16:00 +09:00 ?  a@x.example$' out)" = 49999

# A long chain with a notice on top of each message, and one below it that's never repeated.
echo 'footer = CAUTION: | Case' > desk.txt
repeat 50000 'From: a@x.example\nSent: 3 May 2026 9:00\n\nCAUTION: external\n\nCase %d\n\n' > chain
timeout 60 "$PROGRAM" --brief --labels desk.txt chain > out
repeat 50000 '    | Case %d\n' | tac > expected
grep '^    |' out | cmp - expected

# Emails that have one very long thing, and then many short ones.

failed=0
check() {
  name=$1
  shift
  timeout 60 "$PROGRAM" "$@" email > out || { echo "failed or too slow: $name"; failed=1; }
}

header='From: a@x.example\nSent: 3 May\n\n'

{
  printf 'From: '; repeat 4000000 N; printf ' <a@x.example>\nSent: 3 May\n\nOne\n--\n'
  repeat 300000 'l%d\n'; printf "${header}Two\n--\n"; repeat 300000 'l%d\n'
} > email
check 'a long name, with a long signature'

{
  printf 'Content-Type: text/html\n\n<pre>'; repeat 1000000 '&gt; '; printf '</pre>'
  repeat 200000 '<p class=MsoNormal>'
} > email
check 'a long line of HTML, with many empty paragraphs'

{
  printf 'Content-Type: text/html\n\n'; repeat 200000 '<div><del>'; repeat 200000 '</b><li>'
  repeat 200000 '</div>'; repeat 200000 '<s>a</s> '
} > email
check 'deeply nested HTML, with many stray tags and many strikes on one line'

{
  printf "${header}Warning\n\n"; repeat 100000 'Point %d\n\n'
  printf "$header"; repeat 100000 'Point %d\n\n'
} > email
check 'two copies of a message with many paragraphs'

{ printf 'From: a@x.example '; repeat 100000 'Note %d: '; printf '\nSent: 3 May\n'; } > email
check 'a From with many colons'

{ printf 'From: '; repeat 200000 '<a@x.example> '; printf '\nSent: 3 May\n'; } > email
check 'a From that repeats its address'

{ printf 'From a\nFrom: a@x.example\nReceived: x\n\n'; repeat 200000 'From %d\n\n'; } > email
check 'a mailbox file with many lines that begin with From'

{
  printf 'From: a@'; repeat 2000000 x; printf '\nSent: 3 May 2026 9:00\n\n'
  repeat 100000 '> From: b@x.example\n> Sent: 3 May 2026 8:00\n\nAnd %d\n\n'
} > email
check 'a long address that forwards many messages' --clock UTC --zone Europe/Paris
check 'the same as JSON, with no zone for it' --json --clock UTC --zone @y.example=Europe/Paris

long_from() { printf 'From: a@'; repeat 2000000 x; printf '\nSent: %s May 2026 9:00\n\n' "$1"; }

{ long_from 4; repeat 100000 'Point %d\n\n'; long_from 3; echo 'Hi'; } > email
check 'a long address, with many different paragraphs'

{
  long_from 4; printf 'One\n--\n'; repeat 200000 '> ---Original Message---\n> Hi\nl%d\n'
  long_from 3; printf 'Two\n--\n'; repeat 200000 'l%d\n'
} > email
check 'a long address, with a signature that many quotes interrupt'

echo 'footer = Take care' > desk.txt
{
  printf "${header}One\n\n"; repeat 100000 'Take care\n'
  printf "\n${header}Two\n"; repeat 300000 'Take care\n'
} > email
check 'a long notice, which another message has at many places' --labels desk.txt

{
  printf "${header}Hello\n\n"; repeat 100000 'Take care %d\n\n'; printf 'Regards\nOne\n\n'
  printf "${header}Hello\n\n"; repeat 100000 'Take care %d\n\n'; printf 'Regards\nTwo\n'
} > email
check 'two messages with many notices, which differ only at their ends' --labels desk.txt

exit $failed
