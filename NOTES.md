# Notes

## Open questions
- **Who supplies the label lists?** SPEC.md says "supplied label lists". Both readings work: some
  lists come with the program, and the user can add more.
- **What if dates with time zones contradict the nesting?** The dates win, since forwards that were
  pasted one below another only look nested. The message that is dated later than its forwarder is
  marked.

## Rules that must always hold
1. No line is lost: each one is in exactly one message, or in the list of removed material.
2. A lone "From:" never starts a message, and nor does an itinerary's From, To and Date.
3. Messages whose times are certain are shown oldest first.
4. Where a time isn't certain, a forwarded message comes before the one that forwards it, whatever
   their clocks say.
5. A time or a sender that was guessed, or is missing, is never shown as certain.
6. Text is removed as a signature or footer only if the same sender repeats it, and that never
   empties a message.
7. Nothing in an email can send commands to my terminal.
