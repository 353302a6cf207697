# Notes

## Open questions
- **What is the format?** SPEC.md calls it invented and doesn't define it. The one here is modeled
  on EDIFACT. Its header, tags and table of segments are our own choices.
- **One fault for each message, or all of them?** An acknowledgment gives the first. After a fault,
  there's no telling which loop the sender meant a segment for, so later ones would be guesses.
- **When is a message "properly closed"?** We take it to mean that its `END` segment, right or
  wrong, is ended by a terminator before its batch ends.
- **May a reference be of any length?** Not in constant memory, since it has to be kept until the
  message closes. A value in an `MSG`, `END` or `FIN` segment has at most 35 bytes. Nothing else has
  a limit.

## Rules that must always hold
1. A segment belongs to the innermost open loop that can take it.
2. A message is accepted only if its required segments are present and its closing count matches.
3. A fault inside one properly closed message never causes the next to be refused.
4. Every message gets one acknowledgment, in order, and a refusal gives the fault's exact position.
5. A batch is read with the separators that it declares, and an escaped separator is only data.
6. No input crashes the checker or makes its memory grow, and it makes no difference in what pieces
   the input arrives.
