# Notes

## Open questions about the spec
- **When do labels conflict?** The spec doesn't say for entries that have several. Here two entries
  conflict when each has a label that the other lacks. So `[law, tax]` joins `[law]`, but not
  `[law, fisheries]`. That's stricter than asking for one label in common, which would let a broad
  label such as `general` join a river's bank to a lender.
- **What are two routes?** Here they go through two different languages. Two lists that both go
  through English share the ambiguities of English, so they don't confirm each other.
- **How long can a route be?** The spec says "a shared language", so a route is two lines. Finnish
  to English to French to Portuguese isn't tried.

## Rules that must always hold
1. Two entries whose subject labels conflict are never joined, neither in one pair nor in one
   concept, and not by way of an unlabeled entry either.
2. A term's direct translations always come before its inferred ones.
3. Every inferred pair cites the lines that connect it, and those lines really do.
4. A pair is marked direct only if one line gives it, and confirmed only if routes through two
   different languages agree on it.
5. Nothing goes missing in silence: I'm told of a line that couldn't be used, and can see each pair
   that was left out, and why.
6. My colleagues' lists are never changed.
