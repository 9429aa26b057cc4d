# Notes

## Open questions
- **Which servers?** SPEC.md names none, and gives no protocol. The program takes the IETF's words
  (drafts, RFCs, normative references), and a small protocol of its own, which README.md gives. The
  IETF's Datatracker doesn't speak it, and would need an adapter.
- **Should a required reference to another body's document block?** Neither server has a standard
  of ISO or the W3C, so it can't be fetched. It's a blocker, even if it came out long ago.
- **Should a less mature document block?** SPEC.md only asks that it be published, so such a
  reference is a warning.
- **When is a draft finished?** Here, once it's approved. Every other draft is a blocker.

## Rules that must always hold
1. Background reading never blocks anything.
2. Drafts that require each other share a wave.
3. No draft comes before something that it needs.
4. A renamed draft counts once.
5. A reference that can't be fetched remains a blocker.
6. A draft is never called ready while anything that it needs, however indirectly, is a blocker.
7. The blocker at the top of the list is one whose completion frees the most drafts.
