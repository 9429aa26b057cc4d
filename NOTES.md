# Notes

## Open questions
- **Which servers?** SPEC.md names none, and gives no protocol. The program takes the IETF's words
  (drafts, RFCs, normative references), and a small protocol of its own, which README.md gives. The
  IETF's Datatracker doesn't speak it, and would need an adapter.
- **Should a required reference to another body's document block?** Neither server has a standard
  of ISO or the W3C, so it can't be fetched. It's a blocker, even if it came out long ago.
- **Should a less mature document block?** SPEC.md only asks that it be published, so such a
  reference is a warning.
- **What if it's unclear whether text in a list is a required reference?** Rules 1 and 6 pull apart
  there. The program takes the side that the chair can see: the text counts as required, or makes its
  draft a blocker. There's no override but to mend the draft.
- **May a draft be ready if no required references were found in it?** Here it may, with a warning,
  since some drafts have none. But so may a text that's cut before the end of its contents, an error
  message that names the draft, or a draft whose only list is a "Bibliography". It could block instead.
- **Does a list under a title that doesn't say its kind count?** Beside a required list, a numbered
  "Other References" or "Related Work" is ignored with no warning, and an unnumbered one is required.
- **Is a status with another draft's name a rename?** Here it is, so that redirects work. A server that
  sends the wrong status can then make a draft look ready. It could have to say `replaced` instead.
- **Should an unfinished circle be ranked as one blocker?** Here its drafts are ranked one by one, so
  none of them frees what waits for the whole circle.
- **When is a draft finished?** Here, once it's approved. Every other draft is a blocker.

## Rules that must always hold
1. Background reading never blocks anything.
2. Drafts that require each other share a wave.
3. No draft comes before something that it needs.
4. A renamed draft counts once.
5. A reference that can't be fetched remains a blocker.
6. A draft is never called ready while anything that it needs, however indirectly, is a blocker.
7. The blocker at the top of the list is one whose completion frees the most drafts.

## Other rules
**References**
- A reference is required if it's under a heading such as "Normative References". All of a plain
  "References" is required too, with a warning. Beside a list for required references, it counts only
  if an entry in it is full, which means that it gives a title or a document's name.
- A section with another title about normative references, such as "Normative W3C References", is a
  list only if it has something like an entry, or if the draft has no better one. "[RFC793] defines
  TCP" is a sentence, and not an entry.
- A section is no list if all its labels have fuller entries elsewhere. Nor is a change log, or a
  form's field such as an indented "Reference:", unless it has a full entry that no list has. Even
  then, "Reference:" counts only in a draft with no other list.
- If a draft has no list but background reading, full entries for drafts or RFCs under any other
  heading count as a plain "References".
- A list ends at a numbered heading, an appendix or a usual closing section. Any other line at the
  margin ends it only if no entry follows, so the entries under an unnumbered "Related Work" count as
  required.
- An entry begins with a `[label]`. Other text in a required list makes its draft a blocker if it
  seems to cite something, by a title in quotes, a label that has no entry, or a number that isn't a
  section's or an RFC's. A note that's indented below an entry may have numbers. The entries that can
  be read are still followed.
- An RFC or a draft that's named in a required list's prose is required, unless it has an entry in
  the background reading. A sentence after an entry's date or address is prose too, unless it begins
  with the name or with words like "Work in Progress". In such a remark or a note, an RFC counts only
  as it would in an entry.
- A draft with no required references gets a warning.
- An entry stands for the RFCs and drafts in its body, outside its title. Failing that, its label
  decides, and then its address. Any other entry is an outside document, which goes by its title. So
  two with one title count as one.
- An RFC in an entry has to follow a comma, with nothing between but words like "IETF" or "BCP 14".
  So "updates RFC 822" is a remark. A draft's name may stand alone in quotes or angle brackets.
- A citation's revision is ignored, and the current one is read. Two digits at the end of a name are
  taken for a revision, so a name that really ends in two has to be written with its revision.
- The references of an expired or withdrawn draft are followed. Those of an RFC aren't.
- A draft that cites itself, under any of its names, doesn't wait for itself.

**Statuses**
- A draft has expired when its server says so. No date is compared.
- A draft has one replacement at most. A loop of replacements is one blocker, which goes by the first
  of its names in alphabetical order.
- An obsolete RFC is still published, so it doesn't block. The warning names its direct successors.
- From most mature to least, the levels are Internet Standard, Draft Standard, Proposed Standard, and
  the rest. Anything may require a Best Current Practice, which itself expects a Proposed Standard.

**Ranking**
- A blocker doesn't hold up itself, and a draft that it frees may still have its own work to finish.
- Ties go to the blocker that holds up more drafts, and then by name. One that holds up none appears
  only in the waves.

**Fetching**
- Eight calls are made at a time. Each has 20 seconds, and up to three attempts if the server is busy
  or doesn't answer. Up to five redirects are followed, and only below the server's address.
- A text can't be used if it's over 16 MiB, is HTML, or lacks its own name or the words
  "Internet-Draft". It has to reach the authors' addresses if it's sent with no length, or if its
  table of contents lists them.
