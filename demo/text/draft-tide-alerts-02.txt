Internet-Draft

                  draft-tide-alerts-02

1.  Normative References

   [I-D.tide-core]
              Author, A., "Tide Core", Work in Progress,
              Internet-Draft, draft-tide-core-00.

   [I-D.tide-sirens]
              Author, A., "Tide Sirens", Work in Progress,
              Internet-Draft, draft-tide-sirens-00.
