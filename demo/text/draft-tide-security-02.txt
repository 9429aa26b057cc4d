Internet-Draft

                  draft-tide-security-02

1.  Normative References

   [I-D.tide-core]
              Author, A., "Tide Core", Work in Progress,
              Internet-Draft, draft-tide-core-00.

   [I-D.lee-keys]
              Author, A., "Tide Keys", Work in Progress,
              Internet-Draft, draft-lee-keys-00.
