Internet-Draft

                  draft-tide-core-02

1.  Normative References

   [I-D.tide-security]
              Author, A., "Tide Security", Work in Progress,
              Internet-Draft, draft-tide-security-00.

   [I-D.tide-ids]
              Author, A., "Tide Ids", Work in Progress,
              Internet-Draft, draft-tide-ids-00.

   [RFC2119]  Author, A., "Key words for use in RFCs", RFC 2119.

2.  Informative References

   [I-D.tide-history]
              Author, A., "Tide History", Work in Progress,
              Internet-Draft, draft-tide-history-00.
