Internet-Draft

                  draft-tide-keys-02

1.  Normative References

   [RFC2119]  Author, A., "Key words for use in RFCs", RFC 2119.
