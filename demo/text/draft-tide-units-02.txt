Internet-Draft

                  draft-tide-units-02

1.  Normative References

   [RFC9902]  Author, A., "A Survey of Tide Gauges", RFC 9902.
