{"doc_id": "RFC2119", "status": "BEST CURRENT PRACTICE", "obsoleted_by": []}
