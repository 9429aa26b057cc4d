{"doc_id": "RFC9902", "status": "INFORMATIONAL", "obsoleted_by": []}
