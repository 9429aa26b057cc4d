{"doc_id": "RFC9901", "status": "PROPOSED STANDARD", "obsoleted_by": []}
