{"name": "draft-tide-ids", "state": "published", "rfc": 9901}
