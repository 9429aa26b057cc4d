{"name": "draft-tide-keys", "state": "expired", "rev": "02", "intended_std_level": "Proposed Standard"}
