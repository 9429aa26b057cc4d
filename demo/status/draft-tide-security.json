{"name": "draft-tide-security", "state": "approved", "rev": "02", "intended_std_level": "Proposed Standard"}
