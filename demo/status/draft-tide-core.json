{"name": "draft-tide-core", "state": "approved", "rev": "02", "intended_std_level": "Proposed Standard"}
