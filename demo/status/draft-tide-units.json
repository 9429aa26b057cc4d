{"name": "draft-tide-units", "state": "approved", "rev": "02", "intended_std_level": "Proposed Standard"}
