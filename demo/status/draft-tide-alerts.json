{"name": "draft-tide-alerts", "state": "active", "rev": "02", "intended_std_level": "Proposed Standard"}
