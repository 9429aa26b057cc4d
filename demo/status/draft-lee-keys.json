{"name": "draft-lee-keys", "state": "replaced", "replaced_by": "draft-tide-keys"}
