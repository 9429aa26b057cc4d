Your drafts
  draft-tide-alerts: in progress; held up by draft-tide-keys, draft-tide-sirens
  draft-tide-core: approved; held up by draft-tide-keys
  draft-tide-units: ready, in wave 1

Publication waves
  Wave 1
    draft-tide-keys: expired
    draft-tide-sirens: unavailable (the server has no status for it)
    draft-tide-units: ready
  Wave 2
    A circle of 2, to be published together:
      draft-tide-core: approved; held up by 1 blocker; needs draft-tide-security
      draft-tide-security: approved; held up by 1 blocker; needs draft-tide-core, draft-tide-keys
  Wave 3
    draft-tide-alerts: in progress; held up by 2 blockers; needs draft-tide-core, draft-tide-sirens

Blockers, by the drafts that each would free
  draft-tide-keys frees 2 of the 3 that it holds up: draft-tide-core, draft-tide-security
  draft-tide-sirens frees 0 of the 1 that it holds up

Warnings
  draft-tide-security requires draft-tide-keys, which has expired
  draft-tide-units requires RFC 9902, which is less mature: Informational, below Proposed Standard

Renamed or published
  draft-lee-keys is now draft-tide-keys
  draft-tide-ids is now RFC 9901
