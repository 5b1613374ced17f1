# Drop box

An HTTP drop box for a newsroom's confidential sources. SPEC.md describes it.
