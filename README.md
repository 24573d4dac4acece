# Duplicate Seed Collections

An HTTP service on Postgres that groups a seed bank's duplicate samples, and decides which can be retired without losing a backup or a restriction.
