# Fleet Drift Register
A collector of machine snapshots and change reports, as SPEC.md describes.
