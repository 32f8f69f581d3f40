# The Missing Tree Ring

An HTTP service that queues wood samples for measuring, and dates their ring widths against a
growing reference. SPEC.md has the brief.
