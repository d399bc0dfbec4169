# The Pigeon Loft League

An HTTP service that runs a winter of pigeon races for one Belgian club. SPEC.md describes it.
