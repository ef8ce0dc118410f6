# workpools

A simulated kernel work queue, as a Stet package. SPEC.md says what it's for.
