# Gauge Drift Histories

An HTTP service for a calibration laboratory. SPEC.md says what it's for.
