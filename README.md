# Spacecraft clock correlation service

An HTTP service that converts the onboard clock counters in uploaded telemetry to UTC.
