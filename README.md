# Balloon telemetry relay

Buffers a telemetry feed for a consumer that keeps crashing. See SPEC.md.
