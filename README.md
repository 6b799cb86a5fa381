# Solar Car Telemetry Tuner

Keeps a fading radio link to a solar car useful. SPEC.md says what it has to do.
