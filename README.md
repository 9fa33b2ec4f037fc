# Market History as Known

An HTTP service that publishes corrected share price histories, and gives researchers exactly what was known at any earlier moment.
