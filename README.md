# Mixing tank

A Modbus TCP server that plays a mixing tank, for trying control screens on. SPEC.md says what it's to do.
