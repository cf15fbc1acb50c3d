# Spinning Ride Preview

Previews a model fairground ride that is built from arms turning on arms.
