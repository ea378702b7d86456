# framecheck

A checker for vehicle geometry code. It infers the reference frame and time step of every point,
direction and transform, and suggests the conversions that are missing.
