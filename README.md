# Measurements with shared uncertainty

A TCP calculation server whose handles are measured quantities that remember their sources of error.
