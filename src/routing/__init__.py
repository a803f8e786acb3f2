"""Routes credit to requirements, in exact fractions."""
