"""Routes credit to requirements, exactly. Every amount of credit here is a whole number of equal parts."""
