// When two names count as the same.
