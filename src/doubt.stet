// When a sample can no longer be trusted to be of the name that it was recorded under.
