// Refuses a name that shows nothing.
